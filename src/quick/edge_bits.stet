// A reference, as the searches pass it around. Its target is in the low half, and the high half has
// a *tag*, which is what the search knows of its holder.
pub type Edge = u64

pub inline fn new_edge(target: u32, tag: u32) -> Edge { (u64(tag) << 32) | target }
pub inline fn target_of(edge: Edge) -> u32 { u32.wrap(edge) }
pub inline fn tag_of(edge: Edge) -> u32 { u32(edge >> 32) }
