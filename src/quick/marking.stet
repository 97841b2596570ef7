// The *mark* that a cluster has while keepers spread, and how an arriving mark changes it.
import ./bits
import ./lineage { Lineage }

// 1 more than a cluster's keeper, with its shade in the bits below, or 0 if nothing has come to it.
pub type Mark = u16
pub type ShadeBits = Int where 0 <= it <= 8

// Only the low bits of `shade` count.
pub inline fn new_mark(keeper: u32, shade: Int, shade_bits: ShadeBits) -> Mark {
  u16(((Int(keeper) + 1) << shade_bits) | (shade & ((1 << shade_bits) - 1)))
}

pub inline fn keeper_of(mark: Mark, shade_bits: ShadeBits) -> u32 { u32(mark >> shade_bits) - 1 }

// A mark on its way to a cluster, which is given by its position in its stripe.
pub data Letter { position: u16, mark: Mark }

pub type Rules {
  pub readonly lineage: Lineage,
  pub readonly shade_bits: ShadeBits,
  // If a keeper fits in a mark's high byte, this has that byte after an arrival, for each pair of
  // high bytes before it. Otherwise it's empty.
  outcomes: List<u8>,
}

// As many as fit beside a keeper, unless fewer give `wanted` different marks.
pub fn shade_bits_for(node_count: Int, wanted: Int) -> ShadeBits {
  min(min(16 - u64(node_count).bit_width(), u64(wanted / node_count).bit_width()), 8)
}

pub fn Rules.of(take lineage: Lineage, shade_bits: ShadeBits) -> Rules {
  count = u32(lineage.order.size)
  if shade_bits < 8 { return Rules { lineage, shade_bits, outcomes: [] } }

  var outcomes = List.filled(1 << 16, u8(0))
  for arriving in u32(0)..count {
    outcomes[arriving + 1] = u8(arriving + 1)
    for keeper in u32(0)..count {
      met = lineage.meet(keeper, lineage.rank(arriving))
      outcomes[256 * (keeper + 1) + arriving + 1] = u8(met + 1)
    }
  }

  Rules { lineage, shade_bits, outcomes }
}

// Returns whether the mark changed.
pub inline fn Rules.take_in(self, edit mark: Mark, arriving: Mark) -> Bool {
  before = mark
  mark = if before == 0 {
    arriving
  } else {
    rank = @lineage.rank(keeper_of(arriving, @shade_bits))
    new_mark(@lineage.meet(keeper_of(before, @shade_bits), rank), before, @shade_bits)
  }

  mark != before
}

// Takes in each letter, and sets a bit of `changed` for each mark that changes.
pub simd fn Rules.receive(self, letters: [Letter], edit marks: [Mark], edit changed: [u64]) {
  if @outcomes.is_empty() {
    for Letter { position, mark } in letters {
      bits.add_if(edit changed, position, @take_in(edit marks[position], mark))
    }

    return
  }

  // This does the same with no branch.
  outcomes = @outcomes[..1 << 16]
  for Letter { position, mark } in letters {
    before = marks[position]
    shade = (before | (mark * u16(Int(before == 0)))) & 0xff
    after = (u16(outcomes[(before & 0xff00) | (mark >> 8)]) << 8) | shade
    marks[position] = after
    bits.add_if(edit changed, position, after != before)
  }
}
