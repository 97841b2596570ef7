// How finely the work on a stored snapshot is divided. No answer depends on these numbers, and
// tests make them small so that a small heap has many of everything.

pub const max_block = 4096

pub data Grain {
  // The objects in a block. A block's arrays should fit in the first-level cache.
  block: Int = max_block,
  // The blocks that a core reads at once. They should fit well within the second-level cache.
  blocks_per_read: Int = 4,
  // The blocks that a core takes at once.
  batch: Int = 32,
  // The references that a core takes at once, where they needn't be those of whole blocks.
  references: Int = 32_768,
  // A stripe has 2 to the power of this many clusters. Its marks should fit in the second-level
  // cache.
  stripe_bits: Int = 16,
  // A search goes on all cores once about one cluster in this many is waiting.
  crowd: Int = 512,
  // About this many clusters pass on their keepers at once, which limits the letters in memory.
  round: Int = 1 << 19,
  // Each different mark costs a little to set up, so a small graph gets only a few shades.
  marks_per_cluster: Size = 1,
  // The clusters that are opened at first, beyond a few for each holder that's asked for.
  spare_clusters: Size = 24,
  // The references that are followed to guess where the biggest holders are.
  scouted: Size = 8192,
  // An object is *wide* if it has more references than this.
  wide: Int = 64,
}
  where 64 <= block <= max_block
    and block % 64 == 0
    and blocks_per_read > 0
    and batch > 0
    and references > 0
    and wide > 0
    and 6 <= stripe_bits <= 16
    and crowd > 0
    and round > 0

// The objects in a batch.
pub fn Grain.batch_size(self) -> Int { @block * @batch }

// The objects that are read at once.
pub fn Grain.read_size(self) -> Int { @block * @blocks_per_read }

// The clusters in a stripe.
pub fn Grain.stripe(self) -> Int { 1 << @stripe_bits }
