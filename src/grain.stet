// How finely the work on a stored snapshot is divided. No answer depends on these numbers, and
// tests make them small so that a small heap has many of everything.

pub const max_block = 4096

pub data Grain {
  // The objects in a block. A block's arrays should fit in the first-level cache.
  block: Int = max_block,
  // The blocks that a core reads at once. They should fit in the second-level cache.
  batch: Int = 16,
  // The references that a core takes at once, where they needn't be those of whole blocks.
  references: Int = 32_768,
  // The clusters that a core takes at once in a search, and how many such shares make a round.
  clusters: Int = 1024,
  shares: Int = 64,
  // The clusters that are opened at first, beyond a few for each holder that's asked for.
  spare_clusters: Size = 24,
  // An object is *wide* if it has more references than this.
  wide: Int = 64,
}
  where 64 <= block <= max_block
    and block % 64 == 0
    and batch > 0
    and references > 0
    and wide > 0
    and clusters > 0
    and shares > 0

// The objects in a batch.
pub fn Grain.batch_size(self) -> Int { @block * @batch }
