// Sets of objects or of clusters, with a bit for each. A set is a plain list of words, and not
// std's BitSet, so that each core can edit a slice of it.
import masks

// Returns an empty set with room for the indexes below `size`.
pub fn empty(size: Int) -> List<u64> { List.filled(size.ceil_div(64), 0) }

inline fn bit_of(index: u32) -> u64 { u64(1) << (index % 64) }

pub inline fn has(words: [u64], index: u32) -> Bool { (words[index / 64] >> (index % 64)) & 1 == 1 }
pub inline fn add(edit words: [u64], index: u32) { words[index / 64] |= bit_of(index) }
pub inline fn remove(edit words: [u64], index: u32) { words[index / 64] &= ~bit_of(index) }
pub inline fn flip(edit words: [u64], index: u32) { words[index / 64] ^= bit_of(index) }

// This has no branch.
pub inline fn add_if(edit words: [u64], index: u32, is_wanted: Bool) {
  words[index / 64] |= u64(Int(is_wanted)) << (index % 64)
}

pub simd fn count(words: [u64]) -> Int { words.sum(word => word.count_ones()) }

pub simd fn add_all(edit words: [u64], more: [u64]) {
  require more.size == words.size

  for i, word in more { words[i] |= word }
}

pub simd fn remove_all(edit words: [u64], unwanted: [u64]) {
  require unwanted.size == words.size

  for i, word in unwanted { words[i] &= ~word }
}

// Adds the indexes of the bits that are set to `found`. The first word's lowest bit has index
// `first`.
pub simd fn list(words: [u64], first: Int, edit found: List<u32>) {
  var at = found.size
  found.grow_by(count(words), 0)
  edit indexes = found[..]
  for from in 0..words.size by 64 {
    var used = nonzero(words[from..])
    while used != 0 {
      i = from + masks.first_set_bit(used)
      used = masks.clear_first_set_bit(used)
      base = u32(first + 64 * i)
      var rest = words[i]
      while rest != 0 {
        indexes[at] = base + u32(masks.first_set_bit(rest))
        at += 1
        rest = masks.clear_first_set_bit(rest)
      }
    }
  }
}

// A bit for each of the first 64 words.
inline fn nonzero(words: [u64]) -> u64 {
  if words.size >= 64 { return masks.bitmask_x64(k => words[k] != 0) }
  var used = u64(0)
  for k, word in words { used |= u64(Int(word != 0)) << k }
  used
}
