// The last pass over a stored snapshot. It counts the live objects by type, and reads whatever
// hasn't been read yet, so that the whole file has been checked.
import cores
import masks
import ../checksum { Checksum }
import ../holders { Amount }
import ../snapshot { root_set }
import ../stored { Declined, Piece, Stored, number_at }
import ./bits
import ./grain { max_block }
import ./graph { Graph, Runs }

// Each part has an amount for every name, so a snapshot with very many names gets fewer parts.
const max_parts = 64

pub data Tally {
  by_type: List<Amount>,  // the live objects, by the number of their type's name
  all_bytes: Int = 0,     // with the garbage
}

data Part {
  tally: Tally,
  types: Checksum = Checksum {},
  sizes: Checksum = Checksum {},
  labels: Checksum = Checksum {},
}

// `alive` has a bit for each live cluster. This declines unless the whole file is intact.
pub fn Tally.of(heap: Stored, graph: Graph, alive: [u64]) -> Tally fails Declined {
  part_count =
    (heap.object_count / (16 * heap.names.size + 1)).clamp(1, min(max_parts, graph.runs.size))
  var parts = cores.map(List.filled_by(part_count, k => k), k => {
    Part.read(heap, graph, alive, total => (total * k / part_count, total * (k + 1) / part_count))
  })

  var whole = parts.remove(0)
  for part in parts {
    for name, amount in part.tally.by_type { whole.tally.by_type[name].add(amount) }
    whole.tally.all_bytes += part.tally.all_bytes
    whole.types.join(part.types)
    whole.sizes.join(part.sizes)
    whole.labels.join(part.labels)
  }

  earlier = graph.checksums
  if graph.has_amounts and earlier.sizes != whole.sizes { fail Declined {} }
  heap.confirm([whole.types, whole.sizes, earlier.starts, earlier.targets, whole.labels])
  take whole.tally
}

// `share_of(n)` is the range of n things that falls to this part.
fn Part.read(heap: Stored, graph: Graph, alive: [u64], share_of: fn(Int) -> (Int, Int)) -> Part
    fails Declined {
  grain = graph.grain
  var part = Part { tally: Tally { by_type: List.filled(heap.names.size, Amount {}) } }
  var types = Piece.new(), sizes = Piece.new()
  (first_batch, end_batch) = share_of(graph.runs.size)
  for batch in first_batch..end_batch {
    first = batch * grain.batch_size()
    end = min(first + grain.batch_size(), heap.object_count)
    var live = live_objects(graph, alive, graph.runs[batch], first)
    if batch == 0 { bits.remove(edit live, root_set) }  // The root set isn't an object.
    for from in first..end by grain.read_size() {
      to = min(from + grain.read_size(), end)
      heap.read(:types, from, to, edit types)
      part.types.add(types.bytes())
      heap.read(:sizes, from, to, edit sizes)
      part.sizes.add(sizes.bytes())
      part.tally.add(
        live[(from - first) / 64..(to - first).ceil_div(64)],
        types.bytes(),
        sizes.bytes(),
      )
    }
  }

  (from, to) = share_of(heap.reference_count)
  for first in from..to by grain.references {
    heap.read(:labels, first, min(first + grain.references, to), edit types)
    part.labels.add(types.bytes())
  }

  part
}

// Returns a bit for each object of the batch that begins at `first`.
simd fn live_objects(graph: Graph, alive: [u64], runs: Runs, first: Int) -> List<u64> {
  clusters = runs.clusters[..]
  var live = List<u64>(), run = 0, was_alive = u64(0)
  live.reserve(runs.firsts.size)
  for block, words in runs.firsts.chunks(graph.grain.block / 64) {
    first_cluster = graph.first_cluster_from(u32(first + block * graph.grain.block))
    in_block = live_in_block(alive, first_cluster)
    for word in words {
      // Find where the answer changes, and then carry each change to the bits above it.
      var rest = word, changes = was_alive
      while rest != 0 {
        is_alive = u64(Int(bits.has(in_block, clusters[run])))
        changes ^= (is_alive ^ was_alive) << masks.first_set_bit(rest)
        was_alive = is_alive
        rest = masks.clear_first_set_bit(rest)
        run += 1
      }

      for step in 0..6 { changes ^= changes <<% (1 << step) }
      live.push(changes)
    }
  }

  live
}

// Bit k says whether a block's cluster k is alive. They're counted from 1, and bit 0 is clear.
fn live_in_block(alive: [u64], first_cluster: u32) -> [u64; max_block / 64 + 1] {
  var in_block = [u64(0); max_block / 64 + 1], carry = u64(0)
  (words, shift) = (alive[first_cluster / 64..], first_cluster % 64)
  for i, word in words.first_items(in_block.size) {
    next = if i + 1 < words.size and shift > 0 { words[i + 1] <<% (64 - shift) } else { 0 }
    own = (word >> shift) | next
    in_block[i] = (own <<% 1) | carry
    carry = own >> 63
  }

  if words.size < in_block.size { in_block[words.size] = carry }
  in_block
}

simd fn Tally.add(edit self, live: [u64], types: [u8], sizes: [u8]) {
  edit by_type = @by_type[..]
  for i, word in live {
    group_types = types[256 * i..]
    group_sizes = sizes[256 * i..][..group_types.size]
    var rest = word
    while rest != 0 {
      k = masks.first_set_bit(rest)
      amount = Amount { objects: 1, bytes: number_at(group_sizes, k) }
      by_type[number_at(group_types, k)].add(amount)
      rest = masks.clear_first_set_bit(rest)
    }
  }

  var bytes = 0
  for i in 0..sizes.size / 4 { bytes += number_at(sizes, i) }
  @all_bytes += bytes
}
