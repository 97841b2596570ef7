// The first pass over a stored snapshot. It divides the objects into *blocks* of neighbors, and
// finds the *gates*: the objects that a strong reference from another block points to.
//
// Every path into a block goes through a gate, so each block can then be worked on by itself.
import cores
import masks
import ../checksum { Checksum }
import ../snapshot { flag, root_set }
import ../stored { Declined, Piece, Stored, number_at }
import ./bits
import ./grain { Grain }

// Each part of the search has its own set of gates, so more parts would cost more than they save.
const max_parts = 8

pub data Gates {
  block_starts: List<u32>,  // each block's first reference, and then the number of references
  is_gate: List<u64>,       // a bit for each object. The root set counts as a gate
  targets: Checksum,        // of the column that they were found in
}

pub fn Gates.find(heap: Stored, grain: Grain) -> Gates fails Declined {
  bounds = block_starts(heap, grain)
  count = heap.reference_count
  part_count = min(cores.count(), max_parts).clamp(1, count / grain.references + 1)
  var parts = cores.map(List.filled_by(part_count, k => k), k => {
    find_in(heap, grain, bounds, count * k / part_count, count * (k + 1) / part_count)
  })

  var (is_gate, targets) = parts.remove(0)
  is_gate.parallel_chunks(4096, (first, edit words) => {
    for part in parts { bits.add_all(edit words, part.0[first..first + words.size]) }
  })

  for part in parts { targets.join(part.1) }
  bits.add(edit is_gate, root_set)
  Gates { block_starts: bounds, is_gate, targets }
}

fn block_starts(heap: Stored, grain: Grain) -> List<u32> fails Declined {
  firsts = List.filled_by(heap.object_count.ceil_div(grain.block), block => block * grain.block)
  var bounds = cores
    .map(firsts.chunks(256).list(), objects => {
      var piece = Piece.new()
      objects.map(object => {
        heap.read(:starts, object, object + 1, edit piece)
        piece.at(0)
      })
    })
    .flatten()

  bounds.push(u32(heap.reference_count))
  if not bounds.is_sorted() { fail Declined {} }
  bounds
}

// Finds the gates that the references from..to point to.
fn find_in(heap: Stored, grain: Grain, bounds: [u32], from: Int, to: Int) -> (List<u64>, Checksum)
    fails Declined {
  var is_gate = bits.empty(heap.object_count), targets = Checksum {}
  var piece = Piece.new(), block = 0
  for first in from..to by grain.references {
    end = min(first + grain.references, to)
    heap.read(:targets, first, end, edit piece)
    targets.add(piece.bytes())

    var at = first
    while at < end {
      while bounds[block + 1] <= at { block += 1 }
      next = min(Int(bounds[block + 1]), end)
      bytes = piece.bytes()[4 * (at - first)..4 * (next - first)]
      add_outside(edit is_gate, bytes, u32(block * grain.block), u32(grain.block))
      at = next
    }
  }

  (is_gate, targets)
}

inline fn leaves_block(target: u32, first: u32, size: u32) -> Bool {
  (target < flag) & (target -% first >= size)
}

// Adds each strong target that isn't one of the `size` objects from `first`.
simd fn add_outside(edit is_gate: [u64], targets: [u8], first: u32, size: u32) {
  // Each bit is loaded when its target is found, and set once a few hundred have been.
  var found = [u32(0); 256], count: Size = 0, at: Size = 0
  while at + 256 <= targets.size {
    group = targets[at..at + 256]
    var leaving = masks.bitmask_x64(k => leaves_block(number_at(group, k), first, size))
    while leaving != 0 {
      target = number_at(group, masks.first_set_bit(leaving))
      is_gate.prefetch(target / 64)
      found[count] = target
      count += 1
      leaving = masks.clear_first_set_bit(leaving)
    }

    at += 256
    if count > found.size - 64 or at + 256 > targets.size {
      for target in found[..count] { bits.add(edit is_gate, target) }
      count = 0
    }
  }

  for i in at / 4..targets.size / 4 {
    target = number_at(targets, i)
    if leaves_block(target, first, size) { bits.add(edit is_gate, target) }
  }
}
