// Finds what's alive, by a breadth-first search along the strong references.
import bitset { BitSet }
import ./snapshot { Snapshot, root_set }

// Returns the objects that are alive, and the root set.
pub fn live_objects(heap: Snapshot) -> BitSet {
  search(heap, (_, _, _) => {})
}

// Like `live_objects`, and calls `found(holder, reference, object)` once for each live object, with
// the last reference of a shortest chain to it. A holder is always found before what it holds.
pub inline fn search(heap: Snapshot, found: fn(u32, u32, u32)) -> BitSet {
  starts = heap.columns.starts
  targets = heap.columns.targets
  var seen = List.filled(heap.size().ceil_div(64), u64(0))
  var queue = List.filled(heap.size(), root_set), head = 0, tail = 1
  seen[0] = 1

  while head < tail {
    // The queue says which objects come next, so their cache misses can overlap.
    if head + 16 < tail {
      starts.prefetch(queue[head + 16])
      targets.prefetch(starts[queue[head + 8]])
    }

    holder = queue[head]
    head += 1
    for reference in starts[holder]..starts[holder + 1] {
      target = targets[reference]
      if target.is_weak() { continue }
      object = target.object()
      bit = u64(1) << (object % 64)
      if seen[object / 64] & bit != 0 { continue }

      seen[object / 64] |= bit
      queue[tail] = object
      tail += 1
      found(holder, u32(reference), object)
    }
  }

  BitSet.of_words(seen)
}
