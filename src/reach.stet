// Finds what's alive, by a breadth-first search along the strong references.
part proofs/reach

import bitset { BitSet }
import ./retention { is_alive, is_strong_reference, nothing }
import ./snapshot { Snapshot, root_set }

// Returns the objects that are alive, and the root set.
pub fn live_objects(heap: Snapshot) -> BitSet {
  claim every object in 0..heap.size() { result.has(object) == is_alive(heap, object) }

  search(heap, (_, _, _) => {})
}

// Like `live_objects`, and calls `found(holder, reference, object)` once for each live object, with
// the last reference of a shortest chain to it. A holder is always found before what it holds.
pub inline fn search(heap: Snapshot, found: fn(u32, u32, u32)) -> BitSet {
  claim every object in 0..heap.size() { result.has(object) == is_alive(heap, object) }

  starts = heap.columns.starts
  targets = heap.columns.targets
  var seen = List.filled(heap.size().ceil_div(64), u64(0))
  var queue = List.filled(heap.size(), root_set), head = 0, tail = 1
  seen[0] = 1
  spec var trail = Trail.start(heap)

  while head < tail {
    invariant trail.is_at(heap, head, 0) and 0 <= head <= tail
    invariant trail.matches(heap, queue, tail, seen)

    // The queue says which objects come next, so their cache misses can overlap.
    if head + 16 < tail {
      starts.prefetch(queue[head + 16])
      targets.prefetch(starts[queue[head + 8]])
    }

    holder = queue[head]
    proof starting_holder(heap, trail, head)
    head += 1
    for reference in starts[holder]..starts[holder + 1] {
      invariant trail.is_at(heap, head - 1, reference) and trail.matches(heap, queue, tail, seen)
      invariant head <= tail and queue[head - 1] == holder

      target = targets[reference]
      proof if target.is_weak() or has_bit(seen, target.bits) {
        passing_over(heap, trail, head - 1, reference)
      }

      if target.is_weak() { continue }
      object = target.object()
      bit = u64(1) << (object % 64)
      prove has_bit(seen, object) == (seen[object / 64] & bit != 0)
      if seen[object / 64] & bit != 0 { continue }

      spec seen_before = seen
      seen[object / 64] |= bit
      prove every other in 0..heap.size() {
        has_bit(seen, other) == (has_bit(seen_before, other) or other == object)
      } by {
        setting_a_bit(seen_before, seen, object, other)
      }

      spec visit = Visit { object, from: head - 1, reference }
      proof following(heap, trail, visit)
      spec trail = trail.adding(visit)
      queue[tail] = object
      tail += 1
      found(holder, u32(reference), object)
    }

    proof ending_holder(heap, trail, head - 1)
  }

  prove every object in 0..heap.size() { has_bit(seen, object) == is_alive(heap, object) } by {
    visited_just_the_live(heap, trail, object)
  }

  BitSet.of_words(seen)
}
