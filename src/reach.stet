// Finds what's alive, by a breadth-first search along the strong references.
part proofs/reach, proofs/best_chains

import bitset { BitSet }
import ./retention {
  Step, Way, avoids, is_alive, is_best_chain, is_chain, is_marked, is_preferred,
  is_strong_reference, nothing, survives_without,
}
import ./snapshot { Snapshot, root_set }

// How the search got to an object. `anchor` is where its chain is after `anchor_depth` steps, so
// that shortening a chain doesn't mean walking it. An object that wasn't reached has a depth of 0.
pub data Arrival { holder: u32 = 0, reference: u32 = 0, depth: u32 = 0, anchor: u32 = 0 }

pub const anchor_depth = 6

// The last `count` steps of the way that the search got to `end`.
pub spec fn steps_to(arrivals: [Arrival], end: u32, count: Int) -> [Step] {
  decreases max(count, 0)
  claim result.size == max(count, 0)

  if count <= 0 { return [] }
  Arrival { holder, reference, .. } = (arrivals.get(end) else Arrival {})
  steps_to(arrivals, holder, count - 1) + [Step { holder, reference, object: end }]
}

pub spec fn route(arrivals: [Arrival], end: u32) -> [Step] {
  steps_to(arrivals, end, arrivals.get(end)?.depth else 0)
}

pub spec fn has_best_route(heap: Snapshot, arrivals: [Arrival], end: u32) -> Bool {
  steps = route(arrivals, end)
  end < arrivals.size
    and is_best_chain(heap, steps, end)
    and if steps.size >= anchor_depth { arrivals[end].anchor == steps[anchor_depth - 1].object }
}

// Returns the objects that are alive, and the root set.
pub fn live_objects(heap: Snapshot) -> BitSet {
  claim every object in 0..heap.size() { result.has(object) == is_alive(heap, object) }

  var unused = List<Arrival>()
  search(heap, [], false, edit unused)
}

// Returns the root set, and the objects that would still be alive without all that `removed` marks.
pub fn survivors(heap: Snapshot, removed: [Bool]) -> BitSet {
  claim every object in 0..heap.size() {
    result.has(object) == survives_without(heap, removed, object)
  }

  var unused = List<Arrival>()
  search(heap, removed, false, edit unused)
}

// Returns an arrival for each object.
pub fn find_arrivals(heap: Snapshot) -> List<Arrival> {
  claim every object: u32 {
    if is_alive(heap, object) { has_best_route(heap, result, object) }
  }

  var arrivals = List.filled(heap.size(), Arrival {})
  _ = search(heap, [], true, edit arrivals)
  arrivals
}

inline fn search(
  heap: Snapshot,
  removed: [Bool],
  records: Bool,
  edit arrivals: [Arrival],
) -> BitSet {
  proved require if records {
    arrivals.size == heap.size() and arrivals[root_set].depth == 0
  }

  claim every object: u32 {
    if records and removed.is_empty() and is_alive(heap, object) {
      has_best_route(heap, arrivals, object)
    }
  }

  claim every object in 0..heap.size() {
    result.has(object) == survives_without(heap, removed, object)
      and if removed.is_empty() { result.has(object) == is_alive(heap, object) }
  }

  starts = heap.columns.starts
  targets = heap.columns.targets
  var seen = List.filled(heap.size().ceil_div(64), u64(0))
  var queue = List.filled(heap.size(), root_set), head = 0, tail = 1
  seen[0] = 1
  spec var trail = Trail.start(heap, removed)

  while head < tail {
    invariant trail.is_at(heap, head, 0) and 0 <= head <= tail and trail.removed == removed
    invariant trail.matches(heap, queue, tail, seen)

    // The queue says which objects come next, so their cache misses can overlap.
    if head + 16 < tail {
      starts.prefetch(queue[head + 16])
      targets.prefetch(starts[queue[head + 8]])
    }

    holder = queue[head]
    head += 1
    for reference in starts[holder]..starts[holder + 1] {
      invariant trail.is_at(heap, head - 1, reference) and trail.matches(heap, queue, tail, seen)
      invariant head <= tail and queue[head - 1] == holder and trail.removed == removed
      invariant if records { trail.is_recorded_in(arrivals) }

      target = targets[reference]
      if target.is_weak() { continue }
      object = target.object()
      bit = u64(1) << (object % 64)
      if seen[object / 64] & bit != 0 or removed.get(object) == true { continue }

      spec seen_before = seen
      seen[object / 64] |= bit
      prove every other in 0..heap.size() {
        has_bit(seen, other) == (has_bit(seen_before, other) or other == object)
      } by {
        setting_a_bit(seen_before, seen, object, other)
      }

      spec visit = Visit { object, from: head - 1, reference }
      proof following(heap, trail, visit)
      spec trail = trail.adding(visit)
      queue[tail] = object
      tail += 1
      if records {
        depth = arrivals[holder].depth + 1
        anchor = if depth <= anchor_depth { object } else { arrivals[holder].anchor }
        arrivals[object] = Arrival { holder, reference: u32(reference), depth, anchor }
      }
    }
  }

  prove every object in 0..heap.size() {
    has_bit(seen, object) == survives_without(heap, removed, object)
  } by {
    visited_just_the_survivors(heap, trail, object)
  }

  prove every object in 0..heap.size() {
    if removed.is_empty() { has_bit(seen, object) == is_alive(heap, object) }
  } by {
    visited_just_the_live(heap, trail, object)
  }

  prove every object: u32 {
    if records and removed.is_empty() and is_alive(heap, object) {
      has_best_route(heap, arrivals, object)
    }
  } by {
    route_is_best(heap, trail, arrivals, object)
  }

  BitSet.of_words(seen)
}
