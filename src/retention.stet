// What the spec's words mean, for claims to use. None of it calls the code that it judges.
import ./snapshot { Snapshot, flag, root_set }

// Whether `reference` is one of the holder's, points to the object, and isn't weak.
pub spec fn is_strong_reference(heap: Snapshot, holder: Int, reference: Int, object: Int) -> Bool {
  columns = heap.columns
  0 <= holder < columns.sizes.size
    and 0 < object < columns.sizes.size
    and columns.starts[holder] <= reference < columns.starts[holder + 1]
    and reference < columns.targets.size
    and columns.targets[reference].bits < flag
    and columns.targets[reference].bits == object
}

pub spec fn holds(heap: Snapshot, holder: Int, object: Int) -> Bool {
  opaque

  claim if result {
    0 <= holder < heap.columns.sizes.size and 0 < object < heap.columns.sizes.size
  }

  any reference in 0..heap.columns.targets.size {
    is_strong_reference(heap, holder, reference, object)
  }
}

// Whether at most `steps` strong references lead from the root set to the object, once `removed` is
// taken out of the heap.
spec fn is_within(heap: Snapshot, removed: Int, object: Int, steps: Int) -> Bool {
  decreases max(steps, 0)

  if object == removed { return false }
  if object == root_set { return true }
  steps > 0 and any holder in 0..heap.columns.sizes.size {
    holds(heap, holder, object) and is_within(heap, removed, holder, steps - 1)
  }
}

// A number with no limit.
spec data Steps { count: Int }

pub spec fn survives(heap: Snapshot, removed: Int, object: Int) -> Bool {
  opaque

  any steps: Steps { is_within(heap, removed, object, steps.count) }
}

// No object has this number.
pub const nothing = -1

pub spec fn is_alive(heap: Snapshot, object: Int) -> Bool { survives(heap, nothing, object) }

// Whether the object would become unreachable without the holder, which may be itself.
pub spec fn retains(heap: Snapshot, holder: Int, object: Int) -> Bool {
  is_alive(heap, object) and not survives(heap, holder, object)
}

pub spec fn retained_bytes(heap: Snapshot, holder: Int) -> Int {
  opaque

  claim result >= 0

  sizes = heap.columns.sizes
  range_list(0, sizes.size)
    .sum(object => if retains(heap, holder, object) { Int(sizes[object]) } else { 0 })
}

pub spec fn retained_objects(heap: Snapshot, holder: Int) -> Int {
  opaque

  range_list(0, heap.size())
    .sum(object => Int(object != root_set and retains(heap, holder, object)))
}

pub spec fn live_bytes(heap: Snapshot) -> Int {
  sizes = heap.columns.sizes
  range_list(0, sizes.size)
    .sum(object => if is_alive(heap, object) { Int(sizes[object]) } else { 0 })
}

pub spec fn live_objects(heap: Snapshot) -> Int {
  range_list(0, heap.size()).sum(object => Int(object != root_set and is_alive(heap, object)))
}

// Whatever else retains the object is `dominator`, or retains that.
pub spec fn is_nearest_dominator(heap: Snapshot, dominator: Int, object: Int) -> Bool {
  opaque

  claim if result { 0 <= dominator < heap.size() }

  0 <= dominator < heap.size()
    and dominator != object
    and is_alive(heap, dominator)
    and retains(heap, dominator, object)
    and every other in 0..heap.columns.sizes.size {
      if other != object and is_alive(heap, other) {
        retains(heap, other, object) == retains(heap, other, dominator)
      }
    }
}

// One reference, by its index in the snapshot, and the objects at its ends.
pub data Step { holder: u32, reference: u32, object: u32 }

// Whether the steps are strong references that join up, and lead from the root set to `end`.
pub spec fn is_chain(heap: Snapshot, steps: [Step], end: Int) -> Bool {
  if steps.is_empty() { return end == root_set }
  steps[0].holder == root_set
    and steps[steps.size - 1].object == end
    and every i in 1..steps.size { steps[i - 1].object == steps[i].holder }
    and every step in steps {
      is_strong_reference(heap, step.holder, step.reference, step.object)
    }
}

// Steps with no limit on their number.
pub spec data Way { steps: List<Step> }

// Whether a chain still leads to the object, once all those that `removed` marks are taken out.
pub spec fn survives_without(heap: Snapshot, removed: [Bool], object: Int) -> Bool {
  opaque

  any way: Way {
    is_chain(heap, way.steps, object) and avoids(way.steps, removed)
  }
}

pub spec fn avoids(steps: [Step], removed: [Bool]) -> Bool {
  every step in steps { not is_marked(removed, step.object) }
}

pub spec fn is_marked(marks: [Bool], object: Int) -> Bool {
  0 <= object < marks.size and marks[object]
}

// Whether `a` is shorter, or is as long and has the earlier reference where the two first differ.
pub spec fn is_preferred(a: [Step], b: [Step]) -> Bool {
  opaque

  claim if result { a.size <= b.size }

  if a.size != b.size { return a.size < b.size }
  any i in 0..a.size { a[..i] == b[..i] and a[i].reference < b[i].reference }
}

pub spec fn is_best_chain(heap: Snapshot, steps: [Step], end: Int) -> Bool {
  is_chain(heap, steps, end) and every other: List<Step> {
    if is_chain(heap, other, end) { other == steps or is_preferred(steps, other) }
  }
}

// The rest are lemmas. The survivors are the least set that has the root set and all that it holds.

pub proof fn held_survives(heap: Snapshot, removed: Int, holder: Int, object: Int) {
  require survives(heap, removed, holder), holds(heap, holder, object), object != removed
  claim survives(heap, removed, object)

  prove every steps: Steps {
    if is_within(heap, removed, holder, steps.count) { survives(heap, removed, object) }
  } by {
    prove is_within(heap, removed, object, Steps { count: max(steps.count, 0) + 1 }.count)
  }
}

// Whether the marked objects include the root set and all that they hold, apart from `removed`.
pub spec fn is_closed(heap: Snapshot, removed: Int, marks: [Bool]) -> Bool {
  marks.size == heap.columns.sizes.size
    and (removed == root_set or marks[root_set])
    and every holder in 0..marks.size {
      every object in 0..marks.size {
        if holds(heap, holder, object) and marks[holder] and object != removed { marks[object] }
      }
    }
}

pub proof fn survivor_is_marked(heap: Snapshot, removed: Int, marks: [Bool], object: Int) {
  require is_closed(heap, removed, marks), survives(heap, removed, object)
  claim 0 <= object < marks.size and marks[object] and object != removed

  prove every steps: Steps {
    if is_within(heap, removed, object, steps.count) {
      0 <= object < marks.size and marks[object] and object != removed
    }
  } by {
    marked_within(heap, removed, marks, object, steps.count)
  }
}

proof fn marked_within(heap: Snapshot, removed: Int, marks: [Bool], object: Int, steps: Int) {
  require is_closed(heap, removed, marks), is_within(heap, removed, object, steps)
  decreases max(steps, 0)
  claim 0 <= object < marks.size and marks[object] and object != removed

  if steps > 0 {
    prove every holder in 0..marks.size {
      if is_within(heap, removed, holder, steps - 1) { marks[holder] }
    } by {
      marked_within(heap, removed, marks, holder, steps - 1)
    }
  }
}

pub proof fn root_set_retains_all(heap: Snapshot) {
  claim retained_bytes(heap, root_set) == live_bytes(heap)
  claim retained_objects(heap, root_set) == live_objects(heap)

  prove every object in 0..heap.size() { not survives(heap, root_set, object) } by {
    if survives(heap, root_set, object) {
      survivor_is_marked(heap, root_set, heap.columns.sizes.map(_ => false), object)
    }
  }
}
