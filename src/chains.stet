// The shortest chain of strong references from a root to each live object.
import ./reach
import ./snapshot { Snapshot, root_set }

// A chain may have millions of steps, so one that's shortened keeps only this many at each end.
const end_size = 6

// One reference, by its index in the snapshot, and the objects at its ends.
pub data Step { holder: u32, reference: u32, object: u32 }

// `skipped` steps are left out between `head` and `tail`. If none are, it's all in `head`.
pub data Chain { head: List<Step>, skipped: Int = 0, tail: List<Step> = [] }

// How the search got to an object. `anchor` is where its chain is after `end_size` steps, so that
// shortening a chain doesn't mean walking it. An object that wasn't reached has a depth of 0.
type Arrival { holder: u32 = 0, reference: u32 = 0, depth: u32 = 0, anchor: u32 = 0 }

pub type Routes { arrivals: List<Arrival> }

pub fn Routes.find(heap: Snapshot) -> Routes {
  var arrivals = List.filled(heap.size(), Arrival {})
  _ = reach.search(heap, (holder, reference, object) => {
    depth = arrivals[holder].depth + 1
    anchor = if depth <= end_size { object } else { arrivals[holder].anchor }
    arrivals[object] = Arrival { holder, reference, depth, anchor }
  })

  Routes { arrivals }
}

spec fn is_strong_reference(heap: Snapshot, step: Step) -> Bool {
  columns = heap.columns
  step.holder < columns.sizes.size
    and columns.starts[step.holder] <= step.reference < columns.starts[step.holder + 1]
    and step.reference < columns.targets.size
    and columns.targets[step.reference].object() == step.object
    and not columns.targets[step.reference].is_weak()
}

// Whether each step is a strong reference that leads to the next, up to `end`.
spec fn leads_to(heap: Snapshot, steps: [Step], end: u32) -> Bool {
  steps.size > 0
    and steps[steps.size - 1].object == end
    and every i in 1..steps.size { steps[i - 1].object == steps[i].holder }
    and every step in steps { is_strong_reference(heap, step) }
}

// The object has to be alive. Unless `whole` is true, the middle of a long chain is left out.
pub fn Routes.chain(self, heap: Snapshot, object: u32, whole: Bool) -> Chain {
  claim result.head.size > 0 and result.head[0].holder == root_set
  claim if whole { result.skipped == 0 }
  claim if result.skipped == 0 {
    leads_to(heap, result.head, object) and result.tail.is_empty()
  } else {
    leads_to(heap, result.head, result.head[result.head.size - 1].object)
      and leads_to(heap, result.tail, object)
  }

  Arrival { depth, anchor, .. } = @arrivals[object]
  skipped = Int(depth) - 2 * end_size

  // The line that stands for the skipped steps has to save at least one line.
  chain = if whole or skipped < 2 {
    Chain { head: @last_steps(heap, object, depth) }
  } else {
    head = @last_steps(heap, anchor, end_size)
    Chain { head, skipped, tail: @last_steps(heap, object, end_size) }
  }

  if chain.head[0].holder != root_set { panic("a chain doesn't start at a root") }
  chain
}

// The search isn't proved, so each step that it recorded is checked against the snapshot.
fn Routes.last_steps(self, heap: Snapshot, end: u32, count: Int) -> List<Step> {
  require count > 0
  claim leads_to(heap, result, end)

  starts = heap.columns.starts
  var steps = List<Step>(), object = end
  for _ in 0..count {
    invariant if steps.is_empty() {
      object == end
    } else {
      steps[0].object == end and steps[steps.size - 1].holder == object
    }

    Arrival { holder, reference, .. } = @arrivals[object]
    target = heap.columns.targets[reference]
    is_real = starts[holder] <= reference < starts[holder + 1] and target.object() == object
    if not is_real or target.is_weak() { panic("a chain has a step that isn't a strong reference") }
    steps.push(Step { holder, reference, object })
    object = holder
  }

  steps.reverse()
  steps
}
