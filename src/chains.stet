// The shortest chain of strong references from a root to each live object.
import ./reach { Arrival, steps_to }
import ./retention { Step, is_alive, is_best_chain, is_strong_reference }
import ./snapshot { Snapshot, root_set }

// A chain may have millions of steps, so one that's shortened keeps only this many at each end.
const end_size = reach.anchor_depth

// `skipped` steps are left out between `head` and `tail`. If none are, it's all in `head`.
pub data Chain { head: List<Step>, skipped: Int = 0, tail: List<Step> = [] }

// Whether the chain is these steps, apart from those that it says it leaves out.
pub spec fn Chain.shows(self, steps: [Step]) -> Bool {
  @skipped >= 0
    and @head.size + @skipped + @tail.size == steps.size
    and @head == steps[..@head.size]
    and @tail == steps[@head.size + @skipped..]
    and if @skipped == 0 { @tail.is_empty() }
}

pub type Routes { arrivals: List<Arrival> }

pub spec fn Routes.are_for(self, heap: Snapshot) -> Bool {
  every object: u32 {
    if is_alive(heap, object) { reach.has_best_route(heap, @arrivals, object) }
  }
}

pub spec fn Routes.all_steps(self, object: u32) -> [Step] { reach.route(@arrivals, object) }

pub fn Routes.find(heap: Snapshot) -> Routes {
  claim result.are_for(heap)

  Routes { arrivals: reach.find_arrivals(heap) }
}

// Whether each step is a strong reference that leads to the next, up to `end`.
spec fn leads_to(heap: Snapshot, steps: [Step], end: u32) -> Bool {
  steps.size > 0
    and steps[steps.size - 1].object == end
    and every i in 1..steps.size { steps[i - 1].object == steps[i].holder }
    and every step in steps {
      is_strong_reference(heap, step.holder, step.reference, step.object)
    }
}

// The object has to be alive. Unless `whole` is true, the middle of a long chain is left out.
pub fn Routes.chain(self, heap: Snapshot, object: u32, whole: Bool) -> Chain {
  claim result.head.size > 0 and result.head[0].holder == root_set
  claim if whole { result.skipped == 0 }
  claim if result.skipped == 0 {
    leads_to(heap, result.head, object) and result.tail.is_empty()
  } else {
    leads_to(heap, result.head, result.head[result.head.size - 1].object)
      and leads_to(heap, result.tail, object)
  }

  // No chain is shorter, and of those that are as short, this one's references come first.
  claim if @are_for(heap) and is_alive(heap, object) {
    result.shows(@all_steps(object)) and is_best_chain(heap, @all_steps(object), object)
  }

  Arrival { depth, anchor, .. } = @arrivals[object]
  skipped = Int(depth) - 2 * end_size

  // The line that stands for the skipped steps has to save at least one line.
  chain = if whole or skipped < 2 {
    Chain { head: @last_steps(heap, object, depth) }
  } else {
    proof reach.steps_split(@arrivals, object, depth, end_size)
    proof reach.steps_split(@arrivals, object, depth, depth - end_size)
    head = @last_steps(heap, anchor, end_size)
    Chain { head, skipped, tail: @last_steps(heap, object, end_size) }
  }

  if chain.head[0].holder != root_set { panic("a chain doesn't start at a root") }
  chain
}

// Each step is checked, in case the routes are another snapshot's.
fn Routes.last_steps(self, heap: Snapshot, end: u32, count: Int) -> List<Step> {
  require count > 0
  claim leads_to(heap, result, end) and result == steps_to(@arrivals, end, count)

  starts = heap.columns.starts
  var steps = List<Step>(), object = end
  for done in 0..count {
    invariant steps_to(@arrivals, object, count - done) + steps.reversed()
      == steps_to(@arrivals, end, count)
    invariant if steps.is_empty() {
      object == end
    } else {
      steps[0].object == end and steps[steps.size - 1].holder == object
    }

    Arrival { holder, reference, .. } = @arrivals[object]
    target = heap.columns.targets[reference]
    is_real = starts[holder] <= reference < starts[holder + 1] and target.object() == object
    if not is_real or target.is_weak() { panic("a chain has a step that isn't a strong reference") }
    steps.push(Step { holder, reference, object })
    object = holder
  }

  steps.reverse()
  steps
}
