// Why the search's chains are the best: the queue has the objects in the order of their chains.
part of reach

spec fn Trail.is_recorded_in(self, arrivals: [Arrival]) -> Bool {
  arrivals.size == @places.size
    and arrivals.size > 0
    and arrivals[root_set].depth == 0
    and every place in 1..@visits.size {
      Visit { object, from, reference } = @visits[place]
      0 <= object < arrivals.size
        and 0 <= from < place
        and arrivals[object].holder == @visits[from].object
        and arrivals[object].reference == reference
        and follows_holder(arrivals, object)
    }
}

spec fn follows_holder(arrivals: [Arrival], object: Int) -> Bool {
  require 0 <= object < arrivals.size

  Arrival { holder, depth, anchor, .. } = arrivals[object]
  holder < arrivals.size
    and depth == arrivals[holder].depth + 1
    and if depth <= anchor_depth { anchor == object } else { anchor == arrivals[holder].anchor }
}

spec fn is_searched(heap: Snapshot, trail: Trail, arrivals: [Arrival]) -> Bool {
  opaque

  claim if result {
    trail.places.size == heap.size() and arrivals.size == heap.size()
  }

  claim if result { trail.places[0] == 0 and arrivals[0].depth == 0 }

  trail.is_finished(heap) and trail.removed.is_empty() and trail.is_recorded_in(arrivals)
}

pub proof fn steps_split(arrivals: [Arrival], end: u32, count: Int, first: Int) {
  require 0 < first <= count
  decreases count

  spec steps = steps_to(arrivals, end, count)
  claim steps[..first] == steps_to(arrivals, steps[first - 1].object, first)
  claim steps[first..] == steps_to(arrivals, end, count - first)

  if first < count {
    steps_split(arrivals, (arrivals.get(end) else Arrival {}).holder, count - 1, first)
  }
}

proof fn last_step(heap: Snapshot, trail: Trail, arrivals: [Arrival], object: u32) {
  require is_searched(heap, trail, arrivals), 0 < object < heap.size(), trail.places[object] >= 0

  spec holder = arrivals[object].holder
  spec reference = arrivals[object].reference
  claim is_strong_reference(heap, holder, reference, object) and follows_holder(arrivals, object)
  claim 0 <= trail.places[holder] < trail.places[object] < trail.visits.size
  claim trail.visits[trail.places[object]]
    == Visit { object, from: trail.places[holder], reference }
  claim route(arrivals, object) == route(arrivals, holder) + [Step { holder, reference, object }]
}

proof fn route_is_chain(heap: Snapshot, trail: Trail, arrivals: [Arrival], object: u32) {
  require is_searched(heap, trail, arrivals), object < heap.size(), trail.places[object] >= 0
  decreases trail.places[object]

  spec steps = route(arrivals, object)
  claim is_chain(heap, steps, object)
  claim if steps.size >= anchor_depth { arrivals[object].anchor == steps[anchor_depth - 1].object }

  if object != root_set {
    last_step(heap, trail, arrivals, object)
    route_is_chain(heap, trail, arrivals, arrivals[object].holder)
  }
}

proof fn preferred_with_steps(a: [Step], b: [Step], after_a: Step, after_b: Step) {
  require is_preferred(a, b) or (a == b and after_a.reference < after_b.reference)
  claim is_preferred(a + [after_a], b + [after_b])
}

spec fn step_into(arrivals: [Arrival], object: u32) -> Step {
  require object < arrivals.size

  Step { holder: arrivals[object].holder, reference: arrivals[object].reference, object }
}

proof fn earlier_is_preferred(heap: Snapshot, trail: Trail, arrivals: [Arrival], a: u32, b: u32) {
  require is_searched(heap, trail, arrivals), a < heap.size(), b < heap.size()
  require 0 <= trail.places[a] < trail.places[b]
  decreases trail.places[a]
  claim is_preferred(route(arrivals, a), route(arrivals, b))

  if a != root_set {
    (into_a, into_b) = (step_into(arrivals, a), step_into(arrivals, b))
    if into_a.holder != into_b.holder {
      earlier_is_preferred(heap, trail, arrivals, into_a.holder, into_b.holder)
    }
  }
}

proof fn no_step_is_earlier(heap: Snapshot, trail: Trail, step: Step) {
  require trail.is_finished(heap),
    is_strong_reference(heap, step.holder, step.reference, step.object)
  require trail.places[step.holder] >= 0, not is_marked(trail.removed, step.object)
  claim trail.places[step.object] > 0
  claim trail.visits[trail.places[step.object]].is_before(
    trail.places[step.holder],
    step.reference + 1,
  )
}

proof fn no_chain_is_better(
  heap: Snapshot,
  trail: Trail,
  arrivals: [Arrival],
  other: [Step],
  end: u32,
) {
  require is_searched(heap, trail, arrivals), is_chain(heap, other, end)
  decreases other.size
  claim end < heap.size() and trail.places[end] >= 0
  claim other == route(arrivals, end) or is_preferred(route(arrivals, end), other)

  if other.size > 0 {
    (rest, last) = (other[..other.size - 1], other[other.size - 1])
    no_chain_is_better(heap, trail, arrivals, rest, last.holder)
    no_step_is_earlier(heap, trail, last)
    ours = step_into(arrivals, end)
    if ours.holder != last.holder {
      earlier_is_preferred(heap, trail, arrivals, ours.holder, last.holder)
      preferred_in_turn(route(arrivals, ours.holder), route(arrivals, last.holder), rest)
    }

    if ours != last or route(arrivals, ours.holder) != rest {
      preferred_with_steps(route(arrivals, ours.holder), rest, ours, last)
    }
  }
}

proof fn preferred_in_turn(a: [Step], b: [Step], c: [Step]) {
  require is_preferred(a, b), b == c or is_preferred(b, c)
  claim is_preferred(a, c)
}

proof fn route_is_best(heap: Snapshot, trail: Trail, arrivals: [Arrival], object: u32) {
  require trail.is_finished(heap), trail.is_recorded_in(arrivals), is_alive(heap, object)
  require trail.removed.is_empty()
  claim has_best_route(heap, arrivals, object)

  visited_just_the_live(heap, trail, object)
  route_is_chain(heap, trail, arrivals, object)
  prove every other: List<Step> {
    if is_chain(heap, other, object) {
      other == route(arrivals, object) or is_preferred(route(arrivals, object), other)
    }
  } by {
    no_chain_is_better(heap, trail, arrivals, other, object)
  }
}
