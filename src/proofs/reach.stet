// Why the breadth-first search finds just the live objects, or those that survive a removal.
part of reach

// How the search got to an object. `from` is its holder's place in the queue.
spec data Visit { object: Int, from: Int, reference: Int }

// What the search has done. `places` has each object's place in `visits`, or -1 if it has none.
// `removed` marks the objects that it doesn't enter.
spec data Trail { visits: List<Visit>, places: List<Int>, removed: List<Bool> }

spec fn Trail.start(heap: Snapshot, removed: [Bool]) -> Trail {
  Trail {
    visits: [Visit { object: 0, from: -1, reference: 0 }],
    places: range_list(0, heap.size()).map(object => if object == 0 { 0 } else { -1 }),
    removed,
  }
}

spec fn Trail.adding(self, visit: Visit) -> Trail {
  require 0 <= visit.object < @places.size

  Trail {
    ..self,
    visits: @visits + [visit],
    places: @places.with_item_at(visit.object, @visits.size),
  }
}

spec fn Visit.is_before(self, from: Int, reference: Int) -> Bool {
  @from < from or (@from == from and @reference < reference)
}

// `visits` and `places` agree, and the root set is first.
spec fn Trail.is_numbering(self, heap: Snapshot) -> Bool {
  @places.size == heap.size()
    and @visits.size > 0
    and @places[0] == 0
    and (every place, visit in @visits {
      0 <= visit.object < @places.size and @places[visit.object] == place
    })
    and every object, place in @places {
      place < 0 or (place < @visits.size and @visits[place].object == object)
    }
}

// The search has followed each reference before `next` of the object at `head`, and no other. Each
// visit is by the first of those that leads to its object, and the visits are in that order. A
// removed object has no visit.
spec fn Trail.is_at(self, heap: Snapshot, head: Int, next: Int) -> Bool {
  opaque

  @is_numbering(heap)
    and (every place in 1..@visits.size {
      visit = @visits[place]
      0 <= visit.from < place
        and visit.is_before(head, next)
        and is_strong_reference(heap, @visits[visit.from].object, visit.reference, visit.object)
        and not is_marked(@removed, visit.object)
    })
    and (every later in 1..@visits.size {
      every place in 1..later {
        @visits[place].is_before(@visits[later].from, @visits[later].reference)
      }
    })
    and every from in 0..@visits.size {
      every reference in 0..heap.columns.targets.size {
        object = heap.columns.targets[reference].bits
        is_followed = from < head or (from == head and reference < next)
        if is_followed
            and is_strong_reference(heap, @visits[from].object, reference, object)
            and not is_marked(@removed, object) {
          @places[object] > 0 and @visits[@places[object]].is_before(from, reference + 1)
        }
      }
    }
}

spec fn has_bit(words: [u64], index: Int) -> Bool {
  opaque

  0 <= index < 64 * words.size and words[index / 64] & (u64(1) << (index % 64)) != 0
}

// The search's own variables say the same as the trail.
spec fn Trail.matches(self, heap: Snapshot, queue: [u32], tail: Int, seen: [u64]) -> Bool {
  @is_numbering(heap)
    and tail == @visits.size
    and tail <= queue.size
    and (every place in 0..tail { queue[place] == @visits[place].object })
    and every object in 0..heap.size() { has_bit(seen, object) == (@places[object] >= 0) }
}

proof fn setting_a_bit(before: [u64], after: [u64], index: Int, other: Int) {
  require 0 <= index < 64 * before.size
  require after == before.with_item_at(index / 64, before[index / 64] | (u64(1) <<% (index % 64)))
  claim has_bit(after, other) == (has_bit(before, other) or other == index)
}

proof fn following(heap: Snapshot, trail: Trail, visit: Visit) {
  require trail.is_at(heap, visit.from, visit.reference), 0 <= visit.from < trail.visits.size
  require is_strong_reference(heap, trail.visits[visit.from].object, visit.reference, visit.object)
  require trail.places[visit.object] < 0, not is_marked(trail.removed, visit.object)
  claim trail.adding(visit).is_numbering(heap)
  claim trail.adding(visit).is_at(heap, visit.from, visit.reference + 1)
}

spec fn Trail.is_finished(self, heap: Snapshot) -> Bool { @is_at(heap, @visits.size, 0) }

proof fn visited_is_alive(heap: Snapshot, trail: Trail, place: Int) {
  require trail.is_finished(heap), 0 <= place < trail.visits.size
  decreases place
  claim is_alive(heap, trail.visits[place].object)

  if place > 0 {
    Visit { object, from, reference } = trail.visits[place]
    visited_is_alive(heap, trail, from)
    retention.held_survives(heap, nothing, trail.visits[from].object, object)
  }
}

proof fn visited_just_the_live(heap: Snapshot, trail: Trail, object: Int) {
  require trail.is_finished(heap), trail.removed.is_empty(), 0 <= object < trail.places.size
  claim is_alive(heap, object) == (trail.places[object] >= 0)

  if trail.places[object] >= 0 { visited_is_alive(heap, trail, trail.places[object]) }
  if is_alive(heap, object) {
    retention.survivor_is_marked(heap, nothing, trail.places.map(place => place >= 0), object)
  }
}

// The chain by which the search got to the object at `place`.
spec fn Trail.chain_to(self, place: Int) -> [Step] {
  decreases max(place, 0)

  if not 0 <= place < @visits.size { return [] }
  Visit { object, from, reference } = @visits[place]
  if not 0 <= from < place { return [] }
  holder = u32.wrap(@visits[from].object)
  @chain_to(from) + [Step { holder, reference: u32.wrap(reference), object: u32.wrap(object) }]
}

proof fn visited_has_chain(heap: Snapshot, trail: Trail, place: Int) {
  require trail.is_finished(heap), 0 <= place < trail.visits.size
  decreases place
  claim is_chain(heap, trail.chain_to(place), trail.visits[place].object)
  claim avoids(trail.chain_to(place), trail.removed)

  if place > 0 { visited_has_chain(heap, trail, trail.visits[place].from) }
}

proof fn chain_is_visited(heap: Snapshot, trail: Trail, steps: [Step], end: Int) {
  require trail.is_finished(heap), is_chain(heap, steps, end), avoids(steps, trail.removed)
  decreases steps.size
  claim 0 <= end < trail.places.size and trail.places[end] >= 0

  if steps.size > 0 {
    last = steps[steps.size - 1]
    chain_is_visited(heap, trail, steps[..steps.size - 1], last.holder)
  }
}

proof fn visited_just_the_survivors(heap: Snapshot, trail: Trail, object: Int) {
  require trail.is_finished(heap), 0 <= object < trail.places.size
  claim survives_without(heap, trail.removed, object) == (trail.places[object] >= 0)

  if trail.places[object] >= 0 { visited_has_chain(heap, trail, trail.places[object]) }

  prove every way: Way {
    if is_chain(heap, way.steps, object) and avoids(way.steps, trail.removed) {
      trail.places[object] >= 0
    }
  } by {
    chain_is_visited(heap, trail, way.steps, object)
  }
}
