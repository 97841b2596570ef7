import ./model
import ./sketch { Link, Sketch }

fn chain_to(heap: Sketch, object: Int, whole: Bool) -> Chain {
  taken = heap.snapshot()
  Routes.find(taken).chain(taken, u32(object), whole)
}

fn objects(steps: [Step]) -> List<Int> { steps.map(step => Int(step.object)) }

test "a chain takes the short way, unless that's weak" {
  long_way = [(0, 1), (1, 2), (2, 3), (3, 4)]
  expect objects(chain_to(sketch.of([8; 4], long_way + [(1, 4)]), 4, true).head) == [1, 4]
  expect objects(chain_to(sketch.of([8; 4], long_way, weak: [(1, 4)]), 4, true).head)
    == [1, 2, 3, 4]
}

test "of a weak and a strong reference to the same object, a chain names the strong one" {
  expect chain_to(sketch.of([8], [(0, 1)], weak: [(0, 1)]), 1, true).head
    == [Step { holder: 0, reference: 1, object: 1 }]
}

test "only a chain of 14 steps or more is shortened" {
  expect chain_to(sketch.list_of(20), 13, false) == chain_to(sketch.list_of(20), 13, true)

  chain = chain_to(sketch.list_of(20), 14, false)
  expect objects(chain.head) == [1, 2, 3, 4, 5, 6] and chain.skipped == 2
  expect objects(chain.tail) == [9, 10, 11, 12, 13, 14]
}

test "every chain follows strong links, and is as short as the model's" (seed: u32) {
  heap = sketch.from_seed(seed)
  taken = heap.snapshot()
  routes = Routes.find(taken)
  distances = model.distances(heap)
  for object in model.alive(heap) {
    steps = routes.chain(taken, u32(object), true).head
    expect steps.size == distances[object]

    var from = 0
    for to in objects(steps) {
      expect heap.links.has(Link { from, to, strength: :strong })
      from = to
    }

    expect from == object

    // A shortened chain is the two ends of the whole one.
    Chain { head, skipped, tail } = routes.chain(taken, u32(object), false)
    expect head == steps[..head.size] and tail == steps[head.size + skipped..]
  }
}

test "a tie goes by the first reference that differs, and not by the last or by object number" {
  heap = sketch.of([8; 5], [(1, 3), (3, 5), (0, 2), (0, 1), (2, 4), (4, 5)])
  expect objects(chain_to(heap, 5, true).head) == [2, 4, 5]
}

test "of the shortest chains, each is the model's choice" (seed: u32) {
  heap = sketch.from_seed(seed)
  taken = heap.snapshot()
  routes = Routes.find(taken)
  best = model.best_chains(heap)
  for object in model.alive(heap) {
    steps = routes.chain(taken, u32(object), true).head
    expect best[object] == steps.map(step => sketch.link_number(taken, step.reference))
  }
}
