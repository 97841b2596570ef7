import ./model
import ./sketch

test "neither a weak reference nor an unreachable cycle keeps anything alive" {
  heap =
    sketch.of([8, 8, 8, 8, 8], [(0, 1), (2, 3), (3, 2), (3, 1), (1, 5)], weak: [(1, 2), (0, 4)])
  expect live_objects(heap.snapshot()).list() == [0, 1, 5]
}

test "an empty heap has only its root set" {
  expect live_objects(sketch.of([], []).snapshot()).list() == [0]
}

test "a wide heap fills several words of marks" {
  heap = sketch.of(List.filled(200, u32(8)), List.filled_by(100, i => (0, 2 * i + 2)))
  expect live_objects(heap.snapshot()).list() == List.filled_by(101, i => Size(2 * i))
}

test "the live objects are the model's" (seed: u32) {
  heap = sketch.from_seed(seed)
  expect live_objects(heap.snapshot()).list().map(object => Int(object)) == [0] + model.alive(heap)
}

test "the survivors are the model's" (seed: u32, chosen: List<u8>) {
  heap = sketch.from_seed(seed)
  removed = chosen.map(number => Int(number) % (heap.things.size + 1))
  marks = List.filled_by(heap.things.size + 1, object => removed.has(object))
  expect survivors(heap.snapshot(), marks).list().map(object => Int(object))
    == [0] + model.alive(heap, without: removed)
}
