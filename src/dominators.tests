import ./model
import ./sketch { Sketch }

// Each object's nearest dominator, as an object.
fn nearest(heap: Sketch) -> List<Int?> {
  tree = Tree.of(heap.snapshot())
  List.filled_by(heap.things.size + 1, object => {
    tree.node(u32(object)).map(node => Int(tree.objects[tree.dominators[node]]))
  })
}

test "neither side of a diamond dominates its bottom, unless the other is weak" {
  sides = [(0, 1), (1, 2), (1, 3), (2, 4)]
  expect nearest(sketch.of([8; 4], sides + [(3, 4)])) == [none, 0, 1, 1, 1]
  expect nearest(sketch.of([8; 4], sides, weak: [(3, 4)])) == [none, 0, 1, 1, 2]
}

test "a reference from garbage isn't another way in" {
  expect nearest(sketch.of([8; 3], [(0, 1), (1, 2), (3, 2)])) == [none, 0, 1, none]
}

test "the graph in Lengauer and Tarjan's paper" {
  // Their R is the root set, and A to L are 1 to 12.
  pairs = "RC RB RA AD BE BA BD CF CG DL EH FI GI GJ HE HK IK JI KI LH".words().list()
  letters = "RABCDEFGHIJKL"
  links = pairs.map(pair => (letters.find_or_end(pair[0]), letters.find_or_end(pair[1])))
  expect nearest(sketch.of([8; 12], links)) == [none, 0, 0, 0, 0, 0, 3, 3, 0, 0, 7, 0, 4]
}

test "every heap of three objects" {
  for chosen in 0..1 << 12 {
    pairs = List.filled_by(12, i => i).filter(i => (chosen >> i) & 1 == 1)
    heap = sketch.of([8; 3], pairs.map(i => (i / 3, i % 3 + 1)))
    expect nearest(heap) == model.nearest_dominators(heap)
  }
}

test "the tree is the model's" (seed: u32) {
  heap = sketch.from_seed(seed)
  expect nearest(heap) == model.nearest_dominators(heap)
}
