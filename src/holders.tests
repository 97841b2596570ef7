import ./model
import ./sketch { Sketch }

// Other modules' tests use this too. Returns none if the object isn't alive.
pub fn holder_of(all: Holders, object: u32) -> Holder? { all.at(try all.tree.node(object)) }

fn retained_bytes(heap: Sketch) -> List<Int?> {
  holders = Holders.of(heap.snapshot())
  List.filled_by(heap.things.size, i => holder_of(holders, u32(i + 1))?.retained.bytes)
}

test "a shared object counts for what dominates it, and not for those that share it" {
  heap = sketch.of([1, 2, 4, 8], [(0, 1), (1, 2), (1, 3), (2, 4), (3, 4)])
  expect retained_bytes(heap) == [15, 2, 4, 8]
}

test "a cycle is retained by its way in" {
  expect retained_bytes(sketch.of([1, 2, 4], [(0, 1), (1, 2), (2, 3), (3, 1)])) == [7, 6, 4]
}

test "a weak cache retains only itself, and takes nothing from the real owner" {
  heap = sketch.of([1, 2, 100, 200], [(0, 1), (0, 2), (2, 3)], weak: [(1, 3), (1, 4)])
  expect retained_bytes(heap) == [1, 102, 100, none]
}

test "a retained size can be over 4 GiB" {
  heap = sketch.of([u32.max_value(); 2], [(0, 1), (1, 2)])
  expect retained_bytes(heap) == [8_589_934_590, 4_294_967_295]
}

test "an object retains exactly what would be unreachable without it" (seed: u32) {
  heap = sketch.from_seed(seed)
  holders = Holders.of(heap.snapshot())
  alive = model.alive(heap)
  expect holders.total() == Amount { objects: alive.size, bytes: model.bytes_of(heap, alive) }

  for object in 1..=heap.things.size {
    kept = model.kept_by(heap, object)
    expected = Amount { objects: kept.size, bytes: model.bytes_of(heap, kept) }
    expect holder_of(holders, u32(object))?.retained
      == if alive.has(object) { expected } else { none }
  }
}

test "the biggest holders are the first of the model's ranking" (seed: u32) {
  heap = sketch.from_seed(seed)
  holders = Holders.of(heap.snapshot())
  ranking = model.ranking(heap)
  for count in 1..=heap.things.size + 1 {
    expect holders.biggest(count, _ => true).map(holder => Int(holder.object))
      == ranking.first_items(count)
  }
}

test "folding leaves out just the objects whose dominator has their type" (seed: u32) {
  heap = sketch.from_seed(seed)
  taken = heap.snapshot()
  nearest = model.nearest_dominators(heap)
  expected = model.ranking(heap).filter(object => {
    dominator = nearest[object] else panic("a ranked object is alive")
    dominator == 0 or heap.things[dominator - 1].kind != heap.things[object - 1].kind
  })

  spelled = spellings.of(taken.columns.names)
  folded = Holders.of(taken).biggest(5, holder => not holder.is_folded(taken, spelled))
  expect folded.map(holder => Int(holder.object)) == expected.first_items(5)
}

test "taking out the weak references changes nothing" (seed: u32) {
  heap = sketch.from_seed(seed)
  strong_only = Sketch { ..heap, links: heap.links.filter(link => link.strength is :strong) }
  expect Holders.of(heap.snapshot()).biggest(99, _ => true)
    == Holders.of(strong_only.snapshot()).biggest(99, _ => true)
}
