import ./model
import ./sketch { Kind, Sketch }
import ./snapshot { Columns }

fn modeled(heap: Sketch, type_name: Str) -> Amount {
  objects = model.alive_of_kind(heap, type_name)
  Amount { objects: objects.size, bytes: model.bytes_of(heap, objects) }
}

test "garbage and weakly held objects aren't counted" {
  heap = sketch.of([1, 2, 4], [(0, 1)], weak: [(1, 2)])
  expect census(heap.snapshot()) == Map.of_pairs([("Node", Amount { objects: 1, bytes: 1 })])
}

test "two types with one name are counted together" {
  columns = sketch.of([1, 2], [(0, 1), (0, 2)]).snapshot().columns
  heap = Snapshot.of(Columns { ..columns, names: ["(roots)", "Node", "Node"], types: [0, 1, 2] })
  expect census(heap) == Map.of_pairs([("Node", Amount { objects: 2, bytes: 3 })])
}

test "new types and vanished ones are listed, by growth and then by name" {
  some_bytes = Amount { objects: 1, bytes: 8 }
  before: Census = Map.of_pairs([("Gone", some_bytes), ("Same", some_bytes)])
  after: Census = Map.of_pairs([("Same", some_bytes), ("New", some_bytes), ("Also", some_bytes)])
  expect compare(before, after).map(row => row.type_name) == ["Also", "New", "Same", "Gone"]
}

test "each type's growth is the model's, and they add up" (first: u32, second: u32) {
  (before, after) = (sketch.from_seed(first), sketch.from_seed(second))
  rows = compare(census(before.snapshot()), census(after.snapshot()))
  expected = Kind.all.map(kind => {
    change = Change { before: modeled(before, kind.text), after: modeled(after, kind.text) }
    Row { type_name: kind.text, change }
  })

  expect rows.sorted_by(row => row.type_name)
    == expected
      .filter(row => row.change.before.objects + row.change.after.objects > 0)
      .sorted_by(row => row.type_name)
  expect rows.sum(row => row.change.after.bytes - row.change.before.bytes)
    == model.bytes_of(after, model.alive(after)) - model.bytes_of(before, model.alive(before))
}
