// One root holds an array, which has a weak reference to itself.
fn sample() -> Columns {
  Columns {
    names: ["(roots)", "Array", "main"],
    types: [0, 1],
    sizes: [0, 24],
    starts: [0, 1, 2],
    targets: [Target.new(1, :strong), Target.new(1, :weak)],
    labels: [Label.field(2), Label.element(7)],
  }
}

test "well-formed columns are accepted" { expect Snapshot.of(sample()).size() == 2 }

test "each flaw is named" {
  expect Snapshot.of(Columns { ..sample(), types: [], sizes: [], starts: [0] }) fails :bad_counts
  expect Snapshot.of(Columns { ..sample(), types: [0] }) fails :bad_counts
  expect Snapshot.of(Columns { ..sample(), labels: [] }) fails :bad_counts
  expect Snapshot.of(Columns { ..sample(), sizes: [8, 24] }) fails :bad_root_set
  expect Snapshot.of(Columns { ..sample(), starts: [1, 1, 2] }) fails :bad_starts
  expect Snapshot.of(Columns { ..sample(), starts: [0, 3, 2] }) fails :bad_starts
  expect Snapshot.of(Columns { ..sample(), starts: [0, 1, 1] }) fails :bad_starts
  expect Snapshot.of(Columns { ..sample(), types: [0, 3] }) fails :bad_type
  expect Snapshot.of(Columns {
    ..sample(),
    labels: [Label.field(3), Label.element(7)],
  }) fails :bad_label
}

test "a reference can't point past the last object, or to the root set" {
  target = Target.new(each(0, 2), each(Strength.all))
  expect Snapshot.of(Columns { ..sample(), targets: [target, target] }) fails :bad_target
}

test "a label keeps its number and its kind" (number: Number) {
  expect Label.field(number).number() == number and not Label.field(number).is_element()
  expect Label.element(number).number() == number and Label.element(number).is_element()
}
