test "a snapshot groups references by holder, in the order they were made" {
  var heap = Heap.new()
  array = heap.allocate("Array", 32)
  first = heap.allocate("Item", 16)
  second = heap.allocate("Item", 24)
  heap.add_field(second, "owner", array, :weak)
  heap.add_element(array, 0, first)
  heap.add_field(snapshot.root_set, "items", array)
  heap.add_element(array, 1, second)

  expect heap.snapshot().columns == Columns {
    names: ["(roots)", "Array", "Item", "owner", "items"],
    types: [0, 1, 2, 2],
    sizes: [0, 32, 16, 24],
    starts: [0, 1, 3, 3, 4],
    targets: [
      Target.new(array, :strong),
      Target.new(first, :strong),
      Target.new(second, :strong),
      Target.new(array, :weak),
    ],
    labels: [Label.field(4), Label.element(0), Label.element(1), Label.field(3)],
  }
}

test "a store replaces the reference, and leaves the old object in the heap" {
  var heap = Heap.new()
  slot = heap.add_field(snapshot.root_set, "current", heap.allocate("Item", 16))
  heap.store(slot, heap.allocate("Item", 24))

  columns = heap.snapshot().columns
  expect columns.targets == [Target.new(2, :strong)] and columns.sizes == [0, 16, 24]
}
