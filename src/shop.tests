import ./holders { Holders, holder_of }

test "the listeners and the log hold the most, and the weak cache holds no image" {
  heap = run(20_000, 1)
  holders = Holders.of(heap)
  expect holders.biggest(5, _ => true).map(holder => heap.type_name(holder.object))
    == ["EventBus", "Listener[]", "AuditLog", "LogEntry", "LogEntry"]

  images = List.filled_by(heap.size(), i => u32(i)).filter(i => heap.type_name(i) == "Image")
  expect images.size > 500 and images.all(image => holder_of(holders, image) is none)
}

test "a shorter run is the start of a longer one, and another seed gives another run" {
  earlier = run(100, 7).columns.types
  expect run(200, 7).columns.types[..earlier.size] == earlier
  expect run(100, 8).columns.types != earlier
}
