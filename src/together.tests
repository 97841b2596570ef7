import ./holders { Holders }
import ./labeled
import ./model
import ./sketch { Kind, Sketch }

// Objects 1 and 2 are Blobs, and the rest are Nodes. Each has its own bit for a size.
fn two_blobs(strong: [(Int, Int)], weak: [(Int, Int)] = []) -> Together {
  var heap = sketch.of([1, 2, 4, 8], strong, weak)
  for edit thing in heap.things[..2] { thing.kind = :blob }
  Together.of(heap.snapshot(), "Blob")
}

test "what two of a type share is counted, though neither retains it" {
  expect two_blobs([(0, 1), (0, 2), (1, 3), (2, 3), (3, 4)])
    == Together { own: Amount { objects: 2, bytes: 3 }, retained: Amount { objects: 4, bytes: 15 } }
}

test "what another type also holds isn't counted, unless it holds it weakly" {
  links = [(0, 1), (0, 2), (0, 4), (1, 3), (2, 3)]
  expect two_blobs(links + [(4, 3)]).retained == Amount { objects: 2, bytes: 3 }
  expect two_blobs(links, weak: [(4, 3)]).retained == Amount { objects: 3, bytes: 7 }
}

test "one that's inside another is counted once, even with another type between them" {
  expect two_blobs([(0, 1), (1, 3), (3, 2), (2, 4)]).retained == Amount { objects: 4, bytes: 15 }
}

test "garbage isn't counted, whether it has the type or is weakly held by it" {
  first = Amount { objects: 1, bytes: 1 }
  expect two_blobs([(0, 1), (2, 3)], weak: [(1, 2), (1, 4)])
    == Together { own: first, retained: first }
}

test "the root set is neither counted nor taken out, whatever its type" {
  var columns = sketch.of([8], [(0, 1)]).snapshot().columns
  expect Together.of(Snapshot.of(columns), "(roots)") == Together {}

  columns.types[0] = columns.types[1]
  node = Amount { objects: 1, bytes: 8 }
  expect Together.of(Snapshot.of(columns), "Node") == Together { own: node, retained: node }
}

fn amount_of(heap: Sketch, objects: [Int]) -> Amount {
  Amount { objects: objects.size, bytes: model.bytes_of(heap, objects) }
}

// These snapshots store each name twice.
test "a type retains exactly what would be unreachable without all of it" (seed: u32, kind: Kind) {
  sample = labeled.from_seed(seed)
  members = model.alive_of_kind(sample.heap, kind.text)
  expect Together.of(sample.snapshot(), kind.text) == Together {
    own: amount_of(sample.heap, members),
    retained: amount_of(sample.heap, model.kept_by_all(sample.heap, members)),
  }
}

test "a type retains no less than any of its objects, and no more than is alive" (
  seed: u32,
  kind: Kind,
) {
  heap = sketch.from_seed(seed).snapshot()
  (all, each_one) = (Together.of(heap, kind.text), Holders.of(heap))
  expect all.own.bytes <= all.retained.bytes <= each_one.total().bytes
  for holder in each_one.biggest(heap.size(), one => heap.type_name(one.object) == kind.text) {
    expect holder.retained.bytes <= all.retained.bytes
  }
}
