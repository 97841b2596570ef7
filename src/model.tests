// The spec's words, done the slow and obvious way. This works on a Sketch, and calls none of the
// code that it checks.
import ./sketch { Sketch }

// The fewest strong references from the root set to each object, or none if it's unreachable.
// `without` is an object to take out of the heap first.
pub fn distances(heap: Sketch, without: Int? = none) -> List<Int?> {
  var found = List<Int?>.filled(heap.things.size + 1, none)
  found[0] = 0
  for distance in 0..heap.things.size {
    if not found.has(distance) { break }
    for link in heap.links {
      if link.strength is :weak or link.to == without { continue }
      if found[link.from] == distance and found[link.to] is none { found[link.to] = distance + 1 }
    }
  }

  found
}

pub fn alive(heap: Sketch, without: Int? = none) -> List<Int> {
  found = distances(heap, without)
  List.filled_by(heap.things.size, i => i + 1).filter(object => found[object] is not none)
}
