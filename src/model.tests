// The spec's words, done the slow and obvious way. This works on a Sketch, and calls none of the
// code that it checks.
import ./sketch { Sketch }

// The fewest strong references from the root set to each object, or none if it's unreachable.
// `without` has the objects to take out of the heap first.
pub fn distances(heap: Sketch, without: [Int] = []) -> List<Int?> {
  var found = List<Int?>.filled(heap.things.size + 1, none)
  found[0] = 0
  for distance in 0..heap.things.size {
    if not found.has(distance) { break }
    for link in heap.links {
      if link.strength is :weak or without.has(link.to) { continue }
      if found[link.from] == distance and found[link.to] is none { found[link.to] = distance + 1 }
    }
  }

  found
}

pub fn alive(heap: Sketch, without: [Int] = []) -> List<Int> {
  found = distances(heap, without)
  List.filled_by(heap.things.size, i => i + 1).filter(object => found[object] is not none)
}

// The objects that would become unreachable without this one, including itself.
pub fn kept_by(heap: Sketch, object: Int) -> List<Int> { kept_by_all(heap, [object]) }

// The objects that would become unreachable without all of these, including themselves.
pub fn kept_by_all(heap: Sketch, objects: [Int]) -> List<Int> {
  left = alive(heap, without: objects)
  alive(heap).filter(other => not left.has(other))
}

// For each object, the nearest other one that it would be unreachable without, or 0 if there's no
// such object. That's the one that keeps the fewest. It's none if the object isn't alive.
pub fn nearest_dominators(heap: Sketch) -> List<Int?> {
  live = alive(heap)
  kept = List.filled_by(heap.things.size + 1, object => kept_by(heap, object))
  List.filled_by(heap.things.size + 1, object => {
    if not live.has(object) { return none }
    keepers = live.filter(other => other != object and kept[other].has(object))
    some(keepers.min_by(other => kept[other].size) else 0)
  })
}

pub fn bytes_of(heap: Sketch, objects: [Int]) -> Int {
  objects.sum(object => Int(heap.things[object - 1].size))
}

// The live objects, by the bytes that they keep and then by number.
pub fn ranking(heap: Sketch) -> List<Int> {
  alive(heap).sorted_by(object => (-bytes_of(heap, kept_by(heap, object)), object))
}

pub fn alive_of_kind(heap: Sketch, type_name: Str) -> List<Int> {
  alive(heap).filter(object => heap.things[object - 1].kind.text == type_name)
}

// For each object, the positions in `links` of the chain that should be shown. It keeps trying each
// link until none gives a shorter chain, or one that's as short and has earlier links.
pub fn best_chains(heap: Sketch) -> List<List<Int>?> {
  var best = List<List<Int>?>.filled(heap.things.size + 1, none), is_settled = false
  best[0] = List<Int>()
  while not is_settled {
    is_settled = true
    for i, link in reverse heap.links {
      if link.strength is :weak { continue }
      start = best[link.from] else continue
      chain = start + [i]
      if best[link.to] is some(known) and (known.size, known) <= (chain.size, chain) { continue }
      best[link.to] = chain
      is_settled = false
    }
  }

  best
}
