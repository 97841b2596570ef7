// Sketches whose links share a few labels, so that objects end up in the same groups.
import random
import ./runtime { Heap }
import ./sketch { Link, Sketch, Thing }
import ./snapshot { Label, Snapshot }

// fields[i] is the name of link i's field, or none if it's an element.
pub data Labeled { heap: Sketch, fields: List<Text?> }

pub fn from_seed(seed: u32) -> Labeled {
  heap = sketch.from_seed(seed)
  var rng = random.new(seed)
  choices: List<Text?> = [none, "b", "[]", "Node", "a", ""]
  variety = rng.between(1, choices.size)
  Labeled { heap, fields: heap.links.map(_ => choices[rng.below(variety)]) }
}

// The same heap at another moment: a few of its objects and links are different.
pub fn Labeled.changed(self, seed: u32) -> Labeled {
  var rng = random.new(seed), other = copy self
  edit things = other.heap.things
  edit links = other.heap.links
  for _ in 0..rng.below(6) {
    (thing, link) = (rng.below(things.size), rng.below(links.size))
    match rng.below(4) {
      0 => things[thing].size = u32(8 * rng.below(4))
      1 => things[thing].kind = things[rng.below(things.size)].kind
      2 => links[link].from = rng.between(0, things.size)
      else => links[link].strength = :weak
    }
  }

  other
}

// Every name is stored twice, and objects and references take turns to have each copy.
pub fn Labeled.snapshot(self) -> Snapshot {
  var heap = Heap.new()
  for thing in @heap.things { _ = heap.allocate(thing.kind.text, thing.size) }
  for i, link in @heap.links {
    if @fields[i] is some(field) {
      heap.add_field(u32(link.from), field, u32(link.to), link.strength)
    } else {
      heap.add_element(u32(link.from), u32(i), u32(link.to), link.strength)
    }
  }

  var columns = heap.snapshot().columns
  count = u32(columns.names.size)
  columns.names = columns.names + columns.names
  for i in 0..columns.types.size by 2 { columns.types[i] += count }
  for i in 0..columns.labels.size by 2 { columns.labels[i].bits += count }
  Snapshot.of(columns)
}
