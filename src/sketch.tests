// Small heaps for tests to generate or to write by hand.
import random
import ./runtime { Heap }
import ./snapshot { Snapshot, Strength }

pub table Kind | text: Str {
  node         | "Node"
  array        | "Array"
  blob         | "Blob"
}

// Object 0 is the root set, and things[i] is object i + 1.
pub data Thing { kind: Kind, size: u32 }
pub data Link { from: Int, to: Int, strength: Strength }
pub data Sketch { things: List<Thing>, links: List<Link> }

// Link i is in the field "f{i}", unless i is odd, and then it's the element [i].
pub fn Sketch.snapshot(self) -> Snapshot {
  var heap = Heap.new()
  for thing in @things { _ = heap.allocate(thing.kind.text, thing.size) }
  for i, link in @links {
    if i % 2 == 0 {
      heap.add_field(u32(link.from), "f{i}", u32(link.to), link.strength)
    } else {
      heap.add_element(u32(link.from), u32(i), u32(link.to), link.strength)
    }
  }

  heap.snapshot()
}

// Which link a reference was made from, going by its label.
pub fn link_number(heap: Snapshot, reference: u32) -> Int {
  label = heap.columns.labels[reference]
  if label.is_element() { return label.number() }
  heap.columns.names[label.number()].trim_prefix("f").to_int() else panic("it isn't a link's field")
}

// Makes a Node of each size, and a link for each (from, to).
pub fn of(sizes: [u32], strong: [(Int, Int)], weak: [(Int, Int)] = []) -> Sketch {
  Sketch {
    things: sizes.map(size => Thing { kind: :node, size }),
    links: weak.map(((from, to)) => Link { from, to, strength: :weak })
      + strong.map(((from, to)) => Link { from, to, strength: :strong }),
  }
}

// Makes one list, whose first link is held by a root.
pub fn list_of(count: Int, size: u32 = 8) -> Sketch {
  of(List.filled(count, size), List.filled_by(count, i => (i, i + 1)))
}

// Makes up to 40 objects. The seed also chooses how deep, how tangled and how weak the heap is.
// Purely random links would give shallow heaps, in which the root set dominates nearly everything.
pub fn from_seed(seed: u32) -> Sketch {
  var rng = random.new(seed)
  count = rng.between(1, 40)
  reach = rng.between(1, count)
  weak_share = rng.float() * rng.float() / 2.0
  sizes = [u32(0), 0, 8, 8, 24, 1000, u32.max_value()]
  things = List.filled_by(count, _ => {
    Thing { kind: Kind.all[rng.below(Kind.all.size)], size: sizes[rng.below(sizes.size)] }
  })

  var pairs = List.filled_by(count, i => (rng.between(max(0, i + 1 - reach), i), i + 1))
  for _ in 0..rng.below(2 * count) {
    from = rng.between(0, count)
    spread = if rng.chance(0.7) { reach + 1 } else { count }
    pairs.push((from, rng.between(max(1, from - spread), min(count, from + spread))))
  }

  rng.shuffle(edit pairs)
  links = pairs.map(((from, to)) => {
    Link { from, to, strength: if rng.chance(weak_share) { :weak } else { :strong } }
  })

  Sketch { things, links }
}
