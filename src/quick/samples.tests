// Heaps that span several blocks, for comparing the work on a stored snapshot with the plain code.
import io
import random
import ../heap_file
import ../sketch { Link, Sketch, Thing }
import ../snapshot { Snapshot, Strength }
import ../stored { Stored }
import ./grain { Grain }

pub fn store(heap: Snapshot) -> Stored {
  io.save("heap", heap_file.encode(heap))
  Stored.open("heap")
}

pub fn small_grain(seed: u32) -> Grain {
  var rng = random.new(seed)
  Grain {
    block: 64 * rng.between(1, 2),
    blocks_per_read: rng.between(1, 2),
    batch: rng.between(1, 3),
    references: rng.between(1, 200),
    stripe_bits: rng.between(6, 7),
    crowd: 1 << rng.below(8),
    spare_clusters: rng.below(3),
    wide: rng.between(1, 12),
    round: 1 << rng.below(10),
    marks_per_cluster: 1 << rng.below(16),
    scouted: 1 << rng.below(10),
  }
}

// Puts up to 12 small heaps in a row. Each hangs from an earlier object, and some links cross
// between them.
pub fn large_sketch(seed: u32) -> Sketch {
  var rng = random.new(seed), things = List<Thing>(), links = List<Link>()
  has_huge_sizes = rng.chance(0.2)
  for _ in 0..rng.between(1, 12) {
    part = sketch.from_seed(u32(rng.below(1 << 32)))
    (before, parent) = (things.size, rng.between(0, things.size))
    is_tree = rng.chance(0.5)
    var held = Set<Int>()
    for link in part.links {
      if is_tree and (link.to <= link.from or not held.add(link.to)) { continue }
      from = if link.from == 0 { parent } else { before + link.from }
      links.push(Link { ..link, from, to: before + link.to })
    }

    for thing in part.things {
      things.push(if has_huge_sizes { thing } else { Thing { ..thing, size: thing.size % 1001 } })
    }
  }

  hub = rng.between(0, things.size)
  for _ in 0..rng.below(1 << rng.below(8)) {
    from = if rng.chance(0.5) { hub } else { rng.between(0, things.size) }
    strength = if rng.chance(0.1) { Strength.weak } else { :strong }
    links.push(Link { from, to: rng.between(1, things.size), strength })
  }

  Sketch { things, links }
}
