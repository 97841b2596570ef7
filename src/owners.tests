import random
import ./labeled { Labeled }
import ./model
import ./owners_model { Line }
import ./sketch { Link, Thing }

data Request { earlier: Labeled?, later: Labeled, only_type: Text?, limits: Limits }

fn request(seed: u32) -> Request {
  var rng = random.new(seed +% 1)
  later = labeled.from_seed(seed)
  earliers: List<Labeled?> = [none, later.changed(seed), labeled.from_seed(seed +% 2)]
  types: List<Text?> = [none, none, none, "Node", "Blob", "Missing"]
  Request {
    earlier: earliers[rng.below(earliers.size)],
    later,
    only_type: types[rng.below(types.size)],
    limits: Limits { top: rng.between(1, 1 << rng.below(7)), depth: rng.between(1, 8) },
  }
}

fn Request.lines(self) -> List<Line> {
  var known = Groups.new()
  before = @earlier.map(sample => known.count(sample.snapshot(), @only_type)) else []
  after = known.count(@later.snapshot(), @only_type)
  rows(known, before, after, @limits).map(row => Line {
    depth: row.depth,
    name: row.name(known),
    bytes: (row.total.before.bytes, row.total.after.bytes),
    own: (row.own.before.bytes, row.own.after.bytes),
    members: (row.own.before.objects, row.own.after.objects),
  })
}

test "the rows are the model's" (seed: u32) {
  asked = request(seed)
  counted = owners_model.counted(asked.earlier, asked.later, asked.only_type)
  expect asked.lines() == counted.lines(asked.limits.top, asked.limits.depth)
}

// The bytes and the number of the live objects.
fn live_totals(sample: Labeled?, only_type: Text?) -> (Int, Int) {
  heap = sample?.heap else return (0, 0)
  live = if only_type is some(name) { model.alive_of_kind(heap, name) } else { model.alive(heap) }
  (model.bytes_of(heap, live), live.size)
}

test "the rows add up to what's alive, whatever the limits are" (seed: u32) {
  asked = request(seed)
  lines = asked.lines()
  before = (lines.sum(line => line.own.0), lines.sum(line => line.members.0))
  after = (lines.sum(line => line.own.1), lines.sum(line => line.members.1))
  expect before == live_totals(asked.earlier, asked.only_type)
  expect after == live_totals(asked.later, asked.only_type)
  expect lines[0].bytes == (before.0, after.0)
}

// Adds garbage that refers to live objects, and weak references ahead of all the strong ones.
fn cluttered(sample: Labeled, seed: u32) -> Labeled {
  var rng = random.new(seed), more = copy sample
  more.heap.things.push(Thing { kind: :node, size: 64 })
  garbage = more.heap.things.size
  for _ in 0..20 {
    from = if rng.chance(0.3) { garbage } else { rng.below(garbage) }
    to = rng.between(1, garbage)
    more.heap.links.insert(0, Link {
      from,
      to,
      strength: if from == garbage { :strong } else { :weak },
    })

    more.fields.insert(0, "clutter")
  }

  more
}

test "weak references and garbage change nothing" (seed: u32) {
  asked = request(seed)
  earlier = asked.earlier.map(sample => cluttered(sample, seed))
  expect Request { ..asked, earlier, later: cluttered(asked.later, seed) }.lines() == asked.lines()
}
