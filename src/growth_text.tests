import random
import ./growth { Census }
import ./holders { Amount }

// A few types with few sizes between them, so that there are ties, and changes in objects alone.
fn drawn_census(edit rng: random.Rng) -> Census {
  var types = Census()
  for name in ["f", "e", "d", "c", "b", "a"] {
    if rng.chance(0.2) { continue }
    types[name] = Amount { objects: rng.between(1, 2), bytes: 8 * rng.below(4) }
  }

  types
}

test "a type that changed gets a row unless `top` others have a better claim to one" (seed: u32) {
  var rng = random.new(seed)
  changes = growth.compare(drawn_census(edit rng), drawn_census(edit rng))
  changed = changes.filter(row => row.change.before != row.change.after)
  for top in 1..=7 {
    var expected = List<Text>()
    for i, Row { type_name, change } in changed {
      size = change.growth().abs()
      rivals = changed[..i].count(earlier => earlier.change.growth().abs() >= size)
        + changed[i + 1..].count(later => later.change.growth().abs() > size)
      if rivals < top { expected.push(type_name) }
    }

    rows = of(changes, top).lines()[3..].filter(row => not row.ends_with(")"))
    expect rows.map(row => "{row.last_bytes(1)}") == expected
  }
}
