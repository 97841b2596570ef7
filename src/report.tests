import random
import ./growth { Census }
import ./labeled
import ./model
import ./sketch { Kind }

// Each listed holder's cells and the lines of its chain, as they're printed, without its rank.
fn printed_holders(heap: Snapshot, layout: Layout) -> List<(List<Text>, Text)> {
  var bytes = List<u8>()
  Report.of(heap, layout).write(piece => bytes.extend(piece))
  text = bytes.utf8_lossy()
  (above, some(below)) = text.cut_text("\nShortest chains from a root\n") else return []
  rows = above.lines()[5..]
  chains = below.trim_end().split_text("\n\n").list()
  expect rows.size == chains.size + Int(layout.only_type is not none)
  List.filled_by(chains.size, i => {
    cells = rows[i].words().map(word => "{word}")
    expect cells[0] == "{i + 1}." and chains[i].starts_with("{i + 1}. ")
    (copy cells[1..], "{chains[i].trim_prefix("{i + 1}. ")}")
  })
}

test "a type's holders are printed just as they are in the list of all" (
  seed: u32,
  kind: Kind,
  fold: Bool,
  whole_chains: Bool,
) {
  sample = labeled.from_seed(seed)
  heap = sample.snapshot()
  layout = Layout { top: heap.size(), fold, whole_chains }
  expected = printed_holders(heap, layout).filter(((cells, _)) => cells[4] == kind.text)
  expect expected.is_empty() == model.alive_of_kind(sample.heap, kind.text).is_empty()
  for top in [1, 3, heap.size()] {
    expect printed_holders(heap, Layout { ..layout, top, only_type: kind.text })
      == expected.first_items(top)
  }
}

// A few types with few sizes between them, so that there are ties, and changes in objects alone.
fn drawn_census(edit rng: random.Rng) -> Census {
  var types = Census()
  for name in ["f", "e", "d", "c", "b", "a"] {
    if rng.chance(0.2) { continue }
    types[name] = Amount { objects: rng.between(1, 2), bytes: 8 * rng.below(4) }
  }

  types
}

test "a type that changed gets a row unless `top` others have a better claim to one" (seed: u32) {
  var rng = random.new(seed)
  changes = growth.compare(drawn_census(edit rng), drawn_census(edit rng))
  changed = changes.filter(change => change.before != change.after)
  for top in 1..=7 {
    var expected = List<Text>()
    for i, change in changed {
      size = change.growth().abs()
      rivals = changed[..i].count(earlier => earlier.growth().abs() >= size)
        + changed[i + 1..].count(later => later.growth().abs() > size)
      if rivals < top { expected.push(change.type_name) }
    }

    rows = growth_table(changes, top).lines()[3..].filter(row => not row.ends_with(")"))
    expect rows.map(row => "{row.last_bytes(1)}") == expected
  }
}
