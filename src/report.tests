import ./labeled
import ./model
import ./plain
import ./sketch { Kind }

// Each listed holder's cells and the lines of its chain, as they're printed, without its rank.
fn printed_holders(heap: Snapshot, layout: Layout) -> List<(List<Text>, Text)> {
  var bytes = List<u8>()
  plain.examine(heap, layout).write(piece => bytes.extend(piece))
  text = bytes.utf8_lossy()
  (above, some(below)) = text.cut_text("\nShortest chains from a root\n") else return []
  rows = above.lines()[5..]
  chains = below.trim_end().split_text("\n\n").list()
  expect rows.size == chains.size + Int(layout.only_type is not none)
  List.filled_by(chains.size, i => {
    cells = rows[i].words().map(word => "{word}")
    expect cells[0] == "{i + 1}." and chains[i].starts_with("{i + 1}. ")
    (copy cells[1..], "{chains[i].trim_prefix("{i + 1}. ")}")
  })
}

test "a type's holders are printed just as they are in the list of all" (
  seed: u32,
  kind: Kind,
  fold: Bool,
  whole_chains: Bool,
) {
  sample = labeled.from_seed(seed)
  heap = sample.snapshot()
  layout = Layout { top: heap.size(), fold, whole_chains }
  expected = printed_holders(heap, layout).filter(((cells, _)) => cells[4] == kind.text)
  expect expected.is_empty() == model.alive_of_kind(sample.heap, kind.text).is_empty()
  for top in [1, 3, heap.size()] {
    expect printed_holders(heap, Layout { ..layout, top, only_type: kind.text })
      == expected.first_items(top)
  }
}
