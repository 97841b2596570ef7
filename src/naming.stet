// How the names of a snapshot's types, fields and roots are printed, and which types `--type`
// selects.
import printf
import ./retention { is_alive }
import ./snapshot { Snapshot }

// A name may hold control characters and direction marks, and each becomes U+FFFD. Names in tables
// need this too, since `unicode.format_table` would drop some of those marks.
pub fn printed(name: Str) -> Text { printf.replace_control_chars(name) }

pub spec fn selects(wanted: Text, name: Text) -> Bool {
  opaque

  name == wanted or printed(name) == wanted
}

// For each name, whether `--type` selects it. Several that differ may be printed alike.
pub fn selected(names: [Text], wanted: Text) -> List<Bool> {
  claim result.size == names.size
  claim every i, name in names { result[i] == selects(wanted, name) }

  names.map(name => name == wanted or printed(name) == wanted)
}

spec fn is_selected(heap: Snapshot, wanted: Text, object: Int) -> Bool {
  0 < object < heap.size()
    and is_alive(heap, object)
    and selects(wanted, heap.columns.names[heap.columns.types[object]])
}

// These two are of the live objects before `end` whose types are selected.
pub spec fn selected_bytes(heap: Snapshot, wanted: Text, end: Int) -> Int {
  range_list(0, end).sum(object => if is_selected(heap, wanted, object) {
    Int(heap.columns.sizes[object])
  } else {
    0
  })
}

pub spec fn selected_objects(heap: Snapshot, wanted: Text, end: Int) -> Int {
  range_list(0, end).sum(object => Int(is_selected(heap, wanted, object)))
}
