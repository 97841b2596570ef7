// Which objects `--type` selects. `wanted` is the name that it was given, or none if there's no
// `--type`, and then all are selected. Several types may be printed alike, so a name may select
// more than one.
import ./naming { printed }
import ./retention { is_alive }
import ./snapshot { Snapshot }

spec fn selects(wanted: Text, name: Text) -> Bool {
  opaque

  name == wanted or printed(name) == wanted
}

// Every claim about `--type` goes by this.
pub spec fn is_selected(heap: Snapshot, wanted: Text?, object: Int) -> Bool {
  0 <= object < heap.size()
    and if wanted is some(name) {
      selects(name, heap.columns.names[heap.columns.types[object]])
    }
}

spec fn is_counted(heap: Snapshot, wanted: Text?, object: Int) -> Bool {
  object > 0 and is_alive(heap, object) and is_selected(heap, wanted, object)
}

// These two are of the live objects before `end` that are selected.
pub spec fn selected_bytes(heap: Snapshot, wanted: Text?, end: Int) -> Int {
  range_list(0, end).sum(object => if is_counted(heap, wanted, object) {
    Int(heap.columns.sizes[object])
  } else {
    0
  })
}

pub spec fn selected_objects(heap: Snapshot, wanted: Text?, end: Int) -> Int {
  range_list(0, end).sum(object => Int(is_counted(heap, wanted, object)))
}

// For each of a snapshot's names, whether it's selected. With no `--type`, there's no list.
pub type Selection { by_name: List<Bool>? }

pub fn Selection.of(heap: Snapshot, wanted: Text?) -> Selection {
  claim every object in 0..heap.size() {
    result.has(heap, object) == is_selected(heap, wanted, object)
  }

  Selection { by_name: wanted.map(name => selected(heap.columns.names, name)) }
}

pub inline fn Selection.has(self, heap: Snapshot, object: Int) -> Bool {
  if @by_name is some(is_wanted) { is_wanted[heap.columns.types[object]] } else { true }
}

fn selected(names: [Text], wanted: Text) -> List<Bool> {
  claim result.size == names.size
  claim every i, name in names { result[i] == selects(wanted, name) }

  names.map(name => name == wanted or printed(name) == wanted)
}
