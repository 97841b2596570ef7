// What all the live objects of one type keep alive together. Here, all the types that a name
// selects count as one.
//
// That can't be added up from the dominator tree. An object that two of them share is retained by
// neither, but it would be unreachable without both. So they're all taken out, to see what's lost.
import ./holders { Amount }
import ./naming { selected_bytes, selected_objects, selects }
import ./reach
import ./retention { is_alive, survives_without }
import ./snapshot { Snapshot }

// `own` is the objects of the type, and `retained` includes those.
pub data Together { own: Amount = Amount {}, retained: Amount = Amount {} }

spec fn of_type(heap: Snapshot, type_name: Text) -> [Bool] {
  heap.columns.types.map(name => selects(type_name, heap.columns.names[name]))
}

// Whether the object would become unreachable without all those of the type.
spec fn is_lost(heap: Snapshot, type_name: Text, object: Int) -> Bool {
  object > 0
    and is_alive(heap, object)
    and not survives_without(heap, of_type(heap, type_name), object)
}

// Whether it's exact for the objects before `end`.
pub spec fn Together.is_true_of(self, heap: Snapshot, type_name: Text, end: Int) -> Bool {
  require end <= heap.size()

  @own.bytes == selected_bytes(heap, type_name, end)
    and @own.objects == selected_objects(heap, type_name, end)
    and @retained.bytes == range_list(0, end).sum(object => if is_lost(heap, type_name, object) {
      Int(heap.columns.sizes[object])
    } else {
      0
    })
    and @retained.objects == range_list(0, end).sum(object => Int(is_lost(heap, type_name, object)))
}

pub fn Together.of(heap: Snapshot, type_name: Text) -> Together {
  claim result.is_true_of(heap, type_name, heap.size())

  columns = heap.columns
  is_named = naming.selected(columns.names, type_name)
  is_member = columns.types.map(name => is_named[name])
  prove is_member == of_type(heap, type_name)
  live = reach.live_objects(heap)
  left = reach.survivors(heap, is_member)

  var all = Together {}
  for object in 1..heap.size() {
    invariant all.is_true_of(heap, type_name, object)

    // Each object's part in the totals is worked out first, which keeps the proof quick.
    prove is_lost(heap, type_name, object) == (live.has(object) and not left.has(object))
    if not live.has(object) { continue }
    amount = Amount { objects: 1, bytes: columns.sizes[object] }
    if is_member[object] { all.own.add(amount) }
    if not left.has(object) { all.retained.add(amount) }
  }

  all
}
