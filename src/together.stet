// What all the live objects that `--type` selects keep alive together.
//
// That can't be added up from the dominator tree. An object that two of them share is retained by
// neither, but it would be unreachable without both. So they're all taken out, to see what's lost.
import ./holders { Amount }
import ./reach
import ./retention { is_alive, survives_without }
import ./selection { Selection, is_selected, selected_bytes, selected_objects }
import ./snapshot { Snapshot }

// `own` is the selected objects, and `retained` includes those.
pub data Together { own: Amount = Amount {}, retained: Amount = Amount {} }

spec fn members(heap: Snapshot, wanted: Text) -> [Bool] {
  range_list(0, heap.size()).map(object => is_selected(heap, wanted, object))
}

// Whether the object would become unreachable without all the selected ones.
spec fn is_lost(heap: Snapshot, wanted: Text, object: Int) -> Bool {
  object > 0
    and is_alive(heap, object)
    and not survives_without(heap, members(heap, wanted), object)
}

// Whether it's exact for the objects before `end`.
pub spec fn Together.is_true_of(self, heap: Snapshot, wanted: Text, end: Int) -> Bool {
  require end <= heap.size()

  @own.bytes == selected_bytes(heap, wanted, end)
    and @own.objects == selected_objects(heap, wanted, end)
    and @retained.bytes == range_list(0, end).sum(object => if is_lost(heap, wanted, object) {
      Int(heap.columns.sizes[object])
    } else {
      0
    })
    and @retained.objects == range_list(0, end).sum(object => Int(is_lost(heap, wanted, object)))
}

pub fn Together.of(heap: Snapshot, wanted: Text) -> Together {
  claim result.is_true_of(heap, wanted, heap.size())

  columns = heap.columns
  selection = Selection.of(heap, wanted)
  is_member = List.filled_by(heap.size(), object => selection.has(heap, object))
  prove is_member == members(heap, wanted)
  live = reach.live_objects(heap)
  left = reach.survivors(heap, is_member)

  var all = Together {}
  for object in 1..heap.size() {
    invariant all.is_true_of(heap, wanted, object)

    // Each object's part in the totals is worked out first, which keeps the proof quick.
    prove is_lost(heap, wanted, object) == (live.has(object) and not left.has(object))
    if not live.has(object) { continue }
    amount = Amount { objects: 1, bytes: columns.sizes[object] }
    if is_member[object] { all.own.add(amount) }
    if not left.has(object) { all.retained.add(amount) }
  }

  all
}
