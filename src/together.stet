// What all the live objects of one type keep alive together.
//
// That can't be added up from the dominator tree. An object that two of them share is retained by
// neither, but it would be unreachable without both. So they're all taken out, to see what's lost.
import ./holders { Amount }
import ./reach
import ./snapshot { Snapshot }

// `own` is the objects of the type, and `retained` includes those.
pub data Together { own: Amount = Amount {}, retained: Amount = Amount {} }

pub fn Together.of(heap: Snapshot, type_name: Str) -> Together {
  columns = heap.columns
  is_named = columns.names.map(name => name == type_name)
  live = reach.live_objects(heap)
  left = reach.survivors(heap, object => is_named[columns.types[object]])

  var all = Together {}
  for object in 1..heap.size() {
    if not live.has(object) { continue }
    amount = Amount { objects: 1, bytes: columns.sizes[object] }
    if is_named[columns.types[object]] { all.own.add(amount) }
    if not left.has(object) { all.retained.add(amount) }
  }

  all
}
