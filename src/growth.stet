// How the live objects of each type changed between two snapshots.
part proofs/totals

import ./change { Change }
import ./holders { Amount }
import ./reach
import ./retention { is_alive }
import ./snapshot { Snapshot }

// The live objects and their own bytes, by the name of their type. Two snapshots may number their
// names differently, so only the text can be compared.
pub type Census = Map<Text, Amount>

spec fn counted(types: Census, name: Text) -> Amount { types.get(name) else Amount {} }

pub spec fn all_bytes(types: Census) -> Int { types.entry_list().sum(entry => entry.value.bytes) }

pub spec fn all_objects(types: Census) -> Int {
  types.entry_list().sum(entry => entry.value.objects)
}

spec fn is_live_one(heap: Snapshot, object: Int, name: Text) -> Bool {
  0 < object < heap.size()
    and is_alive(heap, object)
    and heap.columns.names[heap.columns.types[object]] == name
}

// These two are of the live objects before `end` that have this type.
spec fn bytes_of_type(heap: Snapshot, name: Text, end: Int) -> Int {
  range_list(0, end).sum(object => if is_live_one(heap, object, name) {
    Int(heap.columns.sizes[object])
  } else {
    0
  })
}

spec fn objects_of_type(heap: Snapshot, name: Text, end: Int) -> Int {
  range_list(0, end).sum(object => Int(is_live_one(heap, object, name)))
}

pub fn census(heap: Snapshot) -> Census {
  claim all_bytes(result) == retention.live_bytes(heap)
  claim all_objects(result) == retention.live_objects(heap)
  claim every name: Text {
    counted(result, name).bytes == bytes_of_type(heap, name, heap.size())
      and counted(result, name).objects == objects_of_type(heap, name, heap.size())
  }

  columns = heap.columns
  var amounts = List.filled(columns.names.size, Amount {})
  live = reach.live_objects(heap)
  for object in 1..heap.size() {
    invariant are_possible(amounts)
    invariant amounts.sum(amount => amount.bytes)
      == range_list(0, object).sum(k => if is_alive(heap, k) { Int(columns.sizes[k]) } else { 0 })
    invariant amounts.sum(amount => amount.objects)
      == range_list(0, object).sum(k => Int(k != 0 and is_alive(heap, k)))
    invariant every name: Text {
      bytes_named(columns.names, amounts, name, amounts.size) == bytes_of_type(heap, name, object)
        and objects_named(columns.names, amounts, name, amounts.size)
          == objects_of_type(heap, name, object)
    }

    if not live.has(object) { continue }
    spec before = amounts
    amounts[columns.types[object]].add(Amount { objects: 1, bytes: columns.sizes[object] })
    prove every name: Text {
      bytes_named(columns.names, amounts, name, amounts.size)
          == bytes_of_type(heap, name, object + 1)
        and objects_named(columns.names, amounts, name, amounts.size)
          == objects_of_type(heap, name, object + 1)
    } by {
      changing_one(columns.names, before, amounts, columns.types[object], name, amounts.size)
    }
  }

  by_name(columns.names, amounts)
}

// There are no bytes without objects.
spec fn are_possible(amounts: [Amount]) -> Bool {
  every amount in amounts { amount.objects > 0 or amount == Amount {} }
}

// `amounts` has the live objects of each type, by the number of its name.
pub fn by_name(names: [Text], amounts: [Amount]) -> Census {
  spec is_sound = are_possible(amounts) and amounts.size == names.size
  claim if is_sound {
    all_bytes(result) == amounts.sum(amount => amount.bytes)
      and all_objects(result) == amounts.sum(amount => amount.objects)
      and every name: Text {
        counted(result, name).bytes == bytes_named(names, amounts, name, amounts.size)
          and counted(result, name).objects == objects_named(names, amounts, name, amounts.size)
      }
  }

  var types = Census()
  for i, amount in amounts {
    invariant if is_sound { all_bytes(types) == amounts[..i].sum(done => done.bytes) }
    invariant if is_sound { all_objects(types) == amounts[..i].sum(done => done.objects) }
    invariant every name: Text {
      if is_sound {
        counted(types, name).bytes == bytes_named(names, amounts, name, i)
          and counted(types, name).objects == objects_named(names, amounts, name, i)
      }
    }

    if amount.objects > 0 { types.get_or_insert(names[i], Amount {}).add(amount) }
  }

  types
}

pub fn total(types: Census) -> Amount {
  claim result.bytes == all_bytes(types) and result.objects == all_objects(types)

  var sum = Amount {}
  for _, amount in types { sum.add(amount) }
  sum
}

pub data Row { type_name: Text, change: Change }

// Returns a row for each type that's in either census, with the most growth in bytes first.
pub fn compare(before: Census, after: Census) -> List<Row> {
  claim every row in result {
    row.change.before == counted(before, row.type_name)
      and row.change.after == counted(after, row.type_name)
  }

  // No type is lost or counted twice.
  claim every name: Text {
    result.count(row => row.type_name == name) == Int(before.has(name) or after.has(name))
  }

  // The growth of the types adds up to the growth of all that was counted.
  claim result.sum(row => row.change.before.bytes) == all_bytes(before)
  claim result.sum(row => row.change.before.objects) == all_objects(before)
  claim result.sum(row => row.change.after.bytes) == all_bytes(after)
  claim result.sum(row => row.change.after.objects) == all_objects(after)

  var rows = List<Row>()
  for type_name, amount in after {
    invariant every name: Text {
      rows.count(row => row.type_name == name) == Int(after.has(name) and not _rest.has(name))
    }

    change = Change { before: before.get(type_name) else Amount {}, after: amount }
    rows.push(Row { type_name, change })
  }

  for type_name, amount in before {
    invariant every name: Text {
      rows.count(row => row.type_name == name)
        == Int(after.has(name) or (before.has(name) and not _rest.has(name)))
    }

    if not after.has(type_name) {
      rows.push(Row { type_name, change: Change { before: amount } })
    }
  }

  rows.sort_by(row => (row.change.before.bytes - row.change.after.bytes, row.type_name[..]))
  prove every row in rows {
    row.change.before == counted(before, row.type_name)
      and row.change.after == counted(after, row.type_name)
  }

  prove every name: Text {
    is_early(before, before.size, name) == before.has(name)
      and is_early(after, after.size, name) == after.has(name)
  }

  proof rows_add_up(rows, before, before.size, amount => amount.bytes)
  proof rows_add_up(rows, before, before.size, amount => amount.objects)
  proof rows_add_up(rows, after, after.size, amount => amount.bytes)
  proof rows_add_up(rows, after, after.size, amount => amount.objects)
  rows
}

// The growth of the types adds up to the growth of the live heap.
pub proof fn growth_adds_up(earlier: Snapshot, later: Snapshot) {
  claim if compare(census(earlier), census(later)) returns rows {
    rows.sum(row => row.change.after.bytes - row.change.before.bytes)
      == retention.live_bytes(later) - retention.live_bytes(earlier)
  }
}
