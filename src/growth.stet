// How the live objects of each type changed between two snapshots.
import ./holders { Amount }
import ./reach
import ./snapshot { Snapshot }

// The live objects and their own bytes, by the name of their type. Two snapshots may number their
// names differently, so only the text can be compared.
pub type Census = Map<Text, Amount>

pub fn census(heap: Snapshot) -> Census {
  columns = heap.columns
  var amounts = List.filled(columns.names.size, Amount {})
  reach.live_objects(heap).each_in(1, heap.size(), object => {
    amounts[columns.types[object]].add(Amount { objects: 1, bytes: columns.sizes[object] })
  })

  by_name(columns.names, amounts)
}

// `amounts` has the live objects of each type, by the number of its name.
pub fn by_name(names: [Text], amounts: [Amount]) -> Census {
  var types = Census()
  for i, amount in amounts {
    if amount.objects > 0 { types.get_or_insert(names[i], Amount {}).add(amount) }
  }

  types
}

pub data Change { type_name: Text, before: Amount, after: Amount }

spec fn counted(types: Census, name: Text) -> Amount { types.get(name) else Amount {} }

// Returns a row for each type that's in either census, with the most growth in bytes first.
pub fn compare(before: Census, after: Census) -> List<Change> {
  claim every row in result {
    row.before == counted(before, row.type_name) and row.after == counted(after, row.type_name)
  }

  // No type is lost or counted twice.
  claim every name: Text {
    result.count(row => row.type_name == name) == Int(before.has(name) or after.has(name))
  }

  var rows = List<Change>()
  for type_name, amount in after {
    invariant every name: Text {
      rows.count(row => row.type_name == name) == Int(after.has(name) and not _rest.has(name))
    }

    rows.push(Change { type_name, before: before.get(type_name) else Amount {}, after: amount })
  }

  for type_name, amount in before {
    invariant every name: Text {
      rows.count(row => row.type_name == name)
        == Int(after.has(name) or (before.has(name) and not _rest.has(name)))
    }

    if not after.has(type_name) {
      rows.push(Change { type_name, before: amount, after: Amount {} })
    }
  }

  rows.sort_by(row => (row.before.bytes - row.after.bytes, row.type_name[..]))
  rows
}
