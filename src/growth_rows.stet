// Which types get rows in the table of growth, and what the other rows count.
import ./cutoff
import ./growth { Change }
import ./holders { Amount }

// The totals of the bytes and the objects, before and after.
spec fn totals(changes: [Change]) -> (Int, Int, Int, Int) {
  (
    changes.sum(row => row.before.bytes),
    changes.sum(row => row.before.objects),
    changes.sum(row => row.after.bytes),
    changes.sum(row => row.after.objects),
  )
}

// Returns the table's rows, and the last one apart.
pub fn of(changes: [Change], top: Int) -> (List<Change>, Change) {
  claim totals(result.0) == totals(changes) and totals([result.1]) == totals(changes)

  var (listed, others) = split_changes(changes, top)
  if not others.is_empty() {
    listed.push(combined("({others.size.with_noun("other type")})", others))
  }

  (listed, combined("(all types)", changes))
}

// Returns the types that get rows, and the rest. Of equally large changes, the first gets the row.
fn split_changes(changes: [Change], top: Int) -> (List<Change>, List<Change>) {
  require top >= 1
  claim totals(result.0 + result.1) == totals(changes)
  claim is_permutation(result.0 + result.1, changes)

  // No type without a row changed by more bytes than one with a row.
  claim every listed in result.0 {
    every other in result.1 {
      (other.after.bytes - other.before.bytes).abs()
        <= (listed.after.bytes - listed.before.bytes).abs()
    }
  }

  // Only a type that changed gets a row, and it goes without only if all the rows are taken.
  claim result.0.size <= top and every listed in result.0 { listed.before != listed.after }
  claim result.0.size == top or every other in result.1 { other.before == other.after }

  weights = changes.map(change => change.weight())
  var (least, ties_left) = cutoff.of(weights, top)
  spec ties = ties_left
  var listed = List<Change>(), others = List<Change>()
  for i, change in changes {
    invariant totals(listed + others) == totals(changes[..i])
    invariant is_permutation(listed + others, changes[..i])
    invariant every row in listed { row.before != row.after and row.growth().abs() + 1 >= least }
    invariant every row in others { row.before == row.after or row.growth().abs() + 1 <= least }
    invariant ties_left == max(ties - weights[..i].count(weight => weight == least), 0)
    invariant listed.size == weights[..i].count(weight => weight > least) + ties - ties_left
    invariant least > 1 or ties_left == 0 or every row in others { row.before == row.after }

    if weights[i] > least or (weights[i] == least and ties_left > 0) {
      if weights[i] == least { ties_left -= 1 }
      listed.push(change)
    } else {
      others.push(change)
    }
  }

  (listed, others)
}

fn combined(title: Str, changes: [Change]) -> Change {
  claim totals([result]) == totals(changes)

  var total = Change { type_name: title, before: Amount {}, after: Amount {} }
  for change in changes {
    total.before.add(change.before)
    total.after.add(change.after)
  }

  total
}
