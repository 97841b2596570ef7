// Which types get rows in the table of growth, and what the other rows count.
import ./change { Change, sum_of }
import ./cutoff { Cutoff }
import ./growth { Row }

spec fn totals(rows: [Row]) -> (Int, Int, Int, Int) { sum_of(rows.map(row => row.change)) }

// Returns the table's rows, and the last one apart.
pub fn of(types: [Row], top: Int) -> (List<Row>, Row) {
  claim totals(result.0) == totals(types) and totals([result.1]) == totals(types)

  var (listed, others) = split(types, top)
  if not others.is_empty() {
    listed.push(combined("({others.size.with_noun("other type")})", others))
  }

  (listed, combined("(all types)", types))
}

// The heaviest types get rows. A change in objects alone still outweighs no change.
fn weight_of(change: Change) -> Int {
  if change.before == change.after { 0 } else { change.growth().abs() + 1 }
}

// Returns the types that get rows, and the rest. Of equally large changes, the first gets the row.
fn split(types: [Row], top: Int) -> (List<Row>, List<Row>) {
  require top >= 1
  claim totals(result.0 + result.1) == totals(types)
  claim is_permutation(result.0 + result.1, types)

  // No type without a row changed by more bytes than one with a row.
  claim every listed in result.0 {
    every other in result.1 {
      (other.change.after.bytes - other.change.before.bytes).abs()
        <= (listed.change.after.bytes - listed.change.before.bytes).abs()
    }
  }

  // Only a type that changed gets a row, and it goes without only if all the rows are taken.
  claim result.0.size <= top and every row in result.0 { row.change.before != row.change.after }
  claim result.0.size == top or every row in result.1 { row.change.before == row.change.after }

  weights = types.map(row => weight_of(row.change))
  var cutoff = Cutoff.of(weights, top)
  spec least = cutoff.least
  spec ties = cutoff.ties_left
  var listed = List<Row>(), others = List<Row>()
  for i, next in types {
    invariant is_permutation(listed + others, types[..i])
    invariant every row in listed { weight_of(row.change) >= least }
    invariant every row in others { weight_of(row.change) <= least }
    invariant cutoff.least == least
    invariant cutoff.ties_left == max(ties - weights[..i].count(weight => weight == least), 0)
    invariant listed.size == weights[..i].count(weight => weight > least) + ties - cutoff.ties_left
    invariant least > 1
      or cutoff.ties_left == 0
      or every row in others { weight_of(row.change) == 0 }

    if cutoff.admit(weights[i]) { listed.push(next) } else { others.push(next) }
  }

  (listed, others)
}

fn combined(title: Str, rows: [Row]) -> Row {
  claim totals([result]) == totals(rows)

  var total = Change {}
  for row in rows { total.add(row.change) }
  Row { type_name: title, change: total }
}
