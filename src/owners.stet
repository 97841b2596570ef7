// Which groups get rows in the table of owners, in what order, and what each row counts.
//
// With no earlier snapshot, every group was empty. Its growth is then its bytes, and so is its
// weight, so the same code does for both kinds of table.
import ./change { Change, sum_of }
import ./cutoff { Cutoff }
import ./groups { Groups }
import ./holders { Amount }

pub data Limits { top: Int, depth: Int } where top >= 1 and depth >= 1

// A row is for one group, or for some of its subgroups that have no rows of their own.
pub type Subject = group(u32) | others(parent: u32, count: u32)

pub data Row {
  subject: Subject,
  depth: Int,
  own: Change = Change {},    // what's counted in this row and in no other
  total: Change = Change {},  // that, and what's in the rows below it
}

pub fn Row.name(self, known: Groups) -> Text {
  match @subject {
    :group(group) => known.name(group)
    :others(_, count) => "({Int(count).with_noun("other group")})"
  }
}

// `earlier` and `later` have each group's members. `earlier` lacks the groups that came after it.
pub fn rows(known: Groups, earlier: [Amount], later: [Amount], limits: Limits) -> List<Row> {
  require earlier.size <= later.size, later.size == known.size()

  spec everything = (
    earlier.sum(amount => amount.bytes),
    earlier.sum(amount => amount.objects),
    later.sum(amount => amount.bytes),
    later.sum(amount => amount.objects),
  )

  // Whatever the limits are, nothing is lost or counted twice, and the first row has it all.
  claim sum_of(result.map(row => row.own)) == everything
  claim result.size > 0 and sum_of([result[0].total]) == everything

  members = List.filled_by(later.size, group => {
    Change { before: earlier.get(group) else Amount {}, after: later[group] }
  })

  prove sum_of(members) == everything
  totals = subtree_totals(known, members)
  var listed = outline(known, totals, limits)
  for group, row in counting_rows(known, listed) {
    invariant sum_of(listed.map(each => each.own)) == sum_of(members[..group])

    listed[row].own.add(members[group])
  }

  for edit row in listed {
    row.total = if row.subject is :group(group) { totals[group] } else { row.own }
  }

  listed
}

fn subtree_totals(known: Groups, members: [Change]) -> List<Change> {
  proved require members.size == known.size()
  claim result.size == members.size and sum_of([result[groups.top]]) == sum_of(members)

  var totals = copy members
  for group in reverse 1..totals.size {
    invariant sum_of(totals[..group]) == sum_of(members)

    totals[known.at(group).parent].add(totals[group])
  }

  totals
}

// A group that can't compete for a row has a weight of 0. That's the top, and those too far down.
fn weigh(known: Groups, totals: [Change], max_depth: Int) -> List<Int> {
  var weights = totals.map(total => total.growth().abs())
  for group in reverse 1..weights.size {
    parent = known.at(group).parent
    weights[parent] = max(weights[parent], weights[group])
  }

  var depths = List.filled(weights.size, u32(0))
  for group in 1..weights.size {
    depths[group] = depths[known.at(group).parent] + 1
    if depths[group] > max_depth { weights[group] = 0 }
  }

  weights[groups.top] = 0
  weights
}

// The groups of at least this weight, by their parents, and under each in the table's order.
fn contenders(known: Groups, totals: [Change], weights: [Int], least: Int) -> List<u32> {
  var found = List<u32>()
  for group, weight in weights {
    if weight >= least { found.push(u32(group)) }
  }

  known.sort_by_name(edit found)
  found.sort_by_int(group => -totals[group].growth())
  found.sort_by_int(group => known.at(group).parent)
  found
}

// Under `--type`, a group doesn't exist unless something is counted in or below it.
fn subgroup_counts(known: Groups, totals: [Change]) -> List<u32> {
  var counts = List.filled(totals.size, u32(0))
  for group in 1..totals.size {
    if totals[group] != Change {} { counts[known.at(group).parent] += 1 }
  }

  counts
}

type Visit = enter(group: u32, depth: Int) | leave(group: u32, depth: Int)

// The rows in order, with nothing counted yet. No group outweighs its parent, so the walk reaches
// every group that should have a row, and it meets those that tie in the order that breaks the tie.
fn outline(known: Groups, totals: [Change], limits: Limits) -> List<Row> {
  claim result.size > 0 and result[0].subject == :group(groups.top)
  claim every row in result { row.own == Change {} }

  weights = weigh(known, totals, limits.depth)
  var cutoff = Cutoff.of(weights, limits.top)
  heavy = contenders(known, totals, weights, cutoff.least)
  var unlisted = subgroup_counts(known, totals), listed = List<Row>()
  var visits: List<Visit> = [:enter(groups.top, 0)]
  while visits.pop() is some(visit) {
    invariant every row in listed { row.own == Change {} }
    invariant if listed.is_empty() {
      visits == [:enter(groups.top, 0)]
    } else {
      listed[0].subject == :group(groups.top)
    }

    match visit {
      :enter(group, depth) => {
        if group != groups.top {
          if not cutoff.admit(weights[group]) { continue }
          unlisted[known.at(group).parent] -= 1
        }

        listed.push(Row { subject: :group(group), depth })
        visits.push(:leave(group, depth))
        for child in reverse under(known, heavy, group) { visits.push(:enter(child, depth + 1)) }
      }
      :leave(group, depth) => if unlisted[group] > 0 {
        listed.push(Row { subject: :others(group, unlisted[group]), depth: depth + 1 })
      }
    }
  }

  listed
}

// `sorted` is in the order of its parents.
fn under(known: Groups, sorted: [u32], parent: u32) -> [u32] {
  rest = sorted[sorted.partition_point(group => known.at(group).parent < parent)..]
  rest[..rest.find_where(group => known.at(group).parent != parent) else rest.size]
}

// For each group, the one row that counts its members.
fn counting_rows(known: Groups, listed: [Row]) -> List<Int> {
  // `spills` has the row for whatever is below a group and has no row of its own.
  var own_rows = List<Int?>.filled(known.size(), none), spills = List.filled(known.size(), 0)
  for at, row in listed {
    match row.subject {
      :group(group) => own_rows[group] = at
      :others(parent, _) => spills[parent] = at
    }
  }

  for group in 1..known.size() {
    if own_rows[group] is none { spills[group] = spills[known.at(group).parent] }
  }

  List.filled_by(known.size(), group => own_rows[group] else spills[group])
}
