// Chooses the `top` heaviest of a table's candidates for a row, and leaves them in their order.

pub type Cutoff {
  pub readonly least: Int,      // the least weight that can get a row
  pub readonly ties_left: Int,  // the rows that are left for those of just that weight
}

// A weight of 0 never gets a row.
pub fn Cutoff.of(weights: [Int], top: Int) -> Cutoff {
  require top >= 1

  claim result.least >= 1 and result.ties_left >= 0
  claim result.ties_left == top - weights.count(weight => weight > result.least)
  claim result.least == 1 or result.ties_left <= weights.count(weight => weight == result.least)

  var heaviest = weights.filter(weight => weight > 0)
  heaviest.sort_by_int(weight => -weight)
  least = heaviest.get(top - 1) else 1
  prove if top <= heaviest.size { heaviest.count(weight => weight >= least) >= top } by {
    prove heaviest[..top].count(weight => weight >= least) == top
  }

  prove weights.count(weight => weight >= least) == heaviest.count(weight => weight >= least)
  prove weights.count(weight => weight >= least)
    == weights.count(weight => weight > least) + weights.count(weight => weight == least)
  Cutoff { least, ties_left: top - heaviest.count(weight => weight > least) }
}

// Whether the next candidate gets a row. Of those that tie, the first to ask get the rows.
pub fn Cutoff.admit(edit self, weight: Int) -> Bool {
  if weight != @least { return weight > @least }
  if @ties_left == 0 { return false }
  @ties_left -= 1
  true
}
