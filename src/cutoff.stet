// Chooses the `top` heaviest of a table's candidates for a row, and leaves them in their order.

// Returns the least weight that can get a row, and how many rows are left for those of just that.
// A weight of 0 never gets one.
pub fn of(weights: [Int], top: Int) -> (Int, Int) {
  require top >= 1

  claim result.0 >= 1 and result.1 >= 0
  claim result.1 == top - weights.count(weight => weight > result.0)
  claim result.0 == 1 or result.1 <= weights.count(weight => weight == result.0)

  var heaviest = weights.filter(weight => weight > 0)
  heaviest.sort_by_int(weight => -weight)
  least = heaviest.get(top - 1) else 1
  prove if top <= heaviest.size { heaviest.count(weight => weight >= least) >= top } by {
    prove heaviest[..top].count(weight => weight >= least) == top
  }

  prove weights.count(weight => weight >= least) == heaviest.count(weight => weight >= least)
  prove weights.count(weight => weight >= least)
    == weights.count(weight => weight > least) + weights.count(weight => weight == least)
  (least, top - heaviest.count(weight => weight > least))
}
