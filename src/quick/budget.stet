// How much work the quick way may do to rank the holders, in all of its tries together.
//
// If it declines, the plain way starts afresh, and that work is lost. So it may spend only about
// what the plain way is known to need. Loading needs little, so most of the budget comes from the
// objects that are found to be alive, and garbage or a long array buys few passes over the rest.
//
// A *step* is the time that one core takes to follow a reference, when it's reading in order. The
// other prices were measured against that, on four cores. No answer depends on them.
import masks
import parallel
import ../stored { Declined, Stored }
import ./bits
import ./graph { Graph }

// Any heap can afford this many steps, which take a few hundredths of a second.
const least_steps = 4_000_000

// What the plain way spends on a live object, once it's loaded.
const object_steps = 6

// A core that follows one reference at a time has to wait for memory, unless the next cluster's
// number is this near to the last one's.
const near = 512
const wait_steps = 28

// Starting a round on all cores, however little there is to do.
const round_steps = 100

// Finding the dominators of a skeleton's nodes, for each of its links.
const link_steps = 8

pub type Budget {
  pub readonly spent: Int = 0,
  allowed: Int,
  is_found: List<u64>,  // a bit for each cluster that has added to `allowed`
}

pub fn Budget.of(heap: Stored, graph: Graph) -> Budget {
  // A reference that's in the graph has already cost about as much as loading it would.
  loading = heap.object_count + (heap.reference_count - graph.targets.size) / 4
  Budget { allowed: least_steps + loading, is_found: bits.empty(graph.size()) }
}

pub fn Budget.spend(edit self, steps: Int) fails Declined {
  @spent += steps
  if @spent > @allowed { fail Declined {} }
}

// Pays for one core's move to a live cluster. The plain way has to wait for it too, but only once.
pub inline fn Budget.pay_for_move(edit self, graph: Graph, from: u32, to: u32) fails Declined {
  wait = if (Int(to) - from).abs() > near { wait_steps } else { 0 }
  if not bits.has(@is_found, to) {
    bits.add(edit @is_found, to)
    @allowed += wait + object_steps * graph.counts[to]
  }

  @spend(wait)
}

// Pays for a round on all cores. `work` has each sender's steps, and `alive` has a bit for each
// cluster that's then waiting.
pub fn Budget.pay_for_round(edit self, graph: Graph, alive: [u64], work: [Int]) fails Declined {
  @allowed += object_steps * @count_new_objects(graph, alive)

  // The cores save about half, unless one sender had most of the work.
  @spend(round_steps + graph.size() / 512 + max(work.sum() / 2, work.max() else 0))
}

// Pays for a new tree of the skeleton's nodes, and a look at every cluster's mark.
pub fn Budget.pay_for_tree(edit self, graph: Graph, link_count: Int) fails Declined {
  @spend(link_steps * link_count + graph.size() / 4)
}

// Notes that these clusters are found, and returns how many objects the new ones have.
fn Budget.count_new_objects(edit self, graph: Graph, alive: [u64]) -> Int {
  words = graph.grain.stripe() / 64
  var by_stripe = List.filled(graph.stripe_count(), 0)
  edit is_found = @is_found[..]
  parallel.each_index(by_stripe.size, number => {
    edit found_here = is_found.chunk_up_to(number, words)
    var objects = 0
    for i, word in alive.chunk_up_to(number, words) {
      var new = word & ~found_here[i]
      found_here[i] |= word
      while new != 0 {
        objects += graph.counts[64 * (number * words + i) + masks.first_set_bit(new)]
        new = masks.clear_first_set_bit(new)
      }
    }

    by_stripe[number] = objects
  })

  by_stripe.sum()
}
