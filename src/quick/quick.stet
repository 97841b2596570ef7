// The quick way to a report, which works on a snapshot where it's stored. It builds only the top of
// the dominator tree, and as much of that as it takes to be sure that no bigger holder is below.
// Whatever it declines is left to the plain way, which reads the snapshot whole.
//
// These are its steps in order, each with its file. That file's heading says more.
//
// 1. gates     The first pass over the file divides the objects into *blocks* of neighbors, and
//              finds the *gates*, through which other blocks lead into each.
// 2. graph     The second pass merges each block's objects into *clusters*, which have one way in
//              (clusters.stet). The graph of those is all of the heap that's kept in memory.
// 3. scout     A short search guesses which clusters are heaviest.
// 4. skeleton  Those are *opened*, and their objects become the *nodes* of the *skeleton*.
// 5. keepers   Every other live cluster gets a *keeper*, which is the nearest node that dominates
//              it. That gives what each node retains, and a *ceiling* on what anything else does.
//              Keepers travel as *marks* (marking.stet) in letters (senders.stet), and meet in the
//              nodes' dominator tree (lineage.stet).
// 6. spanning  If something under the ceiling could still get into the list, a spanning tree gives
//              the clusters' real weights. Steps 4 and 5 are then tried up to twice more, for as
//              long as the budget lasts (budget.stet).
// 7. excerpt   The chains to the biggest holders are copied into a small snapshot, and are checked
//              against the file.
// 8. tally     The last pass counts the live objects by type, and confirms the file's checksum.
//
// `examine` takes all of these steps. `census` takes only 1, 2 and 8, and has spanning.stet find
// the live clusters.
//
// The other files are the steps' tools. pages.stet reads single numbers from the file, and
// ../stored.stet reads whole pieces. frontier.stet and edge_bits.stet list references for the
// searches, bits.stet has sets of bits, and grain.stet says how finely the work is divided.
import io
import ../growth { Census }
import ../holders { Amount, Holder, ranks_below }
import ../report { Layout, Report }
import ../snapshot { root_set }
import ../spellings
import ../stored { Declined, Stored }
import ./budget { Budget }
import ./excerpt { Excerpt }
import ./grain { Grain, max_block }
import ./graph { Graph }
import ./keepers { Keepers }
import ./pages { Pages }
import ./scout
import ./skeleton { Heavy, Skeleton, max_nodes }
import ./spanning { Spanning }
import ./tally { Tally }

pub fn census(heap: Stored, grain: Grain = Grain {}) -> Census fails Declined {
  graph = Graph.of(heap, grain, has_amounts: false)
  growth.by_name(heap.names, Tally.of(heap, graph, spanning.live_clusters(graph)).by_type)
}

pub fn examine(heap: Stored, layout: Layout, grain: Grain = Grain {}) -> (Report, Census)
    fails Declined {
  claim never uses files except [files.read]
  claim every contents: List<u8> {
    if succeeds and heap.is_laid_out_as(contents) and io.holds(heap.name(), contents) {
      result.0.is_excerpt_of(contents)
    }
  }

  claim if succeeds {
    result.0.alive.bytes == growth.all_bytes(result.1)
      and result.0.alive.objects == growth.all_objects(result.1)
  }

  // A type's biggest objects can be anywhere in the tree, and its total needs all of them.
  if layout.only_type is not none { fail Declined {} }
  if layout.top >= max_nodes { fail Declined {} }
  examine_graph(heap, Graph.of(heap, grain, has_amounts: true), layout)
}

fn examine_graph(heap: Stored, graph: Graph, layout: Layout) -> (Report, Census) fails Declined {
  var pages = Pages.of(heap)
  Ranking { alive, live_clusters, biggest, dominators, .. } = rank(edit pages, graph, layout)
  excerpt = Excerpt.of(edit pages, ways_to(biggest, dominators))
  _ = take pages  // The check reads pages of its own, so these are freed first.
  excerpt.confirm(heap)

  // This comes last, since it confirms that the file was intact and hasn't changed.
  tally = Tally.of(heap, graph, live_clusters)
  everything = Amount { objects: heap.object_count - 1, bytes: tally.all_bytes }
  types = growth.by_name(heap.names, tally.by_type)

  // These come from different passes: one adds up the dominator tree, and the other single objects.
  if alive != growth.total(types) { fail Declined {} }
  (Report.of_excerpt(excerpt, layout, everything, alive, biggest), types)
}

// The biggest holders among the nodes of a skeleton.
data Ranking {
  alive: Amount,
  live_clusters: List<u64>,  // a bit for each cluster
  biggest: List<Holder>,
  dominators: Map<u32, u32>,  // each node's nearest dominator. Both are objects
  ceiling: Int,               // each live object that isn't a node retains fewer bytes than this
}

// Returns a ranking that nothing outside its skeleton could get into.
fn rank(edit pages: Pages, graph: Graph, layout: Layout) -> Ranking fails Declined {
  var budget = Budget.of(pages.heap, graph)
  scouted = scout.likely_heaviest(graph)
  first = rank_within(
    edit pages,
    graph,
    scouted[..count_to_try(graph, scouted, layout)],
    layout,
    edit budget,
  )
  if first.ceiling <= first.bytes_to_beat(layout) { return first }

  // The second try goes by real weights, and each of those is a ceiling too. Finding them costs up
  // to as much as the first try did.
  budget.spend(budget.spent)
  heavy = skeleton.heaviest(Spanning.of(graph), max_nodes + 1)
  tried = count_to_try(graph, heavy, layout)
  second = rank_within(edit pages, graph, heavy[..tried], layout, edit budget)
  if min(second.ceiling, heavy.get(tried)?.weight else 0) <= second.bytes_to_beat(layout) {
    return second
  }

  // The last opens all that could beat the holders that are known.
  rivals = heavier_than(heavy, max(first.bytes_to_beat(layout), second.bytes_to_beat(layout)))
  if skeleton.room_for(graph, rivals, max_nodes) < rivals.size { fail Declined {} }
  rank_within(edit pages, graph, rivals, layout, edit budget)
}

// A few clusters for each holder, but none that's far too light. A small skeleton is quicker, and
// gives a lower ceiling.
fn count_to_try(graph: Graph, heavy: [Heavy], layout: Layout) -> Int {
  likely = heavier_than(heavy, (heavy.get(layout.top)?.weight else 0) / 16)
  room = min(max_block + 8 * layout.top, max_nodes)
  skeleton.room_for(graph, likely.first_items(4 * layout.top + graph.grain.spare_clusters), room)
}

fn heavier_than(heavy: [Heavy], weight: Int) -> [Heavy] {
  heavy[..heavy.partition_point(cluster => cluster.weight > weight)]
}

fn Ranking.bytes_to_beat(self, layout: Layout) -> Int {
  @biggest.get(layout.top - 1)?.retained.bytes else 0
}

fn rank_within(
  edit pages: Pages,
  graph: Graph,
  opened: [Heavy],
  layout: Layout,
  edit budget: Budget,
) -> Ranking fails Declined {
  bones = Skeleton.of(edit pages, graph, opened)
  keepers = Keepers.of(graph, bones, edit budget)
  (retained, ceiling) =
    keepers.retained(graph, bones.objects.map(object => pages.get(:sizes, object)))

  spelled = if layout.fold { spellings.of(pages.heap.names) } else { List<Int>() }
  var biggest = List<Holder>(), dominators = Map<u32, u32>()
  for node in 1..bones.objects.size {
    (object, dominator) = (bones.objects[node], bones.objects[keepers.dominator_of(node)])
    dominators[object] = dominator
    is_folded = layout.fold
      and dominator != root_set
      and spelled[pages.get(:types, dominator)] == spelled[pages.get(:types, object)]
    if not is_folded {
      biggest.push(Holder { object, retained: retained[node], dominator })
    }
  }

  biggest.sort_with((a, b) => ranks_below(b, a))
  biggest.truncate(layout.top)
  live_clusters = keepers.live_clusters(bones)
  Ranking { alive: retained[0], live_clusters, biggest, dominators, ceiling }
}

// The holders and all their dominators, each under its own nearest dominator.
fn ways_to(biggest: [Holder], dominators: Map<u32, u32>) -> Map<u32, List<u32>> {
  var dominated = Map<u32, List<u32>>(), listed = Set.of([root_set])
  for holder in biggest {
    var object = holder.object
    while listed.add(object) {
      dominated.get_or_insert(dominators[object], []).push(object)
      object = dominators[object]
    }
  }

  dominated
}
