// The quick way to a report, which works on a snapshot where it's stored. It builds only the top of
// the dominator tree, and as much of that as it takes to be sure that no bigger holder is below.
// Whatever it declines is left to the plain way, which reads the snapshot whole.
import ./excerpt { Excerpt }
import ./grain { Grain }
import ./graph { Graph }
import ./growth { Census }
import ./holders { Amount, Holder, ranks_below }
import ./keepers { Keepers }
import ./pages { Pages }
import ./report { Layout, Report }
import ./skeleton { Heavy, Skeleton, max_nodes }
import ./snapshot { root_set }
import ./spanning { Spanning }
import ./stored { Declined, Stored }
import ./tally { Tally }

pub fn census(heap: Stored, grain: Grain = Grain {}) -> Census fails Declined {
  graph = Graph.of(heap, grain, has_amounts: false)
  growth.by_name(heap.names, Tally.of(heap, graph, spanning.live_clusters(graph)).by_type)
}

pub fn examine(heap: Stored, layout: Layout, grain: Grain = Grain {}) -> (Report, Census)
    fails Declined {
  if layout.top >= max_nodes { fail Declined {} }
  graph = Graph.of(heap, grain, has_amounts: true)
  tree = Spanning.of(graph)
  var pages = Pages.of(heap)
  Ranking { alive, biggest, dominators } = rank(edit pages, graph, tree, layout)
  excerpt = Excerpt.of(edit pages, ways_to(biggest, dominators))

  // This comes last, since it confirms that the file was intact and hasn't changed.
  tally = Tally.of(heap, graph, tree.alive)
  everything = Amount { objects: heap.object_count - 1, bytes: tally.all_bytes }
  (
    Report.of_excerpt(excerpt, layout, everything, alive, biggest),
    growth.by_name(heap.names, tally.by_type),
  )
}

// `dominators` has each node's nearest dominator. Both are objects.
data Ranking { alive: Amount, biggest: List<Holder>, dominators: Map<u32, u32> }

// Returns a ranking that nothing outside its skeleton could get into.
fn rank(edit pages: Pages, graph: Graph, tree: Spanning, layout: Layout) -> Ranking fails Declined {
  // The first try is a guess: a few clusters for each holder, but none that's far too light.
  guess = 4 * layout.top + graph.grain.spare_clusters
  likely = skeleton.heaviest(tree, guess + 1)
  too_light = (likely.get(layout.top)?.weight else 0) / 16
  first_count = min(count_above(graph, likely, too_light), guess)
  first = rank_within(edit pages, graph, likely[..first_count], layout)
  if first.is_final(likely.get(first_count), layout) { return first }

  // The second opens all that could beat the first's last holder, if there's room.
  heavy = skeleton.heaviest(tree, max_nodes + 1)
  count = count_above(graph, heavy, first.bytes_to_beat(layout))
  if count <= first_count { fail Declined {} }
  second = rank_within(edit pages, graph, heavy[..count], layout)
  if not second.is_final(heavy.get(count), layout) { fail Declined {} }
  second
}

// How many of the clusters are heavier than `weight`, and fit in a skeleton.
fn count_above(graph: Graph, heavy: [Heavy], weight: Int) -> Int {
  skeleton.room_for(graph, heavy[..heavy.partition_point(cluster => cluster.weight > weight)])
}

fn Ranking.bytes_to_beat(self, layout: Layout) -> Int {
  @biggest.get(layout.top - 1)?.retained.bytes else 0
}

// `next` is the heaviest cluster that wasn't opened.
fn Ranking.is_final(self, next: read Heavy?, layout: Layout) -> Bool {
  (next?.weight else 0) <= @bytes_to_beat(layout)
}

fn rank_within(edit pages: Pages, graph: Graph, opened: [Heavy], layout: Layout) -> Ranking
    fails Declined {
  bones = Skeleton.of(edit pages, graph, opened)
  keepers = Keepers.of(graph, bones)
  retained = keepers.retained(graph, bones.objects.map(object => pages.get(:sizes, object)))

  var biggest = List<Holder>(), dominators = Map<u32, u32>()
  for node in 1..bones.objects.size {
    (object, dominator) = (bones.objects[node], bones.objects[keepers.lineage.dominators[node]])
    dominators[object] = dominator
    is_folded = layout.fold
      and dominator != root_set
      and pages.type_name(dominator) == pages.type_name(object)
    if not is_folded {
      biggest.push(Holder { object, retained: retained[node], dominator })
    }
  }

  biggest.sort_with((a, b) => ranks_below(b, a))
  biggest.truncate(layout.top)
  Ranking { alive: retained[0], biggest, dominators }
}

// The holders and all their dominators, each under its own nearest dominator.
fn ways_to(biggest: [Holder], dominators: Map<u32, u32>) -> Map<u32, List<u32>> {
  var dominated = Map<u32, List<u32>>(), listed = Set.of([root_set])
  for holder in biggest {
    var object = holder.object
    while listed.add(object) {
      dominated.get_or_insert(dominators[object], []).push(object)
      object = dominators[object]
    }
  }

  dominated
}
