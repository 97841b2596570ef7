// Guesses which clusters are heaviest, from a short search that starts at the root set. No answer
// depends on the guess, but a good one saves searching the whole graph for a spanning tree.
import ./graph { Graph }
import ./skeleton { Heavy }

// Returns some live clusters, each after its parent, with the likely heaviest first.
pub fn likely_heaviest(graph: Graph) -> List<Heavy> {
  // A reference that isn't followed is taken to lead to one cluster of average size. A few huge
  // objects can make the average far from typical.
  typical = min(graph.bytes / graph.size(), 1 << 20)
  var found: List<Heavy> = [Heavy { cluster: graph.root(), weight: 0 }], parents: List<Int> = [0]
  var seen = Set.of([graph.root()]), references_left = Int(graph.grain.scouted), at = 0
  while at < found.size {
    cluster = found[at].cluster
    targets = graph.targets_of(cluster)
    found[at].weight = Int(graph.clusters[cluster].bytes) + 1

    // No array may use up the search by itself.
    if targets.size > references_left / 4 {
      found[at].weight += typical * targets.size
    } else {
      references_left -= targets.size
      for target in targets {
        if not seen.add(target) { continue }
        found.push(Heavy { cluster: target, weight: 0 })
        parents.push(at)
      }
    }

    at += 1
  }

  for i in reverse 1..found.size { found[parents[i]].weight += found[i].weight }
  found.sort_by_int(heavy => -heavy.weight)
  found
}
