// The *skeleton* is the part of the heap in which the biggest holders are looked for.
//
// Whatever an object retains is below it in any spanning tree. So a cluster's *weight*, which is
// the bytes of its subtree, is a limit on what each of its objects retains. The heaviest clusters
// are *opened*, and their objects are the skeleton's *nodes*. The root set is node 0.
import parallel
import ../snapshot { Target }
import ../stored { Declined }
import ./bits
import ./graph { Graph }
import ./pages { Pages }
import ./spanning { Spanning }

// So that a node and a flag fit in 16 bits.
pub const max_nodes = (1 << 15) - 1

pub data Heavy { cluster: u32, weight: Int }

// Returns up to `count` live clusters, heaviest first. So each comes after its parent. None of a
// cluster's objects retains as many bytes as its weight.
pub fn heaviest(tree: Spanning, count: Int) -> List<Heavy> {
  require count > 0

  var best = List<Heavy>(), needed = u32(0)
  for cluster, weight in tree.weights {
    if weight <= needed or not bits.has(tree.alive, u32(cluster)) { continue }
    best.push(Heavy { cluster: u32(cluster), weight })
    if best.size == 2 * count {
      best.sort_by_int(heavy => -heavy.weight)
      best.truncate(count)
      needed = u32(best[count - 1].weight)
    }
  }

  best.sort_by_int(heavy => -heavy.weight)
  best.first_items(count).map(heavy => Heavy { ..heavy, weight: heavy.weight * tree.unit })
}

// How many of the first clusters can be opened, with at most `room` nodes in all.
pub fn room_for(graph: Graph, clusters: [Heavy], room: Int) -> Int {
  var nodes = 0
  for i, heavy in clusters {
    nodes += graph.counts[heavy.cluster]
    if nodes > room { return i }
  }

  clusters.size
}

// An opened cluster. A wide one has only its head, and its references stay in the graph.
pub data Opened { cluster: u32, is_wide: Bool }

// A strong reference from a node, to a node or to a cluster that isn't opened.
pub data Link { from: u32, to: u32 }

pub data Skeleton {
  opened: List<Opened>,  // node i is the head of opened[i]
  is_opened: List<u64>,  // a bit for each cluster
  objects: List<u32>,    // for each node
  links: List<Link>,
  exits: List<Link>,  // apart from those of wide objects
}

// `clusters` has to have each one's parent before it.
pub fn Skeleton.of(edit pages: Pages, graph: Graph, clusters: [Heavy]) -> Skeleton fails Declined {
  var is_opened = bits.empty(graph.size())
  for heavy in clusters { bits.add(edit is_opened, heavy.cluster) }

  var heads = Map<u32, u32>(), inner = Map<u32, u32>()  // nodes, by cluster and by object
  for node, heavy in clusters { heads[heavy.cluster] = u32(node) }

  var opened = List<Opened>(), links = List<Link>(), exits = List<Link>()
  var objects = clusters.map(heavy => graph.head_of(heavy.cluster)), from = u32(0)
  while from < objects.size {
    (start, end) = pages.references(objects[from])
    is_wide = end - start > graph.grain.wide
    if clusters.get(from) is some(Heavy { cluster, .. }) {
      opened.push(Opened { cluster, is_wide })
      if is_wide {
        var linked = Set<u32>()
        for target in parallel.filter(graph.targets_of(cluster), to => bits.has(is_opened, to)) {
          if linked.add(target) { links.push(Link { from, to: heads[target] }) }
        }

        from += 1
        continue
      }
    }

    for reference in start..end {
      target = Target { bits: pages.get(:targets, reference) }
      if target.is_weak() { continue }
      object = target.object()
      if graph.is_head(object) {
        cluster = graph.first_cluster_from(object)
        if heads.get(cluster) is some(to) {
          links.push(Link { from, to })
        } else {
          exits.push(Link { from, to: cluster })
        }
      } else {
        to = inner.get_or_insert(object, u32(objects.size))
        if to == objects.size { objects.push(object) }
        links.push(Link { from, to })
      }
    }

    // This can only happen if the file has changed.
    if objects.size > max_nodes { fail Declined {} }
    from += 1
  }

  Skeleton { opened, is_opened, objects, links, exits }
}
