// Lists the references of a set of clusters, for the searches of the graph.
//
// A search keeps its frontier as a bit for each cluster, and the cores share it out in *stripes*.
// Taking the clusters in order reads the graph in order, which is several times faster.
import ../stored { padding }
import ./edge_bits { Edge, new_edge }
import ./graph { Graph }

// Loads are started this many steps early.
pub const lead = 16

// The most edges that are passed on at once.
const group_size = 1024

// Passes the references of `clusters` to `handle`, a group at a time. `tag_for` is given a
// position in `clusters`.
pub inline fn each_group(
  graph: Graph,
  clusters: [u32],
  tag_for: fn(Int) -> u32,
  handle: fn(edit [Edge]),
) {
  (records, targets) = (graph.clusters[..], graph.targets[..])
  var group = [Edge(0); group_size + padding], size: Size = 0
  for i, cluster in clusters {
    if i + 2 * lead < clusters.size {
      records.prefetch(Int(clusters[i + 2 * lead]) + 1)
      upcoming = Int(records[clusters[i + lead]].start)
      targets.prefetch(upcoming)
      targets.prefetch(upcoming + padding - 1)
    }

    // Copying a fixed number saves a branch that can't be predicted.
    var start = Int(records[cluster].start)
    end = Int(records[Int(cluster) + 1].start)
    tag = new_edge(0, tag_for(i))
    loop {
      if size > group_size {
        handle(edit group[..size])
        size = 0
      }

      source = targets[start..start + padding]
      var row = [Edge(0); padding]
      for k in 0..padding { row[k] = tag | source[k] }
      group[size..size + padding].copy_from(row)
      size += min(end - start, padding)
      start += padding
      if start >= end { break }
    }
  }

  handle(edit group[..size])
}

// Moves the edges that are wanted to the front, with no branch, and returns how many there are.
pub inline fn retain(edit edges: [Edge], is_wanted: fn(Edge) -> Bool) -> Size {
  var kept: Size = 0
  for i in 0..edges.size {
    next = edges[i]
    edges[kept] = next
    kept += Int(is_wanted(next))
  }

  kept
}
