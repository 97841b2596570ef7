// Lists the references of many clusters at once, so that their cache misses overlap.
//
// The searches of the graph all work in the same way. Each core lists the references of its share
// of the queue, and keeps those that may change something. One core then makes the changes.
import ./graph { Graph }
import ./stored { padding }

// Loads are started this many steps early.
pub const lead = 16

// A reference's target, and what the search knows of its holder.
pub data Edge { target: u32, tag: u32 }

// Its memory is reused by each listing.
// the count before `retain`
pub type Edges { buffer: List<Edge> = [], count: Size = 0, pub readonly listed: Int = 0 }

pub fn Edges.new() -> Edges { Edges {} }
pub fn Edges.all(self) -> [Edge] { @buffer[..@count] }
pub fn Edges.clear(edit self) { @count = 0 }

// Adds the references of `clusters`. Those of clusters[i] have the tag `tag_of(i)`.
pub inline fn Edges.add(edit self, graph: Graph, clusters: [u32], tag_of: fn(Int) -> u32) {
  records = graph.clusters[..]
  targets = graph.targets[..]
  var count = @count
  for i, cluster in clusters {
    if i + 2 * lead < clusters.size { records.prefetch(clusters[i + 2 * lead]) }
    if i + lead < clusters.size { targets.prefetch(records[clusters[i + lead]].start) }

    // Copying a fixed number saves a branch that can't be predicted.
    (start, end) = (Int(records[cluster].start), Int(records[cluster + 1].start))
    tag = tag_of(i)
    if count + end - start + padding > @buffer.size {
      @buffer.grow_to(2 * count + end - start + padding, Edge { target: 0, tag: 0 })
    }

    copy_edges(targets, start, tag, edit @buffer, count)
    for at in padding..end - start by padding {
      copy_edges(targets, start + at, tag, edit @buffer, count + at)
    }

    count += end - start
  }

  @count = count
}

pub fn Edges.add_targets(edit self, targets: [u32], tag: u32) {
  @buffer.grow_to(@count + targets.size, Edge { target: 0, tag: 0 })
  edit added = @buffer[@count..@count + targets.size]
  for i, target in targets { added[i] = Edge { target, tag } }
  @count += targets.size
}

inline fn copy_edges(targets: [u32], from: Int, tag: u32, edit edges: [Edge], to: Int) {
  source = targets[from..from + padding]
  edit copies = edges[to..to + padding]
  for k in 0..padding { copies[k] = Edge { target: source[k], tag } }
}

// Keeps the edges that are wanted. Each target is first passed to `prepare`, some steps early.
pub inline fn Edges.retain(edit self, prepare: fn(u32), is_wanted: fn(Edge) -> Bool) {
  edit edges = @buffer[..@count]
  var kept: Size = 0
  for i in 0..edges.size {
    if i + 2 * lead < edges.size { prepare(edges[i + 2 * lead].target) }
    edge = edges[i]
    edges[kept] = edge
    kept += Int(is_wanted(edge))
  }

  @listed = @count
  @count = kept
}
