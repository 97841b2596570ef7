// Finds the live clusters, and a tree of references that spans them, by a breadth-first search.
import parallel
import ./frontier { Edge, Edges }
import ./graph { Graph }

pub type Spanning {
  pub readonly alive: List<u64>,  // a bit for each cluster
  // The live clusters, from the root set's on. A *place* is an index into this list.
  pub readonly order: List<u32>,
  pub readonly parents: List<u32>,  // for each place but 0, an earlier one. They never decrease
  // For each place, the bytes of its subtree, in `unit`s. Each cluster is rounded up past its
  // bytes, so it's heavier than its children. This is empty if the graph has no amounts.
  pub readonly weights: List<u32>,
  pub readonly unit: Int,
  count: Size,
}

pub fn Spanning.of(graph: Graph) -> Spanning {
  // This leaves room in a u32 for the rounding.
  shift = u64(graph.bytes / ((1 << 32) - 1 - graph.size())).bit_width()
  var weights = List.filled(if graph.has_amounts { graph.size() } else { 0 }, u32(0))
  var tree = Spanning {
    alive: List.filled(graph.size().ceil_div(64), 0),
    order: List.filled(graph.size() + 1, 0),
    parents: List.filled(graph.size() + 1, 0),
    weights: [],
    unit: 1 << shift,
    count: 0,
  }

  tree.visit([Edge { target: graph.root(), tag: 0 }])
  share = graph.grain.clusters
  var shares = List.filled(graph.grain.shares, Edges.new()), done = 0
  while done < tree.count {
    if tree.count - done < share {
      if graph.has_amounts { weights[done] = own_weight(graph, tree.order[done], shift) }
      tree.visit_targets(graph.targets_of(tree.order[done]), u32(done))
      done += 1
      continue
    }

    waiting = tree.order[done..tree.count].first_items(share * shares.size)
    used = waiting.size.ceil_div(share)
    alive = tree.alive[..]
    edit waiting_weights = weights[min(done, weights.size)..].first_items(waiting.size)
    parallel.each_index(used, k => {
      clusters = waiting.chunk_up_to(k, share)
      list_unseen(graph, alive, clusters, done + k * share, edit shares[k])
      if not graph.has_amounts { return }
      for i, edit weight in waiting_weights.chunk_up_to(k, share) {
        weight = own_weight(graph, clusters[i], shift)
      }
    })

    done += waiting.size
    for edges in shares[..used] { tree.visit(edges.all()) }
  }

  tree.order.truncate(tree.count)
  tree.parents.truncate(tree.count)
  weights.truncate(tree.count)
  for place in reverse 1..weights.size { weights[tree.parents[place]] += weights[place] }
  tree.weights = weights
  tree
}

// The first place of its children, and the one after the last.
pub fn Spanning.children(self, place: u32) -> (Int, Int) {
  parents = @parents[1..]
  (
    1 + parents.partition_point(parent => parent < place),
    1 + parents.partition_point(parent => parent <= place),
  )
}

inline fn own_weight(graph: Graph, cluster: u32, shift: Int) -> u32 {
  u32((Int(graph.clusters[cluster].bytes) >> shift) + 1)
}

simd fn list_unseen(
  graph: Graph,
  alive: [u64],
  clusters: [u32],
  first_place: Int,
  edit edges: Edges,
) {
  edges.clear()
  edges.add(graph, clusters, i => u32(first_place + i))
  edges.retain(_ => {}, edge => not has(alive, edge.target))
}

pub inline fn has(marks: [u64], cluster: u32) -> Bool {
  (marks[cluster / 64] >> (cluster % 64)) & 1 == 1
}

fn Spanning.visit(edit self, edges: [Edge]) { @visit_each(edges.size, i => edges[i]) }

fn Spanning.visit_targets(edit self, targets: [u32], parent: u32) {
  @visit_each(targets.size, i => Edge { target: targets[i], tag: parent })
}

// Each target is written at the end of the queue, and stays there only if it's new.
inline fn Spanning.visit_each(edit self, edge_count: Int, edge_at: fn(Int) -> Edge) {
  edit alive = @alive[..]
  edit order = @order[..]
  edit parents = @parents[..]
  var count = @count
  for i in 0..edge_count {
    Edge { target, tag } = edge_at(i)
    order[count] = target
    parents[count] = tag
    count += Int(not has(alive, target))
    alive[target / 64] |= u64(1) << (target % 64)
  }

  @count = count
}
