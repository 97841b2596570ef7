// Finds the live clusters by a breadth-first search, and weighs the tree that it makes.
//
// While the frontier is small, one core takes it from a queue. Otherwise each core takes some of
// its stripes, and adds what it finds to a set of its own, so that none has to wait for another.
import parallel
import ./bits
import ./edge_bits { Edge, new_edge, tag_of, target_of }
import ./frontier { lead }
import ./graph { Graph }

// Each searcher has a bit for every cluster, so more of them would cost more than they save.
const searcher_count = 4

// Some edges of the tree. Each one's tag is its holder.
type Stage =
  | queued(List<Edge>)         // each comes after its holder's
  | striped(List<List<Edge>>)  // by their holders' stripes. No target is also a holder

type Search {
  alive: List<u64>,
  waiting: List<u64>,    // the live clusters whose references haven't been followed
  stages: List<Stage>?,  // none if the tree isn't wanted
}

// Returns a bit for each cluster.
pub fn live_clusters(graph: Graph) -> List<u64> { search(graph, none).alive }

pub data Spanning {
  alive: List<u64>,
  // For each live cluster, the bytes of its subtree, in `unit`s. Each one's own bytes are rounded
  // up past their value, so it's heavier than its children. A dead one's weight means nothing.
  weights: List<u32>,
  unit: Int,
}

pub fn Spanning.of(graph: Graph) -> Spanning {
  Search { alive, stages, .. } = search(graph, some([]))

  // This leaves room in a u32 for the rounding.
  shift = u64(graph.bytes / ((1 << 32) - 1 - graph.size())).bit_width()
  var weights = List.filled(graph.size(), u32(0))
  weights.parallel_chunks(graph.grain.stripe(), (first, edit part) => {
    for i, cluster in graph.clusters[first..first + part.size] {
      part[i] = u32((Int(cluster.bytes) >> shift) + 1)
    }
  })

  var left = stages else panic("the search was asked to keep its tree")
  while left.pop() is some(stage) {
    match take stage {
      :queued(edges) => for edge in reverse edges {
        weights[tag_of(edge)] += weights[target_of(edge)]
      }
      :striped(stripes) => add_children(edit weights, stripes, graph.grain.stripe())
    }
  }

  Spanning { alive, weights, unit: 1 << shift }
}

fn add_children(edit weights: [u32], take stripes: List<List<Edge>>, stripe: Int) {
  // First each edge's target is replaced by its weight, so that a core only needs its own stripe.
  stripes.parallel_each((_, edit edges) => {
    edges.parallel_chunks(stripe, (_, edit part) => {
      for i in 0..part.size {
        if i + 2 * lead < part.size { weights.prefetch(target_of(part[i + 2 * lead])) }
        part[i] = new_edge(weights[target_of(part[i])], tag_of(part[i]))
      }
    })
  })

  weights.parallel_chunks(stripe, (first, edit part) => {
    for edge in stripes[first / stripe] { part[tag_of(edge) - first] += target_of(edge) }
  })
}

fn search(graph: Graph, take stages: List<Stage>?) -> Search {
  var alive = bits.empty(graph.size())
  bits.add(edit alive, graph.root())
  var state = Search { waiting: alive, alive, stages }

  // A round on all cores goes through every cluster's bit, so it needs this much work to pay.
  enough = graph.size() / graph.grain.crowd + 1
  var copies = List.filled(searcher_count, List<u64>())
  loop {
    if bits.count(state.waiting) < enough and not state.follow_queue(graph, 2 * enough) {
      return state
    }

    state.follow_stripes(graph, edit copies)
  }
}

// Returns true if it stopped because `limit` clusters or references were waiting.
fn Search.follow_queue(edit self, graph: Graph, limit: Int) -> Bool {
  var queue = List<u32>(), edges = List<Edge>(), head = 0
  bits.list(@waiting, 0, edit queue)
  @waiting.fill(0)
  while head < queue.size {
    if head + lead < queue.size {
      graph.clusters.prefetch(queue[head + lead])
      graph.targets.prefetch(graph.clusters[queue[head + lead / 2]].start)
    }

    targets = graph.targets_of(queue[head])
    if queue.size - head + targets.size >= limit { break }
    for target in targets {
      if bits.has(@alive, target) { continue }
      bits.add(edit @alive, target)
      queue.push(target)
      if @stages is not none { edges.push(new_edge(target, queue[head])) }
    }

    head += 1
  }

  for cluster in queue[head..] { bits.add(edit @waiting, cluster) }
  if edit @stages is some(stages) { stages.push(:queued(edges)) }
  head < queue.size
}

fn Search.follow_stripes(edit self, graph: Graph, edit copies: [List<u64>]) {
  stripe = graph.grain.stripe()
  stripe_count = graph.stripe_count()
  (alive, waiting, keeps_edges) = (@alive[..], @waiting[..], @stages is not none)
  var found = List.filled(copies.size, List<List<Edge>>())
  parallel.each_index(copies.size, k => {
    edit seen = copies[k]
    seen.clear()
    seen.extend(alive)
    var clusters = List<u32>(), edges = List<Edge>()
    for number in k..stripe_count by searcher_count {
      clusters.clear()
      bits.list(waiting.chunk_up_to(number, stripe / 64), number * stripe, edit clusters)
      if keeps_edges {
        edges.clear()
        list_new(graph, clusters, edit seen, edit edges)
        found[k].push(copy edges)
      } else {
        add_targets(graph, clusters, edit seen)
      }
    }
  })

  if edit @stages is some(stages) {
    // A cluster that several searchers found belongs to the first.
    found.parallel_each((k, edit stripes) => {
      if k == 0 { return }
      var taken = copy copies[0]
      for other in copies[1..k] { bits.add_all(edit taken, other) }
      for edit edges in stripes {
        edges.truncate(frontier.retain(edit edges, edge => not bits.has(taken, target_of(edge))))
      }
    })

    stages.push(:striped(List.filled_by(stripe_count, number => {
      found[number % searcher_count][number / searcher_count].take()
    })))
  }

  edit all = @alive[..]
  edit new = @waiting[..]
  parallel.each_index(stripe_count, number => {
    edit all_here = all.chunk_up_to(number, stripe / 64)
    edit new_here = new.chunk_up_to(number, stripe / 64)
    new_here.copy_from(all_here)
    for seen in copies {
      bits.add_all(edit all_here, seen.chunk_up_to(number, stripe / 64))
    }

    for i, word in all_here { new_here[i] ^= word }
  })
}

simd fn add_targets(graph: Graph, clusters: [u32], edit seen: [u64]) {
  frontier.each_group(
    graph,
    clusters,
    _ => 0,
    (edit group) => {
      for edge in group { bits.add(edit seen, target_of(edge)) }
    },
  )
}

// Adds the targets to `seen`, and an edge for each that's new.
simd fn list_new(graph: Graph, clusters: [u32], edit seen: [u64], edit edges: List<Edge>) {
  frontier.each_group(
    graph,
    clusters,
    i => clusters[i],
    (edit group) => {
      new_count = frontier.retain(edit group, edge => {
        is_new = not bits.has(seen, target_of(edge))
        bits.add(edit seen, target_of(edge))
        is_new
      })

      edges.extend(group[..new_count])
    },
  )
}
