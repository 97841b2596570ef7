// Finds exactly what each node of a skeleton retains, without a dominator for every other object.
//
// A cluster's *keeper* is the nearest node that dominates it. It starts as the nearest node above
// it in the spanning tree. While some reference comes from outside the subtree of its target's
// keeper, that keeper is moved up the dominator tree to take it in.
//
// The tree itself starts from the links between nodes. A reference from outside the subtree of a
// node's dominator shows a path that those missed, so it adds a link, and the tree is built again.
// That only ever moves nodes up, so the keepers found so far are still good to start from.
import masks
import parallel
import ./frontier { Edge, Edges, lead }
import ./graph { Graph }
import ./holders { Amount }
import ./lineage { Lineage, Span }
import ./skeleton { Link, Skeleton }
import ./spanning { Spanning, has }
import ./stored { Declined }

// A tangled heap could take very many passes, so after this many passes' work, it's declined.
// A small heap's pass counts as this many steps, since it can afford more of them.
const max_passes = 12
const least_pass = 100_000

// 0 for a dead cluster. Otherwise it names a node, which is the cluster's keeper if the mark is
// even, and the cluster's own head if it's odd.
type Mark = u16

inline fn kept_by(node: u32) -> Mark { u16(2 * node + 2) }
inline fn headed_by(node: u32) -> Mark { u16(2 * node + 3) }
inline fn node_of(mark: Mark) -> u32 { u32(mark / 2 - 1) }

pub type Keepers {
  marks: List<Mark>,  // for each cluster
  pub readonly lineage: Lineage,
  // For each node, where its dominator has to move to take in the references that were seen.
  needed: List<u32> = [],
  // For each mark, the nodes whose references wouldn't change anything.
  allowed: List<Span> = [],
  queue: List<u32> = [],       // the clusters whose keepers have moved
  is_waiting: List<u64> = [],  // a bit for each cluster that's queued, or yet to be swept
  work_left: Int,
}

pub fn Keepers.of(graph: Graph, tree: Spanning, skeleton: Skeleton) -> Keepers fails Declined {
  var links = copy skeleton.links
  var keepers = Keepers {
    marks: first_marks(graph, tree, skeleton),
    lineage: Lineage.of(skeleton.objects.size, links) else fail Declined {},
    work_left: max_passes * max(graph.size() + graph.targets.size, least_pass),
  }

  var shares = List.filled(graph.grain.shares, Edges.new())
  loop {
    keepers.sweep(graph, tree.alive, skeleton, edit shares)
    while not keepers.queue.is_empty() and keepers.needed == keepers.lineage.dominators {
      keepers.follow_queue(graph, edit shares)
    }

    if keepers.needed == keepers.lineage.dominators { return keepers }
    for node, from in keepers.needed {
      if from != keepers.lineage.dominators[node] { links.push(Link { from, to: u32(node) }) }
    }

    keepers.lineage = Lineage.of(skeleton.objects.size, links) else panic("links were only added")
  }
}

fn first_marks(graph: Graph, tree: Spanning, skeleton: Skeleton) -> List<Mark> {
  var by_place = List.filled(tree.order.size, Mark(0)), exit_to = Map<u32, u32>()
  for exit in skeleton.exits { exit_to[exit.to] = exit.from }
  for node, opened in skeleton.opened {
    by_place[opened.place] = kept_by(u32(node))
    if opened.is_wide { continue }

    // Any node that refers to a child will do, since all such references are looked at later.
    (first_child, end) = tree.children(opened.place)
    for child in first_child..end {
      if exit_to.get(tree.order[child]) is some(from) { by_place[child] = kept_by(from) }
    }
  }

  inherit(edit by_place, tree.parents)
  var marks = List.filled(graph.size(), Mark(0))
  marks.parallel_chunks(graph.size().ceil_div(4), (first, edit part) => {
    scatter(tree.order, by_place, u32(first), edit part)
  })

  for node, opened in skeleton.opened { marks[opened.cluster] = headed_by(u32(node)) }
  marks
}

fn inherit(edit by_place: [Mark], parents: [u32]) {
  for place in 1..by_place.size {
    if by_place[place] == 0 { by_place[place] = by_place[parents[place]] }
  }
}

// `part` has the marks of the clusters from `first` on.
simd fn scatter(clusters: [u32], by_place: [Mark], first: u32, edit part: [Mark]) {
  size = u32(part.size)
  for at in 0..clusters.size / 64 * 64 by 64 {
    group = clusters[at..at + 64]
    var inside = masks.bitmask_x64(k => group[k] -% first < size)
    while inside != 0 {
      k = masks.first_set_bit(inside)
      part[group[k] - first] = by_place[at + k]
      inside = masks.clear_first_set_bit(inside)
    }
  }

  for place in clusters.size / 64 * 64..clusters.size {
    if clusters[place] -% first < size { part[clusters[place] - first] = by_place[place] }
  }
}

// Looks at every reference from a node or a live cluster.
fn Keepers.sweep(edit self, graph: Graph, alive: [u64], skeleton: Skeleton, edit shares: [Edges])
    fails Declined {
  @spend(graph.size() + graph.targets.size)
  @needed = @lineage.dominators
  @allowed = [Span {}, Span {}]
  for node, span in @lineage.spans { @allowed.extend([span, @lineage.spans[@needed[node]]]) }
  @queue.clear()
  @is_waiting = List.filled_by(alive.size, i => alive[i] & ~skeleton.is_opened[i])

  @move_up(skeleton.exits.map(exit => Edge { target: exit.to, tag: @lineage.rank(exit.from) }))
  var fans = List<([u32], u32)>()
  for node, opened in skeleton.opened {
    if not opened.is_wide { continue }
    for targets in graph.targets_of(opened.cluster).chunks(4 * graph.grain.clusters) {
      fans.push((targets, @lineage.rank(u32(node))))
    }
  }

  for round in fans.chunks(shares.size) {
    shares[..round.size].parallel_each((k, edit edges) => {
      edges.clear()
      edges.add_targets(round[k].0, round[k].1)
      @keep_changes(edit edges)
    })

    for edges in shares[..round.size] { @move_up(edges.all()) }
  }

  share = graph.grain.clusters.ceil_div(64)
  for first in 0..alive.size by share * shares.size {
    words = @is_waiting[first..].first_items(share * shares.size)
    (count, used) = (words.size, words.size.ceil_div(share))
    shares[..used].parallel_each((k, edit edges) => {
      @list_changes(graph, set_bits(words.chunk_up_to(k, share), first + k * share), edit edges)
    })

    @is_waiting[first..first + count].fill(0)
    for edges in shares[..used] { @move_up(edges.all()) }
  }
}

simd fn set_bits(words: [u64], first_word: Int) -> List<u32> {
  var found = List<u32>()
  found.reserve(64 * words.size)
  for i, word in words {
    var rest = word
    while rest != 0 {
      found.push(u32(64 * (first_word + i) + masks.first_set_bit(rest)))
      rest = masks.clear_first_set_bit(rest)
    }
  }

  found
}

// Looks again at the references of the clusters that are queued now.
fn Keepers.follow_queue(edit self, graph: Graph, edit shares: [Edges]) fails Declined {
  share = graph.grain.clusters
  for round in @queue.take().chunks(share * shares.size) {
    used = round.size.ceil_div(share)
    shares[..used].parallel_each((k, edit edges) => {
      @list_changes(graph, round.chunk_up_to(k, share), edit edges)
    })

    for cluster in round { @is_waiting[cluster / 64] &= ~(u64(1) << (cluster % 64)) }
    @spend(round.size + shares[..used].sum(edges => edges.listed))
    for edges in shares[..used] { @move_up(edges.all()) }
  }
}

fn Keepers.spend(edit self, work: Int) fails Declined {
  @work_left -= work
  if @work_left < 0 { fail Declined {} }
}

// An edge's tag is the rank of its holder's keeper.
simd fn Keepers.list_changes(self, graph: Graph, clusters: [u32], edit edges: Edges) {
  (marks, allowed) = (@marks[..], @allowed[..])
  edges.clear()
  edges.add(graph, clusters, i => {
    if i + lead < clusters.size { marks.prefetch(clusters[i + lead]) }
    allowed[marks[clusters[i]]].first
  })

  @keep_changes(edit edges)
}

inline fn Keepers.keep_changes(self, edit edges: Edges) {
  (marks, allowed) = (@marks[..], @allowed[..])
  edges.retain(
    target => marks.prefetch(target),
    edge => not allowed[marks[edge.target]].has(edge.tag),
  )
}

fn Keepers.move_up(edit self, edges: [Edge]) {
  edit marks = @marks[..]
  for i, edge in edges {
    if i + lead < edges.size { marks.prefetch(edges[i + lead].target) }
    Edge { target, tag } = edge
    mark = marks[target]
    if @allowed[mark].has(tag) { continue }

    node = node_of(mark)
    if mark == headed_by(node) {
      @needed[node] = @lineage.meet(@needed[node], tag)
      @allowed[mark] = @lineage.spans[@needed[node]]
      continue
    }

    marks[target] = kept_by(@lineage.meet(node, tag))
    if not has(@is_waiting, target) {
      @is_waiting[target / 64] |= u64(1) << (target % 64)
      @queue.push(target)
    }
  }
}

// What each node retains. `sizes` has their own bytes.
pub fn Keepers.retained(self, graph: Graph, sizes: [u32]) -> List<Amount> {
  part_size = max(graph.size().ceil_div(16), graph.grain.references)
  parts = parallel.filled_by(graph.size().ceil_div(part_size), k => {
    var by_mark = List.filled(@allowed.size, Amount {})
    for cluster in k * part_size..min((k + 1) * part_size, graph.size()) {
      amount = Amount { objects: graph.counts[cluster], bytes: graph.clusters[cluster].bytes }
      by_mark[@marks[cluster]].add(amount)
    }

    by_mark
  })

  var retained =
    List.filled_by(sizes.size, node => Amount { objects: Int(node > 0), bytes: sizes[node] })
  for node in reverse @lineage.order {
    for by_mark in parts { retained[node].add(by_mark[kept_by(node)]) }
    if node > 0 { retained[@lineage.dominators[node]].add(retained[node]) }
  }

  retained
}
