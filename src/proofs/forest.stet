// Why the forest and the waiting lists give each node its nearest dominator.
part of dominators

spec fn count_below(edges: [LateEdge], node: Int) -> Int { edges.count(edge => edge.to < node) }
spec fn count_to(edges: [LateEdge], node: Int) -> Int { edges.count(edge => edge.to == node) }

proof fn groups_are_apart(edges: [LateEdge], node: Int, later: Int) {
  claim count_below(edges, node + 1) == count_below(edges, node) + count_to(edges, node)
  claim if node < later { count_below(edges, node + 1) <= count_below(edges, later) }
}

// nodes[start..end] has just the holders that `edges` give this node.
spec fn is_group(nodes: [u32], start: Int, end: Int, edges: [LateEdge], node: Int) -> Bool {
  opaque

  claim if result { 0 <= start <= end <= nodes.size }

  0 <= start <= end <= nodes.size
    and (every at in start..end {
      any edge in edges { edge.to == node and edge.from == nodes[at] }
    })
    and every edge in edges {
      edge.to != node or any at in start..end { nodes[at] == edge.from }
    }
}

proof fn placing(
  nodes: [u32],
  start: Int,
  end: Int,
  edges: [LateEdge],
  node: Int,
  edge: LateEdge,
  at: Int,
) {
  require is_group(nodes, start, end, edges, node), 0 <= at < nodes.size
  require if edge.to == node { at == start - 1 } else { at < start or at >= end }

  spec placed = nodes.with_item_at(at, edge.from)
  claim is_group(placed, start - Int(edge.to == node), end, edges + [edge], node)
}

// The node's first candidate and its late holders stand for all the edges that lead to it.
spec fn LateHolders.complete(self, walk: Walk, entry: Entry, node: Int) -> Bool {
  opaque

  claim if result { is_fresh(walk, entry, node) and node + 1 < @starts.size }

  is_fresh(walk, entry, node)
    and node + 1 < @starts.size
    and @starts[node] <= @starts[node + 1] <= @nodes.size
    and (every at in Int(@starts[node])..@starts[node + 1] {
      node < @nodes[at] and walk.has_edge(@nodes[at], node)
    })
    and every from in 0..walk.size() {
      if walk.has_edge(from, node) {
        (entry.semi <= from <= node)
          or any at in Int(@starts[node])..@starts[node + 1] { @nodes[at] == from }
      }
    }
}

proof fn least_is_offer(walk: Walk, node: Int, from: Int, least: Int) {
  require walk.is_depth_first(), 0 < node < from < walk.size(), walk.is_least(least, from, node)
  claim walk.semi(least) == walk.offer(node, from)

  semidominators.late_offer(walk, node, from)
}

// A linked node's entry sums up the tree's path from it to its `ancestor`.
spec fn is_linked(walk: Walk, entry: Entry, node: Int) -> Bool {
  opaque

  claim if result {
    entry.ancestor < entry.least <= node and entry.least_semi == walk.semi(entry.least)
  }

  walk.is_under(node, entry.ancestor)
    and walk.is_least(entry.least, node, entry.ancestor)
    and entry.least_semi == walk.semi(entry.least)
}

spec fn are_linked(walk: Walk, forest: [Entry], current: Int) -> Bool {
  require current >= -1

  every node in current + 1..forest.size {
    entry = forest[node]
    is_linked(walk, entry, node)
      and entry.semi == walk.semi(node)
      and entry.least_semi < entry.least
      and current < entry.least
  }
}

// The entry for two paths, one above the other.
spec fn joined(below: Entry, above: Entry) -> Entry {
  if above.least_semi < below.least_semi {
    Entry { ..above, semi: below.semi }
  } else {
    Entry { ..below, ancestor: above.ancestor }
  }
}

proof fn joining(walk: Walk, node: Int, below: Entry, above: Entry) {
  require is_linked(walk, below, node), is_linked(walk, above, below.ancestor)
  claim is_linked(walk, joined(below, above), node)
}

proof fn linking(walk: Walk, entry: Entry, node: Int) {
  require walk.is_depth_first(), 0 < node < walk.size()
  require entry.ancestor == walk.parents[node],
    entry.least == node,
    entry.least_semi == walk.semi(node)
  claim is_linked(walk, entry, node)
}

spec fn has_to_wait(walk: Walk, node: Int) -> Bool {
  walk.semi(node) != 0 and walk.parents.get(node) != walk.semi(node)
}

// The first node from `first` on that waits for `semi`, or 0 if there's none.
spec fn next_waiter(walk: Walk, semi: Int, first: Int) -> Int {
  opaque

  decreases max(walk.size() - first, 0)
  claim result == 0
    or (first <= result < walk.size() and has_to_wait(walk, result) and walk.semi(result) == semi)
  claim every node in max(first, 1)..walk.size() {
    if first > 0 and has_to_wait(walk, node) and walk.semi(node) == semi { 0 < result <= node }
  }

  if first >= walk.size() { return 0 }
  if has_to_wait(walk, first) and walk.semi(first) == semi { return first }
  next_waiter(walk, semi, first + 1)
}

// The node has its nearest dominator, or else an earlier node that has the same one.
spec fn is_answer(walk: Walk, node: Int, answer: Int) -> Bool {
  opaque

  claim if result { answer < node }

  if answer == walk.semi(node) {
    walk.is_nearest(answer, node)
  } else {
    answer < node and walk.is_least(answer, node, walk.semi(node))
  }
}

// What a node's place in `dominators` has, once the node has had its turn.
spec fn is_kept(walk: Walk, node: Int, kept: Int, is_waiting: Bool) -> Bool {
  if is_waiting and has_to_wait(walk, node) {
    kept == next_waiter(walk, walk.semi(node), node + 1)
  } else {
    is_answer(walk, node, kept)
  }
}

proof fn answer_after_wait(walk: Walk, node: Int, least: Int) {
  require walk.is_depth_first(), 0 < node < walk.size(), walk.is_least(least, node, walk.semi(node))
  claim is_answer(
    walk,
    node,
    if walk.semi(least) < walk.semi(node) { least } else { walk.semi(node) },
  )

  if walk.semi(least) >= walk.semi(node) { semidominators.semi_is_nearest(walk, node) }
}

proof fn answer_at_once(walk: Walk, node: Int) {
  require walk.is_depth_first(), 0 < node < walk.size(), not has_to_wait(walk, node)
  claim is_answer(walk, node, walk.semi(node))

  semidominators.parent_facts(walk, node)
  prove every other in 1..walk.size() { walk.semi(other) >= 0 } by {
    semidominators.semi_is_above(walk, other)
  }
}
