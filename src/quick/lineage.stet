// The dominator tree of a skeleton's nodes, made ready for questions about ancestors.
import ../dominators { Tree }
import ../runtime
import ./skeleton { Link }

// A subtree, as a range of ranks. A node's *rank* is its position in a preorder of the tree.
pub data Span { first: u32 = 0, size: u32 = 0 }

pub inline fn Span.has(self, rank: u32) -> Bool { rank -% @first < @size }

pub type Lineage {
  pub readonly order: List<u32>,  // the nodes, each after its dominator
  pub readonly dominators: List<u32>,  // for each node. Node 0 is its own
  pub readonly spans: List<Span>,  // for each node, its subtree
  jumps: List<u32>,  // for each node, an ancestor, chosen so that a climb takes O(log n) steps
}

// Returns none unless node 0 leads to every node.
pub fn Lineage.of(count: Int, links: [Link]) -> Lineage? {
  var heap = runtime.Heap.new()
  for _ in 1..count { _ = heap.allocate("", 0) }
  for link in links { heap.add_element(link.from, 0, link.to) }
  tree = Tree.of(heap.snapshot())
  order = tree.objects
  if order.size != count { return none }

  var dominators = List.filled(count, u32(0)), spans = List.filled(count, Span { size: 1 })
  for i, node in order { dominators[node] = order[tree.dominators[i]] }
  for node in reverse order[1..] { spans[dominators[node]].size += spans[node].size }

  var next_ranks = List.filled(count, u32(1))
  var jumps = List.filled(count, u32(0)), depths = List.filled(count, 0)
  for node in order[1..] {
    parent = dominators[node]
    spans[node].first = next_ranks[parent]
    next_ranks[parent] += spans[node].size
    next_ranks[node] = spans[node].first + 1

    // Two jumps of the same length make one.
    (near, far) = (jumps[parent], jumps[jumps[parent]])
    is_even = depths[parent] - depths[near] == depths[near] - depths[far]
    jumps[node] = if is_even { far } else { parent }
    depths[node] = depths[parent] + 1
  }

  Lineage { order, dominators, spans, jumps }
}

pub inline fn Lineage.rank(self, node: u32) -> u32 { @spans[node].first }

// The nearest node that dominates both `node` and the one with this rank. It may be one of them.
pub inline fn Lineage.meet(self, node: u32, rank: u32) -> u32 {
  var at = node
  while not @spans[at].has(rank) {
    at = if @spans[@jumps[at]].has(rank) { @dominators[at] } else { @jumps[at] }
  }

  at
}

// For each node, how many of the other nodes that dominate it are counted.
pub fn Lineage.count_above(self, is_counted: [Bool]) -> List<Int> {
  var counts = List.filled(@order.size, 0)
  for node in @order[1..] {
    parent = @dominators[node]
    counts[node] = counts[parent] + Int(is_counted[parent])
  }

  counts
}
