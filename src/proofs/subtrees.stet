// Why one pass backward adds up what each node retains.
part of holders

// The node whose total includes this one's own amount, once those from `first` on have been added
// to their dominators.
spec fn collector(dominators: [u32], node: Int, first: Int) -> Int {
  decreases max(node, 0)

  if node < first or not 0 < node < dominators.size or dominators[node] >= node { return node }
  collector(dominators, dominators[node], first)
}

proof fn collector_moves(walk: Walk, dominators: [u32], node: Int, next: Int) {
  require walk.has_dominators(dominators), 0 <= node < walk.size(), 0 <= next < walk.size()
  decreases node

  spec before = collector(dominators, node, next + 1)
  claim (before == next) == walk.covers(next, node)
  claim if next > 0 {
    collector(dominators, node, next) == if before == next { Int(dominators[next]) } else { before }
  }

  if node > next { collector_moves(walk, dominators, dominators[node], next) }
}

// An object's weight, if it's in the node's total so far.
spec fn share(tree: Tree, weights: [Int], node: Int, first: Int, object: Int) -> Int {
  opaque

  if not tree.walk.has_node(object) { return 0 }
  if collector(tree.dominators, tree.walk.nodes[object], first) != node { return 0 }
  weights.get(object) else 0
}

spec fn collected(tree: Tree, weights: [Int], node: Int, first: Int, count: Int) -> Int {
  opaque

  decreases max(count, 0)

  if count <= 0 { return 0 }
  collected(tree, weights, node, first, count - 1) + share(tree, weights, node, first, count - 1)
}

proof fn at_first(tree: Tree, weights: [Int], node: Int, count: Int) {
  require 0 <= node < tree.objects.size, 0 <= count <= weights.size
  decreases count

  spec object = tree.objects[node]
  claim collected(tree, weights, node, tree.objects.size, count)
    == if object < count { weights[object] } else { 0 }

  if count > 0 { at_first(tree, weights, node, count - 1) }
}

proof fn after_adding(tree: Tree, weights: [Int], node: Int, next: Int, count: Int) {
  require 0 <= node < next < tree.objects.size, count >= 0
  decreases count

  spec added = collected(tree, weights, next, next + 1, count)
  claim collected(tree, weights, node, next, count)
    == collected(tree, weights, node, next + 1, count)
      + if tree.dominators[next] == node { added } else { 0 }

  if count > 0 { after_adding(tree, weights, node, next, count - 1) }
  if tree.walk.has_node(count - 1) {
    collector_moves(tree.walk, tree.dominators, tree.walk.nodes[count - 1], next)
  }
}

proof fn at_last(tree: Tree, weights: [Int], node: Int, count: Int) {
  require 0 <= node < tree.objects.size, 0 <= count <= weights.size
  decreases count
  claim collected(tree, weights, node, node + 1, count) == range_list(0, count).sum(object => {
    if retention.retains(tree.walk.heap, tree.objects[node], object) { weights[object] } else { 0 }
  })

  if count > 0 { at_last(tree, weights, node, count - 1) }
  semidominators.nodes_are_the_live(tree.walk, count - 1)
  if tree.walk.has_node(count - 1) {
    collector_moves(tree.walk, tree.dominators, tree.walk.nodes[count - 1], node)
    semidominators.dominates_if_covers(tree.walk, node, tree.walk.nodes[count - 1])
  }
}

spec fn own_bytes(heap: Snapshot) -> [Int] { heap.columns.sizes.map(size => Int(size)) }

spec fn own_counts(heap: Snapshot) -> [Int] {
  range_list(0, heap.size()).map(object => Int(object != root_set))
}

spec fn has_collected(tree: Tree, amount: Amount, node: Int, first: Int) -> Bool {
  heap = tree.walk.heap
  amount.bytes == collected(tree, own_bytes(heap), node, first, heap.size())
    and amount.objects == collected(tree, own_counts(heap), node, first, heap.size())
}

proof fn collected_is_retained(tree: Tree, amount: Amount, node: Int) {
  require 0 <= node < tree.objects.size, has_collected(tree, amount, node, node + 1)
  claim amount.is_retained_by(tree.walk.heap, tree.objects[node])

  at_last(tree, own_bytes(tree.walk.heap), node, tree.walk.heap.size())
  at_last(tree, own_counts(tree.walk.heap), node, tree.walk.heap.size())
}
