// Why the heap of the best so far ends up with the biggest holders.
part of holders

spec fn Holders.holder_at(self, node: Int) -> Holder {
  opaque

  require 0 < node < @retained.size
  claim result.retained == @retained[node]
    and @tree.walk.nodes.get(result.object) is some(own)
    and own == node

  dominator = @tree.objects[@tree.dominators[node]]
  Holder { object: @tree.objects[node], retained: @retained[node], dominator }
}

// Whether it's the holder of one of the nodes before `end`.
spec fn Holders.is_among(self, holder: Holder, end: Int) -> Bool {
  @tree.walk.nodes.get(holder.object) is some(node)
    and 0 < node < min(end, @retained.size)
    and holder == @holder_at(node)
}

proof fn node_is_true(all: Holders, node: Int) {
  require 0 < node < all.retained.size
  claim all.holder_at(node).is_true_of(all.heap())

  semidominators.nearest_among_objects(all.tree.walk, all.tree.dominators[node], node)
}

// An object has only one nearest dominator, so the nodes' holders are all the true ones.
proof fn true_if_among(all: Holders, holder: Holder) {
  claim holder.is_true_of(all.heap()) == all.is_among(holder, all.retained.size)

  walk = all.tree.walk
  if all.is_among(holder, all.retained.size) { node_is_true(all, walk.nodes[holder.object]) }
  if holder.is_true_of(all.heap()) {
    semidominators.nodes_are_the_live(walk, holder.object)
    ours = all.holder_at(walk.nodes[holder.object]).dominator
    semidominators.one_nearest(walk, holder.object, holder.dominator, ours)
  }
}

// `best` has the `count` biggest of the wanted holders before the node `end`, in any order.
spec fn Holders.has_best(
  self,
  best: [Holder],
  end: Int,
  count: Int,
  is_wanted: fn(Holder) -> Bool,
) -> Bool {
  require end <= @retained.size

  best.size <= count
    and (every holder in best {
      @is_among(holder, end) and is_wanted(holder) and best.count_of(holder) == 1
    })
    and every node in 1..end {
      other = @holder_at(node)
      if is_wanted(other) and not best.has(other) {
        best.size == count and every holder in best { ranks_below(other, holder) }
      }
    }
}
