// What each object keeps alive, and which objects keep the most.
part proofs/subtrees, proofs/ranking

import ./dominators { Tree }
import ./retention { is_alive, is_nearest_dominator }
import ./semidominators { Walk }
import ./snapshot { Snapshot, root_set }
import ./spellings

pub data Amount { objects: Int = 0, bytes: Int = 0 }

pub fn Amount.add(edit self, more: Amount) {
  @objects += more.objects
  @bytes += more.bytes
}

// `dominator` is the nearest other object that every chain to this one passes through. It's the
// root set if there's none.
pub data Holder { object: u32, retained: Amount, dominator: u32 }

pub spec fn Amount.is_retained_by(self, heap: Snapshot, holder: Int) -> Bool {
  @bytes == retention.retained_bytes(heap, holder)
    and @objects == retention.retained_objects(heap, holder)
}

pub spec fn Amount.is_all_alive(self, heap: Snapshot) -> Bool {
  @bytes == retention.live_bytes(heap) and @objects == retention.live_objects(heap)
}

// It's a live object, with exactly what would become unreachable without it.
pub spec fn Holder.is_true_of(self, heap: Snapshot) -> Bool {
  0 < @object < heap.size()
    and is_alive(heap, @object)
    and @retained.is_retained_by(heap, @object)
    and is_nearest_dominator(heap, @dominator, @object)
}

pub type Holders { tree: Tree, retained: List<Amount> }
  claim @retained.size == @tree.objects.size
  claim every node, amount in @retained {
    amount.is_retained_by(@tree.walk.heap, @tree.objects[node])
  }

pub spec fn Holders.heap(self) -> Snapshot { @tree.walk.heap }

// An object retains its subtree. A node comes after its dominator, so one pass backward adds up all
// of the subtrees.
pub fn Holders.of(heap: Snapshot) -> Holders {
  claim result.heap() == heap

  tree = Tree.of(heap)
  var retained = tree.objects.map(object => {
    Amount { objects: Int(object != root_set), bytes: heap.columns.sizes[object] }
  })

  prove every k, amount in retained { has_collected(tree, amount, k, retained.size) } by {
    at_first(tree, own_bytes(heap), k, heap.size())
    at_first(tree, own_counts(heap), k, heap.size())
  }

  for node in reverse 1..retained.size {
    invariant every k, amount in retained { has_collected(tree, amount, k, max(node, k + 1)) }

    retained[tree.dominators[node]].add(retained[node])
    prove every k in 0..node { has_collected(tree, retained[k], k, node) } by {
      after_adding(tree, own_bytes(heap), k, node, heap.size())

      // Objects are counted by the same argument, with a weight of 1 for each.
      after_adding(tree, own_counts(heap), k, node, heap.size())
    }
  }

  prove every node, amount in retained { amount.is_retained_by(heap, tree.objects[node]) } by {
    collected_is_retained(tree, amount, node)
  }

  Holders { tree, retained }
}

// All that's alive.
pub fn Holders.total(self) -> Amount {
  claim result.is_all_alive(@heap())

  proof retention.root_set_retains_all(@heap())
  @retained[0]
}

fn Holders.at(self, node: Int) -> Holder {
  proved require 0 < node < @retained.size
  claim result == @holder_at(node)

  dominator = @tree.objects[@tree.dominators[node]]
  Holder { object: @tree.objects[node], retained: @retained[node], dominator }
}

// More bytes come first, and then the lower object number.
pub fn ranks_below(a: Holder, b: Holder) -> Bool {
  a.retained.bytes < b.retained.bytes
    or (a.retained.bytes == b.retained.bytes and a.object > b.object)
}

// Each link of a list retains all the links after it, so one long list can fill the whole ranking.
// An inner link is an object whose dominator has the same type.
pub spec fn Holder.is_inner_link(self, heap: Snapshot) -> Bool {
  columns = heap.columns
  @object < heap.size()
    and root_set < @dominator < heap.size()
    and columns.names[columns.types[@dominator]] == columns.names[columns.types[@object]]
}

// `spelled` has the spelling of each of the heap's names.
pub fn Holder.is_folded(self, heap: Snapshot, spelled: [Int]) -> Bool {
  claim if spellings.are_for(heap.columns.names, spelled) { result == @is_inner_link(heap) }

  types = heap.columns.types
  @dominator != root_set and spelled[types[@dominator]] == spelled[types[@object]]
}

// The list has only true and wanted holders, with the most bytes first, and then by number. Another
// is left out only if the list is full, and it would have come after them all.
pub spec fn are_biggest(
  heap: Snapshot,
  listed: [Holder],
  count: Int,
  is_wanted: fn(Holder) -> Bool,
) -> Bool {
  listed.size <= count
    and (every holder in listed { holder.is_true_of(heap) and is_wanted(holder) })
    and (every i in 1..listed.size { listed[i - 1].comes_before(listed[i]) })
    and every other: Holder {
      if other.is_true_of(heap) and is_wanted(other) and not listed.has(other) {
        listed.size == count and every holder in listed { holder.comes_before(other) }
      }
    }
}

spec fn Holder.comes_before(self, other: Holder) -> Bool {
  if @retained.bytes == other.retained.bytes {
    @object < other.object
  } else {
    @retained.bytes > other.retained.bytes
  }
}

// Every live object has a true holder, so `are_biggest` overlooks none.
pub proof fn none_is_overlooked(all: Holders, object: Int) {
  require is_alive(all.heap(), object), object != root_set
  claim any holder: Holder { holder.object == object and holder.is_true_of(all.heap()) }

  semidominators.nodes_are_the_live(all.tree.walk, object)
  node_is_true(all, all.tree.walk.nodes[object])
}

// Returns the `count` biggest of the wanted holders in order, or all of them if there are fewer.
pub fn Holders.biggest(self, count: Int, is_wanted: fn(Holder) -> Bool) -> List<Holder> {
  require count > 0
  claim are_biggest(@heap(), result, count, is_wanted)

  // The heap's first is the lowest of the best so far, and nearly every node is smaller than that.
  var best = Heap<Holder>(), bytes_needed = 0
  for node in 1..@retained.size {
    invariant @has_best(best.items(), node, count, is_wanted) and is_heap(best.items(), ranks_below)
    invariant bytes_needed == 0 or best.size == count
    invariant every holder in best.items() { holder.retained.bytes >= bytes_needed }

    prove @retained[node].bytes >= 0
    if @retained[node].bytes < bytes_needed { continue }
    holder = @at(node)
    if not is_wanted(holder) { continue }
    spec grown = best.items() + [holder]
    prove is_strict_weak_order(grown, ranks_below)
    prove every item in grown {
      @is_among(item, node + 1) and is_wanted(item) and grown.count_of(item) == 1
    }

    best.push(holder, ranks_below)
    prove is_strict_weak_order(best.items(), ranks_below)
    if best.size > count and best.pop(ranks_below) is some(lowest) {
      prove is_permutation(best.items() + [lowest], grown)
      prove every item in best.items() {
        grown.has(item) and item != lowest and best.items().count_of(item) == 1
      }

      prove every item in grown { item == lowest or best.items().has(item) }
      prove grown.has(lowest)
      prove every item in best.items() { ranks_below(lowest, item) }
      bytes_needed = lowest.retained.bytes
    }
  }

  var ranked = best.into_list()
  ranked.sort_with((a, b) => ranks_below(b, a))
  prove @has_best(ranked, @retained.size, count, is_wanted)
  prove every i in 1..ranked.size { ranked[i - 1] != ranked[i] }
  prove every holder: Holder {
    holder.is_true_of(@heap()) == @is_among(holder, @retained.size)
  } by {
    true_if_among(self, holder)
  }

  ranked
}
