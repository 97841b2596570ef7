// What each object keeps alive, and which objects keep the most.
import ./dominators { Tree }
import ./snapshot { Snapshot, root_set }

pub data Amount { objects: Int = 0, bytes: Int = 0 }

pub fn Amount.add(edit self, more: Amount) {
  @objects += more.objects
  @bytes += more.bytes
}

// `dominator` is the nearest other object that every chain to this one passes through. It's the
// root set if there's none.
pub data Holder { object: u32, retained: Amount, dominator: u32 }

pub type Holders { tree: Tree, retained: List<Amount> }

// An object retains its subtree. A node comes after its dominator, so one pass backward adds up all
// of the subtrees.
pub fn Holders.of(heap: Snapshot) -> Holders {
  tree = Tree.of(heap)
  var retained = tree.objects.map(object => {
    Amount { objects: Int(object != root_set), bytes: heap.columns.sizes[object] }
  })

  for node in reverse 1..retained.size { retained[tree.dominators[node]].add(retained[node]) }
  Holders { tree, retained }
}

// All that's alive.
pub fn Holders.total(self) -> Amount { @retained[0] }

// Returns none if the object isn't alive.
pub fn Holders.get(self, object: u32) -> Holder? { @at(try @tree.node(object)) }

fn Holders.at(self, node: Int) -> Holder {
  dominator = @tree.objects[@tree.dominators[node]]
  Holder { object: @tree.objects[node], retained: @retained[node], dominator }
}

// More bytes come first, and then the lower object number.
pub fn ranks_below(a: Holder, b: Holder) -> Bool {
  a.retained.bytes < b.retained.bytes
    or (a.retained.bytes == b.retained.bytes and a.object > b.object)
}

// Each link of a list retains all the links after it, so one long list can fill the whole ranking.
// An inner link is an object whose dominator has the same type.
pub fn Holder.is_inner_link(self, heap: Snapshot) -> Bool {
  @dominator != root_set and heap.type_name(@dominator) == heap.type_name(@object)
}

// Returns the `count` biggest of the wanted holders in order, or all of them if there are fewer.
pub fn Holders.biggest(self, count: Int, is_wanted: fn(Holder) -> Bool) -> List<Holder> {
  require count > 0

  // The heap's first is the lowest of the best so far, and nearly every node is smaller than that.
  var best = Heap<Holder>(), bytes_needed = 0
  for node in 1..@retained.size {
    if @retained[node].bytes < bytes_needed { continue }
    holder = @at(node)
    if not is_wanted(holder) { continue }
    best.push(holder, ranks_below)
    if best.size > count and best.pop(ranks_below) is some(lowest) {
      bytes_needed = lowest.retained.bytes
    }
  }

  var ranked = best.into_list()
  ranked.sort_with((a, b) => ranks_below(b, a))
  ranked
}
