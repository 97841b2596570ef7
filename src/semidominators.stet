// The theory behind src/dominators.stet, for its proofs to use. None of this is built.
//
// The main theorem is `dominates_if_covers`: a node dominates another just if no node on the tree's
// path between them has a semidominator that comes before the first.
import ./retention { holds, is_alive, nothing, survives }
import ./snapshot { Snapshot, root_set }

// The tree of a depth-first search. A *node* is an object's position in that search.
pub spec data Walk {
  heap: Snapshot,
  objects: List<u32>,  // for each node
  nodes: List<u32>,    // for each object, or 0 if it has none
  parents: List<Int>,  // for each node
}

pub spec fn Walk.size(self) -> Int { @objects.size }

pub spec fn Walk.has_edge(self, from: Int, to: Int) -> Bool {
  0 <= from < @size() and 0 < to < @size() and holds(@heap, @objects[from], @objects[to])
}

// Whether `node` is in the subtree of `top`. A subtree's nodes are numbered in a row.
pub spec fn is_under(parents: [Int], node: Int, top: Int) -> Bool {
  0 <= top <= node < parents.size and every k in top + 1..node + 1 { parents[k] >= top }
}

pub spec fn Walk.is_under(self, node: Int, top: Int) -> Bool {
  opaque

  claim if result { 0 <= top <= node < @parents.size }

  is_under(@parents, node, top)
}

// `objects` and `nodes` undo each other.
pub spec fn is_numbering(heap: Snapshot, objects: [u32], nodes: [u32]) -> Bool {
  nodes.size == heap.size()
    and objects.size > 0
    and objects[0] == root_set
    and (every node, object in objects { object < nodes.size and nodes[object] == node })
    and every object, node in nodes {
      node == 0 or (node < objects.size and objects[node] == object)
    }
}

pub spec fn Walk.is_depth_first(self) -> Bool {
  opaque

  claim if result {
    @parents.size == @size() and @size() > 0 and @nodes.size == @heap.size()
  }

  is_numbering(@heap, @objects, @nodes)
    and @parents.size == @size()
    and (every node in 1..@size() {
      parent = @parents[node]
      parent < node and @has_edge(parent, node) and @is_under(node, parent)
    })
    and every from in 0..@size() {
      every object in 0..@nodes.size {
        if holds(@heap, @objects[from], object) {
          @nodes[object] != 0 and (@nodes[object] < from or @is_under(@nodes[object], from))
        }
      }
    }
}

pub proof fn parent_facts(walk: Walk, node: Int) {
  require walk.is_depth_first(), 0 < node < walk.size()

  spec parent = walk.parents[node]
  claim 0 <= parent < node and walk.has_edge(parent, node)
  claim walk.is_under(node, parent) and walk.is_under(node, node)
  claim every top in 0..node { walk.is_under(node, top) == walk.is_under(parent, top) }
}

// Above one of its ancestors, a node has the same ancestors as that one.
pub proof fn same_ancestors(walk: Walk, node: Int, middle: Int) {
  require walk.is_under(node, middle)
  claim every top in 0..middle + 1 { walk.is_under(node, top) == walk.is_under(middle, top) }
}

// The semidominator, by the recurrence that the code follows.
pub spec fn Walk.semi(self, node: Int) -> Int { @best_offer(node, @size()) }

// The earliest that the first `count` nodes offer.
spec fn Walk.best_offer(self, node: Int, count: Int) -> Int {
  opaque

  decreases (max(@size() - node, 0), 1, max(count, 0))

  if count <= 0 { return node }
  earlier = @best_offer(node, count - 1)
  if @has_edge(count - 1, node) { min(earlier, @offer(node, count - 1)) } else { earlier }
}

// What an edge offers as the semidominator of `node`: where it's from, if that's earlier, or else
// the earliest semidominator on the way up from there.
pub spec fn Walk.offer(self, node: Int, from: Int) -> Int {
  opaque

  decreases (max(@size() - node, 0), 0, max(from, 0))

  if from <= node or from >= @size() { return from }
  parent = @parents.get(from) else return from
  if not 0 <= parent < from { return from }
  min(@best_offer(from, @size()), @offer(node, parent))
}

proof fn best_of_offers(walk: Walk, node: Int, count: Int) {
  decreases max(count, 0)

  spec best = walk.best_offer(node, count)
  claim every from in 0..count {
    if walk.has_edge(from, node) { best <= walk.offer(node, from) }
  }

  claim best == node
    or any from in 0..count { walk.has_edge(from, node) and best == walk.offer(node, from) }

  if count > 0 { best_of_offers(walk, node, count - 1) }
}

pub proof fn semi_is_best_offer(walk: Walk, node: Int) {
  require walk.is_depth_first(), 0 < node < walk.size()
  claim every from in 0..walk.size() {
    if walk.has_edge(from, node) { walk.semi(node) <= walk.offer(node, from) }
  }

  claim any from in 0..walk.size() {
    walk.has_edge(from, node) and walk.semi(node) == walk.offer(node, from)
  }

  claim every from in 0..node + 1 { walk.offer(node, from) == from }
  claim walk.semi(node) <= walk.parents[node]

  best_of_offers(walk, node, walk.size())
}

// No semidominator is before `least`, from `node` up to just below `top`.
pub spec fn Walk.is_floor(self, least: Int, node: Int, top: Int) -> Bool {
  every between in top + 1..node + 1 {
    if @is_under(node, between) { least <= @semi(between) }
  }
}

pub proof fn late_offer(walk: Walk, node: Int, from: Int) {
  require walk.is_depth_first(), 0 <= node < from < walk.size()
  decreases from
  claim walk.is_floor(walk.offer(node, from), from, node)
  claim any between in node + 1..from + 1 {
    walk.is_under(from, between) and walk.semi(between) == walk.offer(node, from)
  }

  parent = walk.parents[from]
  prove walk.semi(from) <= parent by { semi_is_best_offer(walk, from) }
  if parent > node { late_offer(walk, node, parent) }
}

pub proof fn semi_is_above(walk: Walk, node: Int) {
  require walk.is_depth_first(), 0 < node < walk.size()
  decreases walk.size() - node
  claim walk.semi(node) <= walk.parents[node] < node and walk.is_under(node, walk.semi(node))

  semi_is_best_offer(walk, node)
  prove every later in node + 1..walk.size() {
    if walk.semi(later) == walk.semi(node) { walk.is_under(node, walk.semi(node)) }
  } by {
    semi_is_above(walk, later)
  }

  prove every from in 0..walk.size() {
    if walk.has_edge(from, node) and walk.semi(node) == walk.offer(node, from) {
      walk.is_under(node, walk.semi(node))
    }
  } by {
    if from > node { late_offer(walk, node, from) }
  }
}

// Whether `node` is reachable once the node `cut` is taken out. A cut of -1 takes out nothing.
spec fn Walk.escapes(self, cut: Int, node: Int) -> Bool {
  require -1 <= cut < @size(), 0 <= node < @size()

  survives(@heap, if cut < 0 { nothing } else { Int(@objects[cut]) }, @objects[node])
}

proof fn escapes_by_edge(walk: Walk, cut: Int, from: Int, to: Int) {
  require walk.is_depth_first(), -1 <= cut < walk.size(), walk.has_edge(from, to)
  require walk.escapes(cut, from), to != cut
  claim walk.escapes(cut, to)

  removed = if cut < 0 { nothing } else { Int(walk.objects[cut]) }
  retention.held_survives(walk.heap, removed, walk.objects[from], walk.objects[to])
}

proof fn earlier_escapes(walk: Walk, cut: Int, node: Int) {
  require walk.is_depth_first(), 0 <= node < walk.size(), cut == -1 or node < cut < walk.size()
  decreases node
  claim walk.escapes(cut, node)

  if node > 0 {
    earlier_escapes(walk, cut, walk.parents[node])
    escapes_by_edge(walk, cut, walk.parents[node], node)
  }
}

proof fn subtree_escapes(walk: Walk, cut: Int, top: Int, node: Int) {
  require walk.is_depth_first(), 0 <= cut < top, walk.is_under(node, top), walk.escapes(cut, top)
  decreases node
  claim walk.escapes(cut, node)

  if node > top {
    subtree_escapes(walk, cut, top, walk.parents[node])
    escapes_by_edge(walk, cut, walk.parents[node], node)
  }
}

// The path from a node's semidominator goes only through later nodes.
proof fn escapes_by_semi(walk: Walk, cut: Int, node: Int) {
  require walk.is_depth_first(), 0 <= walk.semi(node) < cut < node < walk.size()
  decreases walk.size() - node
  claim walk.escapes(cut, node)

  semi_is_best_offer(walk, node)
  prove every from in 0..walk.size() {
    if walk.has_edge(from, node) and walk.semi(node) == walk.offer(node, from) {
      walk.escapes(cut, node)
    }
  } by {
    if from > node {
      late_offer(walk, node, from)
      prove every top in node + 1..from + 1 {
        if walk.is_under(from, top) and walk.semi(top) == walk.semi(node) {
          walk.escapes(cut, from)
        }
      } by {
        escapes_by_semi(walk, cut, top)
        subtree_escapes(walk, cut, top, from)
      }
    } else {
      earlier_escapes(walk, cut, from)
    }

    escapes_by_edge(walk, cut, from, node)
  }
}

pub spec fn Walk.covers(self, top: Int, node: Int) -> Bool {
  opaque

  claim if result { top <= node }
  claim if top == node { result }

  top <= node and @is_floor(top, node, top)
}

// The only way in to the nodes that a node covers is through it.
proof fn holder_is_covered(walk: Walk, top: Int, from: Int, to: Int) {
  require walk.is_depth_first(), walk.has_edge(from, to), 0 <= top < to, walk.covers(top, to)
  claim walk.covers(top, from)

  prove top <= walk.offer(to, from) by { semi_is_best_offer(walk, to) }

  if from > to { late_offer(walk, to, from) } else { same_ancestors(walk, to, from) }
}

pub spec fn Walk.has_node(self, object: Int) -> Bool {
  0 <= object < @nodes.size and (object == root_set or @nodes[object] != 0)
}

pub proof fn nodes_are_the_live(walk: Walk, object: Int) {
  require walk.is_depth_first()
  claim is_alive(walk.heap, object) == walk.has_node(object)

  if walk.has_node(object) { earlier_escapes(walk, -1, walk.nodes[object]) }
  if is_alive(walk.heap, object) {
    marks = range_list(0, walk.nodes.size).map(other => walk.has_node(other))
    retention.survivor_is_marked(walk.heap, nothing, marks, object)
  }
}

pub proof fn dominates_if_covers(walk: Walk, top: Int, node: Int) {
  require walk.is_depth_first(), 0 <= top < walk.size(), 0 <= node < walk.size()
  claim retention.retains(walk.heap, walk.objects[top], walk.objects[node])
    == walk.covers(top, node)

  nodes_are_the_live(walk, walk.objects[node])
  if walk.covers(top, node) {
    marks = range_list(0, walk.nodes.size).map(object => {
      walk.has_node(object) and not walk.covers(top, walk.nodes[object])
    })

    prove every holder in 0..marks.size {
      every object in 0..marks.size {
        if holds(walk.heap, holder, object) and marks[holder] and object != walk.objects[top] {
          marks[object]
        }
      }
    } by {
      if walk.covers(top, walk.nodes[object]) {
        holder_is_covered(walk, top, walk.nodes[holder], walk.nodes[object])
      }
    }

    if walk.escapes(top, node) {
      retention.survivor_is_marked(walk.heap, walk.objects[top], marks, walk.objects[node])
    }
  } else if node < top {
    earlier_escapes(walk, top, node)
  } else {
    prove every between in top + 1..node + 1 {
      if walk.is_under(node, between) and walk.semi(between) < top { walk.escapes(top, node) }
    } by {
      semi_is_above(walk, between)
      escapes_by_semi(walk, top, between)
      subtree_escapes(walk, top, between, node)
    }
  }
}

// The node's other dominators are just the dominators of `nearest`.
pub spec fn Walk.is_nearest(self, nearest: Int, node: Int) -> Bool {
  opaque

  claim if result { 0 <= nearest < node }

  0 <= nearest < node and every top in 0..node { @covers(top, node) == @covers(top, nearest) }
}

// Whether `least` has the earliest semidominator, from `node` up to just below `top`.
pub spec fn Walk.is_least(self, least: Int, node: Int, top: Int) -> Bool {
  opaque

  claim if result { top < least <= node }

  top < least and @is_under(node, least) and @is_floor(@semi(least), node, top)
}

// These two are Lengauer and Tarjan's rule for getting from semidominators to dominators.
pub proof fn semi_is_nearest(walk: Walk, node: Int) {
  require walk.is_depth_first(), 0 < node < walk.size()
  require walk.is_floor(walk.semi(node), node, walk.semi(node))
  claim walk.is_nearest(walk.semi(node), node)

  semi_is_above(walk, node)
}

pub proof fn shares_nearest(walk: Walk, node: Int, least: Int, nearest: Int) {
  require walk.is_depth_first(), 0 < node < walk.size()
  require walk.is_least(least, node, walk.semi(node)), walk.is_nearest(nearest, least)
  claim walk.is_nearest(nearest, node)

  // `least` is on the tree's path to the node, so they share the ancestors above it.
  same_ancestors(walk, node, least)

  // The two have the same dominators, apart from themselves.
  prove every top in 0..node {
    walk.covers(top, node) == (top < least and walk.covers(top, least))
  }
}

pub spec fn Walk.has_dominators(self, dominators: [u32]) -> Bool {
  dominators.size == @size() and every node in 1..@size() { @is_nearest(dominators[node], node) }
}

pub proof fn nearest_among_objects(walk: Walk, nearest: Int, node: Int) {
  require walk.is_depth_first(), node < walk.size(), walk.is_nearest(nearest, node)
  claim retention.is_nearest_dominator(walk.heap, walk.objects[nearest], walk.objects[node])

  prove every other in 0..walk.nodes.size {
    if other != walk.objects[node] and is_alive(walk.heap, other) {
      retention.retains(walk.heap, other, walk.objects[node])
        == retention.retains(walk.heap, other, walk.objects[nearest])
    }
  } by {
    nodes_are_the_live(walk, other)
    dominates_if_covers(walk, walk.nodes[other], node)
  }
}

pub proof fn one_nearest(walk: Walk, object: Int, a: Int, b: Int) {
  require walk.is_depth_first(), retention.is_nearest_dominator(walk.heap, a, object)
  require retention.is_nearest_dominator(walk.heap, b, object)
  claim a == b

  nodes_are_the_live(walk, a)
  nodes_are_the_live(walk, b)
  dominates_if_covers(walk, walk.nodes[a], walk.nodes[b])
  dominates_if_covers(walk, walk.nodes[b], walk.nodes[a])
}
