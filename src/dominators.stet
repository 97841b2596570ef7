// The dominator tree of the strong references, by the algorithm of Lengauer and Tarjan.
//
// The shorter Semi-NCA algorithm is quadratic on an ordinary heap: a linked list whose items are
// also in an array. This one takes O(m log n) on any heap, and nothing in it recurses.
//
// A *node* is a live object's position in a depth-first search. The root set is node 0.
part proofs/depth_first, proofs/forest

import ./retention { is_alive, is_strong_reference }
import ./semidominators { Walk, is_numbering, is_under }
import ./snapshot { Snapshot, Target, root_set }

// On a large heap, most of the time goes in cache misses. Loads are started this many steps early.
const lead = 8

pub type Tree {
  pub readonly objects: List<u32>,  // for each node, its object
  // for each node but 0, its nearest dominator: an earlier node
  pub readonly dominators: List<u32>,
  nodes: List<u32>,  // for each object, its node, or 0 if it isn't alive
  pub readonly walk: ProofOnly<Walk>,
}
  claim @walk.is_depth_first() and @objects == @walk.objects and @nodes == @walk.nodes
  claim @walk.has_dominators(@dominators)

pub fn Tree.of(heap: Snapshot) -> Tree {
  claim result.walk.heap == heap

  Search { objects, nodes, forest, late, walk } = search(heap)
  holders = LateHolders.group(late, objects.size)
  Tree { objects, dominators: find_dominators(forest, holders, walk), nodes, walk }
}

// Returns none for the root set, and for an object that isn't alive.
pub fn Tree.node(self, object: u32) -> u32? {
  claim object < @walk.nodes.size
  claim result == if @walk.nodes[object] == 0 { none } else { @walk.nodes[object] }

  node = @nodes[object]
  if node == 0 { none } else { node }
}

// A node's entry in the forest. Its *semidominator* is the earliest node with a path to it that
// otherwise goes only through later nodes.
type Entry {
  semi: u32,        // the semidominator, or the best candidate so far
  ancestor: u32,    // the parent in the search, until paths are compressed
  least: u32,       // the node with the earliest semidominator, from here to just below `ancestor`
  least_semi: u32,  // that semidominator, kept here to save a cache miss
}

// A reference to a node from a later one.
type LateEdge { from: u32, to: u32 }

type Search {
  objects: List<u32>,
  nodes: List<u32>,
  forest: List<Entry>,
  late: List<LateEdge>,
  walk: ProofOnly<Walk>,
}

// A node on the search's path, and its references that are left.
type Frame { node: u32, next: u32, end: u32 }

// Numbers the live objects. A reference from an earlier node is itself a candidate for the
// semidominator, so only the late ones are kept, and in most heaps those are the minority.
fn search(heap: Snapshot) -> Search {
  claim result.walk.heap == heap
    and result.walk.objects == result.objects
    and result.walk.nodes == result.nodes
  claim result.walk.is_depth_first() and are_the_edges(result.walk, result.forest, result.late)

  starts = heap.columns.starts
  targets = heap.columns.targets
  var nodes = List.filled(heap.size(), u32(0))
  var objects = List<u32>(), forest = List<Entry>(), late = List<LateEdge>(), path = List<Frame>()
  objects.reserve_exact(heap.size())
  forest.reserve_exact(heap.size())
  objects.push(root_set)
  forest.push(Entry { semi: 0, ancestor: 0, least: 0, least_semi: 0 })
  path.push(Frame { node: 0, next: starts[0], end: starts[1] })
  spec var parents: List<Int> = [0]
  spec var cursors: List<Int> = [0]

  while path.pop() is some(resumed) {
    invariant Progress {
      walk: Walk { heap, objects, nodes, parents },
      forest,
      late,
      frames: path,
      cursors,
    }.is_sound()

    // Start loading for the frames that will be resumed next.
    if path.size >= 2 * lead {
      targets.prefetch(path[path.size - 2 * lead].next)
      prefetch_targets(heap, nodes, path[path.size - lead])
    }

    var frame = resumed
    while frame.next < frame.end {
      spec before = Progress {
        walk: Walk { heap, objects, nodes, parents },
        forest,
        late,
        frames: path + [frame],
        cursors,
      }

      invariant before.is_sound()

      spec path_before = path
      spec frame_before = frame
      prove frame.node < cursors.size by { prove before.frames[path.size] == frame }
      target = targets[frame.next]
      frame.next += 1
      spec cursors = cursors.with_item_at(frame.node, frame.next)
      if frame.end - frame.next >= lead {
        prefetch_object(heap, nodes, targets[frame.next + lead - 1])
      }

      if target.is_weak() {
        proof passing_over(
          before,
          Progress { ..before, frames: path + [frame], cursors },
          path,
          frame_before,
        )
        continue
      }

      object = target.object()
      known = nodes[object]
      if known == 0 {
        node = u32(objects.size)
        nodes[object] = node
        objects.push(object)
        forest.push(Entry { semi: frame.node, ancestor: frame.node, least: node, least_semi: 0 })
        if frame.next < frame.end { path.push(frame) }
        frame = Frame { node, next: starts[object], end: starts[object + 1] }
        prefetch_targets(heap, nodes, frame)
        spec parents = parents + [frame_before.node]
        spec cursors = cursors + [frame.next]
      } else if known < frame.node {
        late.push(LateEdge { from: frame.node, to: known })
      } else {
        forest[known].semi = min(forest[known].semi, frame.node)
      }

      spec after = Progress {
        walk: Walk { heap, objects, nodes, parents },
        forest,
        late,
        frames: path + [frame],
        cursors,
      }

      proof if known == 0 {
        descending(before, after, path_before, frame_before, frame.node)
      } else {
        passing_over(before, after, path, frame_before)
      }
    }

    spec walk = Walk { heap, objects, nodes, parents }
    proof returning(Progress { walk, forest, late, frames: path + [frame], cursors }, path, frame)
  }

  spec walk = Walk { heap, objects, nodes, parents }
  proof finishing(Progress { walk, forest, late, frames: path, cursors })
  Search { objects, nodes, forest, late, walk: proof_only(walk) }
}

inline fn prefetch_targets(heap: Snapshot, nodes: [u32], frame: Frame) {
  for target in heap.columns.targets[frame.next..frame.end].first_items(lead) {
    prefetch_object(heap, nodes, target)
  }
}

inline fn prefetch_object(heap: Snapshot, nodes: [u32], target: Target) {
  nodes.prefetch(target.object())
  heap.columns.starts.prefetch(target.object())
}

// The later nodes that refer to node i are nodes[starts[i]..starts[i + 1]].
type LateHolders { starts: List<u32>, nodes: List<u32> }

fn LateHolders.group(take edges: List<LateEdge>, node_count: Size) -> LateHolders {
  proved require every edge in edges { edge.to < node_count }
  claim result.starts.size == node_count + 1
  claim every node in 0..node_count {
    is_group(result.nodes, result.starts[node], result.starts[node + 1], old edges, node)
  }

  var starts = List.filled(node_count + 1, u32(0)), nodes = List.filled(edges.size, u32(0))
  for i, edge in edges {
    invariant every node in 0..starts.size { starts[node] == count_to(edges[..i], node) }

    starts[edge.to] += 1
  }

  prove every node in 0..starts.size {
    count_below(edges, node + 1) == count_below(edges, node) + count_to(edges, node)
  }

  for node in 1..starts.size {
    invariant every k in 0..starts.size {
      starts[k] == if k < node { count_below(edges, k + 1) } else { count_to(edges, k) }
    }

    starts[node] += starts[node - 1]
  }

  for i, edge in edges {
    invariant every node in 0..starts.size {
      starts[node] == count_below(edges, node) + count_to(edges[i..], node)
    }

    invariant every node in 0..starts.size {
      is_group(nodes, starts[node], count_below(edges, node + 1), edges[..i], node)
    }

    spec at = starts[edge.to] - 1
    prove count_below(edges, edge.to) <= at < count_below(edges, edge.to + 1)
    prove every node in 0..starts.size {
      start = starts[node] - Int(edge.to == node)
      is_group(
        nodes.with_item_at(at, edge.from),
        start,
        count_below(edges, node + 1),
        edges[..i + 1],
        node,
      )
    } by {
      groups_are_apart(edges, node, edge.to)
      groups_are_apart(edges, edge.to, node)
      placing(nodes, starts[node], count_below(edges, node + 1), edges[..i], node, edge, at)
    }

    starts[edge.to] -= 1
    nodes[starts[edge.to]] = edge.from
  }

  LateHolders { starts, nodes }
}

// Takes the nodes from last to first. Those after the current one count as linked to their parents.
fn find_dominators(
  take forest: List<Entry>,
  take holders: LateHolders,
  walk: ProofOnly<Walk>,
) -> List<u32> {
  proved require walk.is_depth_first() and forest.size == walk.size()
  proved require every node in 1..forest.size { holders.complete(walk, forest[node], node) }
  claim result.size == walk.size()
  claim every node in 1..result.size { walk.is_nearest(result[node], node) }

  spec fresh = forest

  // `waiting` starts a list, for each node, of those whose semidominator it is. Until a node's turn
  // in that list comes, its place in `dominators` has the next one, or 0 at the end.
  var dominators = List.filled(forest.size, u32(0)), waiting = List.filled(forest.size, u32(0))

  for node in reverse u32(1)..u32(forest.size) {
    invariant forest.size == walk.size() and are_linked(walk, forest, node - 1)

    // The earlier nodes are as the search left them.
    invariant every k in 0..Int(node) { forest[k] == fresh[k] }
    invariant every k in 0..Int(node) { waiting[k] == next_waiter(walk, k, node) }

    // Each later one is waiting or has an answer.
    invariant every k in Int(node)..forest.size {
      is_kept(walk, k, dominators[k], walk.semi(k) < node)
    }

    var waiter = waiting[node]
    while waiter != 0 {
      invariant every k in 0..node + 1 { forest[k] == fresh[k] }
      invariant waiter == 0
        or (node < waiter < forest.size and has_to_wait(walk, waiter) and walk.semi(waiter) == node)
      invariant every k in node + 1..forest.size {
        is_waiting = walk.semi(k) < node or (walk.semi(k) == node and 0 < waiter <= k)
        is_kept(walk, k, dominators[k], is_waiting)
      }

      (least, least_semi) = least_above(edit forest, waiter, node, walk)
      proof answer_after_wait(walk, waiter, least)
      waiter = replace(edit dominators[waiter], if least_semi < node { least } else { node })
    }

    proof semidominators.semi_is_best_offer(walk, node)
    prove holders.complete(walk, fresh[node], node)
    var semi = forest[node].semi
    for at in reverse Int(holders.starts[node])..holders.starts[node + 1] {
      invariant forest.size == walk.size() and are_linked(walk, forest, node)
      invariant walk.semi(node) <= semi <= fresh[node].semi
      invariant every k in at..holders.starts[node + 1] {
        semi <= walk.offer(node, holders.nodes[k])
      }

      prefetch_paths(forest, holders.nodes[..at])
      (_least, least_semi) = least_above(edit forest, holders.nodes[at], node, walk)
      proof least_is_offer(walk, node, holders.nodes[at], _least)
      semi = min(semi, least_semi)
    }

    // Every edge has now made its offer.
    prove semi == walk.semi(node)
    forest[node].semi = semi
    forest[node].least_semi = semi
    proof linking(walk, forest[node], node)

    // Nothing can get around a parent or the root set, so most nodes don't have to wait.
    if semi == forest[node].ancestor or semi == 0 {
      proof answer_at_once(walk, node)
      dominators[node] = semi
    } else {
      dominators[node] = replace(edit waiting[semi], node)
    }
  }

  // A node that didn't get its semidominator got an earlier node that has the same dominator.
  for node in 1..forest.size {
    invariant every k in 1..node { walk.is_nearest(dominators[k], k) }
    invariant every k in node..forest.size { is_answer(walk, k, dominators[k]) }

    if dominators[node] != forest[node].semi {
      proof semidominators.shares_nearest(
        walk,
        node,
        dominators[node],
        dominators[dominators[node]],
      )
      dominators[node] = dominators[dominators[node]]
    }
  }

  dominators
}

// The last of `upcoming` is next. As a node's turn gets nearer, one more of its ancestors is
// loaded.
inline fn prefetch_paths(forest: [Entry], upcoming: [u32]) {
  if upcoming.size < 2 * lead { return }
  for depth in 0..4 {
    var node = upcoming[upcoming.size - 2 * lead + depth * lead / 2]
    for _ in 0..depth { node = forest[node].ancestor }
    forest.prefetch(node)
  }
}

// Among `start` and its ancestors that come after `current`, returns the node that has the earliest
// semidominator, and that semidominator. It halves the path on the way, to shorten later calls.
inline fn least_above(
  edit forest: [Entry],
  start: u32,
  current: u32,
  walk: ProofOnly<Walk>,
) -> (u32, u32) {
  proved require are_linked(walk, forest, current) and current < start < forest.size
  claim walk.is_least(result.0, start, current) and result.1 == walk.semi(result.0)
  claim are_linked(walk, forest, current)
  claim every k in 0..current + 1 { forest[k] == (old forest)[k] }

  var node = start, least = start, least_semi = u32.max_value()
  while node > current {
    spec so_far = Entry { semi: 0, ancestor: node, least, least_semi }

    invariant are_linked(walk, forest, current) and node <= start
    invariant if node == start {
      least_semi == u32.max_value()
    } else {
      is_linked(walk, so_far, start) and current < least
    }

    var entry = forest[node]
    if entry.ancestor > current {
      above = forest[entry.ancestor]
      proof joining(walk, node, entry, above)  // The two stretches of the path make one.
      entry.ancestor = above.ancestor
      if above.least_semi < entry.least_semi {
        (entry.least, entry.least_semi) = (above.least, above.least_semi)
      }

      forest[node] = entry
    }

    proof if node != start { joining(walk, start, so_far, entry) }
    if entry.least_semi < least_semi { (least, least_semi) = (entry.least, entry.least_semi) }
    node = entry.ancestor
  }

  (least, least_semi)
}
