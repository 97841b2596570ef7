// Why the search is depth first, and keeps all that's needed of each reference.
part of dominators

// What the rest of the algorithm is told of an edge: it's late, or its offer has been taken.
spec fn is_noted(forest: [Entry], late: [LateEdge], from: Int, to: Int) -> Bool {
  if to < from {
    any edge in late { edge.from == from and edge.to == to }
  } else {
    0 <= to < forest.size and forest[to].semi <= from
  }
}

spec fn is_fresh(walk: Walk, entry: Entry, node: Int) -> Bool {
  0 <= node < walk.parents.size
    and entry.ancestor == walk.parents[node]
    and entry.least == node
    and entry.semi < node
    and walk.has_edge(entry.semi, node)
}

spec fn are_real(walk: Walk, forest: [Entry], late: [LateEdge]) -> Bool {
  forest.size == walk.size()
    and (every node in 1..forest.size { is_fresh(walk, forest[node], node) })
    and every edge in late { edge.to < edge.from and walk.has_edge(edge.from, edge.to) }
}

spec fn are_the_edges(walk: Walk, forest: [Entry], late: [LateEdge]) -> Bool {
  are_real(walk, forest, late) and every from in 0..walk.size() {
    every to in 0..walk.size() {
      if walk.has_edge(from, to) { is_noted(forest, late, from, to) }
    }
  }
}

// The search at one moment. `cursors` has each node's first reference that hasn't been followed.
spec data Progress {
  walk: Walk,
  forest: List<Entry>,
  late: List<LateEdge>,
  frames: List<Frame>,
  cursors: List<Int>,
}

spec fn Progress.has_tree(self) -> Bool {
  Walk { heap, objects, nodes, parents } = @walk
  is_numbering(heap, objects, nodes)
    and parents.size == objects.size
    and @cursors.size == objects.size
    and are_real(@walk, @forest, @late)
    and every node in 1..objects.size {
      parent = parents[node]
      parent < node and @walk.has_edge(parent, node) and is_under(parents, node, parent)
    }
}

// The frames are ancestors of the newest node, and include each node that has references left.
spec fn Progress.has_path(self) -> Bool {
  opaque

  require @has_tree()

  Walk { heap, objects, parents, .. } = @walk
  starts = heap.columns.starts
  (every j, frame in @frames {
    is_under(parents, objects.size - 1, frame.node)
      and starts[objects[frame.node]] <= frame.next
      and frame.next == @cursors[frame.node]
      and frame.end == starts[objects[frame.node] + 1]
      and every i in 0..j { @frames[i].node < frame.node }
  })
    and every node, object in objects {
      @cursors[node] >= starts[object + 1] or any frame in @frames { frame.node == node }
    }
}

spec fn Progress.has_notes(self) -> Bool {
  opaque

  require @has_tree()

  Walk { heap, objects, nodes, parents } = @walk
  every from in 0..objects.size {
    every reference in 0..heap.columns.targets.size {
      object = heap.columns.targets[reference].bits
      if reference < @cursors[from]
          and is_strong_reference(heap, objects[from], reference, object) {
        to = nodes[object]
        to != 0
          and is_noted(@forest, @late, from, to)
          and (to < from or is_under(parents, to, from))
      }
    }
  }
}

spec fn Progress.is_sound(self) -> Bool {
  opaque

  claim if result {
    @cursors.size == @walk.size() and @forest.size == @walk.size()
  }

  @has_tree() and @has_path() and @has_notes()
}

// `after` has gone past one reference of the last frame.
spec fn Progress.has_advanced(self, after: Progress, path: [Frame], frame: Frame) -> Bool {
  @is_sound()
    and @frames == path + [frame]
    and frame.next < frame.end
    and frame.next < @walk.heap.columns.targets.size
    and after.walk.heap == @walk.heap
}

// The reference is weak, or its target already has a node.
proof fn passing_over(before: Progress, after: Progress, path: [Frame], frame: Frame) {
  require before.has_advanced(after, path, frame), frame.node < before.cursors.size
  require after.walk == before.walk,
    after.frames == path + [Frame { ..frame, next: frame.next + 1 }]
  require after.cursors == before.cursors.with_item_at(frame.node, frame.next + 1)

  spec target = before.walk.heap.columns.targets[frame.next]
  spec to = before.walk.nodes[target.object()]

  require if target.is_weak() {
    after.forest == before.forest and after.late == before.late
  } else if 0 < to < frame.node {
    after.forest == before.forest
      and after.late == before.late + [LateEdge { from: frame.node, to }]
  } else {
    entry = before.forest[to]
    to > 0
      and after.late == before.late
      and after.forest
        == before.forest.with_item_at(to, Entry { ..entry, semi: min(entry.semi, frame.node) })
  }

  claim after.is_sound()

  prove before.frames[path.size] == frame
    and before.has_tree()
    and before.has_path()
    and before.has_notes()

  prove after.has_notes()
}

// The reference's target gets the next node.
proof fn descending(before: Progress, after: Progress, path: [Frame], frame: Frame, node: u32) {
  require before.has_advanced(after, path, frame), frame.node < before.cursors.size

  spec heap = before.walk.heap
  spec object = heap.columns.targets[frame.next].object()
  spec child = Frame {
    node,
    next: heap.columns.starts[object],
    end: heap.columns.starts[object + 1],
  }

  spec rest = Frame { ..frame, next: frame.next + 1 }

  require not heap.columns.targets[frame.next].is_weak(), before.walk.nodes[object] == 0
  require node == before.walk.size(), after.walk.objects == before.walk.objects + [object]
  require after.walk.nodes == before.walk.nodes.with_item_at(object, node)
  require after.walk.parents == before.walk.parents + [frame.node], after.late == before.late
  require after.forest
    == before.forest
      + [Entry { semi: frame.node, ancestor: frame.node, least: node, least_semi: 0 }]
  require after.frames
    == if rest.next < rest.end { path + [rest] + [child] } else { path + [child] }
  require after.cursors == before.cursors.with_item_at(frame.node, rest.next) + [child.next]

  claim after.is_sound()

  prove before.frames[path.size] == frame
    and before.has_tree()
    and before.has_path()
    and before.has_notes()
  prove after.has_path()
}

proof fn returning(before: Progress, path: [Frame], frame: Frame) {
  require before.is_sound(), before.frames == path + [frame], frame.next >= frame.end
  claim Progress { ..before, frames: path }.is_sound()
}

proof fn finishing(done: Progress) {
  require done.is_sound(), done.frames.is_empty()
  claim done.walk.is_depth_first() and are_the_edges(done.walk, done.forest, done.late)
}
