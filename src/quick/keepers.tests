import system { FakeDisk }
import ../holders { Holder, Holders, holder_of }
import ./pages { Pages }
import ./samples
import ./spanning { Spanning }

with Fs, Disk, FileInfo, FileControl = FakeDisk.new()

test "each node has the plain way's answers, and all else is below the ceiling" (
  seed: u32,
  opened: u8,
) {
  heap = samples.large_sketch(seed).snapshot()
  stored = samples.store(heap)
  graph = Graph.of(stored, samples.small_grain(seed), has_amounts: true)
  tree = Spanning.of(graph)
  plain = Holders.of(heap)
  var pages = Pages.of(stored)
  for count in [1, 2, 3, 5, 9, Int(opened) + 1] {
    bones = Skeleton.of(edit pages, graph, skeleton.heaviest(tree, count))
    var budget = Budget.of(stored, graph)
    keepers = Keepers.of(graph, bones, edit budget)
    (retained, ceiling) =
      keepers.retained(graph, bones.objects.map(object => heap.columns.sizes[object]))
    expect retained[0] == plain.total()
    expect keepers.live_clusters(bones) == tree.alive

    nodes = Set.of(bones.objects)
    for object in u32(1)..u32(heap.size()) {
      holder = holder_of(plain, object) else continue
      expect nodes.has(object) or holder.retained.bytes < ceiling
    }

    for node in 1..bones.objects.size {
      object = bones.objects[node]
      dominator = bones.objects[keepers.dominator_of(node)]
      expect holder_of(plain, object) == Holder { object, retained: retained[node], dominator }
    }
  }
}
