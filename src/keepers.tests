import system { FakeDisk }
import ./holders { Holder, Holders }
import ./pages { Pages }
import ./samples
import ./spanning { Spanning }

with Fs, Disk, FileInfo, FileControl = FakeDisk.new()

test "each node has the plain way's dominator and retained size" (seed: u32, opened: u8) {
  heap = samples.large_sketch(seed).snapshot()
  stored = samples.store(heap)
  graph = Graph.of(stored, samples.small_grain(seed), has_amounts: true)
  tree = Spanning.of(graph)
  plain = Holders.of(heap)
  var pages = Pages.of(stored)
  for count in [1, 2, 3, 5, 9, Int(opened) + 1] {
    bones = Skeleton.of(edit pages, graph, skeleton.heaviest(tree, count))
    keepers = Keepers.of(graph, bones)
    retained = keepers.retained(graph, bones.objects.map(object => heap.columns.sizes[object]))
    expect retained[0] == plain.total()
    for node in 1..bones.objects.size {
      object = bones.objects[node]
      dominator = bones.objects[keepers.lineage.dominators[node]]
      expect plain.get(object) == Holder { object, retained: retained[node], dominator }
    }
  }
}
