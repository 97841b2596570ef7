import system { FakeDisk }
import ../holders { Holders, holder_of }
import ./samples

with Fs, Disk, FileInfo, FileControl = FakeDisk.new()

test "nothing outside the skeleton retains as much as the next weight" (seed: u32, opened: u8) {
  heap = samples.large_sketch(seed).snapshot()
  stored = samples.store(heap)
  graph = Graph.of(stored, samples.small_grain(seed), has_amounts: true)
  heavy = heaviest(Spanning.of(graph), Int(opened) + 2)
  var pages = Pages.of(stored)
  skeleton = Skeleton.of(edit pages, graph, heavy.first_items(Int(opened) + 1))
  expect skeleton.objects[0] == 0 and Set.of(skeleton.objects).size == skeleton.objects.size

  limit = heavy.get(Int(opened) + 1)?.weight else 0
  holders = Holders.of(heap)
  for object in u32(1)..u32(heap.size()) {
    match holder_of(holders, object) {
      some(holder) => expect skeleton.objects.has(object) or holder.retained.bytes < limit
      none => expect not skeleton.objects.has(object)
    }
  }
}
