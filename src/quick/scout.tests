import system { FakeDisk }
import ../shop
import ./grain { Grain }
import ./samples

with Fs, Disk, FileInfo, FileControl = FakeDisk.new()

test "the root set is first, and each other cluster comes once, after one that holds it" (
  seed: u32,
) {
  heap = samples.store(samples.large_sketch(seed).snapshot())
  graph = Graph.of(heap, samples.small_grain(seed), has_amounts: true)
  var held = Set.of([graph.root()]), listed = Set<u32>()
  for Heavy { cluster, .. } in likely_heaviest(graph) {
    expect held.has(cluster) and listed.add(cluster)
    held.extend(graph.targets_of(cluster))
  }

  expect listed.has(graph.root())
}

test "the shop's array of listeners looks heavy, though it's too long to search" {
  graph = Graph.of(samples.store(shop.run(3000, 1)), Grain { scouted: 100 }, has_amounts: true)
  expect likely_heaviest(graph)[..3].any(heavy => graph.head_of(heavy.cluster) == 6)
}
