import system { FakeDisk }
import ../heap_file
import ../sketch
import ./bits
import ./samples

with Fs, Disk, FileInfo, FileControl = FakeDisk.new()

// Each object's cluster, by way of the runs.
fn cluster_of_each(graph: Graph) -> List<u32?> {
  var found = List<u32?>()
  for runs in graph.runs {
    var run = -1
    for i in 0..64 * runs.firsts.size {
      run += Int(bits.has(runs.firsts, u32(i)))
      first = graph.first_cluster_from(u32(found.size - found.size % graph.grain.block))
      found.push(if runs.clusters[run] == 0 { none } else { first + runs.clusters[run] - 1 })
    }
  }

  found
}

test "the graph has each cluster's amount, and its strong links to heads" (seed: u32) {
  heap = samples.large_sketch(seed)
  graph = Graph.of(samples.store(heap.snapshot()), samples.small_grain(seed), true)
  cluster_of = cluster_of_each(graph)
  expect cluster_of[0] == graph.root()

  var bytes = List.filled(graph.size(), 0), targets = List.filled(graph.size(), List<u32>())
  for i, thing in heap.things {
    if cluster_of[i + 1] is some(cluster) { bytes[cluster] += thing.size }
  }

  for link in heap.links {
    if link.strength is :weak { continue }
    from = cluster_of[link.from] else continue
    to = cluster_of[link.to] else panic("a cluster refers to garbage")
    if graph.is_head(u32(link.to)) { targets[from].push(to) } else { expect from == to }
  }

  for cluster in u32(0)..u32(graph.size()) {
    expect graph.clusters[cluster].bytes == bytes[cluster]
    expect graph.counts[cluster] == cluster_of.count(other => other == cluster)
    var expected = targets[cluster].sorted()
    if heap.links.count(link => link.from == graph.head_of(cluster)) > graph.grain.wide {
      expected.dedup()
    }

    expect graph.targets_of(cluster).sorted() == expected
  }
}

test "references that change between the two passes are declined" {
  heap = samples.store(samples.large_sketch(1).snapshot())
  gates = Gates.find(heap, Grain {})
  Fs.files["heap"][Fs.files["heap"].size - 8 - 4 * heap.reference_count + 3] ^= 0x80
  expect Graph.behind(gates, heap, Grain {}, true) fails Declined {}
}

test "a reference that moves to another block between the two passes is declined" {
  heap = samples.store(sketch.of([8; 64], [(63, 1)]).snapshot())
  grain = Grain { block: 64 }
  gates = Gates.find(heap, grain)
  Fs.files["heap"] = heap_file.encode(sketch.of([8; 64], [(64, 1)]).snapshot())
  expect Graph.behind(gates, heap, grain, true) fails Declined {}
}
