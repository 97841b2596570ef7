import ../model
import ../sketch { Sketch }

data Merged { cluster_of: List<u16>, heads: List<Int>, out: Clusters }

fn column(numbers: [u32]) -> List<u8> { numbers.flat_map(number => copy number.le_bytes()[..]) }

// Takes the whole heap as one block, whose only gate is the root set.
fn merge_all(heap: Sketch, wide: Int = 64) -> Merged {
  columns = heap.snapshot().columns
  starts = column(columns.starts)
  sizes = column(columns.sizes)
  targets = column(columns.targets.map(target => target.bits) + [0; padding])
  size = columns.sizes.size
  var merger = Merger.new(), heads = [u64(1)], out = Clusters {}
  merger.merge(Block { first: 0, size, starts, sizes, targets, wide }, edit heads, edit out)
  Merged {
    cluster_of: copy merger.cluster_of()[..size],
    heads: List.filled_by(size, i => i).filter(i => (heads[0] >> i) & 1 == 1),
    out,
  }
}

test "a diamond and a cycle merge into their way in, and garbage is left out" {
  links = [(0, 1), (1, 2), (1, 3), (2, 4), (3, 4), (4, 1), (5, 4)]
  expect merge_all(sketch.of([1, 2, 4, 8, 16], links, weak: [(1, 5)])) == Merged {
    cluster_of: [1, 1, 1, 1, 1, 0],
    heads: [0],
    out: Clusters { clusters: [Cluster { start: 0, bytes: 15 }], counts: [5] },
  }
}

test "a wide object is alone, and an object that two clusters share is a head" {
  merged = merge_all(sketch.of([8; 4], [(0, 1), (0, 2), (0, 3), (1, 4), (2, 4)]), wide: 2)
  expect merged.heads == [0, 1, 2, 3, 4] and merged.out.targets == [1, 2, 3, 4, 4]
}

test "a wide object that holds a few others many times refers to each once" {
  links = List.filled_by(3000, i => (0, 1 + i % 3))
  expect merge_all(sketch.of([8; 3], links)).out.targets == [1, 2, 3]
}

test "a head keeps its cluster alive, and the links between clusters are kept" (seed: u32) {
  heap = sketch.from_seed(seed)
  wide = 1 + seed % 12
  Merged { cluster_of, heads, out } = merge_all(heap, wide)
  alive = model.alive(heap)
  expect alive.all(object => cluster_of[object] != 0)

  for i, head in heads {
    members = List.filled_by(cluster_of.size, k => k).filter(object => cluster_of[object] == i + 1)
    expect members.has(head) and out.counts[i] == members.size
    expect out.clusters[i].bytes == model.bytes_of(heap, members.filter(object => object != 0))
    if head != 0 {
      kept = model.kept_by(heap, head)
      expect members.all(object => kept.has(object) == alive.has(head))
    }

    leaving = heap.links.filter(link => {
      link.strength is :strong and members.has(link.from) and heads.has(link.to)
    })

    end = out.clusters.get(i + 1)?.start else u32(out.targets.size)
    var expected = leaving.map(link => u32(link.to)).sorted()
    if heap.links.count(link => link.from == head) > wide { expected.dedup() }
    expect out.targets[out.clusters[i].start..end].sorted() == expected
  }
}
