import bitset { BitSet }
import system { FakeDisk }
import ./samples

with Fs, Disk, FileInfo, FileControl = FakeDisk.new()

test "the gates are the root set and the targets of strong links between blocks" (seed: u32) {
  heap = samples.large_sketch(seed)
  grain = samples.small_grain(seed)
  var expected = BitSet.of([0])
  for link in heap.links {
    if link.strength is :strong and link.from / grain.block != link.to / grain.block {
      expected.add(link.to)
    }
  }

  gates = Gates.find(samples.store(heap.snapshot()), grain)
  expect BitSet.of_words(gates.is_gate).list() == expected.list()
}
