import system { FakeDisk }
import ./runtime
import ./sketch

with Fs, Disk, FileInfo, FileControl = FakeDisk.new()

// Returns the five columns, each read as one piece.
fn read_all(file: [u8]) -> List<List<u32>> {
  Fs.files["heap"] = copy file
  heap = Stored.open("heap")
  var piece = Piece.new(), checksums = List<Checksum>(), columns = List<List<u32>>()
  for column in Column.all {
    heap.read(column, 0, heap.size_of(column), edit piece)
    var checksum = Checksum {}
    checksum.add(piece.bytes())
    checksums.push(checksum)
    columns.push(List.filled_by(piece.size, i => piece.at(i)))
  }

  heap.confirm(checksums)
  columns
}

fn small_file() -> List<u8> {
  heap_file.encode(sketch.of([24, 8], [(0, 1), (1, 2), (2, 1)], weak: [(0, 2)]).snapshot())
}

test "the pieces are the snapshot's columns" (seed: u32) {
  heap = sketch.from_seed(seed).snapshot()
  columns = heap.columns
  expect read_all(heap_file.encode(heap)) == [
    columns.types,
    columns.sizes,
    columns.starts,
    columns.targets.map(target => target.bits),
    columns.labels.map(label => label.bits),
  ]
}

test "a file that's cut short, has more after it or has a flipped bit is declined" {
  var file = small_file()
  for size in 0..file.size { expect read_all(file[..size]) fails Declined {} }
  expect read_all(file + [0]) fails Declined {}
  for at in 0..file.size {
    file[at] ^= 1
    expect read_all(file) fails Declined {}
    file[at] ^= 1
  }
}

test "with a good checksum, it accepts just what the decoder does" {
  for at in 0..small_file().size - 4 {
    for byte in [u8(0), 1, 2, 3, 4, 5, 0x80, 0xff] {
      var file = small_file()
      file[at] = byte
      heap_file.reseal(edit file)
      is_decoded = (heap_file.decode(file).size() > 0) catch _ { false }
      is_read = (read_all(file).size > 0) catch _ { false }
      expect is_read == is_decoded
    }
  }
}

fn expect_decoders_verdict(file: [u8]) {
  Fs.files["heap"] = copy file
  _ = heap_file.decode(file) catch expected {
    Stored.of(io.open("heap")).check() catch Damage(found) {
      expect found == expected
      return
    }

    panic("the check missed that {expected.message()}")
  }

  expect Stored.of(io.open("heap")).check() succeeds
}

test "the check gives the decoder's verdict, wherever a small file is cut or changed" {
  for at in 0..small_file().size {
    var file = small_file()
    expect_decoders_verdict(file[..at])
    for byte in [u8(0), 1, 2, 3, 4, 5, 0x80, 0xff] {
      file[at] = byte
      expect_decoders_verdict(file)
      heap_file.reseal(edit file)
      expect_decoders_verdict(file)
    }
  }
}

test "of two flaws, the check names the one that the decoder does" {
  number_count = 3 * 3 + 1 + 2 * 4
  for first in 1..=number_count {
    for second in 1..first {
      var file = small_file()
      for back in [first, second] { file.store_le32(file.size - 4 - 4 * back, 99) }
      heap_file.reseal(edit file)
      expect_decoders_verdict(file)
    }
  }
}

test "the check sees starts that are out of order just where two pieces meet" {
  count = check_size + 2
  var file = heap_file.encode(sketch.of(List.filled(count, u32(8)), [(0, 1)]).snapshot())
  starts = file.size - 4 - 4 * (count + 2 + 2)
  file.store_le32(starts + 4 * (check_size + each(-1, 0, 1)), 0)
  heap_file.reseal(edit file)
  expect heap_file.decode(file) fails :flaw(:bad_starts)
  expect_decoders_verdict(file)
}

test "a name may be longer than a read, wherever that ends in a character" {
  var heap = runtime.Heap.new()
  _ = heap.allocate("x".repeat(each(0..4)) + "\u{1f418}".repeat(50_000), 8)
  var file = heap_file.encode(heap.snapshot())
  expect_decoders_verdict(file)
  file[150_000] = 0xff
  expect_decoders_verdict(file)
}
