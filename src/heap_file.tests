import ./sketch

fn words(numbers: [u32]) -> List<u8> { numbers.flat_map(number => copy number.le_bytes()[..]) }

fn sealed(take body: List<u8>) -> List<u8> {
  body.put_le32(crc.crc32(0, body))
  body
}

// Mends the checksum of a file that a test has changed.
pub fn reseal(edit file: [u8]) {
  file.store_le32(file.size - 4, crc.crc32(0, file[..file.size - 4]))
}

// The root f0 holds a Node of 24 bytes weakly, and the Node's element [1] is itself.
fn body_by_hand() -> List<u8> {
  concat([
    "HEAPSNP1",
    words([3, 2, 2]),
    words([7]),
    "(roots)",
    words([4]),
    "Node",
    words([2]),
    "f0",
    words([0, 1]),
    words([0, 24]),
    words([0, 1, 2]),
    words([0x8000_0001, 1]),
    words([2, 0x8000_0001]),
  ])
}

test "the format, worked by hand" {
  heap = sketch.of([24], [(1, 1)], weak: [(0, 1)]).snapshot()
  expect encode(heap) == sealed(body_by_hand())
  expect decode(sealed(body_by_hand())).columns == heap.columns
}

test "decoding undoes encoding" (seed: u32) {
  heap = sketch.from_seed(seed).snapshot()
  expect decode(encode(heap)).columns == heap.columns
}

test "a file that's cut short anywhere, or has more after it, is refused" {
  file = sealed(body_by_hand())
  for size in 0..8 { expect decode(file[..size]) fails :not_a_snapshot }
  for size in 8..file.size { expect decode(file[..size]) fails :truncated }
  expect decode(file + [0]) fails :trailing_bytes
}

test "a file with any one bit flipped is refused" {
  var file = sealed(body_by_hand())
  for at in 0..file.size {
    for bit in 0..8 {
      file[at] ^= u8(1) << bit
      expect decode(file) fails _
      file[at] ^= u8(1) << bit
    }
  }
}

test "a changed size is caught by the checksum alone" {
  var file = sealed(body_by_hand())
  file.store_le32(file.size - 36, 25)
  expect decode(file) fails :bad_checksum
  expect decode(sealed(copy file[..file.size - 4])).columns.sizes == [0, 25]
}

test "a good checksum doesn't excuse bad contents" {
  var dangling = body_by_hand(), garbled = body_by_hand()
  dangling.store_le32(dangling.size - 12, 2)
  expect decode(sealed(dangling)) fails :flaw(:bad_target)
  garbled[24] = 0xff
  expect decode(sealed(garbled)) fails :bad_name
  expect decode(sealed(concat(["HEAPSNP1", words([0, 0, 0, 0])]))) fails :flaw(:bad_counts)
}

test "huge counts in a small file are refused" {
  var body = body_by_hand()
  body.store_le32(each(8, 12, 16, 20), u32.max_value())
  expect decode(sealed(body)) fails :truncated
}
