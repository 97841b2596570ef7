test "two parts join to the checksum of the whole" (first: List<u8>, second: List<u8>) {
  var joined = Checksum {}, later = Checksum {}
  joined.add(first)
  later.add(second)
  joined.join(later)
  expect joined == Checksum { value: crc.crc32(0, first + second), size: first.size + second.size }
}

test "a part can be over 4 GiB" {
  var joined = Checksum {}, zeros = Checksum {}
  joined.add("HEAPSNP1")
  zeros.add([0])
  for _ in 0..33 { zeros.join(zeros) }
  joined.join(zeros)
  expect joined.value == 0xbf7d_5eda  // This is from zlib.
}
