import crc
import system { FakeDisk }
import ./heap_file
import ./samples
import ./shop
import ./snapshot { Snapshot }

with Fs, Disk, FileInfo, FileControl = FakeDisk.new()

test "the census is the plain way's" (seed: u32) {
  heap = samples.large_sketch(seed).snapshot()
  expect census(samples.store(heap), samples.small_grain(seed)) == growth.census(heap)
}

test "the shop's census is the plain way's" {
  heap = shop.run(7000, 1)
  expect census(samples.store(heap)) == growth.census(heap)
}

fn text_of(findings: Report) -> Text {
  var text = List<u8>()
  findings.write(piece => text.extend(piece))
  text.utf8_lossy()
}

// A heap that fits in a skeleton is never declined.
fn expect_plain_answers(heap: Snapshot, layout: Layout, grain: Grain) {
  (findings, types) = examine(samples.store(heap), layout, grain)
  expect text_of(findings) == text_of(Report.of(heap, layout))
  expect types == growth.census(heap)
}

test "the report is the plain way's" (seed: u32, top: u8, fold: Bool, whole_chains: Bool) {
  heap = samples.large_sketch(seed).snapshot()
  for count in [1, 2, 3, 10, Int(top) + 1] {
    expect_plain_answers(heap, Layout { top: count, fold, whole_chains }, samples.small_grain(seed))
  }
}

test "the shop's report is the plain way's" {
  layout = Layout { top: 10, fold: each(false, true), whole_chains: false }
  expect_plain_answers(shop.run(3000, 1), layout, Grain {})
}

fn census_of_file(file: [u8], seed: u32) -> Census? {
  Fs.files["heap"] = copy file
  some(census(Stored.open("heap"), samples.small_grain(seed))) catch _ { none }
}

test "a file with a changed byte is declined, unless it's resealed and the decoder accepts it" (
  seed: u32,
  place: u32,
  byte: u8,
) {
  var file = heap_file.encode(samples.large_sketch(seed).snapshot())
  at = Int(place) % (file.size - 4)
  if file[at] == byte { return }
  file[at] = byte
  expect census_of_file(file, seed) is none

  file.store_le32(file.size - 4, crc.crc32(0, file[..file.size - 4]))
  plain = some(growth.census(heap_file.decode(file))) catch _ { none }
  expect census_of_file(file, seed) == plain
}
