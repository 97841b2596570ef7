import random
import system { FakeDisk }
import tasks
import ../heap_file
import ../plain
import ../shop
import ../sketch
import ../snapshot { Columns, Snapshot, flag }
import ./gates { Gates }
import ./samples

with Fs, Disk, FileInfo, FileControl = FakeDisk.new()

test "the census is the plain way's" (seed: u32) {
  heap = samples.large_sketch(seed).snapshot()
  expect census(samples.store(heap), samples.small_grain(seed)) == growth.census(heap)
}

test "the shop's census is the plain way's" {
  heap = shop.run(7000, 1)
  expect census(samples.store(heap)) == growth.census(heap)
}

fn text_of(findings: Report) -> Text {
  var text = List<u8>()
  findings.write(piece => text.extend(piece))
  text.utf8_lossy()
}

// This fails if the quick way declines.
fn expect_plain_answers(heap: Snapshot, layout: Layout, grain: Grain) {
  (findings, types) = examine(samples.store(heap), layout, grain)
  expect text_of(findings) == text_of(plain.examine(heap, layout))
  expect types == growth.census(heap)
}

test "the report is the plain way's" (seed: u32, top: u8, fold: Bool, whole_chains: Bool) {
  heap = samples.large_sketch(seed).snapshot()
  for count in [1, 2, 3, 10, Int(top) + 1] {
    expect_plain_answers(heap, Layout { top: count, fold, whole_chains }, samples.small_grain(seed))
  }
}

test "the shop's report is the plain way's" {
  layout = Layout { top: 10, fold: each(false, true), whole_chains: false }
  expect_plain_answers(shop.run(3000, 1), layout, Grain {})
}

fn top_only(top: Int) -> Layout { Layout { top, fold: false, whole_chains: false } }

test "folding goes by a type's name, and the root set's type doesn't count" {
  columns = sketch.list_of(2).snapshot().columns
  heap = Snapshot.of(Columns { ..columns, names: ["Node", "Node", "Node"], types: [1, 1, 2] })
  folded = Layout { ..top_only(2), fold: true }
  expect text_of(plain.examine(heap, folded)).ends_with("\n1. Node #1\n  root Node  -> Node #1\n")
  expect_plain_answers(heap, folded, Grain {})
}

test "a block can have just under 4 GiB, or just that" {
  heap = sketch.list_of(2 * max_block, size: each(u32(1 << 20) - 1, u32(1 << 20)))
  expect_plain_answers(heap.snapshot(), top_only(1), Grain { spare_clusters: 0 })
}

// Every link of a folded list has to be looked at, and the root set takes one node.
test "a heap that just fills a skeleton is answered, and one more object is declined" {
  set_time_limit(120s)
  folded = Layout { ..top_only(2), fold: true }
  expect_plain_answers(sketch.list_of(max_nodes - 1).snapshot(), folded, Grain {})
  expect examine(samples.store(sketch.list_of(max_nodes).snapshot()), folded) fails Declined {}
}

test "a list of holders that's longer than any skeleton is declined" {
  expect_plain_answers(sketch.list_of(3).snapshot(), top_only(max_nodes - 1), Grain {})
  top = each(max_nodes, Int.max_value())
  expect examine(samples.store(sketch.list_of(3).snapshot()), top_only(top)) fails Declined {}
}

// A heavy list, with a rung from each link to a light list that's numbered backward. Each light
// link hears from one heavy link after another, so its keeper changes once for each rung above it.
fn ladder(rungs: Int) -> Snapshot {
  var links = List.filled_by(rungs, i => (i, i + 1))
  for heavy in 1..=rungs {
    light = 2 * rungs + 1 - heavy
    links.push((heavy, light))
    if heavy < rungs { links.push((light, light - 1)) }
  }

  sketch.of(List.filled(rungs, u32.max_value()) + List.filled(rungs, u32(1 << 20)), links)
    .snapshot()
}

test "keepers that would take too long to settle are declined" {
  set_time_limit(120s)
  expect_plain_answers(ladder(1800), top_only(1799), Grain {})

  heap = samples.store(ladder(2100))
  graph = Graph.of(heap, Grain {}, has_amounts: true)
  var pages = Pages.of(heap)
  bones = Skeleton.of(edit pages, graph, scout.likely_heaviest(graph)[..2101])
  var budget = Budget.of(heap, graph)
  expect Keepers.of(graph, bones, edit budget) fails Declined {}
  expect examine(heap, top_only(2099)) fails Declined {}
}

// A list that's numbered at random. If it's a deque, its links point both ways, and another root
// holds its far end.
fn shuffled_list(count: Int, is_deque: Bool) -> Snapshot {
  var order = List.filled_by(count, i => i + 1), rng = random.new(1)
  rng.shuffle(edit order)
  var links: List<(Int, Int)> = [(0, order[0])]
  for i in 1..count {
    links.push((order[i - 1], order[i]))
    if is_deque { links.push((order[i], order[i - 1])) }
  }

  if is_deque { links.push((0, order[count - 1])) }
  sketch.of(List.filled(count, u32(8)), links).snapshot()
}

// The keepers from a deque's two ends each have to go all the way along it.
test "the budget allows one slow walk along a shuffled list, but not two" {
  set_time_limit(120s)
  expect_plain_answers(shuffled_list(300_000, is_deque: false), top_only(1), Grain {})

  heap = samples.store(shuffled_list(300_000, is_deque: true))
  graph = Graph.of(heap, Grain {}, has_amounts: true)
  var pages = Pages.of(heap), budget = Budget.of(heap, graph)
  bones = Skeleton.of(edit pages, graph, scout.likely_heaviest(graph)[..10])
  expect Keepers.of(graph, bones, edit budget) fails Declined {}
}

test "a long array's targets stay alive, though they're too many to remember" {
  links = List.filled_by(20_000, i => (1, 2 + i * 1024 % 5001)) + [(0, 1)]
  expect_plain_answers(sketch.of([8; 5002], links).snapshot(), top_only(3), Grain {})
}

// A row of diamonds. The top of each also holds object 1, an array of 5,000 references, so the
// search for the next top goes through all of that array again.
fn diamonds(count: Int) -> Snapshot {
  var links = List.filled(5000, (1, 1)) + [(0, 2)]
  for top in 2..3 * count by 3 {
    links.extend([(top, 1), (top, top + 1), (top, top + 2), (top + 1, top + 3), (top + 2, top + 3)])
  }

  sketch.of(List.filled(3 * count + 2, u32(8)), links).snapshot()
}

test "chains that would take too long to find are declined" {
  set_time_limit(120s)
  expect_plain_answers(diamonds(220), top_only(200), Grain {})

  heap = samples.store(diamonds(220))
  var pages = Pages.of(heap)
  expect rank(edit pages, Graph.of(heap, Grain {}, has_amounts: true), top_only(210)) succeeds
  expect examine(heap, top_only(210)) fails Declined {}
}

fn census_of_file(file: [u8], seed: u32) -> Census? {
  Fs.files["heap"] = copy file
  some(census(Stored.open("heap"), samples.small_grain(seed))) catch _ { none }
}

test "a file with a changed byte is declined, unless it's resealed and the decoder accepts it" (
  seed: u32,
  place: u32,
  byte: u8,
) {
  var file = heap_file.encode(samples.large_sketch(seed).snapshot())
  at = Int(place) % (file.size - 4)
  if file[at] == byte { return }
  file[at] = byte
  expect census_of_file(file, seed) is none

  heap_file.reseal(edit file)
  expected = some(growth.census(heap_file.decode(file))) catch _ { none }
  expect census_of_file(file, seed) == expected
}

// Changes one number in the columns, most often to another that could be right.
fn change_a_number(edit file: [u8], heap: Snapshot, edit rng: random.Rng) {
  count = 3 * heap.size() + 1 + 2 * heap.columns.targets.size
  at = file.size - 4 - 4 * rng.between(1, count)
  was = file.load_le32(at)
  choices = [was +% 1, was -% 1, was ^ flag, u32(rng.below(heap.size() + 1)), ~was]
  file.store_le32(at, choices[rng.below(choices.size)])
}

fn report_on_file(file: [u8], layout: Layout, grain: Grain) -> Text? {
  Fs.files["heap"] = copy file
  some(text_of(examine(Stored.open("heap"), layout, grain).0)) catch _ { none }
}

test "a changed number gives no report, or the plain way's if it's resealed" (seed: u32) {
  heap = samples.large_sketch(seed).snapshot()
  (intact, layout, grain) = (heap_file.encode(heap), top_only(3), samples.small_grain(seed))
  var rng = random.new(seed)
  for _ in 0..4 {
    var file = copy intact
    change_a_number(edit file, heap, edit rng)
    expect (report_on_file(file, layout, grain) is none) == (file != intact)

    heap_file.reseal(edit file)
    expected = some(text_of(plain.examine(heap_file.decode(file), layout))) catch _ { none }
    expect report_on_file(file, layout, grain) == expected
  }
}

test "blocks whose references aren't in order are declined, though the checksum is good" {
  var file = heap_file.encode(sketch.list_of(200).snapshot())
  starts = file.size - 4 - 4 * (202 + 2 * 200)
  file.store_le32(starts + 4 * each(128, 192), 0)
  heap_file.reseal(edit file)
  Fs.files["heap"] = file
  expect Gates.find(Stored.open("heap"), Grain { block: 64, batch: 1 }) fails Declined {}
}

test "sizes that change between the passes are declined, though the file's time is the same" {
  stored = samples.store(sketch.of([8, 8], [(0, 1)]).snapshot())
  graph = Graph.of(stored, Grain {}, has_amounts: true)
  Fs.files["heap"] = heap_file.encode(sketch.of([8, 9], [(0, 1)]).snapshot())
  expect examine_graph(stored, graph, top_only(1)) fails Declined {}
}

test "a file that's rewritten once its graph is made is declined" (seed: u32, changes: u8) {
  heap = samples.large_sketch(seed).snapshot()
  stored = samples.store(heap)
  graph = Graph.of(stored, samples.small_grain(seed), has_amounts: true)

  var file = heap_file.encode(heap), rng = random.new(seed)
  for _ in 0..=Int(changes) { change_a_number(edit file, heap, edit rng) }
  _ = tasks.sleep(1s)
  io.open_to_write("heap").write_at(0, file)
  expect examine_graph(stored, graph, top_only(10)) fails Declined {}
}
