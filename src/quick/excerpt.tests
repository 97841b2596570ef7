import system { FakeDisk }
import ../chains { Routes }
import ../holders { Holders, holder_of }
import ../model
import ../sketch
import ./samples

with Fs, Disk, FileInfo, FileControl = FakeDisk.new()

// Each step's object, and its label. A sketch gives every reference a label of its own.
fn chain_to(heap: Snapshot, object: u32, number_of: fn(u32) -> u32) -> List<(u32, Text)> {
  Routes.find(heap).chain(heap, object, true).head.map(step => {
    label = heap.columns.labels[step.reference]
    place = if label.is_element() { "{label.number()}" } else { heap.columns.names[label.number()] }
    (
      number_of(step.object),
      "{place} {heap.type_name(step.object)} {heap.columns.sizes[step.object]}",
    )
  })
}

test "an excerpt has the same chains as the whole snapshot and the model" (
  seed: u32,
  choices: [u16; 4],
) {
  drawn = samples.large_sketch(seed)
  (heap, best) = (drawn.snapshot(), model.best_chains(drawn))
  plain = Holders.of(heap)
  var dominated = Map<u32, List<u32>>()
  for choice in choices {
    var object = u32(Int(choice) % heap.size())
    while holder_of(plain, object) is some(holder) {
      dominated.get_or_insert(holder.dominator, []).push_unique(object)
      object = holder.dominator
    }
  }

  stored = samples.store(heap)
  var pages = Pages.of(stored)
  excerpt = Excerpt.of(edit pages, dominated)
  expect excerpt.confirm(stored) succeeds
  for object in dominated.values().flatten() {
    copied = u32(excerpt.numbers.find(object) else panic("an object is missing"))
    expect chain_to(excerpt.heap, copied, at => excerpt.numbers[at])
      == chain_to(heap, object, at => at)

    steps = Routes.find(excerpt.heap).chain(excerpt.heap, copied, true).head
    expect best[object] == steps.map(step => sketch.link_number(excerpt.heap, step.reference))
  }
}

test "a copy is declined if its step is weak in the file, or has another holder or target" {
  stored = samples.store(sketch.of([8; 3], [(0, 1), (1, 3)], weak: [(0, 2)]).snapshot())
  heap = sketch.of([8], [(0, 1)]).snapshot()
  expect Excerpt { heap, numbers: [0, 1], references: [0, 1] }.confirm(stored) succeeds

  (object, reference) = each((2, 0), (3, 2), (3, 1))
  wrong = Excerpt { heap, numbers: [0, u32(object)], references: [0, u32(reference)] }
  expect wrong.confirm(stored) fails Declined {}
}
