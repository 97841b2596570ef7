// A small snapshot that has only the shortest chains to some objects of a stored one.
//
// Every chain to an object passes through its dominator. So the first of its shortest chains is
// the dominator's, and then the first of the shortest from there. That's usually a single step.
import io
import ../heap_file { holds_in }
import ../retention { is_strong_reference }
import ../runtime
import ../snapshot { Label, Number, Snapshot, Target, root_set }
import ../stored { Declined, Stored }
import ./bits
import ./pages { Pages }

// Loads are started this many steps early.
const lead = 8

pub data Excerpt {
  heap: Snapshot,
  numbers: List<u32>,     // for each of its objects, the number that it has in the stored snapshot
  references: List<u32>,  // for each of its objects, the stored reference that leads to it
}

// Whether each of the copy's strong references is also in the file.
pub spec fn is_copied_from(contents: [u8], heap: Snapshot, numbers: [u32]) -> Bool {
  numbers.size == heap.size()
    and numbers[root_set] == root_set
    and every holder in 0..numbers.size {
      is_copied_up_to(contents, heap, numbers, holder, heap.columns.starts[holder + 1])
    }
}

spec fn is_copied_up_to(
  contents: [u8],
  heap: Snapshot,
  numbers: [u32],
  holder: Int,
  end: Int,
) -> Bool {
  require numbers.size == heap.size()

  every reference, target in heap.columns.targets {
    if reference < end and is_strong_reference(heap, holder, reference, target.bits) {
      holds_in(contents, numbers[holder], numbers[target.bits])
    }
  }
}

// Neither the search nor the copying is proved, so the finished copy is checked against the file.
pub fn Excerpt.confirm(self, source: Stored) fails Declined {
  claim every contents: List<u8> {
    if succeeds and source.is_laid_out_as(contents) and io.holds(source.name(), contents) {
      is_copied_from(contents, @heap, @numbers)
    }
  }

  if @numbers.size != @heap.size() or @numbers[root_set] != root_set { fail Declined {} }
  starts = @heap.columns.starts
  var pages = Pages.of(source)
  for holder in 0..@numbers.size {
    invariant every contents: List<u8> {
      if source.is_laid_out_as(contents) and io.holds(source.name(), contents) {
        pages.agree_with(contents) and every done in 0..holder {
          is_copied_up_to(contents, @heap, @numbers, done, starts[done + 1])
        }
      }
    }

    for reference in starts[holder]..starts[holder + 1] {
      invariant every contents: List<u8> {
        if source.is_laid_out_as(contents) and io.holds(source.name(), contents) {
          pages.agree_with(contents)
            and is_copied_up_to(contents, @heap, @numbers, holder, reference)
        }
      }

      object = @heap.columns.targets[reference].object()
      pages.confirm(@numbers[holder], @references[object], @numbers[object])
    }
  }
}

// How a search got to an object. `from` is its holder's place in the queue.
data Visit { object: u32, from: u32, reference: u32 }

data Step { holder: u32, reference: u32 }

type Search {
  is_seen: List<u64>,
  is_wanted: List<u64>,
  queue: List<Visit> = [],
  work_left: Int,
  steps: Map<u32, Step> = Map(),  // the last step of the chain to each object that's on one
}

// `dominated` has the objects to find, by their nearest dominators. Each of those is the root set,
// or is to be found too.
pub fn Excerpt.of(edit pages: Pages, dominated: Map<u32, List<u32>>) -> Excerpt fails Declined {
  // Searches from many dominators could each cover the same shared objects.
  work_left = 2 * pages.heap.reference_count + 1_000_000
  var search = Search {
    is_seen: bits.empty(pages.heap.object_count),
    is_wanted: bits.empty(pages.heap.object_count),
    work_left,
  }

  for dominator, objects in dominated { search.find(edit pages, dominator, objects) }
  copy_steps(edit pages, search.steps)
}

// Searches breadth first, until it has come to all of the objects.
fn Search.find(edit self, edit pages: Pages, start: u32, objects: [u32]) fails Declined {
  for object in objects { bits.flip(edit @is_wanted, object) }
  bits.flip(edit @is_seen, start)
  @queue = [Visit { object: start, from: 0, reference: 0 }]

  var head = 0, missing = objects.size
  while missing > 0 {
    // The queue can only run out if the file has changed.
    if head == @queue.size or @work_left < 0 { fail Declined {} }
    if head + 2 * lead < @queue.size {
      pages.prefetch(:starts, @queue[head + 2 * lead].object)
      pages.prefetch(:targets, pages.get(:starts, @queue[head + lead].object))
    }

    (first, end) = pages.references(@queue[head].object)
    for reference in first..end {
      @work_left -= 1
      target = Target { bits: pages.get(:targets, reference) }
      object = target.object()
      if target.is_weak() or bits.has(@is_seen, object) { continue }

      bits.flip(edit @is_seen, object)
      @queue.push(Visit { object, from: u32(head), reference: u32(reference) })
      if bits.has(@is_wanted, object) {
        @keep_chain_to_last()
        missing -= 1
        if missing == 0 { break }
      }
    }

    head += 1
  }

  for object in objects { bits.flip(edit @is_wanted, object) }
  for visit in @queue { bits.flip(edit @is_seen, visit.object) }
}

fn Search.keep_chain_to_last(edit self) {
  var at = @queue.size - 1
  while at > 0 and not @steps.has(@queue[at].object) {
    Visit { object, from, reference } = @queue[at]
    @steps[object] = Step { holder: @queue[from].object, reference }
    at = from
  }
}

fn copy_steps(edit pages: Pages, steps: Map<u32, Step>) -> Excerpt fails Declined {
  var heap = runtime.Heap.new(), copies = Map.of_pairs([(root_set, root_set)])
  var names = Map<u32, Number>()  // the copies of names, so that each text is read only once
  for object, _ in steps {
    name = pages.get(:types, object)
    copied = names.get_or_insert_by(name, () => heap.name(pages.heap.names[name]))
    copies[object] = heap.allocate_typed(copied, pages.get(:sizes, object))
  }

  var references: List<u32> = [0]
  for object, Step { holder, reference } in steps {
    references.push(reference)
    var label = Label { bits: pages.get(:labels, reference) }
    if not label.is_element() {
      name = label.number()
      label = Label.field(names.get_or_insert_by(name, () => heap.name(pages.heap.names[name])))
    }

    heap.add(copies[holder], label, Target.new(copies[object], :strong))
  }

  Excerpt { heap: heap.snapshot(), numbers: copies.keys(), references }
}
