// Single numbers from a stored snapshot. Each page that's read is kept.
import io
import ../heap_file { Column, holds_in, number_in }
import ../snapshot { flag }
import ../stored { Declined, Piece, Stored }

const page_size = 4096

pub type Pages {
  pub readonly heap: read Stored,
  slots: List<List<u32>>,  // for each column's each page, 1 more than its place, or 0 if unread
  pages: List<List<u32>> = [],
  piece: Piece = Piece.new(),
}

// Whether each page that's kept has the numbers that are in `contents`.
pub spec fn Pages.agree_with(self, contents: [u8]) -> Bool {
  @heap.is_laid_out_as(contents) and @slots.size == Column.all.size and every column: Column {
    every page, slot in @slots[Int(column)] {
      slot == 0 or (slot <= @pages.size and is_page_of(contents, column, page, @pages[slot - 1]))
    }
  }
}

spec fn is_page_of(contents: [u8], column: Column, page: Int, numbers: [u32]) -> Bool {
  every i, number in numbers { number == number_in(contents, column, page * page_size + i) }
}

pub fn Pages.of(heap: Stored) -> Pages {
  claim identical(result.heap, heap)
  claim every contents: List<u8> {
    if heap.is_laid_out_as(contents) { result.agree_with(contents) }
  }

  Pages {
    heap,
    slots: Column.all.map(column => List.filled(heap.size_of(column).ceil_div(page_size), u32(0))),
  }
}

pub inline fn Pages.get(edit self, column: Column, index: Int) -> u32 fails Declined {
  claim every contents: List<u8> {
    if succeeds and (old self).agree_with(contents) and io.holds(@heap.name(), contents) {
      @agree_with(contents) and result == number_in(contents, column, index)
    }
  }

  if @slots[Int(column)][index / page_size] == 0 { @load(column, index / page_size) }
  @pages[@slots[Int(column)][index / page_size] - 1][index % page_size]
}

pub inline fn Pages.prefetch(self, column: Column, index: Int) {
  slot = @slots[Int(column)].get(index / page_size) else return
  if slot != 0 { @pages[slot - 1].prefetch(index % page_size) }
}

fn Pages.load(edit self, column: Column, page: Int) fails Declined {
  claim every contents: List<u8> {
    if succeeds and (old self).agree_with(contents) and io.holds(@heap.name(), contents) {
      @agree_with(contents)
    }
  }

  first = page * page_size
  @heap.read(column, first, min(first + page_size, @heap.size_of(column)), edit @piece)
  @pages.push(@piece.bytes().load_le32s(number => number))
  @slots[Int(column)][page] = u32(@pages.size)
}

// The object's first reference, and the one after its last.
pub inline fn Pages.references(edit self, object: u32) -> (Int, Int) fails Declined {
  (@get(:starts, object), @get(:starts, Int(object) + 1))
}

// Declines unless `reference` is a strong one from the holder to the object.
pub fn Pages.confirm(edit self, holder: u32, reference: u32, object: u32) fails Declined {
  claim every contents: List<u8> {
    if succeeds and (old self).agree_with(contents) and io.holds(@heap.name(), contents) {
      @agree_with(contents) and holds_in(contents, holder, object)
    }
  }

  if holder >= @heap.object_count or object >= flag { fail Declined {} }
  (first, end) = @references(holder)
  if not first <= reference < end or @get(:targets, reference) != object { fail Declined {} }
}
