// Single numbers from a stored snapshot. Each page that's read is kept.
import ./stored { Declined, Piece, Stored }
import ./heap_file { Column }

const page_size = 4096

pub type Pages {
  pub readonly heap: read Stored,
  slots: List<List<u32>>,  // for each column's each page, 1 more than its place, or 0 if unread
  pages: List<List<u32>> = [],
  piece: Piece = Piece.new(),
}

pub fn Pages.of(heap: Stored) -> Pages {
  Pages {
    heap,
    slots: Column.all.map(column => List.filled(heap.size_of(column).ceil_div(page_size), u32(0))),
  }
}

pub inline fn Pages.get(edit self, column: Column, index: Int) -> u32 fails Declined {
  if @slots[Int(column)][index / page_size] == 0 { @load(column, index / page_size) }
  @pages[@slots[Int(column)][index / page_size] - 1][index % page_size]
}

pub inline fn Pages.prefetch(self, column: Column, index: Int) {
  slot = @slots[Int(column)].get(index / page_size) else return
  if slot != 0 { @pages[slot - 1].prefetch(index % page_size) }
}

fn Pages.load(edit self, column: Column, page: Int) fails Declined {
  first = page * page_size
  @heap.read(column, first, min(first + page_size, @heap.size_of(column)), edit @piece)
  @pages.push(@piece.bytes().load_le32s(number => number))
  @slots[Int(column)][page] = u32(@pages.size)
}

pub fn Pages.type_name(edit self, object: u32) -> Text fails Declined {
  name = @get(:types, object)
  @heap.names[name]
}

// The object's first reference, and the one after its last.
pub inline fn Pages.references(edit self, object: u32) -> (Int, Int) fails Declined {
  (@get(:starts, object), @get(:starts, Int(object) + 1))
}
