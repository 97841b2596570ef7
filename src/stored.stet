// A snapshot that stays in its file, and is read a piece at a time by any core.
//
// Every piece is checked as it's read, by the rules of `snapshot.is_well_formed`. Its readers add
// up the checksums, and nothing that they find may be shown until `confirm` has accepted those.
import crc
import cursor
import io
import ./checksum { Checksum }
import ./framing { Counts, checksum_size, counts_end }
import ./heap_file { Column, Damage, magic }
import ./snapshot { Flaw, flag, max_objects, max_references }

// The job can't be done in pieces, so it's left to the code that reads a snapshot whole. If the
// file is damaged or unreadable, `Stored.of` or `check` says why.
pub data Declined {}

pub type Stored {
  file: io.File,
  as_opened: io.Stat,
  header: Checksum,  // of all that's before the columns
  pub readonly names: List<Text>,
  pub readonly object_count: Int,
  pub readonly reference_count: Int,
}
  claim 1 <= @object_count <= max_objects and 0 <= @reference_count <= max_references
  claim @header.size >= counts_end and Size.of(@as_opened.size) is not none
  // The five columns and the checksum fill the rest of the file.
  claim @header.size + 4 * (3 * @object_count + 2 * @reference_count + 2) == @as_opened.size

// Whether the size and the counts that were found on opening are those of `contents`.
pub spec fn Stored.is_laid_out_as(self, contents: [u8]) -> Bool {
  @as_opened.size == contents.size
    and @object_count == heap_file.objects_in(contents)
    and @reference_count == heap_file.references_in(contents)
}

pub spec fn Stored.name(self) -> Str { @file.name }

pub fn Stored.open(path: Path) -> Stored fails Declined {
  claim never panics
  claim never uses files except [files.read]
  claim every contents: List<u8> {
    if succeeds and io.holds(path.display(), contents) {
      result.is_laid_out_as(contents) and result.name() == path.display()
    }
  }

  {
    // A pipe can be read only once, so it mustn't even be opened here.
    if io.stat(path)?.kind != :file { fail Declined {} }
    Stored.of(io.open(path))
  } catch _ {
    fail Declined {}
  }
}

pub fn Stored.of(take file: io.File) -> Stored fails Damage | io.Error {
  (as_opened, size) = (file.stat(), file.size())
  if size != as_opened.size { fail file.error(:changed) }
  framing.check(file, size)

  file_start = file.read_exact(0, counts_end) else fail file.error(:changed)
  if not file_start.starts_with(magic) { fail file.error(:changed) }
  counts = Counts.of(file_start)
  (object_count, reference_count) = (Int(counts.objects), Int(counts.references))
  if not 1 <= object_count <= max_objects { fail Damage.flaw(:bad_counts) }

  // The names fill just what the columns and the checksum leave.
  names_size = size - counts_end - counts.size_after_names()
  if names_size < 0 { fail file.error(:changed) }
  name_bytes = file.read_exact(counts_end, names_size) else fail file.error(:changed)
  var input = cursor.new(name_bytes), header = Checksum {}
  names = heap_file.read_names(edit input, counts.names)
  if not input.is_at_end() { fail file.error(:changed) }

  header.add(file_start)
  header.add(name_bytes)
  Stored { file, as_opened, header, names, object_count, reference_count }
}

pub fn Stored.size_of(self, column: Column) -> Int {
  match column {
    :types | :sizes => @object_count
    :starts => @object_count + 1
    :targets | :labels => @reference_count
  }
}

// Some of a column's numbers. Its memory is reused by each read into it.
pub type Piece { buffer: List<u8> = [], pub readonly size: Size = 0 }
  claim 4 * @size <= @buffer.size

pub fn Piece.new() -> Piece { Piece {} }
pub fn Piece.bytes(self) -> [u8] { @buffer[..4 * @size] }

// The same, and then `padding` numbers that mean nothing, so that a vector can start at any number.
pub const padding = 8
pub fn Piece.padded_bytes(self) -> [u8] { @buffer.first_items(4 * (@size + padding)) }

pub fn Piece.at(self, index: Int) -> u32 { number_at(@bytes(), index) }

pub inline fn number_at(bytes: [u8], index: Int) -> u32 { bytes.load_le32(4 * index) }

// Reads the numbers from..to of a column. Starts are only known to be in order within a piece, so
// each piece of them has to begin with the last of the piece before.
pub fn Stored.read(self, column: Column, from: Int, to: Int, edit piece: Piece) fails Declined {
  require 0 <= from <= to
  claim never panics
  claim never uses files except [files.read]
  claim if succeeds {
    piece.size == to - from and @keeps_rules(column, from, piece.bytes())
  }

  claim every contents: List<u8> {
    if succeeds and @is_laid_out_as(contents) and io.holds(@name(), contents) {
      every i in 0..to - from {
        piece.bytes().load_le32(4 * i) == heap_file.number_in(contents, column, from + i)
      }
    }
  }

  if to > @size_of(column) { fail Declined {} }
  @read_unchecked(column, from, to, edit piece) catch _ { fail Declined {} }
  if not @is_valid(column, from, piece.bytes()) { fail Declined {} }
}

fn Stored.read_unchecked(self, column: Column, from: Int, to: Int, edit piece: Piece)
    fails io.Error {
  proved require 0 <= from <= to <= @size_of(column)

  piece.size = to - from
  piece.buffer.grow_to(4 * (piece.size + padding), 0)
  before = Column.all[..Int(column)].sum(earlier => @size_of(earlier)) + from
  got = @file.read_at(@header.size + 4 * before, edit piece.buffer[..4 * (to - from)])
  if got < 4 * piece.size { fail @file.error(:changed) }
}

// What `snapshot.is_well_formed` asks of each number in a piece that begins at `from`.
pub spec fn Stored.keeps_rules(self, column: Column, from: Int, bytes: [u8]) -> Bool {
  every i in 0..bytes.size / 4 {
    number = bytes.load_le32(4 * i)
    match column {
      :types => number < @names.size
      :sizes => from + i > 0 or number == 0
      :starts => number <= @reference_count
        and (from + i > 0 or number == 0)
        and (from + i < @object_count or number == @reference_count)
        and (i == 0 or bytes.load_le32(4 * (i - 1)) <= number)
      :targets => 1 <= number % flag < @object_count
      :labels => number >= flag or number < @names.size
    }
  }
}

fn Stored.is_valid(self, column: Column, from: Int, bytes: [u8]) -> Bool {
  proved require bytes.size % 4 == 0 and 0 <= from <= @size_of(column) - bytes.size / 4
  claim result == @keeps_rules(column, from, bytes)

  if bytes.is_empty() { return true }
  first = number_at(bytes, 0)
  last = number_at(bytes, bytes.size / 4 - 1)
  match column {
    :types => extremes(bytes, name => name).1 < @names.size
    :sizes => from > 0 or first == 0
    :starts => {
      is_last = from + bytes.size / 4 == @size_of(:starts)
      (from > 0 or first == 0)
        and (if is_last { last == @reference_count } else { last <= @reference_count })
        and is_in_order(bytes)
    }
    :targets => {
      (least, most) = extremes(bytes, target => target % flag)
      1 <= least and most < @object_count
    }
    :labels => extremes(bytes, label => if label < flag { label + 1 } else { 0 }).1 <= @names.size
  }
}

spec fn are_extremes(bytes: [u8], count: Int, key: fn(u32) -> u32, least: u32, most: u32) -> Bool {
  require count <= bytes.size / 4

  (every i in 0..count { least <= key(bytes.load_le32(4 * i)) <= most })
    and (least == u32.max_value() or any i in 0..count { key(bytes.load_le32(4 * i)) == least })
    and (most == 0 or any i in 0..count { key(bytes.load_le32(4 * i)) == most })
}

simd fn extremes(bytes: [u8], key: fn(u32) -> u32) -> (u32, u32) {
  claim are_extremes(bytes, bytes.size / 4, key, result.0, result.1)

  var least = u32.max_value(), most = u32(0)
  for i in 0..bytes.size / 4 {
    number = key(number_at(bytes, i))
    least = min(least, number)
    most = max(most, number)
  }

  (least, most)
}

simd fn is_in_order(bytes: [u8]) -> Bool {
  claim result
    == every i in 1..bytes.size / 4 { bytes.load_le32(4 * (i - 1)) <= bytes.load_le32(4 * i) }
  claim if result {
    every i in 0..bytes.size / 4 {
      bytes.load_le32(4 * i) <= bytes.load_le32(4 * (bytes.size / 4 - 1))
    }
  }

  var any_drop = u32(0)
  for i in 1..bytes.size / 4 {
    any_drop |= if number_at(bytes, i - 1) > number_at(bytes, i) { u32(1) } else { 0 }
  }

  any_drop == 0
}

// Takes each column's checksum, in order. It declines unless they make the file's own, and the file
// is as it was when it was opened.
pub fn Stored.confirm(self, columns: [Checksum]) fails Declined {
  claim never panics

  var whole = @header
  for column in columns {
    if not 0 <= column.size <= @as_opened.size - whole.size { fail Declined {} }
    whole.join(column)
  }

  is_intact = {
    whole.size == @as_opened.size - checksum_size
      and @file.read_exact(whole.size, checksum_size)?.le32(0) == whole.value
      and @file.stat() == @as_opened
  } catch _ {
    false
  }

  if not is_intact { fail Declined {} }
}

// The numbers that `check` reads at once.
const check_size = 32_768

// What it means if a column isn't valid, in the order that the decoder looks.
const flaws: List<(Column, Flaw)> = [
  (:sizes, :bad_root_set),
  (:starts, :bad_starts),
  (:types, :bad_type),
  (:targets, :bad_target),
  (:labels, :bad_label),
]

// Reads all of the columns and keeps none. Gives the reasons that `heap_file.decode` does.
pub fn Stored.check(self) fails Damage | io.Error {
  claim never panics

  var sum = @header.value, piece = Piece.new(), invalid = Set<Column>()
  for column in Column.all {
    for first in 0..@size_of(column) by check_size {
      from = max(first - 1, 0)  // The pieces overlap, as those of starts have to.
      @read_unchecked(column, from, min(first + check_size, @size_of(column)), edit piece)
      sum = crc.crc32(sum, piece.bytes()[4 * (first - from)..])
      if not @is_valid(column, from, piece.bytes()) { invalid.add(column) }
    }
  }

  checksum = @file.read_exact(@as_opened.size - checksum_size, checksum_size)?.le32(0)
  if @file.stat() != @as_opened { fail @file.error(:changed) }
  if checksum != sum { fail Damage.bad_checksum }
  for (column, flaw) in flaws {
    if invalid.has(column) { fail Damage.flaw(flaw) }
  }
}
