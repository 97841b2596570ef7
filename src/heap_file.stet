// The snapshot's file format. Every number is a little-endian u32.
//
//   "HEAPSNP1"
//   the numbers of names, of objects (with the root set) and of references
//   each name: its size in bytes, and then its UTF-8
//   each object's type
//   each object's size
//   each object's first reference, and then the number of references again
//   each reference's target. The top bit is set if it's weak
//   each reference's label. The top bit is set for an array's index, and clear for a field's name
//   the CRC-32 of all that comes before
//
// The arrays are laid out as they are in memory, so reading one is a copy.
import crc
import cursor { Cursor }
import ./retention
import ./snapshot { Columns, Flaw, Label, Snapshot, Target }

pub const magic = "HEAPSNP1"

// These are in the file's order.
pub type Column = types | sizes | starts | targets | labels

pub type Damage = not_a_snapshot | truncated | trailing_bytes | bad_checksum | bad_name | flaw(Flaw)

pub fn Damage.message(self) -> Str {
  match self {
    :not_a_snapshot => "it isn't a heap snapshot"
    :truncated => "it ends too soon"
    :trailing_bytes => "it goes on after its checksum"
    :bad_checksum => "its checksum doesn't match"
    :bad_name => "a name in it isn't UTF-8"
    :flaw(flaw) => flaw.message
  }
}

// The format again, for claims about both of its readers.
pub spec fn word_at(file: [u8], at: Int) -> Int {
  opaque

  if 0 <= at <= file.size - 4 { Int(file.load_le32(at)) } else { 0 }
}

pub spec fn objects_in(file: [u8]) -> Int { word_at(file, 12) }
pub spec fn references_in(file: [u8]) -> Int { word_at(file, 16) }

// The names vary in size, so this counts back from the checksum.
pub spec fn column_start(file: [u8], column: Column) -> Int {
  (objects, references) = (objects_in(file), references_in(file))
  words = match column {
    :types => 3 * objects + 1 + 2 * references
    :sizes => 2 * objects + 1 + 2 * references
    :starts => objects + 1 + 2 * references
    :targets => 2 * references
    :labels => references
  }

  file.size - 4 - 4 * words
}

pub spec fn number_in(file: [u8], column: Column, index: Int) -> Int {
  opaque

  word_at(file, column_start(file, column) + 4 * index)
}

// Where a name's size is, in bytes that begin with the first name's.
spec fn name_start(bytes: [u8], index: Int) -> Int {
  decreases max(index, 0)

  if index <= 0 { return 0 }
  previous = name_start(bytes, index - 1)
  previous + 4 + word_at(bytes, previous)
}

spec fn begins_with_names(bytes: [u8], names: [Text]) -> Bool {
  every i, name in names {
    (start, end) = (name_start(bytes, i) + 4, name_start(bytes, i + 1))
    0 <= start <= end <= bytes.size and name.bytes == bytes[start..end]
  }
}

// Whether the file gives the holder a strong reference to the object.
pub spec fn holds_in(file: [u8], holder: Int, object: Int) -> Bool {
  0 <= holder < objects_in(file)
    and object < snapshot.flag
    and any reference in number_in(file, :starts, holder)..number_in(file, :starts, holder + 1) {
      number_in(file, :targets, reference) == object
    }
}

// That means the same as it does in the snapshot that the decoder makes of the file.
pub proof fn holds_in_both(file: [u8], heap: Snapshot, holder: Int, object: Int) {
  require stores(file, heap.columns)
  claim holds_in(file, holder, object) == retention.holds(heap, holder, object)
}

pub spec fn stores(file: [u8], columns: Columns) -> Bool {
  columns.sizes.size == objects_in(file)
    and columns.targets.size == references_in(file)
    and every i, name in columns.types { name == number_in(file, :types, i) }
    and every i, size in columns.sizes { size == number_in(file, :sizes, i) }
    and every i, start in columns.starts { start == number_in(file, :starts, i) }
    and every i, target in columns.targets { target.bits == number_in(file, :targets, i) }
    and every i, label in columns.labels { label.bits == number_in(file, :labels, i) }
}

pub fn encode(heap: Snapshot) -> List<u8> {
  columns = heap.columns
  var out = copy magic.bytes
  out.put_le32(u32(columns.names.size))
  out.put_le32(u32(columns.sizes.size))
  out.put_le32(u32(columns.targets.size))
  for name in columns.names {
    out.put_le32(u32(name.size))
    out.extend(name)
  }

  out.put_le32s(columns.types, name => name)
  out.put_le32s(columns.sizes, size => size)
  out.put_le32s(columns.starts, start => start)
  out.put_le32s(columns.targets, target => target.bits)
  out.put_le32s(columns.labels, label => label.bits)
  out.put_le32(crc.crc32(0, out))
  out
}

pub fn decode(file: [u8]) -> Snapshot fails Damage {
  claim never panics
  claim if succeeds { stores(file, result.columns) }
  claim if succeeds {
    names = result.columns.names
    file.size >= 20 and names.size == word_at(file, 8) and begins_with_names(file[20..], names)
  }

  claim if succeeds {
    file.starts_with(magic) and word_at(file, file.size - 4) == crc.crc32(0, file[..file.size - 4])
  }

  if not file.starts_with(magic) { fail :not_a_snapshot }
  var input = cursor.new(file[magic.size..])
  columns = read_columns(edit input)
  checksum = read_number(edit input)
  if not input.is_at_end() { fail :trailing_bytes }
  if crc.crc32(0, file[..file.size - 4]) != checksum { fail :bad_checksum }
  Snapshot.of(columns) catch flaw { fail :flaw(flaw) }
}

// Nothing is allocated until its bytes are known to be there, so a false count costs no memory.
fn read_columns(edit input: Cursor) -> Columns fails Damage {
  claim if succeeds {
    (whole, count) = (old input.rest, result.sizes.size)
    labels = whole.size - input.rest.size - 4 * result.targets.size
    targets = labels - 4 * result.targets.size
    types = targets - 4 * (3 * count + 1)
    count == word_at(whole, 4)
      and result.targets.size == word_at(whole, 8)
      and types >= 12
      and input.rest == whole[whole.size - input.rest.size..]
      and every i, name in result.types { name == word_at(whole, types + 4 * i) }
      and every i, size in result.sizes { size == word_at(whole, types + 4 * (count + i)) }
      and every i, start in result.starts { start == word_at(whole, types + 4 * (2 * count + i)) }
      and every i, target in result.targets { target.bits == word_at(whole, targets + 4 * i) }
      and every i, label in result.labels { label.bits == word_at(whole, labels + 4 * i) }
  }

  claim if succeeds {
    whole = old input.rest
    whole.size >= 12
      and result.names.size == word_at(whole, 0)
      and begins_with_names(whole[12..], result.names)
  }

  name_count = Int(read_number(edit input))
  object_count = Int(read_number(edit input))
  reference_count = Int(read_number(edit input))

  names = read_names(edit input, name_count)
  types = read_bytes(edit input, 4 * object_count).load_le32s(name => name)
  sizes = read_bytes(edit input, 4 * object_count).load_le32s(size => size)
  starts = read_bytes(edit input, 4 * (object_count + 1)).load_le32s(start => start)
  targets = read_bytes(edit input, 4 * reference_count).load_le32s(bits => Target { bits })
  labels = read_bytes(edit input, 4 * reference_count).load_le32s(bits => Label { bits })
  Columns { names, types, sizes, starts, targets, labels }
}

pub fn read_names(edit input: Cursor, count: Int) -> List<Text> fails Damage {
  spec whole = old input.rest
  claim input.rest.size <= whole.size and input.rest == whole[whole.size - input.rest.size..]
  claim if succeeds {
    result.size == max(count, 0) and begins_with_names(whole, result)
  }

  var names = List<Text>()
  for i in 0..count {
    invariant name_start(whole, i) == whole.size - input.rest.size

    size = read_number(edit input)
    names.push(read_bytes(edit input, size).utf8() else fail :bad_name)
  }

  names
}

fn read_number(edit input: Cursor) -> u32 fails Damage {
  input.le32() catch _ { fail :truncated }
}

fn read_bytes(edit input: Cursor, size: Size) -> [u8] fails Damage {
  input.bytes(size) catch _ { fail :truncated }
}
