// The snapshot's file format. Every number is a little-endian u32.
//
//   "HEAPSNP1"
//   the numbers of names, of objects (with the root set) and of references
//   each name: its size in bytes, and then its UTF-8
//   each object's type
//   each object's size
//   each object's first reference, and then the number of references again
//   each reference's target. The top bit is set if it's weak
//   each reference's label. The top bit is set for an array's index, and clear for a field's name
//   the CRC-32 of all that comes before
//
// The arrays are laid out as they are in memory, so reading one is a copy.
import crc
import cursor { Cursor }
import ./snapshot { Columns, Flaw, Label, Snapshot, Target }

pub const magic = "HEAPSNP1"

pub type Damage = not_a_snapshot | truncated | trailing_bytes | bad_checksum | bad_name | flaw(Flaw)

pub fn Damage.message(self) -> Str {
  match self {
    :not_a_snapshot => "it isn't a heap snapshot"
    :truncated => "it ends too soon"
    :trailing_bytes => "it goes on after its checksum"
    :bad_checksum => "its checksum doesn't match"
    :bad_name => "a name in it isn't UTF-8"
    :flaw(flaw) => flaw.message
  }
}

pub fn encode(heap: Snapshot) -> List<u8> {
  columns = heap.columns
  var out = copy magic.bytes
  out.put_le32(u32(columns.names.size))
  out.put_le32(u32(columns.sizes.size))
  out.put_le32(u32(columns.targets.size))
  for name in columns.names {
    out.put_le32(u32(name.size))
    out.extend(name)
  }

  out.put_le32s(columns.types, name => name)
  out.put_le32s(columns.sizes, size => size)
  out.put_le32s(columns.starts, start => start)
  out.put_le32s(columns.targets, target => target.bits)
  out.put_le32s(columns.labels, label => label.bits)
  out.put_le32(crc.crc32(0, out))
  out
}

pub fn decode(file: [u8]) -> Snapshot fails Damage {
  claim never panics

  if not file.starts_with(magic) { fail :not_a_snapshot }
  var input = cursor.new(file[magic.size..])
  columns = read_columns(edit input)
  checksum = read_number(edit input)
  if not input.is_at_end() { fail :trailing_bytes }
  if crc.crc32(0, file[..file.size - 4]) != checksum { fail :bad_checksum }
  Snapshot.of(columns) catch flaw { fail :flaw(flaw) }
}

// Nothing is allocated until its bytes are known to be there, so a false count costs no memory.
fn read_columns(edit input: Cursor) -> Columns fails Damage {
  name_count = Int(read_number(edit input))
  object_count = Int(read_number(edit input))
  reference_count = Int(read_number(edit input))

  names = read_names(edit input, name_count)
  types = read_bytes(edit input, 4 * object_count).load_le32s(name => name)
  sizes = read_bytes(edit input, 4 * object_count).load_le32s(size => size)
  starts = read_bytes(edit input, 4 * (object_count + 1)).load_le32s(start => start)
  targets = read_bytes(edit input, 4 * reference_count).load_le32s(bits => Target { bits })
  labels = read_bytes(edit input, 4 * reference_count).load_le32s(bits => Label { bits })
  Columns { names, types, sizes, starts, targets, labels }
}

pub fn read_names(edit input: Cursor, count: Int) -> List<Text> fails Damage {
  var names = List<Text>()
  for _ in 0..count {
    size = read_number(edit input)
    names.push(read_bytes(edit input, size).utf8() else fail :bad_name)
  }

  names
}

fn read_number(edit input: Cursor) -> u32 fails Damage {
  input.le32() catch _ { fail :truncated }
}

fn read_bytes(edit input: Cursor, size: Size) -> [u8] fails Damage {
  input.bytes(size) catch _ { fail :truncated }
}
