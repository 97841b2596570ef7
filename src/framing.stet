// Checks all that comes before a snapshot's columns, and the file's size. It keeps none of what it
// reads, since a false count or size could make gigabytes of a large file look like names.
import io
import ./heap_file { Damage, magic }

// A file begins with the magic and three counts, and the names come next.
const name_count_at = magic.size
const object_count_at = name_count_at + 4
const reference_count_at = object_count_at + 4
pub const counts_end = reference_count_at + 4

pub const checksum_size = 4

pub data Counts { names: u32, objects: u32, references: u32 }

pub fn Counts.of(file_start: [u8]) -> Counts {
  require file_start.size >= counts_end

  Counts {
    names: file_start.load_le32(name_count_at),
    objects: file_start.load_le32(object_count_at),
    references: file_start.load_le32(reference_count_at),
  }
}

// The bytes of the columns and the checksum.
pub fn Counts.size_after_names(self) -> Int {
  types_sizes_and_starts = 3 * Int(@objects) + 1
  targets_and_labels = 2 * Int(@references)
  4 * (types_sizes_and_starts + targets_and_labels) + checksum_size
}

// Gives the reasons that `heap_file.decode` does. `size` is the file's.
pub fn check(file: io.File, size: Size) fails Damage | io.Error {
  claim never panics

  var input = file.reader()
  check_magic(edit input)
  if input.fill(counts_end) < counts_end { fail Damage.truncated }
  counts = Counts.of(input.buffered())
  input.skip(counts_end)
  for _ in 0..counts.names {
    name_size = read_number(edit input)
    if input.position() > size - name_size { fail Damage.truncated }
    skip_name(edit input, name_size)
  }

  names_end = size - counts.size_after_names()
  if input.position() > names_end { fail Damage.truncated }
  if input.position() < names_end { fail Damage.trailing_bytes }
}

// This only looks ahead, so a pipe can still be read from its start.
pub fn check_magic(edit input: io.Reader) fails Damage | io.Error {
  _ = input.fill(magic.size)
  if not input.buffered().starts_with(magic) { fail Damage.not_a_snapshot }
}

fn read_number(edit input: io.Reader) -> u32 fails Damage | io.Error {
  if input.fill(4) < 4 { fail Damage.truncated }
  number = input.buffered().load_le32(0)
  input.skip(4)
  number
}

fn skip_name(edit input: io.Reader, size: Size) fails Damage | io.Error {
  var left = size
  while left > 0 {
    // Four bytes hold at least one whole character.
    if input.fill(min(left, 4)) < min(left, 4) { fail Damage.truncated }
    ahead = input.buffered()
    piece = if ahead.size >= left { ahead[..left] } else { ahead.trim_partial_char() }
    if piece.utf8() is none { fail Damage.bad_name }
    left -= piece.size
    input.skip(piece.size)
  }
}
