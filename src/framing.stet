// Checks all that comes before a snapshot's columns, and the file's size. It keeps none of what it
// reads, since a false count or size could make gigabytes of a large file look like names.
import io
import ./heap_file { Damage, magic }

// Gives the reasons that `heap_file.decode` does. `size` is the file's.
pub fn check(file: io.File, size: Size) fails Damage | io.Error {
  claim never panics

  var input = file.reader()
  check_magic(edit input)
  input.skip(magic.size)
  name_count = read_number(edit input)
  object_count = Int(read_number(edit input))
  reference_count = Int(read_number(edit input))
  for _ in 0..name_count {
    name_size = read_number(edit input)
    if input.position() > size - name_size { fail Damage.truncated }
    skip_name(edit input, name_size)
  }

  names_end = size - 4 * (3 * object_count + 2 * reference_count + 2)
  if input.position() > names_end { fail Damage.truncated }
  if input.position() < names_end { fail Damage.trailing_bytes }
}

// This only looks ahead, so a pipe can still be read from its start.
pub fn check_magic(edit input: io.Reader) fails Damage | io.Error {
  _ = input.fill(magic.size)
  if not input.buffered().starts_with(magic) { fail Damage.not_a_snapshot }
}

fn read_number(edit input: io.Reader) -> u32 fails Damage | io.Error {
  if input.fill(4) < 4 { fail Damage.truncated }
  number = input.buffered().load_le32(0)
  input.skip(4)
  number
}

fn skip_name(edit input: io.Reader, size: Size) fails Damage | io.Error {
  var left = size
  while left > 0 {
    // Four bytes hold at least one whole character.
    if input.fill(min(left, 4)) < min(left, 4) { fail Damage.truncated }
    ahead = input.buffered()
    piece = if ahead.size >= left { ahead[..left] } else { ahead.trim_partial_char() }
    if piece.utf8() is none { fail Damage.bad_name }
    left -= piece.size
    input.skip(piece.size)
  }
}
