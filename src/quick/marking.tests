import random
import ./skeleton { Link }

test "letters have the same effect together as one at a time" (seed: u32) {
  var rng = random.new(seed)
  count = each(1, 9, 255, 256)
  links = List.filled_by(count - 1, i => Link { from: u32(rng.below(i + 1)), to: u32(i + 1) })
  rules = Rules.of(
    Lineage.of(count, links) else panic("a tree is connected"),
    shade_bits_for(count, 1 << 16),
  )
  letters = List.filled_by(150, _ => {
    mark = new_mark(u32(rng.below(count)), rng.below(256), rules.shade_bits)
    Letter { position: u16(rng.below(64)), mark }
  })

  var together = [Mark(0); 64], singly = [Mark(0); 64]
  for batch in letters.chunks(50) {
    var changed = [u64(0)], expected = u64(0)
    rules.receive(batch, edit together, edit changed)
    for Letter { position, mark } in batch {
      if rules.take_in(edit singly[position], mark) { expected |= u64(1) << position }
    }

    expect together == singly and changed[0] == expected
  }
}
