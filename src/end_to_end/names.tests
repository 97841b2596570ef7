// How odd names are printed, and then how `--type` finds them.
import random
import shlex
import server/scenarios { run_command }
import ../main { output_of, save, with_tool }
import ../runtime { Heap }
import ../snapshot { Snapshot, root_set }

test "a name can't send control characters to the terminal" with scenarios {
  with_tool(() => {
    var heap = Heap.new()
    heap.add_field(root_set, "a\nb", heap.allocate("\u{1b}[2J", 8))
    save("now", heap.snapshot())
    save("empty", Heap.new().snapshot())
    text = run_command("report now --since empty").stdout
    expect text.contains("root a\u{fffd}b  -> \u{fffd}[2J #1") and not text.contains("\u{1b}")
  })
}

test "a group's name can't send control characters to the terminal" with scenarios {
  with_tool(() => {
    var heap = Heap.new()
    heap.add_field(root_set, "a\nb", heap.allocate("\u{1b}[2J", 8))
    save("now", heap.snapshot())
    expect output_of("owners now").ends_with("  1    root a\u{fffd}b -> \u{fffd}[2J\n")
  })
}

// Two of its types are printed alike, and they share a Leaf.
fn odd_names() -> Snapshot {
  var heap = Heap.new()
  marked = heap.allocate("Ab\u{200e}c", 80)
  heap.add_field(root_set, "r", marked)
  heap.add_field(root_set, "s\u{200f}", heap.allocate("Abc", 8))
  controlled = heap.allocate("Ab\u{1}c", 32)
  heap.add_field(root_set, "t", controlled)
  heap.add_field(marked, "to\u{61c}left", heap.allocate("Leaf", 16))
  shared = heap.allocate("Leaf", 4)
  heap.add_field(marked, "both", shared)
  heap.add_field(controlled, "both", shared)
  _ = heap.allocate("Junk", 16)
  heap.snapshot()
}

test "a direction mark is printed as U+FFFD in types, fields and roots" with scenarios {
  with_tool(() => {
    save("names", odd_names())
    save("empty", Heap.new().snapshot())
    expect output_of("report names --since empty") == """
      Alive:   140 bytes in 5 objects
      Garbage: 16 bytes in 1 object

      Biggest holders
          retained  share  objects  own  holder   dominator
      1.        96  68.5%        2   80  Ab�c #1  -
      2.        32  22.8%        1   32  Ab�c #3  -
      3.        16  11.4%        1   16  Leaf #4  Ab�c #1
      4.         8   5.7%        1    8  Abc #2   -
      5.         4   2.8%        1    4  Leaf #5  -

      Shortest chains from a root
      1. Ab�c #1
        root r  -> Ab�c #1

      2. Ab�c #3
        root t  -> Ab�c #3

      3. Leaf #4
        root r    -> Ab�c #1
        .to�left  -> Leaf #4

      4. Abc #2
        root s�  -> Abc #2

      5. Leaf #5
        root r  -> Ab�c #1
        .both   -> Leaf #5

      Growth by type
      bytes  objects  bytes now  objects now  type
        +80       +1         80            1  Ab�c
        +32       +1         32            1  Ab�c
        +20       +2         20            2  Leaf
         +8       +1          8            1  Abc
       +140       +5        140            5  (all types)

      """

    expect output_of("owners names") == """
      bytes   share  own  members  group
        140  100.0%    0        0  (all alive)
         96   68.5%   80        1    root r -> Ab�c
         16   11.4%   16        1      .to�left -> Leaf
         32   22.8%   32        1    root t -> Ab�c
          8    5.7%    8        1    root s� -> Abc
          4    2.8%    4        1    (shared) -> Leaf

      """
  })
}

// Every character that's unsafe to print, and some odd ones that aren't.
const odd_chars: List<Char> = unsafe_chars(0, 0x2100)
  + unsafe_chars(0x10_f000, 0x11_0000)
  + " \u{ad}\u{301}\u{200b}\u{feff}\u{fffd}".char_list()

fn unsafe_chars(first: u32, end: u32) -> List<Char> {
  List
    .filled_by(end - first, i => first + u32(i))
    .filter_map(code => Char.of(code))
    .filter(char => char.is_unsafe_to_print())
}

// Returns a name that's drawn from those, and how it should be printed.
fn drawn_name(seed: u32) -> (Text, Text) {
  var rng = random.new(seed), name = "<", printed = "<"
  for _ in 0..rng.between(1, 20) {
    char = odd_chars[rng.below(odd_chars.size)]
    name.push_char(char)
    printed.push_char(if char.is_unsafe_to_print() { '\u{fffd}' } else { char })
  }

  ("{name}>", "{printed}>")
}

// The name is a root's, a type's and a field's.
fn named_pair(name: Str) -> Snapshot {
  var heap = Heap.new()
  holder = heap.allocate(name, 8)
  heap.add_field(root_set, name, holder)
  heap.add_field(holder, name, heap.allocate("Leaf", 16))
  heap.snapshot()
}

test "any name is printed the same way everywhere" (seed: u32) with scenarios {
  (name, printed) = drawn_name(seed)
  with_tool(() => {
    save("now", named_pair(name))
    save("empty", Heap.new().snapshot())
    text = output_of("report now --since empty") + output_of("owners now")
    expect text.count(printed) == 12 and text.count("<") == 12
  })
}

test "--type matches a name's control characters, and doesn't print them" with scenarios {
  with_tool(() => {
    var heap = Heap.new()
    heap.add_field(root_set, "screen", heap.allocate("\u{1b}c", 8))
    save("now", heap.snapshot())
    expect output_of("report now --type \u{1b}c").contains("\nBiggest holders of type \u{fffd}c\n")
    expect output_of("report now --type \u{fffd}c") == output_of("report now --type \u{1b}c")
    expect output_of("report now --type \u{7}c").ends_with("\nNo live objects of type \u{fffd}c\n")
  })
}

test "a printed name selects all the types that are printed so" with scenarios {
  with_tool(() => {
    save("names", odd_names())
    expect output_of("report names --type Ab�c") == """
      Alive:   140 bytes in 5 objects
      Garbage: 16 bytes in 1 object

      Biggest holders of type Ab�c
          retained  share  objects  own  holder      dominator
      1.        96  68.5%        2   80  Ab�c #1     -
      2.        32  22.8%        1   32  Ab�c #3     -
               132  94.2%        4  112  (2 in all)

      Shortest chains from a root
      1. Ab�c #1
        root r  -> Ab�c #1

      2. Ab�c #3
        root t  -> Ab�c #3

      """

    expect output_of("owners names --type Ab�c") == """
      bytes   share  own  members  group
        112  100.0%    0        0  (all alive)
         80   71.4%   80        1    root r -> Ab�c
         32   28.5%   32        1    root t -> Ab�c

      """
  })
}

test "types that are printed alike don't fold or share a group" with scenarios {
  with_tool(() => {
    var heap = Heap.new()
    outer = heap.allocate("A\u{1}", 8)
    heap.add_field(root_set, "r", outer)
    heap.add_field(outer, "next", heap.allocate("A\u{2}", 16))
    save("now", heap.snapshot())
    expect output_of("report now --fold --type A�").contains("\n2. A� #2\n")
    expect output_of("owners now --type A�")
      .ends_with("root r -> A�\n   16   66.6%   16        1      .next -> A�\n")
  })
}

test "--type finds any type by its name in the list, or by its own text" (seed: u32)
    with scenarios {
  name = drawn_name(seed).0
  with_tool(() => {
    save("now", named_pair(name))
    row = output_of("report now").lines()[5].cut_text(" #1").0
    listed = row[row.find('<') else 0..]

    // An argument can't hold a NUL.
    for wanted in [listed, name].filter(text => not text.has(0)) {
      arguments = shlex.join(["now", "--type", wanted])
      expect output_of("report {arguments}").contains(" 24  100.0%        2    8  (1 in all)\n")
      expect output_of("owners {arguments}")
        .contains("\n    8  100.0%    0        0  (all alive)\n")
    }
  })
}
