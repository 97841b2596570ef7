// These tests run the real main on a simulated machine.
import random
import server/scenarios {
  CommandResult, check_all_or_nothing, run_command, start_command, write_file,
}
import shlex
import system { FakeDisk }
import tasks
import ./end_to_end/examples { browser, list_and_tree, page }
import ./runtime { Heap }
import ./snapshot { Columns, Label, Target, root_set }

pub fn with_tool(scene: fn()) { scenarios.run(main, autostart: false, scene) }

pub fn save(name: Str, heap: Snapshot) { write_file(name, heap_file.encode(heap)) }

// Runs a command that has to succeed.
pub fn output_of(command: Str) -> Text {
  done = run_command(command)
  expect done.exit_code == 0 and done.stderr == ""
  done.stdout
}

test "a name can't send control characters to the terminal" with scenarios {
  with_tool(() => {
    var heap = Heap.new()
    heap.add_field(root_set, "a\nb", heap.allocate("\u{1b}[2J", 8))
    save("now", heap.snapshot())
    save("empty", Heap.new().snapshot())
    text = run_command("report now --since empty").stdout
    expect text.contains("root a\u{fffd}b  -> \u{fffd}[2J #1") and not text.contains("\u{1b}")
  })
}

test "a simulated shop's snapshot can be reported on" with scenarios {
  with_tool(() => {
    expect run_command("simulate --out shop --visits 0") == CommandResult {}
    expect run_command("report shop -n 1").stdout.ends_with("  root server  -> Server #1\n")
  })
}

test "whatever fails, a saved snapshot is the old one or the new one" with scenarios {
  with_tool(() => {
    save("shop", browser().snapshot())
    check_all_or_nothing("simulate --out shop --visits 0", reads: ["report shop -n 1"])
  })
}

test "each way to fail has its message and exit code" with scenarios {
  with_tool(() => {
    write_file("notes", "buy milk")
    write_file("half", heap_file.encode(browser().snapshot())[..100])
    expect run_command("report notes")
      == CommandResult { exit_code: 1, stderr: "holders: \"notes\": it isn't a heap snapshot\n" }
    expect run_command("report half")
      == CommandResult { exit_code: 1, stderr: "holders: \"half\": it ends too soon\n" }
    save("now", browser().snapshot())
    expect run_command("report now --since half")
      == CommandResult { exit_code: 1, stderr: "holders: \"half\": it ends too soon\n" }
    expect run_command("report x")
      == CommandResult { exit_code: 2, stderr: "holders: \"x\": no such file or folder\n" }
    expect run_command("report half --top 0").exit_code == 2
    expect run_command("simulate --out shop --visits 100000001").exit_code == 2
    expect run_command("simulate --out no/shop --visits 0")
      == CommandResult { exit_code: 3, stderr: "holders: \"no/shop\": no such file or folder\n" }
    expect run_command("--help").stdout.contains("usage")
  })
}

test "a damaged file gives its reason and no report, whichever of the two it is" with scenarios {
  with_tool(() => {
    intact = heap_file.encode(browser().snapshot())
    var flipped = copy intact, garbled = copy intact
    flipped[flipped.size - 8] ^= 1
    garbled[24] = 0xff
    write_file("now", intact)
    for (file, reason) in [
      (flipped, "its checksum doesn't match"),
      (garbled, "a name in it isn't UTF-8"),
      (intact + [0], "it goes on after its checksum"),
    ] {
      write_file("bad", file)
      refusal = CommandResult { exit_code: 1, stderr: "holders: \"bad\": {reason}\n" }
      expect run_command("report bad --since now") == refusal
      expect run_command("report now --since bad") == refusal
    }
  })
}

test "a missing snapshot is refused, even if --since is damaged" with scenarios {
  with_tool(() => {
    write_file("bad.heap", "not a snapshot\n")
    expect run_command("{each("report", "owners")} nope.heap --since bad.heap")
      == CommandResult { exit_code: 2, stderr: "holders: \"nope.heap\": no such file or folder\n" }
  })
}

test "a reader that goes away ends the tool with 141" with scenarios {
  with_tool(() => {
    save("now", browser().snapshot())
    process = start_command("report now")
    process.close_output()
    expect process.wait_for_exit(1m) == 141
  })
}

// A file of 16 MB. Its sizes and starts are 0, so they can also be taken for millions of names.
fn large_file() -> List<u8> {
  count = 1_400_000
  zeros = List.filled(count, u32(0))
  heap_file.encode(Snapshot.of(Columns {
    names: ["Node", "next"],
    types: zeros,
    sizes: zeros,
    starts: zeros + [1],
    targets: [Target.new(1, :strong)],
    labels: [Label.field(1)],
  }))
}

fn damaged(intact: [u8], edit rng: random.Rng) -> List<u8> {
  var file = copy intact

  // The two ends are where the counts, the names and the references are.
  at = [rng.below(36), rng.below(file.size), file.size - 1 - rng.below(16)][rng.below(3)]
  match rng.below(6) {
    0 => file.truncate(at)
    1 => file.extend(intact[at..])
    else => {
      file[at] ^= u8(1) << rng.below(8)
      if rng.chance(0.5) { heap_file.reseal(edit file) }
    }
  }

  file
}

// Both ways look at the file, as they do in a run.
fn load_in_little_memory(path: Path) fails Failure {
  tasks.isolated(limits: tasks.Limits { memory: 2 << 20 }, () => {
    _ = Stored.open(path) catch _ {}
    _ = load(path)
  }) catch tasks.StopReport(_) {
    panic("it was stopped")
  }
}

test "any damage is refused with the decoder's reason, in far less memory than the file has"
    with Fs, Disk, FileInfo, FileControl = FakeDisk.new() {
  set_time_limit(120s)
  intact = large_file()
  var rng = random.new(1)
  for _ in 0..100 {
    Fs.files["heap"] = damaged(intact, edit rng)
    _ = heap_file.decode(Fs.files["heap"]) catch damage {
      expect load_in_little_memory("heap") fails Failure {
        exit_code: 1,
        message: "\"heap\": {damage.message()}",
      }
    }
  }
}

test "--type matches a name's control characters, and doesn't print them" with scenarios {
  with_tool(() => {
    var heap = Heap.new()
    heap.add_field(root_set, "screen", heap.allocate("\u{1b}c", 8))
    save("now", heap.snapshot())
    expect output_of("report now --type \u{1b}c").contains("\nBiggest holders of type \u{fffd}c\n")
    expect output_of("report now --type \u{fffd}c") == output_of("report now --type \u{1b}c")
    expect output_of("report now --type \u{7}c").ends_with("\nNo live objects of type \u{fffd}c\n")
  })
}

test "a group's name can't send control characters to the terminal" with scenarios {
  with_tool(() => {
    var heap = Heap.new()
    heap.add_field(root_set, "a\nb", heap.allocate("\u{1b}[2J", 8))
    save("now", heap.snapshot())
    expect output_of("owners now").ends_with("  1    root a\u{fffd}b -> \u{fffd}[2J\n")
  })
}

test "owners fails as report does" with scenarios {
  with_tool(() => {
    intact = heap_file.encode(page().snapshot())
    write_file("page", intact)
    write_file("cut", intact[..intact.size - 9])
    write_file("notes", "buy milk")
    expect run_command("owners page --since cut")
      == CommandResult { exit_code: 1, stderr: "holders: \"cut\": it ends too soon\n" }
    for files in ["cut", "notes", "x", "page --since x", "x --since cut", "cut --since page"] {
      expect run_command("owners {files}") == run_command("report {files}")
    }

    expect run_command("owners page --top 0").exit_code == 2
    expect run_command("owners page --depth 0").exit_code == 2

    process = start_command("owners page")
    process.close_output()
    expect process.wait_for_exit(1m) == 141
  })
}

// Two of its types are printed alike, and they share a Leaf.
fn odd_names() -> Snapshot {
  var heap = Heap.new()
  marked = heap.allocate("Ab\u{200e}c", 80)
  heap.add_field(root_set, "r", marked)
  heap.add_field(root_set, "s\u{200f}", heap.allocate("Abc", 8))
  controlled = heap.allocate("Ab\u{1}c", 32)
  heap.add_field(root_set, "t", controlled)
  heap.add_field(marked, "to\u{61c}left", heap.allocate("Leaf", 16))
  shared = heap.allocate("Leaf", 4)
  heap.add_field(marked, "both", shared)
  heap.add_field(controlled, "both", shared)
  _ = heap.allocate("Junk", 16)
  heap.snapshot()
}

test "a direction mark is printed as U+FFFD in types, fields and roots" with scenarios {
  with_tool(() => {
    save("names", odd_names())
    save("empty", Heap.new().snapshot())
    expect output_of("report names --since empty") == """
      Alive:   140 bytes in 5 objects
      Garbage: 16 bytes in 1 object

      Biggest holders
          retained  share  objects  own  holder   dominator
      1.        96  68.5%        2   80  Ab�c #1  -
      2.        32  22.8%        1   32  Ab�c #3  -
      3.        16  11.4%        1   16  Leaf #4  Ab�c #1
      4.         8   5.7%        1    8  Abc #2   -
      5.         4   2.8%        1    4  Leaf #5  -

      Shortest chains from a root
      1. Ab�c #1
        root r  -> Ab�c #1

      2. Ab�c #3
        root t  -> Ab�c #3

      3. Leaf #4
        root r    -> Ab�c #1
        .to�left  -> Leaf #4

      4. Abc #2
        root s�  -> Abc #2

      5. Leaf #5
        root r  -> Ab�c #1
        .both   -> Leaf #5

      Growth by type
      bytes  objects  bytes now  objects now  type
        +80       +1         80            1  Ab�c
        +32       +1         32            1  Ab�c
        +20       +2         20            2  Leaf
         +8       +1          8            1  Abc
       +140       +5        140            5  (all types)

      """

    expect output_of("owners names") == """
      bytes   share  own  members  group
        140  100.0%    0        0  (all alive)
         96   68.5%   80        1    root r -> Ab�c
         16   11.4%   16        1      .to�left -> Leaf
         32   22.8%   32        1    root t -> Ab�c
          8    5.7%    8        1    root s� -> Abc
          4    2.8%    4        1    (shared) -> Leaf

      """
  })
}

// Every character that's unsafe to print, and some odd ones that aren't.
const odd_chars: List<Char> = unsafe_chars(0, 0x2100)
  + unsafe_chars(0x10_f000, 0x11_0000)
  + " \u{ad}\u{301}\u{200b}\u{feff}\u{fffd}".char_list()

fn unsafe_chars(first: u32, end: u32) -> List<Char> {
  List
    .filled_by(end - first, i => first + u32(i))
    .filter_map(code => Char.of(code))
    .filter(char => char.is_unsafe_to_print())
}

// Returns a name that's drawn from those, and how it should be printed.
fn drawn_name(seed: u32) -> (Text, Text) {
  var rng = random.new(seed), name = "<", printed = "<"
  for _ in 0..rng.between(1, 20) {
    char = odd_chars[rng.below(odd_chars.size)]
    name.push_char(char)
    printed.push_char(if char.is_unsafe_to_print() { '\u{fffd}' } else { char })
  }

  ("{name}>", "{printed}>")
}

// The name is a root's, a type's and a field's.
fn named_pair(name: Str) -> Snapshot {
  var heap = Heap.new()
  holder = heap.allocate(name, 8)
  heap.add_field(root_set, name, holder)
  heap.add_field(holder, name, heap.allocate("Leaf", 16))
  heap.snapshot()
}

test "any name is printed the same way everywhere" (seed: u32) with scenarios {
  (name, printed) = drawn_name(seed)
  with_tool(() => {
    save("now", named_pair(name))
    save("empty", Heap.new().snapshot())
    text = output_of("report now --since empty") + output_of("owners now")
    expect text.count(printed) == 12 and text.count("<") == 12
  })
}

test "a printed name selects all the types that are printed so" with scenarios {
  with_tool(() => {
    save("names", odd_names())
    expect output_of("report names --type Ab�c") == """
      Alive:   140 bytes in 5 objects
      Garbage: 16 bytes in 1 object

      Biggest holders of type Ab�c
          retained  share  objects  own  holder      dominator
      1.        96  68.5%        2   80  Ab�c #1     -
      2.        32  22.8%        1   32  Ab�c #3     -
               132  94.2%        4  112  (2 in all)

      Shortest chains from a root
      1. Ab�c #1
        root r  -> Ab�c #1

      2. Ab�c #3
        root t  -> Ab�c #3

      """

    expect output_of("owners names --type Ab�c") == """
      bytes   share  own  members  group
        112  100.0%    0        0  (all alive)
         80   71.4%   80        1    root r -> Ab�c
         32   28.5%   32        1    root t -> Ab�c

      """
  })
}

test "types that are printed alike don't fold or share a group" with scenarios {
  with_tool(() => {
    var heap = Heap.new()
    outer = heap.allocate("A\u{1}", 8)
    heap.add_field(root_set, "r", outer)
    heap.add_field(outer, "next", heap.allocate("A\u{2}", 16))
    save("now", heap.snapshot())
    expect output_of("report now --fold --type A�").contains("\n2. A� #2\n")
    expect output_of("owners now --type A�")
      .ends_with("root r -> A�\n   16   66.6%   16        1      .next -> A�\n")
  })
}

test "--type finds any type by its name in the list, or by its own text" (seed: u32)
    with scenarios {
  name = drawn_name(seed).0
  with_tool(() => {
    save("now", named_pair(name))
    row = output_of("report now").lines()[5].cut_text(" #1").0
    listed = row[row.find('<') else 0..]

    // An argument can't hold a NUL.
    for wanted in [listed, name].filter(text => not text.has(0)) {
      arguments = shlex.join(["now", "--type", wanted])
      expect output_of("report {arguments}").contains(" 24  100.0%        2    8  (1 in all)\n")
      expect output_of("owners {arguments}")
        .contains("\n    8  100.0%    0        0  (all alive)\n")
    }
  })
}

test "a changed letter in a name is caught by the checksum" with scenarios {
  with_tool(() => {
    write_file("bad", heap_file.encode(list_and_tree()).replace("Blob", "Blub"))
    expect run_command("report bad")
      == CommandResult { exit_code: 1, stderr: "holders: \"bad\": its checksum doesn't match\n" }
  })
}

test "a seed gives the shop its own visitors" with scenarios {
  with_tool(() => {
    expect run_command("simulate -o shop --visits 30 --seed 7") == CommandResult {}
    expect output_of("report shop -n 4") == """
      Alive:   1,058,704 bytes in 4,325 objects
      Garbage: 29,696 bytes in 1 object

      Biggest holders
           retained  share  objects     own  holder        dominator
      1.  1,016,056  95.9%    4,014      96  Server #1     -
      2.    964,744  91.1%    3,721  16,016  Product[] #9  Server #1
      3.     13,720   1.2%      138   8,016  Session[] #2  Server #1
      4.      2,600   0.2%       34      32  AuditLog #7   -

      Shortest chains from a root
      1. Server #1
        root server  -> Server #1

      2. Product[] #9
        root server  -> Server #1
        .catalog     -> Product[] #9

      3. Session[] #2
        root server  -> Server #1
        .sessions    -> Session[] #2

      4. AuditLog #7
        root audit  -> AuditLog #7

      """
  })
}
