// These tests run the real main on a simulated machine.
import crc
import random
import server/scenarios {
  CommandResult, check_all_or_nothing, run_command, start_command, write_file,
}
import system { FakeDisk }
import tasks
import ./runtime { Heap }
import ./sketch
import ./snapshot { Columns, Label, Target, root_set }

fn with_tool(scene: fn()) { scenarios.run(main, autostart: false, scene) }

fn save(name: Str, heap: Snapshot) { write_file(name, heap_file.encode(heap)) }

// Two tabs share a font, and one has an image. The cache is a shorter way to that image, but it's
// weak, and it's the only way to a second image.
fn browser() -> Heap {
  var heap = Heap.new()
  tabs = heap.allocate("Array", 32)
  news = heap.allocate("Tab", 100)
  mail = heap.allocate("Tab", 100)
  font = heap.allocate("Font", 2000)
  image = heap.allocate("Image", 5000)
  cache = heap.allocate("Cache", 16)
  heap.add_field(root_set, "cache", cache)
  heap.add_field(root_set, "tabs", tabs)
  heap.add_element(cache, 0, image, :weak)
  heap.add_element(cache, 1, heap.allocate("Image", 9000), :weak)
  heap.add_element(tabs, 0, news)
  heap.add_element(tabs, 1, mail)
  heap.add_field(news, "font", font)
  heap.add_field(mail, "font", font)
  heap.add_field(mail, "logo", image)
  heap
}

test "a report, worked by hand" with scenarios {
  with_tool(() => {
    save("now", browser().snapshot())
    expect run_command("report now --top 4") == CommandResult {
      stdout: """
        Alive:   7,248 bytes in 6 objects
        Garbage: 9,000 bytes in 1 object

        Biggest holders
            retained  share  objects    own  holder    dominator
        1.     7,232  99.7%        5     32  Array #1  -
        2.     5,100  70.3%        2    100  Tab #3    Array #1
        3.     5,000  68.9%        1  5,000  Image #5  Tab #3
        4.     2,000  27.5%        1  2,000  Font #4   Array #1

        Shortest chains from a root
        1. Array #1
          root tabs  -> Array #1

        2. Tab #3
          root tabs  -> Array #1
          [1]        -> Tab #3

        3. Image #5
          root tabs  -> Array #1
          [1]        -> Tab #3
          .logo      -> Image #5

        4. Font #4
          root tabs  -> Array #1
          [0]        -> Tab #2
          .font      -> Font #4

        """,
    }
  })
}

fn growth_section(arguments: Str) -> Text {
  run_command(arguments).stdout.cut_text("\n\nGrowth by type\n").1 else "there's no such section"
}

test "growth, worked by hand" with scenarios {
  with_tool(() => {
    var earlier = Heap.new()
    earlier.add_field(root_set, "splash", earlier.allocate("Splash", 300))
    earlier.add_field(root_set, "font", earlier.allocate("Font", 2000))
    earlier.add_field(root_set, "tab", earlier.allocate("Tab", 100))
    save("then", earlier.snapshot())
    save("now", browser().snapshot())

    expect growth_section("report now --since then") == """
       bytes  objects  bytes now  objects now  type
      +5,000       +1      5,000            1  Image
        +100       +1        200            2  Tab
         +32       +1         32            1  Array
         +16       +1         16            1  Cache
        -300       -1          0            0  Splash
           0        0      2,000            1  (1 other type)
      +4,848       +3      7,248            6  (all types)

      """
    expect growth_section("report now --since then --top 1") == """
       bytes  objects  bytes now  objects now  type
      +5,000       +1      5,000            1  Image
        -152       +2      2,248            5  (5 other types)
      +4,848       +3      7,248            6  (all types)

      """
  })
}

test "a long chain says how much is left out, unless it's wanted whole" with scenarios {
  with_tool(() => {
    sizes = List.filled(19, u32(8)) + [500]
    save("list", sketch.of(sizes, List.filled_by(20, i => (i, i + 1))).snapshot())
    expect run_command("report list -n 20").stdout
      .contains("-> Node #6\n  ...      (8 more steps)\n  .f14     -> Node #15\n")

    whole = run_command("report list -n 20 --whole-chains").stdout
    expect not whole.contains("...") and whole.count("->") == 20 * 21 / 2
  })
}

test "a folded list is one holder" with scenarios {
  with_tool(() => {
    save("lists", sketch.of([8; 4], [(0, 1), (1, 2), (2, 3), (0, 4)]).snapshot())
    expect run_command("report lists --fold").stdout.contains("""
      Biggest holders, without the inner links of lists and trees
          retained  share  objects  own  holder   dominator
      1.        24  75.0%        3    8  Node #1  -
      2.         8  25.0%        1    8  Node #4  -

      Shortest
      """)
  })
}

test "a heap with nothing alive, and one with no bytes" with scenarios {
  with_tool(() => {
    save("dead", sketch.of([8], [], weak: [(0, 1)]).snapshot())
    expect run_command("report dead")
      == CommandResult { stdout: "Alive:   0 bytes in 0 objects\nGarbage: 8 bytes in 1 object\n" }

    save("weightless", sketch.of([0], [(0, 1)]).snapshot())
    expect run_command("report weightless").stdout.contains("1.         0      -        1    0")
  })
}

test "a name can't send control characters to the terminal" with scenarios {
  with_tool(() => {
    var heap = Heap.new()
    heap.add_field(root_set, "a\nb", heap.allocate("\u{1b}[2J", 8))
    save("now", heap.snapshot())
    save("empty", Heap.new().snapshot())
    text = run_command("report now --since empty").stdout
    expect text.contains("root a\u{fffd}b  -> \u{fffd}[2J #1") and not text.contains("\u{1b}")
  })
}

test "a simulated shop's snapshot can be reported on" with scenarios {
  with_tool(() => {
    expect run_command("simulate --out shop --visits 0") == CommandResult {}
    expect run_command("report shop -n 1").stdout.ends_with("  root server  -> Server #1\n")
  })
}

test "whatever fails, a saved snapshot is the old one or the new one" with scenarios {
  with_tool(() => {
    save("shop", browser().snapshot())
    check_all_or_nothing("simulate --out shop --visits 0", reads: ["report shop -n 1"])
  })
}

test "each way to fail has its message and exit code" with scenarios {
  with_tool(() => {
    write_file("notes", "buy milk")
    write_file("half", heap_file.encode(browser().snapshot())[..100])
    expect run_command("report notes")
      == CommandResult { exit_code: 1, stderr: "holders: \"notes\": it isn't a heap snapshot\n" }
    expect run_command("report half")
      == CommandResult { exit_code: 1, stderr: "holders: \"half\": it ends too soon\n" }
    save("now", browser().snapshot())
    expect run_command("report now --since half")
      == CommandResult { exit_code: 1, stderr: "holders: \"half\": it ends too soon\n" }
    expect run_command("report x")
      == CommandResult { exit_code: 2, stderr: "holders: \"x\": no such file or folder\n" }
    expect run_command("report half --top 0").exit_code == 2
    expect run_command("simulate --out shop --visits 100000001").exit_code == 2
    expect run_command("simulate --out no/shop --visits 0")
      == CommandResult { exit_code: 3, stderr: "holders: \"no/shop\": no such file or folder\n" }
    expect run_command("--help").stdout.contains("usage")
  })
}

test "a damaged file gives its reason and no report, whichever of the two it is" with scenarios {
  with_tool(() => {
    intact = heap_file.encode(browser().snapshot())
    var flipped = copy intact, garbled = copy intact
    flipped[flipped.size - 8] ^= 1
    garbled[24] = 0xff
    write_file("now", intact)
    for (file, reason) in [
      (flipped, "its checksum doesn't match"),
      (garbled, "a name in it isn't UTF-8"),
      (intact + [0], "it goes on after its checksum"),
    ] {
      write_file("bad", file)
      refusal = CommandResult { exit_code: 1, stderr: "holders: \"bad\": {reason}\n" }
      expect run_command("report bad --since now") == refusal
      expect run_command("report now --since bad") == refusal
    }
  })
}

test "a reader that goes away ends the tool with 141" with scenarios {
  with_tool(() => {
    save("now", browser().snapshot())
    process = start_command("report now")
    process.close_output()
    expect process.wait_for_exit(1m) == 141
  })
}

// A file of 16 MB. Its sizes and starts are 0, so they can also be taken for millions of names.
fn large_file() -> List<u8> {
  count = 1_400_000
  zeros = List.filled(count, u32(0))
  heap_file.encode(Snapshot.of(Columns {
    names: ["Node", "next"],
    types: zeros,
    sizes: zeros,
    starts: zeros + [1],
    targets: [Target.new(1, :strong)],
    labels: [Label.field(1)],
  }))
}

fn damaged(intact: [u8], edit rng: random.Rng) -> List<u8> {
  var file = copy intact

  // The two ends are where the counts, the names and the references are.
  at = [rng.below(36), rng.below(file.size), file.size - 1 - rng.below(16)][rng.below(3)]
  match rng.below(6) {
    0 => file.truncate(at)
    1 => file.extend(intact[at..])
    else => {
      file[at] ^= u8(1) << rng.below(8)
      if rng.chance(0.5) {
        file.store_le32(file.size - 4, crc.crc32(0, file[..file.size - 4]))
      }
    }
  }

  file
}

// Both ways look at the file, as they do in a run.
fn load_in_little_memory(path: Path) fails Failure {
  tasks.isolated(limits: tasks.Limits { memory: 2 << 20 }, () => {
    _ = Stored.open(path) catch _ {}
    _ = load(path)
  }) catch tasks.StopReport(_) {
    panic("it was stopped")
  }
}

test "any damage is refused with the decoder's reason, in far less memory than the file has"
    with Fs, Disk, FileInfo, FileControl = FakeDisk.new() {
  set_time_limit(120s)
  intact = large_file()
  var rng = random.new(1)
  for _ in 0..100 {
    Fs.files["heap"] = damaged(intact, edit rng)
    _ = heap_file.decode(Fs.files["heap"]) catch damage {
      expect load_in_little_memory("heap") fails Failure {
        exit_code: 1,
        message: "\"heap\": {damage.message()}",
      }
    }
  }
}
