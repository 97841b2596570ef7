// These tests run the real main on a simulated machine.
import random
import server/scenarios {
  CommandResult, check_all_or_nothing, run_command, start_command, write_file,
}
import shlex
import system { FakeDisk }
import tasks
import ./end_to_end/examples { browser, list_and_tree, page }
import ./runtime { Heap }
import ./sketch
import ./snapshot { Columns, Label, Target, root_set }

pub fn with_tool(scene: fn()) { scenarios.run(main, autostart: false, scene) }

pub fn save(name: Str, heap: Snapshot) { write_file(name, heap_file.encode(heap)) }

// Runs a command that has to succeed.
pub fn output_of(command: Str) -> Text {
  done = run_command(command)
  expect done.exit_code == 0 and done.stderr == ""
  done.stdout
}

test "a name can't send control characters to the terminal" with scenarios {
  with_tool(() => {
    var heap = Heap.new()
    heap.add_field(root_set, "a\nb", heap.allocate("\u{1b}[2J", 8))
    save("now", heap.snapshot())
    save("empty", Heap.new().snapshot())
    text = run_command("report now --since empty").stdout
    expect text.contains("root a\u{fffd}b  -> \u{fffd}[2J #1") and not text.contains("\u{1b}")
  })
}

test "a simulated shop's snapshot can be reported on" with scenarios {
  with_tool(() => {
    expect run_command("simulate --out shop --visits 0") == CommandResult {}
    expect run_command("report shop -n 1").stdout.ends_with("  root server  -> Server #1\n")
  })
}

test "whatever fails, a saved snapshot is the old one or the new one" with scenarios {
  with_tool(() => {
    save("shop", browser().snapshot())
    check_all_or_nothing("simulate --out shop --visits 0", reads: ["report shop -n 1"])
  })
}

test "each way to fail has its message and exit code" with scenarios {
  with_tool(() => {
    write_file("notes", "buy milk")
    write_file("half", heap_file.encode(browser().snapshot())[..100])
    expect run_command("report notes")
      == CommandResult { exit_code: 1, stderr: "holders: \"notes\": it isn't a heap snapshot\n" }
    expect run_command("report half")
      == CommandResult { exit_code: 1, stderr: "holders: \"half\": it ends too soon\n" }
    save("now", browser().snapshot())
    expect run_command("report now --since half")
      == CommandResult { exit_code: 1, stderr: "holders: \"half\": it ends too soon\n" }
    expect run_command("report x")
      == CommandResult { exit_code: 2, stderr: "holders: \"x\": no such file or folder\n" }
    expect run_command("report half --top 0").exit_code == 2
    expect run_command("simulate --out shop --visits 100000001").exit_code == 2
    expect run_command("simulate --out no/shop --visits 0")
      == CommandResult { exit_code: 3, stderr: "holders: \"no/shop\": no such file or folder\n" }
    expect run_command("--help").stdout.contains("usage")
  })
}

test "a damaged file gives its reason and no report, whichever of the two it is" with scenarios {
  with_tool(() => {
    intact = heap_file.encode(browser().snapshot())
    var flipped = copy intact, garbled = copy intact
    flipped[flipped.size - 8] ^= 1
    garbled[24] = 0xff
    write_file("now", intact)
    for (file, reason) in [
      (flipped, "its checksum doesn't match"),
      (garbled, "a name in it isn't UTF-8"),
      (intact + [0], "it goes on after its checksum"),
    ] {
      write_file("bad", file)
      refusal = CommandResult { exit_code: 1, stderr: "holders: \"bad\": {reason}\n" }
      expect run_command("report bad --since now") == refusal
      expect run_command("report now --since bad") == refusal
    }
  })
}

test "a missing snapshot is refused, even if --since is damaged" with scenarios {
  with_tool(() => {
    write_file("bad.heap", "not a snapshot\n")
    expect run_command("{each("report", "owners")} nope.heap --since bad.heap")
      == CommandResult { exit_code: 2, stderr: "holders: \"nope.heap\": no such file or folder\n" }
  })
}

test "a reader that goes away ends the tool with 141" with scenarios {
  with_tool(() => {
    save("now", browser().snapshot())
    process = start_command("report now")
    process.close_output()
    expect process.wait_for_exit(1m) == 141
  })
}

// A file of 16 MB. Its sizes and starts are 0, so they can also be taken for millions of names.
fn large_file() -> List<u8> {
  count = 1_400_000
  zeros = List.filled(count, u32(0))
  heap_file.encode(Snapshot.of(Columns {
    names: ["Node", "next"],
    types: zeros,
    sizes: zeros,
    starts: zeros + [1],
    targets: [Target.new(1, :strong)],
    labels: [Label.field(1)],
  }))
}

fn damaged(intact: [u8], edit rng: random.Rng) -> List<u8> {
  var file = copy intact

  // The two ends are where the counts, the names and the references are.
  at = [rng.below(36), rng.below(file.size), file.size - 1 - rng.below(16)][rng.below(3)]
  match rng.below(6) {
    0 => file.truncate(at)
    1 => file.extend(intact[at..])
    else => {
      file[at] ^= u8(1) << rng.below(8)
      if rng.chance(0.5) { heap_file.reseal(edit file) }
    }
  }

  file
}

// Both ways look at the file, as they do in a run.
fn load_in_little_memory(path: Path) fails Failure {
  tasks.isolated(limits: tasks.Limits { memory: 2 << 20 }, () => {
    _ = Stored.open(path) catch _ {}
    _ = load(path)
  }) catch tasks.StopReport(_) {
    panic("it was stopped")
  }
}

test "any damage is refused with the decoder's reason, in far less memory than the file has"
    with Fs, Disk, FileInfo, FileControl = FakeDisk.new() {
  set_time_limit(120s)
  intact = large_file()
  var rng = random.new(1)
  for _ in 0..100 {
    Fs.files["heap"] = damaged(intact, edit rng)
    _ = heap_file.decode(Fs.files["heap"]) catch damage {
      expect load_in_little_memory("heap") fails Failure {
        exit_code: 1,
        message: "\"heap\": {damage.message()}",
      }
    }
  }
}

fn with_small_shop(scene: fn()) {
  with_tool(() => {
    expect run_command("simulate --out monday.heap --visits 20") == CommandResult {}
    expect run_command("simulate --out tuesday.heap --visits 60") == CommandResult {}
    scene()
  })
}

test "the biggest holders of one type, and all of them together" with scenarios {
  with_small_shop(() => {
    expect output_of("report tuesday.heap --type Session --top 3") == """
      Alive:   1,067,080 bytes in 4,657 objects
      Garbage: 117,760 bytes in 5 objects

      Biggest holders of type Session
          retained  share  objects    own  holder         dominator
      1.       496   0.0%       12     80  Session #4010  -
      2.       496   0.0%       12     80  Session #4039  -
      3.       496   0.0%       12     80  Session #4089  Session[] #2
            22,200   2.0%      531  4,800  (60 in all)

      Shortest chains from a root
      1. Session #4010
        root server  -> Server #1
        .sessions    -> Session[] #2
        [0]          -> Session #4010

      2. Session #4039
        root server  -> Server #1
        .sessions    -> Session[] #2
        [2]          -> Session #4039

      3. Session #4089
        root server  -> Server #1
        .sessions    -> Session[] #2
        [7]          -> Session #4089

      """

    expect output_of("report tuesday.heap --type Listener -n 2 --since monday.heap") == """
      Alive:   1,067,080 bytes in 4,657 objects
      Garbage: 117,760 bytes in 5 objects

      Biggest holders of type Listener
          retained  share  objects    own  holder          dominator
      1.        32   0.0%        1     32  Listener #4022  Listener[] #6
      2.        32   0.0%        1     32  Listener #4036  Listener[] #6
             1,248   0.1%       39  1,248  (39 in all)

      Shortest chains from a root
      1. Listener #4022
        root events  -> EventBus #5
        .listeners   -> Listener[] #6
        [0]          -> Listener #4022

      2. Listener #4036
        root events  -> EventBus #5
        .listeners   -> Listener[] #6
        [1]          -> Listener #4036

      Growth by type
        bytes  objects  bytes now  objects now  type
       +6,272     +196      9,312          291  CartItem
       +5,480      +68    892,288        2,099  String
       +8,952     +176    165,480        2,267  (14 other types)
      +20,704     +440  1,067,080        4,657  (all types)

      """

    expect output_of("report tuesday.heap --type AuditLog") == """
      Alive:   1,067,080 bytes in 4,657 objects
      Garbage: 117,760 bytes in 5 objects

      Biggest holders of type AuditLog
          retained  share  objects  own  holder       dominator
      1.     6,632   0.6%       80   32  AuditLog #7  -
             6,632   0.6%       80   32  (1 in all)

      Shortest chains from a root
      1. AuditLog #7
        root audit  -> AuditLog #7

      """

    expect output_of("report tuesday.heap --type Product --fold -n 2") == """
      Alive:   1,067,080 bytes in 4,657 objects
      Garbage: 117,760 bytes in 5 objects

      Biggest holders of type Product, without the inner links of lists and trees
           retained  share  objects      own  holder          dominator
      1.        864   0.0%        2       64  Product #166    Product[] #9
      2.        864   0.0%        2       64  Product #176    Product[] #9
          1,012,408  94.8%    4,000  128,000  (2,000 in all)

      Shortest chains from a root
      1. Product #166
        root server  -> Server #1
        .catalog     -> Product[] #9
        [78]         -> Product #166

      2. Product #176
        root server  -> Server #1
        .catalog     -> Product[] #9
        [83]         -> Product #176

      """
  })
}

test "a type with no live objects has a line in place of the list" with scenarios {
  with_small_shop(() => {
    expect output_of("report tuesday.heap --type Image") == """
      Alive:   1,067,080 bytes in 4,657 objects
      Garbage: 117,760 bytes in 5 objects

      No live objects of type Image

      """

    expect output_of("report tuesday.heap --type session --since monday.heap -n 1") == """
      Alive:   1,067,080 bytes in 4,657 objects
      Garbage: 117,760 bytes in 5 objects

      No live objects of type session

      Growth by type
        bytes  objects  bytes now  objects now  type
       +6,272     +196      9,312          291  CartItem
      +14,432     +244  1,057,768        4,366  (15 other types)
      +20,704     +440  1,067,080        4,657  (all types)

      """
  })
}

test "the two tabs together retain the font, which neither does alone" with scenarios {
  with_tool(() => {
    save("now", browser().snapshot())
    expect output_of("report now --type Tab").contains("""
      Biggest holders of type Tab
          retained  share  objects  own  holder      dominator
      1.     5,100  70.3%        2  100  Tab #3      Array #1
      2.       100   1.3%        1  100  Tab #2      Array #1
             7,200  99.3%        4  200  (2 in all)

      Shortest
      """)
  })
}

test "a type's last row counts the links that are folded away, each once" with scenarios {
  with_tool(() => {
    save("lists", sketch.of([8; 4], [(0, 1), (1, 2), (2, 3), (0, 4)]).snapshot())
    expect output_of("report lists --fold --type Node").contains("""
          retained   share  objects  own  holder      dominator
      1.        24   75.0%        3    8  Node #1     -
      2.         8   25.0%        1    8  Node #4     -
                32  100.0%        4   32  (4 in all)

      """)
  })
}

test "--type on a heap with nothing alive, and on one with no bytes" with scenarios {
  with_tool(() => {
    save("dead", sketch.of([8], [], weak: [(0, 1)]).snapshot())
    name = each("Node", "(roots)")
    expect output_of("report dead --type {name}")
      .ends_with("1 object\n\nNo live objects of type {name}\n")

    save("weightless", sketch.of([0], [(0, 1)]).snapshot())
    expect output_of("report weightless --type Node")
      .contains("\n           0      -        1    0  (1 in all)\n")
  })
}

test "--type matches a name's control characters, and doesn't print them" with scenarios {
  with_tool(() => {
    var heap = Heap.new()
    heap.add_field(root_set, "screen", heap.allocate("\u{1b}c", 8))
    save("now", heap.snapshot())
    expect output_of("report now --type \u{1b}c").contains("\nBiggest holders of type \u{fffd}c\n")
    expect output_of("report now --type \u{fffd}c") == output_of("report now --type \u{1b}c")
    expect output_of("report now --type \u{7}c").ends_with("\nNo live objects of type \u{fffd}c\n")
  })
}

test "the report's help has --type" with scenarios {
  with_tool(() => { expect output_of("report --help").contains("--type NAME") })
}

test "the owners of a tree and a queue" with scenarios {
  with_tool(() => {
    save("page", page().snapshot())
    expect output_of("owners page") == """
      bytes   share  own  members  group
        540  100.0%    0        0  (all alive)
        436   80.7%  160        4    root page -> Node
        156   28.8%   56        2      .children -> Node[]
        100   18.5%  100        1        (shared) -> Style
        120   22.2%  120        2      .text -> String
        104   19.2%   32        1    root queue -> Queue
         24    4.4%   24        1      (shared) -> Link
         24    4.4%   24        1      .head -> Link
         24    4.4%   24        1      .tail -> Link

      """
  })
}

test "the owners of the shop, and whose part grew" with scenarios {
  with_tool(() => {
    expect run_command("simulate --out monday.heap --visits 5000") == CommandResult {}
    expect run_command("simulate --out tuesday.heap --visits 10000") == CommandResult {}

    expect output_of("owners tuesday.heap --top 13") == """
          bytes   share      own  members  group
      4,574,752  100.0%        0        0  (all alive)
      2,164,056   47.3%       48        1    root events -> EventBus
      2,164,008   47.3%   48,168        1      .listeners -> Listener[]
      2,115,840   46.2%  192,608    6,019        [] -> Listener
      1,923,232   42.0%  433,760    5,422          .session -> Session
      1,229,216   26.8%  173,504    5,422            .cart -> Cart
      1,055,712   23.0%  280,544    5,422              .items -> CartItem[]
        775,168   16.9%  775,168   24,224                [] -> CartItem
        260,256    5.6%  260,256    5,422            .token -> String
      1,012,408   22.1%  128,000    2,000    (shared) -> Product
        884,408   19.3%  884,408    2,000      .description -> String
      1,011,584   22.1%       32        1    root audit -> AuditLog
      1,011,552   22.1%  240,800    6,020      .newest -> LogEntry
        770,752   16.8%  770,752    6,019        .message -> String
        386,704    8.4%  386,704    8,566    (2 other groups)

      """

    expect output_of("owners tuesday.heap --since monday.heap") == """
          +bytes  +members      bytes   share        own  members  group
      +1,682,800         0  4,574,752  100.0%          0        0  (all alive)
      +1,187,504         0  2,164,056   47.3%         48        1    root events -> EventBus
      +1,187,504         0  2,164,008   47.3%     48,168        1      .listeners -> Listener[]
      +1,163,704    +2,975  2,115,840   46.2%    192,608    6,019        [] -> Listener
      +1,068,504    +3,009  1,923,232   42.0%    433,760    5,422          .session -> Session
        +683,352    +3,009  1,229,216   26.8%    173,504    5,422            .cart -> Cart
        +587,064    +3,009  1,055,712   23.0%    280,544    5,422              .items -> CartItem[]
        +431,136   +13,473    775,168   16.9%    775,168   24,224                [] -> CartItem
        +144,432    +3,009    260,256    5.6%    260,256    5,422            .token -> String
        +496,800         0  1,011,584   22.1%         32        1    root audit -> AuditLog
        +496,800    +2,975  1,011,552   22.1%    240,800    6,020      .newest -> LogEntry
        +377,800    +2,975    770,752   16.8%    770,752    6,019        .message -> String
         +11,056         0    172,032    3.7%         96        1    root server -> Server
         +10,064         0    151,784    3.3%      8,016        1      .sessions -> Session[]
         +10,064       +34    143,768    3.1%     32,240      403        [] -> Session
          +5,712       +34     92,184    2.0%     12,896      403          .cart -> Cart
          +4,624       +34     79,288    1.7%     21,016      403            .items -> CartItem[]
          +3,264      +102     58,272    1.2%     58,272    1,821              (1 other group)
          +1,632       +34     19,344    0.4%     19,344      403          (1 other group)
            +992        -4     20,152    0.4%     20,152        3      (3 other groups)
         -13,624       -34    214,672    4.6%     47,760      597    (shared) -> Session
          -9,272       -34    138,256    3.0%     19,104      597      .cart -> Cart
          -8,184       -34    119,152    2.6%     31,472      597        .items -> CartItem[]
          -6,112      -191     87,680    1.9%     87,680    2,740          [] -> CartItem
          -1,632       -34     28,656    0.6%     28,656      597      (1 other group)
          +1,064        +4  1,012,408   22.1%  1,012,408    4,000    (1 other group)

      """

    expect output_of("owners tuesday.heap --since monday.heap --type String -n 9") == """
        +bytes  +members      bytes   share      own  members  group
      +522,232         0  1,963,416  100.0%        0        0  (all alive)
      +377,800         0    770,752   39.2%        0        0    root audit -> AuditLog
      +377,800         0    770,752   39.2%        0        0      .newest -> LogEntry
      +377,800    +2,975    770,752   39.2%  770,752    6,019        .message -> String
      +144,432         0    260,256   13.2%        0        0    root events -> EventBus
      +144,432         0    260,256   13.2%        0        0      .listeners -> Listener[]
      +144,432         0    260,256   13.2%        0        0        [] -> Listener
      +144,432         0    260,256   13.2%        0        0          .session -> Session
      +144,432    +3,009    260,256   13.2%  260,256    5,422            .token -> String
          +696         0     19,344    0.9%        0        0    root server -> Server
          +696       +32     19,344    0.9%   19,344      403      (2 other groups)
          -696       -32    913,064   46.5%  913,064    2,597    (2 other groups)

      """

    expect output_of("owners monday.heap --since tuesday.heap --top 6 --depth 2") == """
          +bytes  +members      bytes   share        own  members  group
      -1,682,800         0  2,891,952  100.0%          0        0  (all alive)
         +13,624       +34    228,296    7.8%     50,480      631    (shared) -> Session
         +10,904      +293    177,816    6.1%    177,816    4,824      (2 other groups)
         -11,056         0    160,976    5.5%         96        1    root server -> Server
         -11,056      -234    160,880    5.5%    160,880    3,203      (4 other groups)
        -496,800         0    514,784   17.8%         32        1    root audit -> AuditLog
        -496,800    -2,975    514,752   17.7%    121,800    3,045      .newest -> LogEntry
        -377,800    -2,975    392,952   13.5%    392,952    3,044        (1 other group)
      -1,187,504         0    976,552   33.7%         48        1    root events -> EventBus
      -1,187,504         0    976,504   33.7%     24,368        1      .listeners -> Listener[]
      -1,163,704   -28,484    952,136   32.9%    952,136   23,447        (1 other group)
          -1,064        -4  1,011,344   34.9%  1,011,344    3,996    (1 other group)

      """
  })
}

test "with nothing to count, the top row stands alone" with scenarios {
  with_tool(() => {
    save("page", page().snapshot())
    save("dead", sketch.of([8], [], weak: [(0, 1)]).snapshot())
    for arguments in ["dead", "page --type Missing", "page --type (roots)"] {
      expect output_of("owners {arguments}")
        == "bytes  share  own  members  group\n    0      -    0        0  (all alive)\n"
    }
  })
}

test "a group that's gone or has no bytes is still counted" with scenarios {
  with_tool(() => {
    save("page", page().snapshot())
    save("weightless", sketch.of([0], [(0, 1)]).snapshot())
    expect output_of("owners weightless --since page --type Node") == """
      +bytes  +members  bytes  share  own  members  group
        -160         0      0      -    0        0  (all alive)
        -160        -4      0      -    0        0    root page -> Node
           0        +1      0      -    0        1    (1 other group)

      """
  })
}

test "growth can't hide behind a sibling that shrank, even below --depth" with scenarios {
  with_tool(() => {
    for (name, left, right) in [("then", u32(8), u32(908)), ("now", 908, 8)] {
      var heap = Heap.new()
      pair = heap.allocate("Pair", 16)
      heap.add_field(root_set, "pair", pair)
      heap.add_field(pair, "left", heap.allocate("Blob", left))
      heap.add_field(pair, "right", heap.allocate("Blob", right))
      heap.add_field(root_set, "log", heap.allocate("Blob", left / 2))
      save(name, heap.snapshot())
    }

    expect output_of("owners now --since then --top 1 --depth 1") == """
      +bytes  +members  bytes   share  own  members  group
        +450         0  1,386  100.0%    0        0  (all alive)
           0         0    932   67.2%   16        1    root pair -> Pair
           0         0    916   66.0%  916        2      (2 other groups)
        +450         0    454   32.7%  454        1    (1 other group)

      """
  })
}

test "a group's name can't send control characters to the terminal" with scenarios {
  with_tool(() => {
    var heap = Heap.new()
    heap.add_field(root_set, "a\nb", heap.allocate("\u{1b}[2J", 8))
    save("now", heap.snapshot())
    expect output_of("owners now").ends_with("  1    root a\u{fffd}b -> \u{fffd}[2J\n")
  })
}

test "owners fails as report does" with scenarios {
  with_tool(() => {
    intact = heap_file.encode(page().snapshot())
    write_file("page", intact)
    write_file("cut", intact[..intact.size - 9])
    write_file("notes", "buy milk")
    expect run_command("owners page --since cut")
      == CommandResult { exit_code: 1, stderr: "holders: \"cut\": it ends too soon\n" }
    for files in ["cut", "notes", "x", "page --since x", "x --since cut", "cut --since page"] {
      expect run_command("owners {files}") == run_command("report {files}")
    }

    expect run_command("owners page --top 0").exit_code == 2
    expect run_command("owners page --depth 0").exit_code == 2

    process = start_command("owners page")
    process.close_output()
    expect process.wait_for_exit(1m) == 141
  })
}

// Two of its types are printed alike, and they share a Leaf.
fn odd_names() -> Snapshot {
  var heap = Heap.new()
  marked = heap.allocate("Ab\u{200e}c", 80)
  heap.add_field(root_set, "r", marked)
  heap.add_field(root_set, "s\u{200f}", heap.allocate("Abc", 8))
  controlled = heap.allocate("Ab\u{1}c", 32)
  heap.add_field(root_set, "t", controlled)
  heap.add_field(marked, "to\u{61c}left", heap.allocate("Leaf", 16))
  shared = heap.allocate("Leaf", 4)
  heap.add_field(marked, "both", shared)
  heap.add_field(controlled, "both", shared)
  _ = heap.allocate("Junk", 16)
  heap.snapshot()
}

test "a direction mark is printed as U+FFFD in types, fields and roots" with scenarios {
  with_tool(() => {
    save("names", odd_names())
    save("empty", Heap.new().snapshot())
    expect output_of("report names --since empty") == """
      Alive:   140 bytes in 5 objects
      Garbage: 16 bytes in 1 object

      Biggest holders
          retained  share  objects  own  holder   dominator
      1.        96  68.5%        2   80  Ab�c #1  -
      2.        32  22.8%        1   32  Ab�c #3  -
      3.        16  11.4%        1   16  Leaf #4  Ab�c #1
      4.         8   5.7%        1    8  Abc #2   -
      5.         4   2.8%        1    4  Leaf #5  -

      Shortest chains from a root
      1. Ab�c #1
        root r  -> Ab�c #1

      2. Ab�c #3
        root t  -> Ab�c #3

      3. Leaf #4
        root r    -> Ab�c #1
        .to�left  -> Leaf #4

      4. Abc #2
        root s�  -> Abc #2

      5. Leaf #5
        root r  -> Ab�c #1
        .both   -> Leaf #5

      Growth by type
      bytes  objects  bytes now  objects now  type
        +80       +1         80            1  Ab�c
        +32       +1         32            1  Ab�c
        +20       +2         20            2  Leaf
         +8       +1          8            1  Abc
       +140       +5        140            5  (all types)

      """

    expect output_of("owners names") == """
      bytes   share  own  members  group
        140  100.0%    0        0  (all alive)
         96   68.5%   80        1    root r -> Ab�c
         16   11.4%   16        1      .to�left -> Leaf
         32   22.8%   32        1    root t -> Ab�c
          8    5.7%    8        1    root s� -> Abc
          4    2.8%    4        1    (shared) -> Leaf

      """
  })
}

// Every character that's unsafe to print, and some odd ones that aren't.
const odd_chars: List<Char> = unsafe_chars(0, 0x2100)
  + unsafe_chars(0x10_f000, 0x11_0000)
  + " \u{ad}\u{301}\u{200b}\u{feff}\u{fffd}".char_list()

fn unsafe_chars(first: u32, end: u32) -> List<Char> {
  List
    .filled_by(end - first, i => first + u32(i))
    .filter_map(code => Char.of(code))
    .filter(char => char.is_unsafe_to_print())
}

// Returns a name that's drawn from those, and how it should be printed.
fn drawn_name(seed: u32) -> (Text, Text) {
  var rng = random.new(seed), name = "<", printed = "<"
  for _ in 0..rng.between(1, 20) {
    char = odd_chars[rng.below(odd_chars.size)]
    name.push_char(char)
    printed.push_char(if char.is_unsafe_to_print() { '\u{fffd}' } else { char })
  }

  ("{name}>", "{printed}>")
}

// The name is a root's, a type's and a field's.
fn named_pair(name: Str) -> Snapshot {
  var heap = Heap.new()
  holder = heap.allocate(name, 8)
  heap.add_field(root_set, name, holder)
  heap.add_field(holder, name, heap.allocate("Leaf", 16))
  heap.snapshot()
}

test "any name is printed the same way everywhere" (seed: u32) with scenarios {
  (name, printed) = drawn_name(seed)
  with_tool(() => {
    save("now", named_pair(name))
    save("empty", Heap.new().snapshot())
    text = output_of("report now --since empty") + output_of("owners now")
    expect text.count(printed) == 12 and text.count("<") == 12
  })
}

test "a printed name selects all the types that are printed so" with scenarios {
  with_tool(() => {
    save("names", odd_names())
    expect output_of("report names --type Ab�c") == """
      Alive:   140 bytes in 5 objects
      Garbage: 16 bytes in 1 object

      Biggest holders of type Ab�c
          retained  share  objects  own  holder      dominator
      1.        96  68.5%        2   80  Ab�c #1     -
      2.        32  22.8%        1   32  Ab�c #3     -
               132  94.2%        4  112  (2 in all)

      Shortest chains from a root
      1. Ab�c #1
        root r  -> Ab�c #1

      2. Ab�c #3
        root t  -> Ab�c #3

      """

    expect output_of("owners names --type Ab�c") == """
      bytes   share  own  members  group
        112  100.0%    0        0  (all alive)
         80   71.4%   80        1    root r -> Ab�c
         32   28.5%   32        1    root t -> Ab�c

      """
  })
}

test "types that are printed alike don't fold or share a group" with scenarios {
  with_tool(() => {
    var heap = Heap.new()
    outer = heap.allocate("A\u{1}", 8)
    heap.add_field(root_set, "r", outer)
    heap.add_field(outer, "next", heap.allocate("A\u{2}", 16))
    save("now", heap.snapshot())
    expect output_of("report now --fold --type A�").contains("\n2. A� #2\n")
    expect output_of("owners now --type A�")
      .ends_with("root r -> A�\n   16   66.6%   16        1      .next -> A�\n")
  })
}

test "--type finds any type by its name in the list, or by its own text" (seed: u32)
    with scenarios {
  name = drawn_name(seed).0
  with_tool(() => {
    save("now", named_pair(name))
    row = output_of("report now").lines()[5].cut_text(" #1").0
    listed = row[row.find('<') else 0..]

    // An argument can't hold a NUL.
    for wanted in [listed, name].filter(text => not text.has(0)) {
      arguments = shlex.join(["now", "--type", wanted])
      expect output_of("report {arguments}").contains(" 24  100.0%        2    8  (1 in all)\n")
      expect output_of("owners {arguments}")
        .contains("\n    8  100.0%    0        0  (all alive)\n")
    }
  })
}

test "a changed letter in a name is caught by the checksum" with scenarios {
  with_tool(() => {
    write_file("bad", heap_file.encode(list_and_tree()).replace("Blob", "Blub"))
    expect run_command("report bad")
      == CommandResult { exit_code: 1, stderr: "holders: \"bad\": its checksum doesn't match\n" }
  })
}

test "a seed gives the shop its own visitors" with scenarios {
  with_tool(() => {
    expect run_command("simulate -o shop --visits 30 --seed 7") == CommandResult {}
    expect output_of("report shop -n 4") == """
      Alive:   1,058,704 bytes in 4,325 objects
      Garbage: 29,696 bytes in 1 object

      Biggest holders
           retained  share  objects     own  holder        dominator
      1.  1,016,056  95.9%    4,014      96  Server #1     -
      2.    964,744  91.1%    3,721  16,016  Product[] #9  Server #1
      3.     13,720   1.2%      138   8,016  Session[] #2  Server #1
      4.      2,600   0.2%       34      32  AuditLog #7   -

      Shortest chains from a root
      1. Server #1
        root server  -> Server #1

      2. Product[] #9
        root server  -> Server #1
        .catalog     -> Product[] #9

      3. Session[] #2
        root server  -> Server #1
        .sessions    -> Session[] #2

      4. AuditLog #7
        root audit  -> AuditLog #7

      """
  })
}
