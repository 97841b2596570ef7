// The table of growth that `report --since` prints.
import server/scenarios { CommandResult, run_command }
import ../main { output_of, save, with_tool }
import ../runtime { Heap }
import ../snapshot { Snapshot, root_set }
import ./examples { browser }

fn growth_section(arguments: Str) -> Text {
  run_command(arguments).stdout.cut_text("\n\nGrowth by type\n").1 else "there's no such section"
}

test "growth, worked by hand" with scenarios {
  with_tool(() => {
    var earlier = Heap.new()
    earlier.add_field(root_set, "splash", earlier.allocate("Splash", 300))
    earlier.add_field(root_set, "font", earlier.allocate("Font", 2000))
    earlier.add_field(root_set, "tab", earlier.allocate("Tab", 100))
    save("then", earlier.snapshot())
    save("now", browser().snapshot())

    expect growth_section("report now --since then") == """
       bytes  objects  bytes now  objects now  type
      +5,000       +1      5,000            1  Image
        +100       +1        200            2  Tab
         +32       +1         32            1  Array
         +16       +1         16            1  Cache
        -300       -1          0            0  Splash
           0        0      2,000            1  (1 other type)
      +4,848       +3      7,248            6  (all types)

      """
    expect growth_section("report now --since then --top 1") == """
       bytes  objects  bytes now  objects now  type
      +5,000       +1      5,000            1  Image
        -152       +2      2,248            5  (5 other types)
      +4,848       +3      7,248            6  (all types)

      """
  })
}

test "the growth table lists the biggest falls" with scenarios {
  with_tool(() => {
    expect run_command("simulate --out monday.heap --visits 5000") == CommandResult {}
    expect run_command("simulate --out tuesday.heap --visits 10000") == CommandResult {}
    expect growth_section("report monday.heap --since tuesday.heap --top 3") == """
           bytes  objects  bytes now  objects now  type
        -240,720   -3,009    273,040        3,413  Session
        -428,288  -13,384    492,832       15,401  CartItem
        -522,232   -5,984  1,441,184        8,457  String
        -491,560  -11,968    684,896       14,923  (13 other types)
      -1,682,800  -34,345  2,891,952       42,194  (all types)

      """
  })
}

// A root holds each object, which is given by its type and its size.
fn rooted(objects: [(Str, u32)]) -> Snapshot {
  var heap = Heap.new()
  for (type_name, size) in objects {
    heap.add_field(root_set, "r", heap.allocate(type_name, size))
  }

  heap.snapshot()
}

test "of a rise and a fall that are equally large, the rise gets the row" with scenarios {
  with_tool(() => {
    save("then", rooted([
      ("Cache", 120),
      ("Cache", 120),
      ("Apple", 48),
      ("Queue", 16),
      ("Zone", 8),
      ("Tiny", 8),
      ("Same", 24),
      ("Split", 16),
    ]))
    save("now", rooted([
      ("Apple", 8),
      ("Queue", 16),
      ("Queue", 64),
      ("Zone", 48),
      ("Tiny", 16),
      ("Same", 24),
      ("Split", 8),
      ("Split", 8),
    ]))
    expect growth_section("report now --since then -n 3") == """
      bytes  objects  bytes now  objects now  type
        +64       +1         80            2  Queue
        +40        0         48            1  Zone
       -240       -2          0            0  Cache
        -32       +1         64            5  (4 other types)
       -168        0        192            8  (all types)

      """
  })
}

test "growth is shown with nothing alive, and for a change in objects alone" with scenarios {
  with_tool(() => {
    var dead = Heap.new(), zero = Heap.new()
    link = dead.allocate("Link", 16)
    dead.add_field(link, "next", link)
    _ = dead.allocate("Junk", 9)
    zero.add_field(root_set, "r", zero.allocate("Flag", 0))
    _ = zero.allocate("Junk", 3)
    save("dead", dead.snapshot())
    save("zero", zero.snapshot())
    expect output_of("report dead --since zero") == """
      Alive:   0 bytes in 0 objects
      Garbage: 25 bytes in 2 objects

      Growth by type
      bytes  objects  bytes now  objects now  type
          0       -1          0            0  Flag
          0       -1          0            0  (all types)

      """
  })
}
