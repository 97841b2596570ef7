// `report --type`. names.tests has the types whose names are odd.
import server/scenarios { CommandResult, run_command }
import ../main { output_of, save, with_tool }
import ../sketch
import ./examples { browser }

fn with_small_shop(scene: fn()) {
  with_tool(() => {
    expect run_command("simulate --out monday.heap --visits 20") == CommandResult {}
    expect run_command("simulate --out tuesday.heap --visits 60") == CommandResult {}
    scene()
  })
}

test "the biggest holders of one type, and all of them together" with scenarios {
  with_small_shop(() => {
    expect output_of("report tuesday.heap --type Session --top 3") == """
      Alive:   1,067,080 bytes in 4,657 objects
      Garbage: 117,760 bytes in 5 objects

      Biggest holders of type Session
          retained  share  objects    own  holder         dominator
      1.       496   0.0%       12     80  Session #4010  -
      2.       496   0.0%       12     80  Session #4039  -
      3.       496   0.0%       12     80  Session #4089  Session[] #2
            22,200   2.0%      531  4,800  (60 in all)

      Shortest chains from a root
      1. Session #4010
        root server  -> Server #1
        .sessions    -> Session[] #2
        [0]          -> Session #4010

      2. Session #4039
        root server  -> Server #1
        .sessions    -> Session[] #2
        [2]          -> Session #4039

      3. Session #4089
        root server  -> Server #1
        .sessions    -> Session[] #2
        [7]          -> Session #4089

      """

    expect output_of("report tuesday.heap --type Listener -n 2 --since monday.heap") == """
      Alive:   1,067,080 bytes in 4,657 objects
      Garbage: 117,760 bytes in 5 objects

      Biggest holders of type Listener
          retained  share  objects    own  holder          dominator
      1.        32   0.0%        1     32  Listener #4022  Listener[] #6
      2.        32   0.0%        1     32  Listener #4036  Listener[] #6
             1,248   0.1%       39  1,248  (39 in all)

      Shortest chains from a root
      1. Listener #4022
        root events  -> EventBus #5
        .listeners   -> Listener[] #6
        [0]          -> Listener #4022

      2. Listener #4036
        root events  -> EventBus #5
        .listeners   -> Listener[] #6
        [1]          -> Listener #4036

      Growth by type
        bytes  objects  bytes now  objects now  type
       +6,272     +196      9,312          291  CartItem
       +5,480      +68    892,288        2,099  String
       +8,952     +176    165,480        2,267  (14 other types)
      +20,704     +440  1,067,080        4,657  (all types)

      """

    expect output_of("report tuesday.heap --type AuditLog") == """
      Alive:   1,067,080 bytes in 4,657 objects
      Garbage: 117,760 bytes in 5 objects

      Biggest holders of type AuditLog
          retained  share  objects  own  holder       dominator
      1.     6,632   0.6%       80   32  AuditLog #7  -
             6,632   0.6%       80   32  (1 in all)

      Shortest chains from a root
      1. AuditLog #7
        root audit  -> AuditLog #7

      """

    expect output_of("report tuesday.heap --type Product --fold -n 2") == """
      Alive:   1,067,080 bytes in 4,657 objects
      Garbage: 117,760 bytes in 5 objects

      Biggest holders of type Product, without the inner links of lists and trees
           retained  share  objects      own  holder          dominator
      1.        864   0.0%        2       64  Product #166    Product[] #9
      2.        864   0.0%        2       64  Product #176    Product[] #9
          1,012,408  94.8%    4,000  128,000  (2,000 in all)

      Shortest chains from a root
      1. Product #166
        root server  -> Server #1
        .catalog     -> Product[] #9
        [78]         -> Product #166

      2. Product #176
        root server  -> Server #1
        .catalog     -> Product[] #9
        [83]         -> Product #176

      """
  })
}

test "a type with no live objects has a line in place of the list" with scenarios {
  with_small_shop(() => {
    expect output_of("report tuesday.heap --type Image") == """
      Alive:   1,067,080 bytes in 4,657 objects
      Garbage: 117,760 bytes in 5 objects

      No live objects of type Image

      """

    expect output_of("report tuesday.heap --type session --since monday.heap -n 1") == """
      Alive:   1,067,080 bytes in 4,657 objects
      Garbage: 117,760 bytes in 5 objects

      No live objects of type session

      Growth by type
        bytes  objects  bytes now  objects now  type
       +6,272     +196      9,312          291  CartItem
      +14,432     +244  1,057,768        4,366  (15 other types)
      +20,704     +440  1,067,080        4,657  (all types)

      """
  })
}

test "the two tabs together retain the font, which neither does alone" with scenarios {
  with_tool(() => {
    save("now", browser().snapshot())
    expect output_of("report now --type Tab").contains("""
      Biggest holders of type Tab
          retained  share  objects  own  holder      dominator
      1.     5,100  70.3%        2  100  Tab #3      Array #1
      2.       100   1.3%        1  100  Tab #2      Array #1
             7,200  99.3%        4  200  (2 in all)

      Shortest
      """)
  })
}

test "a type's last row counts the links that are folded away, each once" with scenarios {
  with_tool(() => {
    save("lists", sketch.of([8; 4], [(0, 1), (1, 2), (2, 3), (0, 4)]).snapshot())
    expect output_of("report lists --fold --type Node").contains("""
          retained   share  objects  own  holder      dominator
      1.        24   75.0%        3    8  Node #1     -
      2.         8   25.0%        1    8  Node #4     -
                32  100.0%        4   32  (4 in all)

      """)
  })
}

test "--type on a heap with nothing alive, and on one with no bytes" with scenarios {
  with_tool(() => {
    save("dead", sketch.of([8], [], weak: [(0, 1)]).snapshot())
    name = each("Node", "(roots)")
    expect output_of("report dead --type {name}")
      .ends_with("1 object\n\nNo live objects of type {name}\n")

    save("weightless", sketch.of([0], [(0, 1)]).snapshot())
    expect output_of("report weightless --type Node")
      .contains("\n           0      -        1    0  (1 in all)\n")
  })
}

test "the report's help has --type" with scenarios {
  with_tool(() => { expect output_of("report --help").contains("--type NAME") })
}
