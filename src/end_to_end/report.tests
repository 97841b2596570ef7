// The list of holders and their chains, as `report` prints them.
import server/scenarios { CommandResult, run_command }
import ../main { output_of, save, with_tool }
import ../runtime { Heap }
import ../sketch
import ../snapshot { Snapshot, root_set }
import ./examples { browser, list_and_tree }

test "a report, worked by hand" with scenarios {
  with_tool(() => {
    save("now", browser().snapshot())
    expect run_command("report now --top 4") == CommandResult {
      stdout: """
        Alive:   7,248 bytes in 6 objects
        Garbage: 9,000 bytes in 1 object

        Biggest holders
            retained  share  objects    own  holder    dominator
        1.     7,232  99.7%        5     32  Array #1  -
        2.     5,100  70.3%        2    100  Tab #3    Array #1
        3.     5,000  68.9%        1  5,000  Image #5  Tab #3
        4.     2,000  27.5%        1  2,000  Font #4   Array #1

        Shortest chains from a root
        1. Array #1
          root tabs  -> Array #1

        2. Tab #3
          root tabs  -> Array #1
          [1]        -> Tab #3

        3. Image #5
          root tabs  -> Array #1
          [1]        -> Tab #3
          .logo      -> Image #5

        4. Font #4
          root tabs  -> Array #1
          [0]        -> Tab #2
          .font      -> Font #4

        """,
    }
  })
}

test "a heap with nothing alive, and one with no bytes" with scenarios {
  with_tool(() => {
    save("dead", sketch.of([8], [], weak: [(0, 1)]).snapshot())
    expect run_command("report dead")
      == CommandResult { stdout: "Alive:   0 bytes in 0 objects\nGarbage: 8 bytes in 1 object\n" }

    save("weightless", sketch.of([0], [(0, 1)]).snapshot())
    expect run_command("report weightless").stdout.contains("1.         0      -        1    0")
  })
}

test "a long chain says how much is left out, unless it's wanted whole" with scenarios {
  with_tool(() => {
    sizes = List.filled(19, u32(8)) + [500]
    save("list", sketch.of(sizes, List.filled_by(20, i => (i, i + 1))).snapshot())
    expect run_command("report list -n 20").stdout
      .contains("-> Node #6\n  ...      (8 more steps)\n  .f14     -> Node #15\n")

    whole = run_command("report list -n 20 --whole-chains").stdout
    expect not whole.contains("...") and whole.count("->") == 20 * 21 / 2
  })
}

// Two lists of 13 links lead to both Near and Far. The second list's root comes first.
fn two_ways() -> Snapshot {
  var heap = Heap.new()
  for _ in 0..26 { _ = heap.allocate("Link", 4) }
  (near, far) = (heap.allocate("Near", 100), heap.allocate("Far", 120))
  _ = heap.allocate("Junk", 12)
  for (root, first) in [("b", u32(14)), ("a", 1)] {
    heap.add_field(root_set, root, first)
    for link in first..first + 12 { heap.add_field(link, "next", link + 1) }
    heap.add_field(first + 11, "near", near)
    heap.add_field(first + 12, "far", far)
  }

  heap.snapshot()
}

test "a chain of 14 steps is shortened, one of 13 isn't, and both take the first root"
    with scenarios {
  with_tool(() => {
    save("ladder", two_ways())
    expect output_of("report ladder -n 2") == """
      Alive:   324 bytes in 28 objects
      Garbage: 12 bytes in 1 object

      Biggest holders
          retained  share  objects  own  holder    dominator
      1.       120  37.0%        1  120  Far #28   -
      2.       100  30.8%        1  100  Near #27  -

      Shortest chains from a root
      1. Far #28
        root b  -> Link #14
        .next   -> Link #15
        .next   -> Link #16
        .next   -> Link #17
        .next   -> Link #18
        .next   -> Link #19
        ...     (2 more steps)
        .next   -> Link #22
        .next   -> Link #23
        .next   -> Link #24
        .next   -> Link #25
        .next   -> Link #26
        .far    -> Far #28

      2. Near #27
        root b  -> Link #14
        .next   -> Link #15
        .next   -> Link #16
        .next   -> Link #17
        .next   -> Link #18
        .next   -> Link #19
        .next   -> Link #20
        .next   -> Link #21
        .next   -> Link #22
        .next   -> Link #23
        .next   -> Link #24
        .next   -> Link #25
        .near   -> Near #27

      """

    expect output_of("report ladder -n 1 --whole-chains") == """
      Alive:   324 bytes in 28 objects
      Garbage: 12 bytes in 1 object

      Biggest holders
          retained  share  objects  own  holder   dominator
      1.       120  37.0%        1  120  Far #28  -

      Shortest chains from a root
      1. Far #28
        root b  -> Link #14
        .next   -> Link #15
        .next   -> Link #16
        .next   -> Link #17
        .next   -> Link #18
        .next   -> Link #19
        .next   -> Link #20
        .next   -> Link #21
        .next   -> Link #22
        .next   -> Link #23
        .next   -> Link #24
        .next   -> Link #25
        .next   -> Link #26
        .far    -> Far #28

      """
  })
}

test "a folded list is one holder" with scenarios {
  with_tool(() => {
    save("lists", sketch.of([8; 4], [(0, 1), (1, 2), (2, 3), (0, 4)]).snapshot())
    expect run_command("report lists --fold").stdout.contains("""
      Biggest holders, without the inner links of lists and trees
          retained  share  objects  own  holder   dominator
      1.        24  75.0%        3    8  Node #1  -
      2.         8  25.0%        1    8  Node #4  -

      Shortest
      """)
  })
}

test "--fold keeps what an inner link holds, and a tree's nodes that are in arrays" with scenarios {
  with_tool(() => {
    save("fold", list_and_tree())
    expect output_of("report fold --fold") == """
      Alive:   160 bytes in 7 objects
      Garbage: 19 bytes in 1 object

      Biggest holders, without the inner links of lists and trees
          retained  share  objects  own  holder    dominator
      1.        88  55.0%        4   16  Link #1   -
      2.        72  45.0%        3   24  Node #5   -
      3.        48  30.0%        2    8  Nodes #6  Node #5
      4.        40  25.0%        1   40  Blob #4   Link #3
      5.        40  25.0%        1   40  Node #7   Nodes #6

      Shortest chains from a root
      1. Link #1
        root list  -> Link #1

      2. Node #5
        root tree  -> Node #5

      3. Nodes #6
        root tree  -> Node #5
        .children  -> Nodes #6

      4. Blob #4
        root list  -> Link #1
        .next      -> Link #2
        .next      -> Link #3
        .value     -> Blob #4

      5. Node #7
        root tree  -> Node #5
        .children  -> Nodes #6
        .first     -> Node #7

      """
  })
}
