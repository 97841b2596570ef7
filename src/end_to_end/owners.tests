// The table that `owners` prints.
import server/scenarios { CommandResult, run_command }
import ../main { output_of, save, with_tool }
import ../runtime { Heap }
import ../sketch
import ../snapshot { root_set }
import ./examples { page }

test "the owners of a tree and a queue" with scenarios {
  with_tool(() => {
    save("page", page().snapshot())
    expect output_of("owners page") == """
      bytes   share  own  members  group
        540  100.0%    0        0  (all alive)
        436   80.7%  160        4    root page -> Node
        156   28.8%   56        2      .children -> Node[]
        100   18.5%  100        1        (shared) -> Style
        120   22.2%  120        2      .text -> String
        104   19.2%   32        1    root queue -> Queue
         24    4.4%   24        1      (shared) -> Link
         24    4.4%   24        1      .head -> Link
         24    4.4%   24        1      .tail -> Link

      """
  })
}

test "the owners of the shop, and whose part grew" with scenarios {
  with_tool(() => {
    expect run_command("simulate --out monday.heap --visits 5000") == CommandResult {}
    expect run_command("simulate --out tuesday.heap --visits 10000") == CommandResult {}

    expect output_of("owners tuesday.heap --top 13") == """
          bytes   share      own  members  group
      4,574,752  100.0%        0        0  (all alive)
      2,164,056   47.3%       48        1    root events -> EventBus
      2,164,008   47.3%   48,168        1      .listeners -> Listener[]
      2,115,840   46.2%  192,608    6,019        [] -> Listener
      1,923,232   42.0%  433,760    5,422          .session -> Session
      1,229,216   26.8%  173,504    5,422            .cart -> Cart
      1,055,712   23.0%  280,544    5,422              .items -> CartItem[]
        775,168   16.9%  775,168   24,224                [] -> CartItem
        260,256    5.6%  260,256    5,422            .token -> String
      1,012,408   22.1%  128,000    2,000    (shared) -> Product
        884,408   19.3%  884,408    2,000      .description -> String
      1,011,584   22.1%       32        1    root audit -> AuditLog
      1,011,552   22.1%  240,800    6,020      .newest -> LogEntry
        770,752   16.8%  770,752    6,019        .message -> String
        386,704    8.4%  386,704    8,566    (2 other groups)

      """

    expect output_of("owners tuesday.heap --since monday.heap") == """
          +bytes  +members      bytes   share        own  members  group
      +1,682,800         0  4,574,752  100.0%          0        0  (all alive)
      +1,187,504         0  2,164,056   47.3%         48        1    root events -> EventBus
      +1,187,504         0  2,164,008   47.3%     48,168        1      .listeners -> Listener[]
      +1,163,704    +2,975  2,115,840   46.2%    192,608    6,019        [] -> Listener
      +1,068,504    +3,009  1,923,232   42.0%    433,760    5,422          .session -> Session
        +683,352    +3,009  1,229,216   26.8%    173,504    5,422            .cart -> Cart
        +587,064    +3,009  1,055,712   23.0%    280,544    5,422              .items -> CartItem[]
        +431,136   +13,473    775,168   16.9%    775,168   24,224                [] -> CartItem
        +144,432    +3,009    260,256    5.6%    260,256    5,422            .token -> String
        +496,800         0  1,011,584   22.1%         32        1    root audit -> AuditLog
        +496,800    +2,975  1,011,552   22.1%    240,800    6,020      .newest -> LogEntry
        +377,800    +2,975    770,752   16.8%    770,752    6,019        .message -> String
         +11,056         0    172,032    3.7%         96        1    root server -> Server
         +10,064         0    151,784    3.3%      8,016        1      .sessions -> Session[]
         +10,064       +34    143,768    3.1%     32,240      403        [] -> Session
          +5,712       +34     92,184    2.0%     12,896      403          .cart -> Cart
          +4,624       +34     79,288    1.7%     21,016      403            .items -> CartItem[]
          +3,264      +102     58,272    1.2%     58,272    1,821              (1 other group)
          +1,632       +34     19,344    0.4%     19,344      403          (1 other group)
            +992        -4     20,152    0.4%     20,152        3      (3 other groups)
         -13,624       -34    214,672    4.6%     47,760      597    (shared) -> Session
          -9,272       -34    138,256    3.0%     19,104      597      .cart -> Cart
          -8,184       -34    119,152    2.6%     31,472      597        .items -> CartItem[]
          -6,112      -191     87,680    1.9%     87,680    2,740          [] -> CartItem
          -1,632       -34     28,656    0.6%     28,656      597      (1 other group)
          +1,064        +4  1,012,408   22.1%  1,012,408    4,000    (1 other group)

      """

    expect output_of("owners tuesday.heap --since monday.heap --type String -n 9") == """
        +bytes  +members      bytes   share      own  members  group
      +522,232         0  1,963,416  100.0%        0        0  (all alive)
      +377,800         0    770,752   39.2%        0        0    root audit -> AuditLog
      +377,800         0    770,752   39.2%        0        0      .newest -> LogEntry
      +377,800    +2,975    770,752   39.2%  770,752    6,019        .message -> String
      +144,432         0    260,256   13.2%        0        0    root events -> EventBus
      +144,432         0    260,256   13.2%        0        0      .listeners -> Listener[]
      +144,432         0    260,256   13.2%        0        0        [] -> Listener
      +144,432         0    260,256   13.2%        0        0          .session -> Session
      +144,432    +3,009    260,256   13.2%  260,256    5,422            .token -> String
          +696         0     19,344    0.9%        0        0    root server -> Server
          +696       +32     19,344    0.9%   19,344      403      (2 other groups)
          -696       -32    913,064   46.5%  913,064    2,597    (2 other groups)

      """

    expect output_of("owners monday.heap --since tuesday.heap --top 6 --depth 2") == """
          +bytes  +members      bytes   share        own  members  group
      -1,682,800         0  2,891,952  100.0%          0        0  (all alive)
         +13,624       +34    228,296    7.8%     50,480      631    (shared) -> Session
         +10,904      +293    177,816    6.1%    177,816    4,824      (2 other groups)
         -11,056         0    160,976    5.5%         96        1    root server -> Server
         -11,056      -234    160,880    5.5%    160,880    3,203      (4 other groups)
        -496,800         0    514,784   17.8%         32        1    root audit -> AuditLog
        -496,800    -2,975    514,752   17.7%    121,800    3,045      .newest -> LogEntry
        -377,800    -2,975    392,952   13.5%    392,952    3,044        (1 other group)
      -1,187,504         0    976,552   33.7%         48        1    root events -> EventBus
      -1,187,504         0    976,504   33.7%     24,368        1      .listeners -> Listener[]
      -1,163,704   -28,484    952,136   32.9%    952,136   23,447        (1 other group)
          -1,064        -4  1,011,344   34.9%  1,011,344    3,996    (1 other group)

      """
  })
}

test "with nothing to count, the top row stands alone" with scenarios {
  with_tool(() => {
    save("page", page().snapshot())
    save("dead", sketch.of([8], [], weak: [(0, 1)]).snapshot())
    for arguments in ["dead", "page --type Missing", "page --type (roots)"] {
      expect output_of("owners {arguments}")
        == "bytes  share  own  members  group\n    0      -    0        0  (all alive)\n"
    }
  })
}

test "a group that's gone or has no bytes is still counted" with scenarios {
  with_tool(() => {
    save("page", page().snapshot())
    save("weightless", sketch.of([0], [(0, 1)]).snapshot())
    expect output_of("owners weightless --since page --type Node") == """
      +bytes  +members  bytes  share  own  members  group
        -160         0      0      -    0        0  (all alive)
        -160        -4      0      -    0        0    root page -> Node
           0        +1      0      -    0        1    (1 other group)

      """
  })
}

test "growth can't hide behind a sibling that shrank, even below --depth" with scenarios {
  with_tool(() => {
    for (name, left, right) in [("then", u32(8), u32(908)), ("now", 908, 8)] {
      var heap = Heap.new()
      pair = heap.allocate("Pair", 16)
      heap.add_field(root_set, "pair", pair)
      heap.add_field(pair, "left", heap.allocate("Blob", left))
      heap.add_field(pair, "right", heap.allocate("Blob", right))
      heap.add_field(root_set, "log", heap.allocate("Blob", left / 2))
      save(name, heap.snapshot())
    }

    expect output_of("owners now --since then --top 1 --depth 1") == """
      +bytes  +members  bytes   share  own  members  group
        +450         0  1,386  100.0%    0        0  (all alive)
           0         0    932   67.2%   16        1    root pair -> Pair
           0         0    916   66.0%  916        2      (2 other groups)
        +450         0    454   32.7%  454        1    (1 other group)

      """
  })
}
