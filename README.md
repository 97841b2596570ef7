# Who Holds This Memory

`holders` reads a heap snapshot from an invented runtime, and shows what's keeping its memory alive:
the biggest holders, the shortest chain from a root to each, and growth by type since an earlier
snapshot. It also shows who owns the memory, and whose part grew. It comes with a simulated web shop
that leaks, to take snapshots of.

    stet build -o tmp/holders
    tmp/holders simulate --out tmp/monday.heap --visits 50000
    tmp/holders simulate --out tmp/tuesday.heap --visits 100000
    tmp/holders report tmp/tuesday.heap --since tmp/monday.heap --top 4

```text
Alive:   35,146,632 bytes in 699,459 objects
Garbage: 119,129,200 bytes in 341,289 objects

Biggest holders
      retained  share  objects      own  holder             dominator
1.  23,617,120  67.1%  566,622       48  EventBus #5        -
2.  23,617,072  67.1%  566,621  480,968  Listener[] #6      EventBus #5
3.  10,092,200  28.7%  120,240       32  AuditLog #7        -
4.  10,092,168  28.7%  120,239       40  LogEntry #1040747  AuditLog #7

Shortest chains from a root
1. EventBus #5
  root events  -> EventBus #5

2. Listener[] #6
  root events  -> EventBus #5
  .listeners   -> Listener[] #6

3. AuditLog #7
  root audit  -> AuditLog #7

4. LogEntry #1040747
  root audit  -> AuditLog #7
  .newest     -> LogEntry #1040747

Growth by type
      bytes   objects   bytes now  objects now  type
 +5,286,736   +60,122  11,476,544      122,635  String
 +4,351,008  +135,969   8,736,928      273,029  CartItem
 +2,404,960   +30,062   4,841,280       60,516  Session
 +1,568,744   +30,062   3,152,488       60,516  CartItem[]
 +3,387,448   +90,182   6,939,392      182,763  (12 other types)
+16,998,896  +346,397  35,146,632      699,459  (all types)
```

So the shop never unsubscribes its listeners, and never trims its audit log. Its thumbnails take more
memory than either, but only weak references lead to them, so they count as garbage.

- **retained** is the bytes that would become unreachable without the object, including its **own**,
  and **objects** is how many objects that is. **share** is its part of all that's alive.
- **dominator** is the nearest other object that every chain to the holder passes through, or `-` if
  there's none. Its retained size includes the holder's, so the rows can overlap.
- **Growth** counts the live objects' own bytes. The types that changed by the most bytes, up or
  down, get rows, with the most growth first. The rest share one row.

| Option of `report` | What it does |
|-|-|
| `--since FILE` | Adds growth by type since that snapshot |
| `--type NAME` | Lists only the holders of that type, and ends with a row for all of them |
| `-n`, `--top N` | Lists N holders and N types, in place of 10 |
| `--fold` | Leaves out an object whose dominator has the same type. So a list or a tree is listed once, if it has one way in and its links hold each other directly |
| `--whole-chains` | Prints every step. Otherwise a chain of 14 steps or more shows six at each end |

The exit code is 1 for a damaged snapshot, 2 for a wrong option or a file that can't be read, and 3
for output that can't be written. The top of src/heap_file.stet describes the snapshot format.

## Finding a leak with `owners`
The report says that String grew most, but not who holds the new strings. `owners` sorts the live
objects into a tree of groups, by who holds them and how:

    tmp/holders owners tmp/tuesday.heap --since tmp/monday.heap --type String --top 8

```text
    +bytes  +members       bytes   share        own  members  group
+5,286,736         0  11,476,544  100.0%          0        0  (all alive)
+3,843,760         0   7,687,368   66.9%          0        0    root audit -> AuditLog
+3,843,760         0   7,687,368   66.9%          0        0      .newest -> LogEntry
+3,843,760   +30,060   7,687,368   66.9%  7,687,368   60,119        .message -> String
+1,442,976         0   2,856,768   24.8%          0        0    root events -> EventBus
+1,442,976         0   2,856,768   24.8%          0        0      .listeners -> Listener[]
+1,442,976         0   2,856,768   24.8%          0        0        [] -> Listener
+1,442,976         0   2,856,768   24.8%          0        0          .session -> Session
+1,442,976   +30,062   2,856,768   24.8%  2,856,768   59,516            .token -> String
         0         0     932,408    8.1%    932,408    3,000    (3 other groups)
```

Most are the audit log's messages, and the rest are the tokens of sessions that listeners hold.
Without `--type`, it shows all that those two are made of:

    tmp/holders owners tmp/tuesday.heap --since tmp/monday.heap --top 11

```text
     +bytes  +members       bytes   share        own  members  group
+16,998,896         0  35,146,632  100.0%          0        0  (all alive)
+11,927,072         0  23,617,120   67.1%         48        1    root events -> EventBus
+11,927,072         0  23,617,072   67.1%    480,968        1      .listeners -> Listener[]
+11,686,592   +30,060  23,136,104   65.8%  1,923,808   60,119        [] -> Listener
+10,724,672   +30,062  21,212,296   60.3%  4,761,280   59,516          .session -> Session
 +6,876,736   +30,062  13,594,248   38.6%  1,904,512   59,516            .cart -> Cart
 +5,914,752   +30,062  11,689,736   33.2%  3,099,752   59,516              .items -> CartItem[]
 +4,347,008  +135,844   8,589,984   24.4%  8,589,984  268,437                [] -> CartItem
 +1,442,976   +30,062   2,856,768    8.1%  2,856,768   59,516            .token -> String
 +5,046,160         0  10,092,200   28.7%         32        1    root audit -> AuditLog
 +5,046,160   +30,060  10,092,168   28.7%  2,404,800   60,120      .newest -> LogEntry
 +3,843,760   +30,060   7,687,368   21.8%  7,687,368   60,119        .message -> String
    +25,664      +125   1,437,312    4.0%  1,437,312   12,597    (3 other groups)
```

There are 30,060 more listeners, and each keeps a session and its cart alive. That's the bigger
leak.

- An object starts from its dominator's group. It joins that one if it has the object's type, or
  else the one directly above if that does, or else the one below that's named `LABEL -> Type`. So a
  list is one group, and a tree with child arrays is two. **Cycles of three or more types don't
  fold:** each link is a new group, a level further down.
- LABEL is the dominator's first strong reference to the object, or the first strong root if it has
  no dominator. It's `(shared)` if there's no such reference, because several ways lead to it.
- **own** and **members** are the bytes and the number of a group's members. Every live object is
  counted in one row, so these two columns add up to the report's live totals, or to that type's.
- **bytes** is `own` plus everything below, and **share** is its part of the first row's.
  **`bytes` isn't a retained size.** Freeing a group's members may free more: a tree's arrays keep
  nodes alive that are counted in the group above, and what members share is counted further up.
- **+bytes** and **+members** are the changes in `bytes` and `members`. Groups are matched by their
  whole path, so an object that changes hands shows as a loss in one and a gain in another.
- The heaviest groups get rows. A group's weight is its `bytes`, or with `--since` the largest
  change in `bytes`, up or down, in it or any group below it. The rest share an `(N other groups)`
  row under their parent, whose `own` and `members` count everything in and below them.

| Option of `owners` | What it does |
|-|-|
| `--since FILE` | Adds the changes since that snapshot, and puts the most growth first |
| `--type NAME` | Counts only the objects of that type, in the same groups |
| `-n`, `--top N` | Gives rows to N groups besides the top one, in place of 20 |
| `--depth N` | Gives rows to groups at most N levels below the top, in place of 12 |

Its exit codes are the same as `report`'s.

## Looking at one type
Sessions are piling up, but each is far too small to get into the report's list. `--type` lists only
them, so that you can see a chain to one:

    tmp/holders report tmp/tuesday.heap --type Session --top 2

```text
Alive:   35,146,632 bytes in 699,459 objects
Garbage: 119,129,200 bytes in 341,289 objects

Biggest holders of type Session
      retained  share  objects        own  holder           dominator
1.         496   0.0%       12         80  Session #4010    Listener #4022
2.         496   0.0%       12         80  Session #4039    Listener #4051
    21,571,976  61.3%  515,093  4,841,280  (60,516 in all)

Shortest chains from a root
1. Session #4010
  root events  -> EventBus #5
  .listeners   -> Listener[] #6
  [0]          -> Listener #4022
  .session     -> Session #4010

2. Session #4039
  root events  -> EventBus #5
  .listeners   -> Listener[] #6
  [2]          -> Listener #4051
  .session     -> Session #4039
```

- A listed holder has the same numbers, dominator and chain as it has without `--type`. Shares are
  still of all that's alive, and `--since` still shows every type.
- The last row is for all the live objects of the type, listed or not. **retained** and **objects**
  are what would become unreachable without all of them, and **own** is their own bytes.
- **That row isn't a sum of rows.** What's inside several of them is counted once. What several of
  them share, and nothing else holds, is counted too, though none of them retains it alone.
- If no live object has the type, `No live objects of type NAME` takes the place of the list and the
  chains, and the exit code is 0.

A control character or a direction mark in a name is printed as `�` (U+FFFD). In both `report` and
`owners`, `--type NAME` selects every type whose name is exactly NAME, or is printed as exactly
NAME, so you can copy a name from the list. If several types are printed alike, it selects all of
their objects, and the report's last row is for them all together. Everything else, including
growth, groups and `--fold`, goes by the snapshot's own text, so two rows can show the same name.

## Limits
- The biggest holders are exactly the largest retained sizes, so the list includes objects that are
  inside bigger holders, and its sizes can't be added up.
- Growth leaves out garbage that hasn't been collected yet, since nothing is holding that memory.
- An ordinary `report` takes the quick way, whose sizes aren't proved (see below). On the shop, the
  plain way takes about 8 times as long and 17 times the memory.
- On some heaps, such as long queues and caches, the quick way gives up and the plain way starts
  afresh. A file then takes up to about twice as long as a pipe, or half a second longer if that's
  more, and needs as much memory. That's on four cores, and on one it can be nearly three times.
  It can also be two and a half times if the searches for many holders' chains all go through one
  huge array.
- `--fold` doesn't fold a tree whose nodes hold their children in arrays, or a list that's held at
  both ends, so their links can fill the list.
- A very long name is printed whole, and in `report` its column is that wide in every row. One name
  of 20 KB among 10,000 holders makes a report of 200 MB.
- Both commands read `--since` first, once they've seen that SNAPSHOT exists. So a program that
  fills two named pipes has to start with that one. In the other order it waits forever.
- `simulate --out` writes to /dev/stdout, but refuses a named pipe and `>(gzip)`.
- The shop is built in memory, at about 500 bytes a visit, so the most that `--visits` allows, 100
  million, would need some 50 GB.

## Speed
These are the times of `report LATER --since EARLIER` on a virtual machine with four cores, when the
files are in the system's cache. The table gives LATER's size, and EARLIER is half of that.

| Heap | Objects | File | Time | Memory |
|-|-:|-:|-:|-:|
| The shop after three million visits | 31 million | 740 MB | 0.6 s | 115 MB |
| A server's hash maps, from test/server_heap.py | 20 million | 490 MB | 0.75 s | 190 MB |
| One linked list, numbered at random | 5 million | 100 MB | 3 s | 105 MB |
| The same shop with `--fold`, which takes the plain way | 31 million | 740 MB | 4.5 s | 2 GB |
| Three random references in each object, which does too | 5 million | 180 MB | 7 s | 470 MB |

`report --type` always takes the plain way, so on that shop it costs about as much as `--fold`. With
either option, a file that's given to `--since` still goes the quick way.

`owners` needs every object's dominator, so it always loads each snapshot whole, one at a time. With
`--since`, that shop takes 5 s and 1.4 GB. A heap of 8 million objects that each have a group of
their own takes 7 s and 1 GB, or 27 s if every group is printed.

There are two ways to a report, and they print the same one.
- **The quick way** (src/quick/quick.stet) reads the file in pieces on all cores, and keeps only a smaller
  graph, in which neighbors that have one way in are merged. It finds dominators just for the part
  that looks heaviest, and then makes sure that nothing in the rest could get into the list.
- **The plain way** loads the whole snapshot, and finds every object's dominator. It takes what the
  quick way declines: `--type`, a pipe, a heap with tens of thousands of candidates for the list, as
  a long linked list has under `--fold`, or one on which it has already worked about as long as the
  plain way would (src/quick/budget.stet). A file is first checked in pieces, so a damaged one is refused
  without being loaded.

## How sure it is
src/retention.stet says what *alive*, *retained* and *shortest* mean, in terms of strong references
alone. An ordinary `report` takes the quick way, whose sizes are only tested. So does a file that's
given to its `--since`, even with `--type`. To get the plain way, give each snapshot as a pipe, as
in `holders report <(cat tuesday.heap) --since <(cat monday.heap)`. Under `--type`, "that type"
below means all the types that it selects.

**Proved of the plain way**
- An object's retained bytes and objects are exactly those that would become unreachable without
  it, its dominator is the nearest one, and the live total is exactly what's reachable.
- The list has the biggest holders in order, with ties by number, and none is missing. With `--fold`
  that's among the objects whose dominator doesn't have a type of the same name, and with `--type`
  it's among those of that type.
- The totals for the last row under `--type` are exactly the bytes and objects that would become
  unreachable without all of the type's objects, and the number and own bytes of its live ones.
- A chain follows strong references from a root, and no shorter one exists. Of equally short chains,
  it's the one whose references come first in the snapshot. A shortened chain is the two ends of
  that one, and gives the right number of steps between them.
- Each type's total is that of its live objects, and the totals add up to the live heap. So a weak
  reference adds nothing to a size, a chain or growth.
- No file can crash the decoder. If it accepts one, the checksum matches, the numbers and names
  are the file's own, every reference points to an object, and every type and field has a name.

**Proved of the quick way**
- No file can crash its reader, src/stored.stet. A piece that it accepts has the file's own numbers,
  and they keep the format's rules. It's only tested that every piece gets read, and that a file
  with a wrong checksum is refused.

**Proved of both**
- Growth counts each type that's in either snapshot just once. The table's rows add up to its last
  row, which is the sum of all the types' totals.
- No type without a row changed by more bytes than one with a row. Only types that changed get rows,
  and one goes without only if `--top` others have them. Which of equally large changes gets a row,
  the rows' order, and that each row has its own type's numbers, are only tested.

**Proved of `owners`**
- Whatever `--top` and `--depth` are, the `own` and `members` columns add up to exactly the live
  bytes and objects, or under `--type` to that type's. The top row's `bytes` is that total, and its
  `+bytes` is that total's growth.
- Only those totals are proved. Which group and which row an object is counted in is only tested.

**Checked on every run of the quick way**
- Each step of a chain is a strong reference in your file, or else the plain way takes over. It's
  proved that no step skips this check, and that the steps join up from a root, apart from a middle
  that's left out. The types, field names and indexes that a chain shows are only tested.
- The later snapshot's types add up to its live total, or else the plain way takes over. It's proved
  that no report skips this. The earlier snapshot's types have no such check.

The proofs don't cover the code that prints the rows and the chains, or main.stet, which hands each
part's answer to the next. They suppose that a file doesn't change during the run. Only the decoder
and the quick way's reader are proved not to crash, and even they can run out of memory. No proof
limits time or memory.

**Only tested**
- The quick way's sizes, dominators, ranking, live total and totals by type, and that weak
  references add nothing to those. Also that it shows the first of the shortest chains. It's
  compared with the plain way on generated heaps, and on both sides of each limit at which it
  declines. The plain way is also compared with a model that takes each object out and sees what's
  lost, and a second model checks the built command's reports.
- A snapshot reads back as it was written, and one that's cut short or has a flipped bit is refused.
  The quick way's reader accepts just the files that the decoder does, and the quick way declines
  one that changes during the run. The check in pieces gives the decoder's reasons, in little memory.
- The report's text, its total of garbage, and that one core gives the same. Under `--type`, that
  includes the last row's cells, that holders are printed as they are without it, and that
  `No live objects` is printed just when there are none.
- How a name is printed, that it's the same everywhere, and so that `--type` finds a name that's
  copied from the list.
- Heaps of millions of objects finish either way, including long lists and shapes that would be
  quadratic for a simpler algorithm, whether they're numbered in order or at random. Long names that
  aren't printed don't hold up a report. Queues and caches are timed from a file against a pipe, and
  slow/drawn_queues.py does that for many more.
- A snapshot that doesn't exist is refused before `--since` is read.
- The groups and labels of `owners`, their order, which get rows, each row's numbers and its text.
  The groups and rows are compared with a model on generated heaps, and adding weak references and
  garbage changes none of them. Millions of groups finish, whether deep or wide, and pipes and one
  core give the same table.
