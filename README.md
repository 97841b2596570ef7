# Who Holds This Memory

When a program's memory keeps growing, its author needs to know what is holding on. `holders` reads
a heap snapshot from an invented runtime. It shows which objects keep the most memory alive, the
shortest chain from a root to each, and which types have grown since an earlier snapshot.

## Getting a report
These commands build it, take two snapshots of a simulated web shop that leaks, and compare them:

    stet build -o tmp/holders
    tmp/holders simulate --out tmp/monday.heap --visits 50000
    tmp/holders simulate --out tmp/tuesday.heap --visits 100000
    tmp/holders report tmp/tuesday.heap --since tmp/monday.heap --top 4

```text
Alive:   35,146,632 bytes in 699,459 objects
Garbage: 119,129,200 bytes in 341,289 objects

Biggest holders
      retained  share  objects      own  holder             dominator
1.  23,617,120  67.1%  566,622       48  EventBus #5        -
2.  23,617,072  67.1%  566,621  480,968  Listener[] #6      EventBus #5
3.  10,092,200  28.7%  120,240       32  AuditLog #7        -
4.  10,092,168  28.7%  120,239       40  LogEntry #1040747  AuditLog #7

Shortest chains from a root
1. EventBus #5
  root events  -> EventBus #5

2. Listener[] #6
  root events  -> EventBus #5
  .listeners   -> Listener[] #6

3. AuditLog #7
  root audit  -> AuditLog #7

4. LogEntry #1040747
  root audit  -> AuditLog #7
  .newest     -> LogEntry #1040747

Growth by type
      bytes   objects   bytes now  objects now  type
 +5,286,736   +60,122  11,476,544      122,635  String
 +4,351,008  +135,969   8,736,928      273,029  CartItem
 +2,404,960   +30,062   4,841,280       60,516  Session
 +1,568,744   +30,062   3,152,488       60,516  CartItem[]
 +3,387,448   +90,182   6,939,392      182,763  (12 other types)
+16,998,896  +346,397  35,146,632      699,459  (all types)
```

So the shop never unsubscribes its listeners, and never trims its audit log.

- **retained** is the bytes that would become unreachable without the object, including its **own**,
  and **objects** is how many objects that is. **share** is its part of all that's alive.
- **dominator** is the nearest other object that every chain to the holder passes through, if any.
- **Growth** counts the live objects' own bytes. The types that changed most, up or down, get rows.
  What only weak references lead to is garbage, and growth leaves garbage out.

| Option of `report` | What it does |
|-|-|
| `--since FILE` | Adds growth by type since that snapshot |
| `--type NAME` | Lists only the holders of that type |
| `-n`, `--top N` | Lists N holders and N types, in place of 10 |
| `--fold` | Leaves out an object whose dominator has the same type, so that a list appears once |
| `--whole-chains` | Prints every step. Otherwise a chain of 14 steps or more shows six at each end |

`--type Session` shows holders that are too small for the usual list. It ends with a row for all the
live objects of that type, which says what would become unreachable without all of them. That row
isn't a sum, since it counts what they share once. If there are none, a line says so.

A control character or a direction mark in a name is printed as `�`. You can copy such a name into
`--type`, which selects every type that has that name or is printed so.

| Option of `simulate` | What it does |
|-|-|
| `-o`, `--out FILE` | Says where to save the snapshot, and is required |
| `--visits N` | Serves N visitors first, in place of 100,000 |
| `--seed N` | Chooses the visitors. The same seed gives the same ones, and the default is 1 |

The exit code is 1 for a damaged snapshot, 2 for a wrong option or a file that can't be read, and 3
for output that can't be written. Running out of memory stops a command with `stopped: Memory` and
exit code 102. The top of src/heap_file.stet describes the snapshot format.

## Finding out who owns the growth
The report says that String grew most, but not who holds the new strings. `owners` sorts the live
objects into a tree of groups, by their types and by how their dominators hold them:

    tmp/holders owners tmp/tuesday.heap --since tmp/monday.heap --type String --top 8

```text
    +bytes  +members       bytes   share        own  members  group
+5,286,736         0  11,476,544  100.0%          0        0  (all alive)
+3,843,760         0   7,687,368   66.9%          0        0    root audit -> AuditLog
+3,843,760         0   7,687,368   66.9%          0        0      .newest -> LogEntry
+3,843,760   +30,060   7,687,368   66.9%  7,687,368   60,119        .message -> String
+1,442,976         0   2,856,768   24.8%          0        0    root events -> EventBus
+1,442,976         0   2,856,768   24.8%          0        0      .listeners -> Listener[]
+1,442,976         0   2,856,768   24.8%          0        0        [] -> Listener
+1,442,976         0   2,856,768   24.8%          0        0          .session -> Session
+1,442,976   +30,062   2,856,768   24.8%  2,856,768   59,516            .token -> String
         0         0     932,408    8.1%    932,408    3,000    (3 other groups)
```

Most are the audit log's messages, and the rest are the tokens of sessions that listeners hold.

**own** and **members** count a group's own objects. **bytes** adds all the groups below it, and
**share** is its part of the first row. A label of `(shared)` means that several ways lead there.
The largest groups get rows, or with `--since` those that have the largest change in or below them.

| Option of `owners` | What it does |
|-|-|
| `--since FILE` | Adds the changes since that snapshot, and puts the most growth first |
| `--type NAME` | Counts only the objects of that type, in the same groups |
| `-n`, `--top N` | Gives rows to N groups besides the top one, in place of 20 |
| `--depth N` | Gives rows to groups at most N levels below the top, in place of 12 |

## The quick way and the plain way
There are two ways to a report, and they print the same one.
- **The quick way** reads the file in pieces on all cores, and finds dominators only where the
  biggest holders could be. A report tries it first. src/quick/quick.stet has a map of its steps.
- **The plain way** loads the whole snapshot, and finds every object's dominator. It takes pipes,
  `--type`, and the heaps on which the quick way gives up, such as a long list under `--fold`.

These are the times of `report LATER --since EARLIER` on four cores, with both files in the system's
cache. The table gives LATER's size, and EARLIER is half of that.

| Heap | Objects | File | Time | Memory |
|-|-:|-:|-:|-:|
| The shop after three million visits | 31 million | 740 MB | 0.6 s | 115 MB |
| A server's hash maps, from test/server_heap.py | 20 million | 490 MB | 0.75 s | 190 MB |
| One linked list, numbered at random | 5 million | 100 MB | 3 s | 105 MB |
| The same shop with `--fold` or `--type`, the plain way | 31 million | 740 MB | 4.5 s | 2 GB |
| Three random references in each object, the plain way | 5 million | 180 MB | 7 s | 470 MB |

## Limits
- The list includes objects that are inside bigger holders, so its sizes can't be added up.
- `--fold` doesn't fold a tree whose nodes hold their children in arrays, or a list that's held at
  both ends, so their links can fill the list.
- `owners` makes one group of a list, and two of a tree with child arrays. But a cycle of three or
  more types makes a new group for each link.
- A group's `bytes` isn't a retained size, and freeing its members may free more. An object that
  changes hands shows as a loss in one group and a gain in another.
- On the shop, the plain way takes about 8 times as long as the quick way, and 17 times the memory.
- If the quick way gives up, as it may on long queues and caches, a file needs as much memory as a
  pipe. It takes up to about twice as long, or half a second longer if that's more. That can be
  nearly three times on one core, or two and a half if many chains' searches cross one huge array.
- `owners` loads each snapshot whole, so that shop takes 5 s and 1.4 GB with `--since`. Eight
  million groups take 7 s and 1 GB, or 27 s if all are printed.
- A very long name is printed whole, and widens every row of a report. One name of 20 KB among
  10,000 holders makes 200 MB.
- `--since` is read first, so a program that fills two named pipes has to start with that one. In
  the other order it waits forever.
- `simulate --out` writes to /dev/stdout, but refuses a named pipe and `>(gzip)`.
- Ctrl-C while `simulate` is saving keeps the old snapshot, but leaves a hidden file beside it until
  the next save to that name.
- The shop takes about 500 bytes of memory for each visit, so the most visits allowed, 100 million,
  would need some 50 GB.

## What is proved, and what is only tested
**An ordinary report's sizes are only tested,** because it takes the quick way. So does a file
that's given to its `--since`, even with `--type`. To get the plain way, give each snapshot as a
pipe, as in `holders report <(cat tuesday.heap) --since <(cat monday.heap)`.

**These are proved of the plain way.** src/retention.stet defines their words, in terms of strong
references alone.
- The live total and each holder's retained bytes and objects are exact, and its dominator is the
  nearest one. The totals for the last row under `--type` are exact too.
- The list has the biggest holders that `--fold` and `--type` allow, in order, with ties by number.
- A chain follows strong references from a root, and no shorter one exists. Of equally short chains,
  it's the one whose references come first. A shortened chain is its two ends and the right count.
- Each type's total is that of its live objects, and the totals add up to the live heap.

**These are proved as well.**
- No file can crash the decoder or the quick way's reader. A file that the decoder accepts, or a
  piece that the reader does, has the file's own numbers and keeps the format's rules. The decoder
  also accepts only a matching checksum.
- Growth counts each type once, and its rows add up to the last one. Only types that changed get
  rows, up to `--top` of them, and no type without a row changed by more bytes than one with a row.
- In `owners`, `own` and `members` add up to the live totals, or to those of `--type`, whatever
  `--top` and `--depth` are. The top row has that total and its growth.

**These are checked on every run of the quick way,** and the plain way takes over if one fails. It's
proved that no report skips them.
- Each step of a chain is a strong reference in the file. The names that it shows are only tested.
- The later snapshot's types add up to its live total. The earlier one's have no such check.

**All the rest is only tested.**
- The quick way's sizes, dominators, ranking, totals and choice of chains are compared with the
  plain way's on generated heaps. It's also only tested that it reads every piece of a file, and
  declines one that has a wrong checksum or changes during the run.
- The groups of `owners`, which of them get rows, and each row's numbers are compared with a model.
  So is the choice between equal changes in growth.
- Tests cover the total of garbage, the order and the numbers of growth's rows, all printed text and
  names, the exit codes, and main.stet, which hands each part's answer to the next.
- The scripts in test/ run heaps of millions of objects in awkward shapes, from files and pipes, and
  on one core. slow/drawn_queues.py times many more queues and caches.

The proofs suppose that a file doesn't change during the run. None limits time or memory, and only
the two readers are proved not to crash. To run the proofs and the tests, use `stet prove` and
`stet test --scripts`.
