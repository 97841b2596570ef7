# Reviews

## 2027-01-07, at 0aad188
One small bug, in how a name is printed. I found no wrong size, dominator, chain, group or growth,
no crash, and nothing slow.

### Bug: a name with a direction mark is printed in two ways, and one looks like another name
- **Input:** a snapshot with one root, `r`, that holds one object of 80 bytes. Its type's name is
  `Ab`, U+200E, `c`. Run `holders report` on it. U+200F and U+061C do the same.
- **Right answer:** `Ab�c #1` everywhere. NOTES.md says that a control character in a name is
  printed as U+FFFD, and the direction override U+202E is. Even if a mark isn't meant to count as
  one, an object should have the same name all through a report.
- **What it did:** it printed `Ab�c #1` in the chain's heading, but `Abc #1` in the list of holders
  and in the chain's step. Growth and `owners` drop the mark too. `--type Abc`, copied from the
  list, then says `No live objects of type Abc`. If there's also a real `Abc`, growth has two rows
  called `Abc`, with no sign that either name was changed. The numbers are right.

### For the owner to decide
README.md or NOTES.md gives the rule behind each of these, so none is a bug.
- **`--type` needs far more memory than a plain report,** even for a mistyped name. On a 4.7 GB shop,
  a report took 1.4 s and 0.6 GB, and `--type Session` took 16 s and 12 GB. So a machine that can
  report on a heap may not be able to look at one of its types.
- **A big fall can be hidden in the growth table.** With `--top 2`, two types that grew by 8 bytes
  got the rows, and one that shrank by 1 GB went into `(2 other types)`. `owners` ranks by the size
  of the change, up or down.
- **A list whose links cycle through three types can crowd out other owners.** With `owners --top 5`
  its first five links took every row, and an owner of 21.7% of the heap became `(1 other group)`.
- **A name with a control character can't be copied into `--type`.** The printed `A�` gives
  `No live objects of type A�`, and exit code 0.
- **A damaged pipe is held whole.** The right first eight bytes and then 3 GB of zeros took 3 GB
  before they were refused.

These limits were settled earlier, and are as README.md says. A tree with child arrays fills a
`--fold` list, and hid a holder of 9% of the heap. So does a list that's held at both ends. One name
of 20 KB makes a report of 200 MB. `simulate --out` refuses a named pipe and `>(gzip)`. An ordinary
report's sizes aren't proved, though I found none wrong.

### What I tried
- A new model of `report` and `owners`, which takes objects out to see what's lost, against every
  printed cell on about 30,000 small heaps, with random options. They had ties, sizes of 0 and of
  4 GiB less a byte, weak roots, and names that were repeated, empty or like the command's own
  labels. It follows NOTES.md on the open question about `--type`'s last row.
- The quick way against the plain way on about 2,800 heaps of up to 2.2 million objects, at the
  edges of blocks and batches, with and without `--fold`, and with `--top` from 1 to 5,000.
- 13 shapes of 3 million objects, such as grids, skip lists, ladders and rings, with one type and
  with millions. No run took over 5 s. The shop after 19 million visits, which is over 4 GiB, gave
  the same report from a file, from a pipe and on one core.
- 4,100 files that were cut short or had one number changed, most with the checksum mended. Just
  the damaged ones were refused, with the same reason from a file, a pipe, `--since` and `owners`.
- 3,900 reports while the file was replaced, cut short or overwritten. Each was the old file's
  report, the new one's or a refusal.
- README.md's examples, an empty heap, extreme options, saving through a link, `simulate` piped into
  `report`, and full or closed output.

I didn't try running out of memory, or `--visits` at its limit, which needs more than I had.

## 2027-01-07, a second review, at 7eb45cf
I looked where the review above didn't, and found no new bug. Its bug with direction marks is still
there.

### For the owner to decide
None of these gives a wrong answer or loses data.
- **An ordinary report can be much slower than the same snapshot through a pipe.** README.md names
  the first case, but not the others.
  - A doubly linked list that's held at both ends and numbered at random took 42 s against 14 s with
    30 million links, and 86 s against 27 s with 60 million. It took as much memory, too.
  - A list of 30,000 entries, whose items form a doubly linked list of their own, takes 0.02 s. Add
    an unrelated array of 20 million references to one object, and it takes 4.8 s against 0.3 s.
  - One generated heap of 1.6 million objects took 2.4 s against 0.15 s, with `--top 300 --fold`.
- **Running out of memory has an exit code that README.md doesn't give.** Under a limit on data, all
  three commands stop with `stopped: Memory` and exit code 102. They print no part of a report, and
  `simulate` keeps the old file.
- **Ctrl-C while `simulate` is saving leaves a hidden file,** such as `.x.af63f54c86021707.saving~`,
  with what was written so far. The old snapshot is safe, and the next save to that name cleans up.
- **Two named pipes wait forever if one program fills them in the command line's order.** `--since`
  is read first, so `report p1 --since p2` never ends when it's fed by `cat new > p1; cat old > p2`.
  That order also means that a mistyped SNAPSHOT is only noticed once `--since` has been worked out.

### What I tried
- The format's limits, the quick way, with answers that were known beforehand: a 26 GB snapshot of
  2^31 - 1 objects, and a 36 GB one of 2^32 - 1 references. Nearly all of each was garbage. Both
  were right, also under `--since`, in at most 15 s and 0.8 GB. One more object is refused.
- The quick way against the plain way on about 1,500 heaps of nested containers that share their
  items, with 1,000 to 10 million objects, and with `STET_CORES` from 2 to 64. The shop gave the
  same report with up to 256. The machine had four real cores.
- A new model of `owners`, of `report --type` and of the growth table's listed types, on 326 pairs
  of heaps of 20,000 to 150,000 objects, with up to 20,000 names and many ties. The two of a pair
  numbered their objects and names differently. The model took its dominators from the plain way.
- Names in Chinese and Hebrew, and with emoji, combining accents, a NUL, a line separator, spaces at
  either end, or text like the report's own. I tried each in `--type` too, apart from the NUL.
- Missing, repeated and out-of-range options, file names that aren't UTF-8, folders, devices, a
  deleted file that's still open, and two snapshots joined into one file.
- Input that comes a byte at a time, pipes that don't block, sockets, and limits on memory, open
  files and file size. `simulate` killed while saving, and four saving to one file at once.

I didn't try the plain way or `owners` at the format's limits, or `--visits` at its own. They need
more memory than I had.
