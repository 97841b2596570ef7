# Reviews

## 2027-01-07, at 0aad188
One small bug, in how a name is printed. I found no wrong size, dominator, chain, group or growth,
no crash, and nothing slow.

### Bug: a name with a direction mark is printed in two ways, and one looks like another name
- **Input:** a snapshot with one root, `r`, that holds one object of 80 bytes. Its type's name is
  `Ab`, U+200E, `c`. Run `holders report` on it. U+200F and U+061C do the same.
- **Right answer:** `Ab�c #1` everywhere. NOTES.md says that a control character in a name is
  printed as U+FFFD, and the direction override U+202E is. Even if a mark isn't meant to count as
  one, an object should have the same name all through a report.
- **What it did:** it printed `Ab�c #1` in the chain's heading, but `Abc #1` in the list of holders
  and in the chain's step. Growth and `owners` drop the mark too. `--type Abc`, copied from the
  list, then says `No live objects of type Abc`. If there's also a real `Abc`, growth has two rows
  called `Abc`, with no sign that either name was changed. The numbers are right.

### For the owner to decide
README.md or NOTES.md gives the rule behind each of these, so none is a bug.
- **`--type` needs far more memory than a plain report,** even for a mistyped name. On a 4.7 GB shop,
  a report took 1.4 s and 0.6 GB, and `--type Session` took 16 s and 12 GB. So a machine that can
  report on a heap may not be able to look at one of its types.
- **A big fall can be hidden in the growth table.** With `--top 2`, two types that grew by 8 bytes
  got the rows, and one that shrank by 1 GB went into `(2 other types)`. `owners` ranks by the size
  of the change, up or down.
- **A list whose links cycle through three types can crowd out other owners.** With `owners --top 5`
  its first five links took every row, and an owner of 21.7% of the heap became `(1 other group)`.
- **A name with a control character can't be copied into `--type`.** The printed `A�` gives
  `No live objects of type A�`, and exit code 0.
- **A damaged pipe is held whole.** The right first eight bytes and then 3 GB of zeros took 3 GB
  before they were refused.

These limits were settled earlier, and are as README.md says. A tree with child arrays fills a
`--fold` list, and hid a holder of 9% of the heap. So does a list that's held at both ends. One name
of 20 KB makes a report of 200 MB. `simulate --out` refuses a named pipe and `>(gzip)`. An ordinary
report's sizes aren't proved, though I found none wrong.

### What I tried
- A new model of `report` and `owners`, which takes objects out to see what's lost, against every
  printed cell on about 30,000 small heaps, with random options. They had ties, sizes of 0 and of
  4 GiB less a byte, weak roots, and names that were repeated, empty or like the command's own
  labels. It follows NOTES.md on the open question about `--type`'s last row.
- The quick way against the plain way on about 2,800 heaps of up to 2.2 million objects, at the
  edges of blocks and batches, with and without `--fold`, and with `--top` from 1 to 5,000.
- 13 shapes of 3 million objects, such as grids, skip lists, ladders and rings, with one type and
  with millions. No run took over 5 s. The shop after 19 million visits, which is over 4 GiB, gave
  the same report from a file, from a pipe and on one core.
- 4,100 files that were cut short or had one number changed, most with the checksum mended. Just
  the damaged ones were refused, with the same reason from a file, a pipe, `--since` and `owners`.
- 3,900 reports while the file was replaced, cut short or overwritten. Each was the old file's
  report, the new one's or a refusal.
- README.md's examples, an empty heap, extreme options, saving through a link, `simulate` piped into
  `report`, and full or closed output.

I didn't try running out of memory, or `--visits` at its limit, which needs more than I had.
