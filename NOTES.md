# Notes

## Rules that must always hold
1. An object's retained size is exactly the bytes that would become unreachable without it,
   including its own. The last row of `report --type` has the same for all of that type's objects
   together, with each byte and object counted once, whatever `--top` and `--fold` are.
2. Every chain that's shown follows real references from a root, and no shorter one exists.
3. A weak reference, even a weak root, never keeps anything alive: not in a size, a chain or growth.
   Neither weak references nor garbage ever change the table of owners.
4. No bigger holder is missing from the list, or under `--type` no bigger one of that type, except
   those that `--fold` leaves out. A holder has the same numbers, dominator and chain with `--type`
   as without it.
5. The growth of the types adds up to the growth of the live heap, and no type without a row changed
   by more bytes than one with a row.
6. `owners` counts every live object in exactly one row, whatever `--top` and `--depth` are. `own`
   and `members` add up to the report's live totals, or to that type's under `--type`, and the top
   row's `+bytes` is the report's growth.
7. A name is printed the same way everywhere, and a live type's printed name finds its objects in
   `--type`.
8. A damaged snapshot is refused with a reason. It never crashes the command or gives a report.
9. A report or a table of owners is the same from a file or a pipe, and on any number of cores.
10. A heap of millions of objects takes seconds, whatever its shape, even with millions of groups.
    On queues and caches, a report from a file takes at most about twice as long as from a pipe, or
    half a second longer.

## Other rules
- An object's number only means something within its snapshot. Types are matched by name.
- Types are listed by most growth, and then by name. Of equally large changes in bytes, the one that
  would be printed first gets the row. A type that changed only in its number of objects can get
  a row too.
- The root set isn't an object, so `--type` never selects it. Where `--type` selects several types,
  they count as one. Growth, groups and `--fold` go by a name's own text, so rows can look alike.
- Under `report --type`, a share is of all that's alive, and the last row's `own` is the own bytes
  of all the selected objects. If there are none, the exit code is 0.
- A share is rounded down. Sizes are never rounded.
- A damaged file is refused without being loaded whole. A pipe is held in memory to be checked,
  unless its first eight bytes show that it isn't a snapshot.
- A SNAPSHOT that can't be found is refused before `--since` is read. If it's there but is damaged
  or can't be read, a fault in `--since` is reported first.
- A file that's still being written may be refused as damaged.
- The format holds fewer than 2^31 objects and 2^32 references, and an object is under 4 GiB.
  `--visits` stops at 100 million so that the shop always fits.
- A line separator in a name is printed as U+FFFD, as a control character is.
- `simulate` replaces its output file all at once. With the same `--seed`, fewer visits give an
  earlier moment of the same run.

## Other rules of `owners`
- An object starts from its dominator's group, or from `(all alive)`, which has no type or members.
  It joins that group if it has the object's type, or else the group directly above if that does, or
  else the group directly below that's named `LABEL -> Type`.
- LABEL is the dominator's first strong reference to the object, or the first strong root if there's
  no dominator. It's `(shared)` if there's no such reference.
- Labels and types match by their text, so a root that's named `[]` shares `root []` with the
  indexed roots. `--since` matches groups by their whole path, and one that's missing is zero.
- Under `--type`, a group exists only if either snapshot has an object of that type in or below it,
  even one of 0 bytes. The top row is always printed.
- Groups under one parent go by most bytes, or with `--since` by most growth. Ties go by label and
  then by type, in the byte order of the snapshot's own text.
- A group's weight is its bytes, or with `--since` the largest change in bytes, up or down, of it or
  any group below it, even past `--depth`. The `--top` heaviest that weigh more than 0 and are
  within `--depth` get rows. Of equal weights, those that would be printed first win.
- A printed group's direct subgroups without rows share a last row, which counts all that's in and
  below them. It can be one level deeper than `--depth`, and doesn't count toward `--top`.
