#!/usr/bin/env python3
# `owners` on millions of objects, in shapes that make millions of groups, deep or wide, or that
# give them very long names. Every object has 8 bytes, so the answers can be worked out by hand.
import os
from array import array

from command import output, piped, run
from heaps import FLAG, save_columns

COUNT = 2_000_000
LONG = 16 << 20


def save(path, names, type_of, references, count=COUNT):
    """`references` gives an object's (label, target) pairs."""
    starts, targets, labels = array("I", [0]), array("I"), array("I")
    for holder in range(count + 1):
        for label, target in references(holder):
            labels.append(label)
            targets.append(target)
        starts.append(len(targets))

    types = array("I", map(type_of, range(count + 1)))
    save_columns(path, names, types, array("I", [0] + [8] * count), starts, targets, labels)


def owners(arguments, count=COUNT, cores=None):
    """Returns each row as (members, indented name), and checks that they count every object."""
    heading, *lines = output("owners", *arguments.split(), cores=cores).splitlines()
    at = heading.index("group")
    columns = [line[:at].replace(",", "").split() for line in lines]
    assert sum(int(row[-2]) for row in columns) == int(columns[0][-4]) == 8 * count, arguments
    assert sum(int(row[-1]) for row in columns) == count, arguments
    return [(int(row[-1]), line[at:]) for row, line in zip(columns, lines)]


def chain(count):
    return lambda at: [(0, at + 1)] if at < count else []


# A cycle of three types doesn't fold, so each link is a group, one level below the last.
save("deep", ["x", "A", "B", "C"], lambda at: 1 + at % 3, chain(COUNT))
assert owners("deep")[-2:] == [
    (1, "  " * 12 + ".x -> A"),
    (COUNT - 12, "  " * 13 + "(1 other group)"),
]
assert len(owners(f"deep --depth {COUNT} --top 3000")) == 3002
assert owners("deep --since deep") == [(0, "(all alive)"), (COUNT, "  (1 other group)")]

# Only the last link is new, and that's enough to give every group above it a weight.
save("shorter", ["x", "A", "B", "C"], lambda at: 1 + at % 3, chain(COUNT - 1), COUNT - 1)
assert len(owners(f"deep --since shorter --depth {COUNT}")) == 22

# Every object has a type and a root of its own, and all their groups tie.
names = [f"n{at * 7919 % (COUNT + 1):07}" for at in range(COUNT + 1)]
save("wide", names, lambda at: at, lambda at: [] if at else zip(*[range(1, COUNT + 1)] * 2))
expected = [(0, "(all alive)")] + [(1, f"  root {name} -> {name}") for name in sorted(names[1:])]
assert owners("wide") == expected[:21] + [(COUNT - 20, "  (1,999,980 other groups)")]
assert owners("wide --since deep --top 100001 --depth 1") == expected[:100_001] + [
    (0, "  root x -> B"),
    (0, "    (1 other group)"),
    (COUNT - 100_000, "  (1,900,000 other groups)"),
]
assert owners("wide --type n0000005", 1) == [expected[0], expected[5]]

# Pipes and one core give the same table.
from_files = owners("wide --since deep")
with piped("wide") as later, piped("deep") as earlier:
    assert owners(f"{later} --since {earlier}") == from_files
assert owners("wide --since deep", cores=1) == from_files


# Each of 100,000 holders has a type of its own, and two objects that tie for the last row. The
# first holder's win. The others have types and fields whose long names differ only at the end.
def name_of(at):
    return 4 + at // 3 if at % 3 == 1 else at % 2 + (0 if at <= 3 else 2)


def pairs(at):
    if at == 0:
        return [(FLAG + holder, holder) for holder in range(1, 300_000, 3)]
    return [(name_of(held), held) for held in (at + 1, at + 2)] if at % 3 == 1 else []


names = ["b", "a", "x" * LONG + "b", "x" * LONG + "a"] + [f"t{k:06}" for k in range(100_000)]
save("long", names, name_of, pairs, 300_000)
assert owners("long --top 100001", 300_000)[1:6] == [
    (1, "  root [] -> t000000"),
    (1, "    .a -> a"),
    (1, "    (1 other group)"),
    (1, "  root [] -> t000001"),
    (2, "    (2 other groups)"),
]

if os.access("/dev/full", os.W_OK):
    with open("/dev/full", "w") as full:
        code, _, messages = run("owners", "deep", stdout=full)
    assert code == 3 and "the report is incomplete" in messages, (code, messages)
