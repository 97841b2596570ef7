#!/usr/bin/env python3
# `owners` on millions of objects, in shapes that make millions of groups, deep or wide, or that
# give them very long names. Every object has 8 bytes, so the answers can be worked out by hand.
import os

from command import output, piped, run
from heaps import FLAG, save
from shapes import one_list

COUNT = 2_000_000
LONG = 16 << 20


def owners(arguments, count=COUNT, cores=None):
    """Returns each row as (members, indented name), and checks that they count every object."""
    heading, *lines = output("owners", *arguments.split(), cores=cores).splitlines()
    at = heading.index("group")
    columns = [line[:at].replace(",", "").split() for line in lines]
    assert sum(int(row[-2]) for row in columns) == int(columns[0][-4]) == 8 * count, arguments
    assert sum(int(row[-1]) for row in columns) == count, arguments
    return [(int(row[-1]), line[at:]) for row, line in zip(columns, lines)]


def save_cycle(path, count):
    """A list whose links take turns to have three types, and are all in the field x."""
    names, sizes = ["x", "A", "B", "C"], [0] + [8] * count
    save(path, sizes, one_list(count), names, lambda at: 1 + at % 3, lambda holder, target: 0)


# A cycle of three types doesn't fold, so each link is a group, one level below the last.
save_cycle("deep", COUNT)
assert owners("deep")[-2:] == [
    (1, "  " * 12 + ".x -> A"),
    (COUNT - 12, "  " * 13 + "(1 other group)"),
]
assert len(owners(f"deep --depth {COUNT} --top 3000")) == 3002
assert owners("deep --since deep") == [(0, "(all alive)"), (COUNT, "  (1 other group)")]

# Only the last link is new, and that's enough to give every group above it a weight.
save_cycle("shorter", COUNT - 1)
assert len(owners(f"deep --since shorter --depth {COUNT}")) == 22

# Every object has a type and a root of its own, and all their groups tie.
names = [f"n{at * 7919 % (COUNT + 1):07}" for at in range(COUNT + 1)]
save(
    "wide",
    [0] + [8] * COUNT,
    lambda at: [] if at else range(1, COUNT + 1),
    names,
    type_of=lambda at: at,
    label_of=lambda holder, target: target,
)
expected = [(0, "(all alive)")] + [(1, f"  root {name} -> {name}") for name in sorted(names[1:])]
assert owners("wide") == expected[:21] + [(COUNT - 20, "  (1,999,980 other groups)")]
assert owners("wide --since deep --top 100001 --depth 1") == expected[:100_001] + [
    (0, "  root x -> B"),
    (0, "    (1 other group)"),
    (COUNT - 100_000, "  (1,900,000 other groups)"),
]
assert owners("wide --type n0000005", 1) == [expected[0], expected[5]]

# Pipes and one core give the same table.
from_files = owners("wide --since deep")
with piped("wide") as later, piped("deep") as earlier:
    assert owners(f"{later} --since {earlier}") == from_files
assert owners("wide --since deep", cores=1) == from_files


# Each of 100,000 holders has a type of its own, and two objects that tie for the last row. The
# first holder's win. The others have types and fields whose long names differ only at the end.
def name_of(at):
    return 4 + at // 3 if at % 3 == 1 else at % 2 + (0 if at <= 3 else 2)


def pairs(at):
    return range(1, 300_000, 3) if at == 0 else [at + 1, at + 2] if at % 3 == 1 else []


def label_of(holder, target):
    return name_of(target) if holder else FLAG + target


names = ["b", "a", "x" * LONG + "b", "x" * LONG + "a"] + [f"t{k:06}" for k in range(100_000)]
save("long", [0] + [8] * 300_000, pairs, names, name_of, label_of)
assert owners("long --top 100001", 300_000)[1:6] == [
    (1, "  root [] -> t000000"),
    (1, "    .a -> a"),
    (1, "    (1 other group)"),
    (1, "  root [] -> t000001"),
    (2, "    (2 other groups)"),
]

if os.access("/dev/full", os.W_OK):
    with open("/dev/full", "w") as full:
        code, _, messages = run("owners", "deep", stdout=full)
    assert code == 3 and "the report is incomplete" in messages, (code, messages)
