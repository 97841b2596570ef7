#!/usr/bin/env python3
# `report --type` on millions of objects, and on a long name. Every object has 8 bytes, so the
# answers can be worked out by hand.
import re

from command import output, piped, report
from heaps import save
from shapes import one_list

COUNT = 2_000_000
HALF = COUNT // 2
LONG = 130_000
SIZES = [0] + [8] * COUNT
NAMES = ["Node", "Other"]


def check(biggest, retained, members, *more):
    """`biggest` has the first Nodes as (object, objects retained). `retained` and `members` count
    the objects that all the Nodes retain, and the Nodes."""
    options = ["--type", "Node", "--top", "2", *more]
    assert [(holder, kept // 8) for holder, kept, _ in report("heap", *options)] == biggest

    text = output("report", "heap", *options)
    row = re.search(r"^ +(\d+) +\S+% +(\d+) +(\d+) +\((\d+) in all\)$", text.replace(",", ""), re.M)
    assert [*map(int, row.groups())] == [8 * retained, retained, 8 * members, members], text
    return text


# Every other link of a list is a Node, so none folds, and each retains all that come after it.
save("heap", SIZES, one_list(COUNT), NAMES, type_of=lambda at: at % 2)
for more in [[], ["--fold"]]:
    check([(2, COUNT - 1), (4, COUNT - 3)], COUNT - 1, HALF, *more)

# Every object's type differs from the wanted one only at the end of about the longest name that an
# argument can hold.
save("heap", SIZES, one_list(COUNT), ["x" * LONG + "a"])
assert output("report", "heap", "--type", "x" * LONG + "b").endswith("xb\n")

# The only Nodes are the last three links, so all the other holders are bigger.
save("heap", SIZES, one_list(COUNT), NAMES, type_of=lambda at: int(at <= COUNT - 3))
check([(COUNT - 2, 3), (COUNT - 1, 2)], 3, 3)
check([(COUNT - 2, 3)], 3, 3, "--fold")

# Each object in the second half is shared by two of the Nodes in the first. So no Node retains
# anything else, and together they retain it all.
save(
    "heap",
    SIZES,
    lambda at: range(1, HALF + 1) if at == 0 else [HALF + at, HALF + at % HALF + 1] * (at <= HALF),
    NAMES,
    type_of=lambda at: int(at > HALF),
)
text = check([(1, 1), (2, 1)], COUNT, HALF)
with piped("heap") as pipe:
    for path in ["heap", pipe]:
        assert output("report", path, "--type", "Node", "--top", "2", cores=1) == text, path
