#!/usr/bin/env python3
# A name is stored once, however many objects have it, and so it may only cost time once.
from array import array

from heaps import report, save_columns

LONG = 16 << 20


def save(count, references, names):
    """The objects at each end are Nodes, and only the last has bytes. Those between take turns to
    have the two names, for their types and their fields."""
    types = array("I", [1 + at % 2 if 20 < at < count - 20 else 0 for at in range(count + 1)])
    sizes = array("I", [0] * count + [1 << 31])
    starts, targets, labels = array("I", [0]), array("I"), array("I")
    for at in range(count + 1):
        held = references(at, count) if at < count else []
        targets.extend(held)
        labels.extend([types[at]] * len(held))
        starts.append(len(targets))
    save_columns("heap", ["Node", *names], types, sizes, starts, targets, labels)


def one_list(at, count):
    return [at + 1]


def two_lists(at, count):
    return [min(at + 2, count)] if at > 0 else [1, 2]


save(1_000_000, one_list, ["x" * LONG] * 2)
assert report("heap", "--top", "1", "--fold")[0][:2] == (1, 1 << 31)

save(32_000, two_lists, ["x" * LONG] * 2)
assert report("heap", "--top", "1")[0][:2] == (32_000, 1 << 31)
