#!/usr/bin/env python3
# A name is stored once, however many objects have it, and so it may only cost time once.
from itertools import product

from command import output, report
from heaps import save
from shapes import one_list

LONG = 16 << 20


def save_named(count, shape, names):
    """The objects at each end are Nodes, and only the last has bytes, and it holds nothing. Those
    between take turns to have the two names, for their types and their fields."""
    references = shape(count)

    def name_of(at):
        return 1 + at % 2 if 20 < at < count - 20 else 0

    save(
        "heap",
        [0] * count + [1 << 31],
        lambda at: references(at) if at < count else [],
        ["Node", *names],
        type_of=name_of,
        label_of=lambda holder, target: name_of(holder),
    )


def two_lists(count):
    return lambda at: [min(at + 2, count)] if at > 0 else [1, 2]


def one_array(count):
    return lambda at: [at + 1] if at < 21 else range(22, count + 1) if at == 21 else []


def diamonds(count):
    return lambda at: [at + 1, min(at + 2, count)]


save_named(1_000_000, one_list, ["x" * LONG] * 2)
assert report("heap", "--top", "1", "--fold")[0][:2] == (1, 1 << 31)

save_named(32_000, two_lists, ["x" * LONG] * 2)
assert report("heap", "--top", "1")[0][:2] == (32_000, 1 << 31)

# In any shape, on either way and with any options, names that aren't printed make no difference.
# The smaller count fits in a skeleton. Names that differ only at the end are slowest to tell apart.
for shape, count, endings in product(
    [two_lists, one_list, one_array, diamonds], [32_000, 300_000], ["aa", "ab"]
):
    reports = []
    for length in [0, LONG]:
        save_named(count, shape, ["x" * length + ending for ending in endings])
        holders = [report("heap", "--top", "1", *more) for more in [[], ["--fold"]]]
        reports.append((holders, output("report", "heap", "--top", "1", "--since", "heap")))
    assert reports[0] == reports[1], (shape, count, endings)
