#!/usr/bin/env python3
# Heaps of two million objects, in shapes that would overflow a recursive search's stack or make a
# simpler algorithm quadratic. Every object has 8 bytes, so the answers can be worked out by hand.
from command import report
from heaps import FLAG, save
from shapes import deque, indexed_list, looped_list, one_list

COUNT = 2_000_000
HALF = COUNT // 2


def check(shape, references, expected):
    save(shape, [0] + [8] * COUNT, references)
    listed = report(shape, "--top", str(len(expected)))
    assert [(holder, retained // 8) for holder, retained, _ in listed] == expected, shape
    return listed


# The later chains here are long, and there are many of them.
listed = check("list", one_list(COUNT), [(at, COUNT + 1 - at) for at in range(1, 100_001)])
assert [target for _, target in listed[-1][2]] == [*range(1, 7), *range(99_995, 100_001)]

# With both ends held, no link of a doubly linked list keeps another alive.
check("deque", deque(COUNT), [(1, 1), (2, 1)])

check("indexed", indexed_list(COUNT), [(1, COUNT), (2, HALF - 1), (3, HALF - 2)])
check("weakly-indexed", indexed_list(COUNT, FLAG), [(1, COUNT), (2, COUNT - 2), (3, COUNT - 4)])
check("loops", looped_list(COUNT), [(1, COUNT), (2, COUNT - 1)])
