#!/usr/bin/env python3
# Heaps of two million objects, in shapes that would overflow a recursive search's stack or make a
# simpler algorithm quadratic. Every object has 8 bytes, so the answers can be worked out by hand.
from command import report
from heaps import FLAG, save

COUNT = 2_000_000
HALF = COUNT // 2


def check(shape, references, expected):
    save(shape, [0] + [8] * COUNT, references)
    listed = report(shape, "--top", str(len(expected)))
    assert [(holder, retained // 8) for holder, retained, _ in listed] == expected, shape
    return listed


# The later chains here are long, and there are many of them.
listed = check(
    "list",
    lambda at: [at + 1] if at < COUNT else [],
    [(at, COUNT + 1 - at) for at in range(1, 100_001)],
)
assert [target for _, target in listed[-1][2]] == [*range(1, 7), *range(99_995, 100_001)]

# With both ends held, no link of a doubly linked list keeps another alive.
check(
    "deque",
    lambda at: [1, COUNT] if at == 0 else [to for to in (at + 1, at - 1) if 1 <= to <= COUNT],
    [(1, 1), (2, 1)],
)


# Objects 2 to HALF are a list, and each link has an item that's also in the array, object HALF + 1.
def indexed_list(flag):
    def references(at):
        if at <= 1:
            return [2, HALF + 1] if at == 1 else [1]
        if at <= HALF:
            return [at + 1, HALF + at] if at < HALF else [HALF + at]
        return range(flag + HALF + 2, flag + COUNT + 1) if at == HALF + 1 else []

    return references


check("indexed", indexed_list(0), [(1, COUNT), (2, HALF - 1), (3, HALF - 2)])
check("weakly-indexed", indexed_list(FLAG), [(1, COUNT), (2, COUNT - 2), (3, COUNT - 4)])

# The last link of a list refers back to every link, and so does each link to the first.
check(
    "loops",
    lambda at: [at + 1, 1] if at < COUNT else range(1, COUNT + 1),
    [(1, COUNT), (2, COUNT - 1)],
)
