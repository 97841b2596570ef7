#!/usr/bin/env python3
# Awkward shapes whose objects are numbered at random. Neighbors then have nothing to do with each
# other, so the quick way can merge almost none, and each step of a search misses the cache.
from command import report
from heaps import LARGEST, save
from shapes import deque, indexed_list, looped_list, shuffled


def shuffled_report(shape, count, size):
    """Returns each object's position in the shape, and the three biggest holders as (position,
    objects retained, positions along the chain)."""
    references, positions = shuffled(shape, count)
    save("heap", [0] + [size] * count, references)
    listed = report("heap", "--top", "3")
    assert all(retained % size == 0 for _, retained, _ in listed)
    return positions, [
        (positions[holder], retained // size, [positions[to] for _, to in chain])
        for holder, retained, chain in listed
    ]


# All of a deque's links tie, so the lowest numbers are listed, wherever they are, and each one's
# chain comes from the nearer end.
COUNT = 3_000_000
positions, listed = shuffled_report(deque, COUNT, LARGEST)
assert [row[:2] for row in listed] == [(positions[number], 1) for number in [1, 2, 3]]
for at, _, chain in listed:
    whole = min(range(1, at + 1), range(COUNT, at - 1, -1), key=len)
    assert chain == [*whole[:6], *whole[-6:]], at

COUNT = 1_000_000
_, listed = shuffled_report(looped_list, COUNT, 8)
assert listed == [(1, COUNT, [1]), (2, COUNT - 1, [1, 2]), (3, COUNT - 2, [1, 2, 3])]

HALF = COUNT // 2
_, listed = shuffled_report(indexed_list, COUNT, 8)
assert listed == [(1, COUNT, [1]), (2, HALF - 1, [1, 2]), (3, HALF - 2, [1, 2, 3])]
