#!/usr/bin/env python3
# Awkward shapes whose objects are numbered at random. Neighbors then have nothing to do with each
# other, so the quick way can merge almost none, and each step of a search misses the cache.
import random

from command import report
from heaps import save

LARGEST = 2**32 - 1


def shuffled_report(count, size, references):
    """`references` goes by positions in the shape. Returns each position's object number, and the
    three biggest holders as (position, objects retained, positions along the chain)."""
    numbers = [0] + random.Random(count).sample(range(1, count + 1), count)
    positions = [0] * len(numbers)
    for at, number in enumerate(numbers):
        positions[number] = at

    save("heap", [0] + [size] * count, lambda n: [numbers[to] for to in references(positions[n])])
    listed = report("heap", "--top", "3")
    assert all(retained % size == 0 for _, retained, _ in listed)
    return numbers, [
        (positions[holder], retained // size, [positions[to] for _, to in chain])
        for holder, retained, chain in listed
    ]


# A doubly linked list that's held at both ends. All its links tie, so the lowest numbers are
# listed, wherever they are, and each one's chain comes from the nearer end.
COUNT = 3_000_000
numbers, listed = shuffled_report(
    COUNT,
    LARGEST,
    lambda at: [1, COUNT] if at == 0 else [to for to in (at + 1, at - 1) if 1 <= to <= COUNT],
)
assert [(numbers[at], retained) for at, retained, _ in listed] == [(1, 1), (2, 1), (3, 1)]
for at, _, chain in listed:
    whole = min(range(1, at + 1), range(COUNT, at - 1, -1), key=len)
    assert chain == [*whole[:6], *whole[-6:]], at

# The last link of a list refers back to every link, and so does each link to the first.
COUNT = 1_000_000
_, listed = shuffled_report(COUNT, 8, lambda at: [at + 1, 1] if at < COUNT else range(1, COUNT + 1))
assert listed == [(1, COUNT, [1]), (2, COUNT - 1, [1, 2]), (3, COUNT - 2, [1, 2, 3])]

# Positions 2 to HALF are a list, and each link has an item that's also in the array at HALF + 1.
HALF = COUNT // 2


def indexed_list(at):
    if at <= 1:
        return [2, HALF + 1] if at == 1 else [1]
    if at <= HALF:
        return [at + 1, HALF + at] if at < HALF else [HALF + at]
    return range(HALF + 2, COUNT + 1) if at == HALF + 1 else []


_, listed = shuffled_report(COUNT, 8, indexed_list)
assert listed == [(1, COUNT, [1]), (2, HALF - 1, [1, 2]), (3, HALF - 2, [1, 2, 3])]
