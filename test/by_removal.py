#!/usr/bin/env python3
# Checks whole printed reports against the spec's words: take each object out, and see what's lost.
# These heaps are larger and deeper than those that the generated tests make.
import random

from command import report
from heaps import FLAG, save

COUNT = 600


def distances(references, without=None):
    found, queue = {0: 0}, [0]
    for holder in queue:
        for target in references[holder]:
            if target < FLAG and target != without and target not in found:
                found[target] = found[holder] + 1
                queue.append(target)
    return found


def first_chains(references, depths):
    """For each object, the least of its shortest chains, as a list of indexes."""
    offers = {0: [[]]}
    for holder in sorted(depths, key=lambda at: (depths[at], at)):
        for index, target in enumerate(references[holder]):
            if depths.get(target) == depths[holder] + 1:
                offers.setdefault(target, []).append(min(offers[holder]) + [index])
    return {at: min(chains) for at, chains in offers.items()}


for seed in range(30):
    rng = random.Random(seed)
    sizes = [0] + [rng.randrange(1000) for _ in range(COUNT)]
    references = [[] for _ in sizes]
    reach = rng.choice([2, 5, 30])
    numbers = [0] + rng.sample(range(1, COUNT + 1), COUNT)
    for at in range(1, COUNT + 1):
        references[numbers[rng.randint(max(0, at - reach), at - 1)]].append(numbers[at])
    for _ in range(rng.choice([50, 300, 1200])):
        at, spread = rng.randint(0, COUNT), rng.choice([reach] * 20 + [COUNT])
        to = rng.randint(max(1, at - spread), min(COUNT, at + spread))
        references[numbers[at]].append(numbers[to] + rng.choice([0, 0, 0, FLAG]))
    for held in references:
        rng.shuffle(held)

    alive = distances(references)
    total = sum(sizes[kept] for kept in alive)
    expected = [
        (holder, total - sum(sizes[kept] for kept in distances(references, holder)))
        for holder in alive
        if holder != 0
    ]

    save("heap", sizes, references.__getitem__)
    listed = report("heap", "--top", str(COUNT), "--whole-chains")
    assert [row[:2] for row in listed] == sorted(expected, key=lambda row: (-row[1], row[0])), seed
    first = first_chains(references, alive)
    for holder, _, chain in listed:
        at = 0
        for index, target in chain:
            assert references[at][index] == target, (seed, holder)
            at = target
        assert at == holder and len(chain) == alive[holder], (seed, holder)
        assert [index for index, _ in chain] == first[holder], (seed, holder)
