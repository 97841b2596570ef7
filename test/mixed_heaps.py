#!/usr/bin/env python3
# Generated heaps that are large enough for the built command's own blocks, batches and stripes,
# with lists of holders that need skeletons of every size. The quick way has to print what the
# plain way does, and that one is proved.
import random

from command import report
from heaps import FLAG, save

COUNT = 150_000

for seed in range(8):
    rng = random.Random(seed)
    choices = [[0, 8, 8, 24], range(1000), [8] * 50 + [2**20 - 1, 2**20, 2**32 - 1]][seed % 3]
    sizes = [0] + rng.choices(choices, k=COUNT)
    numbers = [0] + (rng.sample(range(1, COUNT + 1), COUNT) if seed % 2 else [*range(1, COUNT + 1)])

    # Each part hangs from an earlier object, and is a list, a tree or an array, with some tangles.
    references, first = [[] for _ in sizes], 1
    while first <= COUNT:
        end = min(first + 2 ** rng.randint(2, 14), COUNT + 1)
        reach, tangle = rng.choice([1, 3, 100, COUNT]), rng.choice([0, 0.001, 0.05, 0.5])
        references[numbers[rng.randrange(first)]].append(numbers[first])
        for at in range(first + 1, end):
            references[numbers[max(first, at - rng.randint(1, reach))]].append(numbers[at])
            if rng.random() < tangle:
                to = rng.randrange(first, end) if rng.random() < 0.99 else rng.randint(1, COUNT)
                references[numbers[at]].append(numbers[to] + rng.choice([0, 0, 0, FLAG]))
        first = end

    save("heap", sizes, references.__getitem__)
    for top in [1, 60, 1000, 20_000]:
        assert len(report("heap", "--top", str(top))) == top, (seed, top)
