#!/usr/bin/env python3
# Heaps on both sides of each limit at which the quick way declines. The user mustn't be able to
# tell. src/quick/quick.tests has the same shapes, and checks that they are declined.
from command import report
from heaps import LARGEST, save
from shapes import one_list

MAX_NODES = 2**15 - 1


def ranking(*options):
    return [row[:2] for row in report("heap", *options)]


# Room: a folded list needs a node for each link, and a long --top needs one for each holder.
for count in range(MAX_NODES - 2, MAX_NODES + 2):
    save("heap", [0] + [8] * count, one_list(count))
    assert ranking("--fold") == [(1, 8 * count)], count

    # Each link also holds a leaf that isn't a node, so that even the last node's mark is used.
    save(
        "heap",
        [0] + [LARGEST] * count + [1] * count,
        lambda at: [at + 1] * (at < count) + [count + at] * (0 < at <= count),
    )
    expected = [(at, (LARGEST + 1) * (count + 1 - at)) for at in range(1, count + 1)]
    assert ranking("--top", str(count)) == expected, count


# Work on keepers: a heavy list, with a rung from each link to a light one that's numbered backward.
def ladder(at):
    if at > rungs:
        return [at - 1] if at > rungs + 1 else []
    return [at + 1] * (at < rungs) + [2 * rungs + 1 - at] * (at > 0)


for rungs in [1800, 1900, 2000, 2100]:
    save("heap", [0] + [LARGEST] * rungs + [2**20] * rungs, ladder)
    expected = [(at, LARGEST * (rungs + 1 - at)) for at in range(2, rungs)]
    assert ranking("--top", str(rungs - 1)) == [(1, (LARGEST + 2**20) * rungs)] + expected, rungs


# Work on chains: a row of 220 diamonds, whose tops all hold the same long array.
def diamonds(at):
    if at <= 1:
        return [1] * 5000 if at == 1 else [2]
    return [] if at == 662 else [[at + 2], [at + 1], [1, at + 1, at + 2]][at % 3]


save("heap", [0] + [8] * 662, diamonds)
expected = [(2, 8 * 662)] + [(at, 8 * (663 - at)) for at in range(5, 662, 3)]
for top in range(200, 211):
    assert ranking("--top", str(top)) == expected[:top], top
