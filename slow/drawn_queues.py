#!/usr/bin/env python3
# Queues and caches of every kind, numbering and size, beside other things that make a file large.
# A file may take only about twice as long as a pipe. This takes minutes, and needs an idle machine
# with four cores. It writes `heap` in the working folder:
#
#     PROGRAM=/path/to/holders slow/drawn_queues.py
import random
import sys
from itertools import product
from pathlib import Path

sys.path.append(str(Path(__file__).resolve().parent.parent / "test"))
from queues import expect_file_keeps_up, save_shape
from shapes import cache, deque

FACTOR = 2.25


def ring(count):
    return lambda at: [at % count + 1, (at - 2) % count + 1] if at else [1]


def deque_of_items(count):
    links = deque(count // 2)
    return lambda at: [] if at > count // 2 else links(at) + [count // 2 + at] * (at > 0)


def indexed_deque(count):
    """The last object is an array of all the links, as in a cache that drops its oldest entry."""
    links = deque(count - 1)
    return lambda at: range(1, count) if at == count else links(at) + [count] * (at == 0)


# These give the references of the other objects, the first of which has the number `first`.
def nothing(first, rng):
    return []


def long_array(first, rng):
    items = rng.choice([1, 2, 1000, 100_000])
    return [rng.choices(range(first + 1, first + 1 + items), k=1_000_000) * 30] + [[]] * items


def garbage(first, rng):
    return [[]] + [[first + k] for k in range(5_000_000)]


failures = []
cases = product([cache, deque, ring, deque_of_items, indexed_deque], [nothing, long_array, garbage])
for seed, ((shape, beside), is_shuffled) in enumerate(product(cases, [False, True])):
    rng = random.Random(seed)
    count = rng.choice([60_000, 1_000_000, 4_000_000])
    options = rng.choice(["", "--top 300", "--fold"])
    save_shape(shape, count, is_shuffled, beside(count + 1, rng))
    try:
        expect_file_keeps_up(FACTOR, options)
    except AssertionError as error:
        failures.append(f"{seed}: {count} in a {shape.__name__}, beside {beside.__name__}: {error}")

assert not failures, "\n".join(failures)

# test/file_or_pipe.py has a smaller one of these.
save_shape(deque, 10_000_000, is_shuffled=True)
expect_file_keeps_up(FACTOR)
