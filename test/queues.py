# Queues and caches, and a comparison of a report's time from a file and through a pipe.
import random
import time

from command import output, piped
from heaps import save


# A shape takes its number of objects, and gives the references of each position. 0 is the root set.
def deque(count):
    """A doubly linked list, with a root at each end."""
    return lambda at: [to for to in (at + 1, at - 1) if 1 <= to <= count] if at else [1, count]


def cache(count):
    """A singly linked list of entries. Each holds an item, and the items are doubly linked."""

    def references(at):
        held = [1] if at == 0 else [at + 2, at + 1] if at % 2 else [at + 2, at - 2]
        return [to for to in held if 1 <= to <= count]

    return references


def save_shape(shape, count, is_shuffled, others=()):
    """Every object has 24 bytes. `others` has the references of some more, which are numbered from
    count + 1, and another root holds the first of those."""
    numbers = [*range(count + 1)]
    if is_shuffled:
        numbers[1:] = random.Random(count).sample(numbers[1:], count)
    positions = [0] * len(numbers)
    for at, number in enumerate(numbers):
        positions[number] = at
    of_position = shape(count)

    def references(number):
        if number > count:
            return others[number - count - 1]
        held = [numbers[to] for to in of_position(positions[number])]
        return held + [count + 1] if number == 0 and others else held

    save("heap", [0] + [24] * (count + len(others)), references)


def timed_report(path, options):
    start = time.monotonic()
    text = output("report", path, *options.split(), timeout=120)
    return time.monotonic() - start, text


def expect_file_keeps_up(factor, options="", tries=5):
    """A file may take `factor` times as long as a pipe, or half a second longer. The machine may be
    busy, so there are several tries."""
    times = []
    for _ in range(tries):
        from_file, text = timed_report("heap", options)
        with piped("heap") as pipe:
            from_pipe, piped_text = timed_report(pipe, options)
        assert text == piped_text
        if from_file <= max(factor * from_pipe, from_pipe + 0.5):
            return
        times.append(f"{from_file:.2f} s against {from_pipe:.2f} s")
    raise AssertionError(times)
