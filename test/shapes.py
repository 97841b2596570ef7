# Shapes of heaps that several scripts use. A shape takes its number of objects, and returns a
# function that gives the references of each. 0 is the root set.
import random


def one_list(count):
    return lambda at: [at + 1] if at < count else []


def looped_list(count):
    """The last link refers back to every link, and so does each link to the first."""
    return lambda at: [at + 1, 1] if at < count else range(1, count + 1)


def deque(count):
    """A doubly linked list, with a root at each end."""
    return lambda at: [to for to in (at + 1, at - 1) if 1 <= to <= count] if at else [1, count]


def cache(count):
    """A singly linked list of entries. Each holds an item, and the items are doubly linked."""

    def references(at):
        held = [1] if at == 0 else [at + 2, at + 1] if at % 2 else [at + 2, at - 2]
        return [to for to in held if 1 <= to <= count]

    return references


def indexed_list(count, flag=0):
    """Object 1 holds a list and an array. The list is the rest of the first half, and the array
    comes next. Each link has an item that's also in the array, which adds `flag` to its targets."""
    half = count // 2

    def references(at):
        if at <= 1:
            return [2, half + 1] if at == 1 else [1]
        if at <= half:
            return [at + 1, half + at] if at < half else [half + at]
        return range(flag + half + 2, flag + count + 1) if at == half + 1 else []

    return references


def shuffled(shape, count):
    """Numbers a shape's objects at random. Returns the references of each number, and each number's
    position in the shape."""
    numbers = [0] + random.Random(count).sample(range(1, count + 1), count)
    positions = [0] * len(numbers)
    for at, number in enumerate(numbers):
        positions[number] = at

    of_position = shape(count)
    return lambda number: [numbers[to] for to in of_position(positions[number])], positions
