# Saves a queue or a cache, and compares a report's time from a file and through a pipe.
import time

from command import output, piped
from heaps import save
from shapes import shuffled


def save_shape(shape, count, is_shuffled, others=()):
    """Every object has 24 bytes. `others` has the references of some more, which are numbered from
    count + 1, and another root holds the first of those."""
    in_shape = shuffled(shape, count)[0] if is_shuffled else shape(count)

    def references(number):
        if number > count:
            return others[number - count - 1]
        held = in_shape(number)
        return [*held, count + 1] if number == 0 and others else held

    save("heap", [0] + [24] * (count + len(others)), references)


def timed_report(path, options):
    start = time.monotonic()
    text = output("report", path, *options.split(), timeout=120)
    return time.monotonic() - start, text


def expect_file_keeps_up(factor, options="", tries=5):
    """A file may take `factor` times as long as a pipe, or half a second longer. The machine may be
    busy, so there are several tries."""
    times = []
    for _ in range(tries):
        from_file, text = timed_report("heap", options)
        with piped("heap") as pipe:
            from_pipe, piped_text = timed_report(pipe, options)
        assert text == piped_text
        if from_file <= max(factor * from_pipe, from_pipe + 0.5):
            return
        times.append(f"{from_file:.2f} s against {from_pipe:.2f} s")
    raise AssertionError(times)
