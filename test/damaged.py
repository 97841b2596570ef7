#!/usr/bin/env python3
# Files that are too large to load still have to be refused with their reasons.
import os

from command import run
from heaps import save

# All but the first few bytes are a hole, which takes no room on the disk.
TERABYTE = 1 << 40


def expect_refusal(path, reason):
    for arguments in [[path], ["intact", "--since", path]]:
        done = run("report", *arguments, timeout=10)
        assert done == (1, "", f'holders: "{path}": {reason}\n'), done


save("intact", [0, 8], lambda at: [1])
with open("intact", "rb") as file:
    intact = file.read()

for start, reason in [
    (b"\x7fELF", "it isn't a heap snapshot"),
    (intact, "it goes on after its checksum"),
]:
    try:
        with open("huge", "wb") as file:
            file.write(start)
            file.truncate(TERABYTE)
        expect_refusal("huge", reason)
    finally:
        os.remove("huge")

# This pipe stays open, so it can't be read to its end.
reader, writer = os.pipe()
os.write(writer, b"y\n" * 100)
done = run("report", "/dev/stdin", stdin=reader, timeout=10)
assert done == (1, "", 'holders: "/dev/stdin": it isn\'t a heap snapshot\n'), done
