#!/usr/bin/env python3
# Files that are too large to load still have to be refused with their reasons.
import os
import subprocess

from heaps import save

# All but the first few bytes are a hole, which takes no room on the disk.
TERABYTE = 1 << 40


def expect_refusal(path, reason):
    command = [os.environ["PROGRAM"], "report"]
    for arguments in [[path], ["intact", "--since", path]]:
        done = subprocess.run(command + arguments, capture_output=True, text=True, timeout=10)
        expected = (1, "", f'holders: "{path}": {reason}\n')
        assert (done.returncode, done.stdout, done.stderr) == expected, done


save("intact", [0, 8], lambda at: [1])
with open("intact", "rb") as file:
    intact = file.read()

for start, reason in [
    (b"\x7fELF", "it isn't a heap snapshot"),
    (intact, "it goes on after its checksum"),
]:
    try:
        with open("huge", "wb") as file:
            file.write(start)
            file.truncate(TERABYTE)
        expect_refusal("huge", reason)
    finally:
        os.remove("huge")

# This pipe stays open, so it can't be read to its end.
reader, writer = os.pipe()
os.write(writer, b"y\n" * 100)
command = [os.environ["PROGRAM"], "report", "/dev/stdin"]
done = subprocess.run(command, stdin=reader, capture_output=True, text=True, timeout=10)
assert (done.returncode, done.stderr) == (1, 'holders: "/dev/stdin": it isn\'t a heap snapshot\n')
