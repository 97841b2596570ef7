#!/usr/bin/env python3
# A snapshot that isn't there is refused before --since is read, and a pipe is left until after it.
import os
import subprocess
from itertools import product

from heaps import save


def run(*arguments):
    command = [os.environ["PROGRAM"], *arguments]
    done = subprocess.run(command, capture_output=True, text=True, timeout=20)
    return done.returncode, done.stdout, done.stderr


save("intact", [0, 8], lambda at: [1])
with open("damaged", "w") as file:
    file.write("not a snapshot\n")
os.symlink("nowhere", "dangling")
os.symlink("loop", "loop")
os.mkfifo("silent")  # Nothing writes to this, so a command that reads it never ends.

for command, missing in product(
    [["report"], ["report", "--type", "Node"], ["owners"]],
    ["nope", "no/folder", "intact/inside", "dangling", "loop", "x" * 300],
):
    alone = run(*command, missing)
    assert alone[:2] == (2, "") and missing in alone[2], alone
    for since in ["intact", "damaged", "absent", "silent"]:
        assert run(*command, missing, "--since", since) == alone, (command, missing, since)

# One program may fill two named pipes, if it starts with the earlier snapshot.
os.mkfifo("earlier")
os.mkfifo("later")
for command in ["report", "owners"]:
    with subprocess.Popen(["timeout", "20", "sh", "-c", "cat intact > earlier; cat intact > later"]):
        from_pipes = run(command, "later", "--since", "earlier")
    assert from_pipes == run(command, "intact", "--since", "intact") and from_pipes[0] == 0
