#!/usr/bin/env python3
# A snapshot that isn't there is refused before --since is read, and a pipe is left until after it.
import os
import subprocess
from functools import partial
from itertools import product

from command import run
from heaps import save

run_briefly = partial(run, timeout=20)

save("intact", [0, 8], lambda at: [1])
with open("damaged", "w") as file:
    file.write("not a snapshot\n")
os.symlink("nowhere", "dangling")
os.symlink("loop", "loop")
os.mkfifo("silent")  # Nothing writes to this, so a command that reads it never ends.

for command, missing in product(
    [["report"], ["report", "--type", "Node"], ["owners"]],
    ["nope", "no/folder", "intact/inside", "dangling", "loop", "x" * 300],
):
    alone = run_briefly(*command, missing)
    assert alone[:2] == (2, "") and missing in alone[2], alone
    for since in ["intact", "damaged", "absent", "silent"]:
        assert run_briefly(*command, missing, "--since", since) == alone, (command, missing, since)

# One program may fill two named pipes, if it starts with the earlier snapshot.
os.mkfifo("earlier")
os.mkfifo("later")
feed = ["timeout", "20", "sh", "-c", "cat intact > earlier; cat intact > later"]
for command in ["report", "owners"]:
    with subprocess.Popen(feed):
        from_pipes = run_briefly(command, "later", "--since", "earlier")
    assert from_pipes == run_briefly(command, "intact", "--since", "intact") and from_pipes[0] == 0
