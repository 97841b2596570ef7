# Helpers for the scripts here: a second writer of the snapshot format, and a reader of reports.
import os
import re
import struct
import subprocess
import zlib
from array import array

FLAG = 1 << 31


def save(path, sizes, references):
    """Object i is a Node of sizes[i] bytes, and its element [k] is references(i)[k]. Object 0 is
    the root set. A target with FLAG added is weak."""
    starts, targets, labels = array("I", [0]), array("I"), array("I")
    for holder in range(len(sizes)):
        held = references(holder)
        targets.extend(held)
        labels.extend(range(FLAG, FLAG + len(held)))
        starts.append(len(targets))

    types = array("I", [0]) * len(sizes)
    save_columns(path, ["Node"], types, array("I", sizes), starts, targets, labels)


def save_columns(path, names, types, sizes, starts, targets, labels):
    body = b"HEAPSNP1" + struct.pack("<3I", len(names), len(sizes), len(targets))
    body += b"".join(struct.pack("<I", len(name)) + name.encode() for name in names)
    body += b"".join(column.tobytes() for column in [types, sizes, starts, targets, labels])
    with open(path, "wb") as file:
        file.write(body + struct.pack("<I", zlib.crc32(body)))


def run(*arguments):
    """A minute is ample, unless something has become quadratic."""
    command = [os.environ["PROGRAM"], "report", *arguments]
    return subprocess.run(command, check=True, capture_output=True, text=True, timeout=60).stdout


def report(path, *options):
    """Returns each listed holder as (object, retained bytes, chain), where a chain's steps are
    (index, object). A file goes the quick way and a pipe the plain way, and they have to agree."""
    text = run(path, *options)
    os.mkfifo("pipe")
    with subprocess.Popen(["timeout", "60", "sh", "-c", 'exec cat "$0" > pipe', path]):
        assert run("pipe", *options) == text, path
    os.remove("pipe")

    table, chains = text.split("\nShortest chains from a root\n")
    rows = re.findall(r"^ *\d+\. +([\d,]+) .*? Node #(\d+)", table, re.M)
    chains = [re.findall(r"\[(\d+)\] +-> Node #(\d+)", chain) for chain in chains.split("\n\n")]
    assert len(rows) == len(chains)
    return [
        (int(holder), int(retained.replace(",", "")), [(int(k), int(to)) for k, to in chain])
        for (retained, holder), chain in zip(rows, chains)
    ]
