# A second writer of the snapshot format, for the scripts here. It shares nothing with the command's.
import struct
import zlib
from array import array

FLAG = 1 << 31


def save(path, sizes, references):
    """Object i is a Node of sizes[i] bytes, and its element [k] is references(i)[k]. Object 0 is
    the root set. A target with FLAG added is weak."""
    starts, targets, labels = array("I", [0]), array("I"), array("I")
    for holder in range(len(sizes)):
        held = references(holder)
        targets.extend(held)
        labels.extend(range(FLAG, FLAG + len(held)))
        starts.append(len(targets))

    types = array("I", [0]) * len(sizes)
    save_columns(path, ["Node"], types, array("I", sizes), starts, targets, labels)


def save_columns(path, names, types, sizes, starts, targets, labels):
    body = b"HEAPSNP1" + struct.pack("<3I", len(names), len(sizes), len(targets))
    body += b"".join(struct.pack("<I", len(name)) + name.encode() for name in names)
    body += b"".join(column.tobytes() for column in [types, sizes, starts, targets, labels])
    with open(path, "wb") as file:
        file.write(body + struct.pack("<I", zlib.crc32(body)))
