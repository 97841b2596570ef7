# A second writer of the snapshot format, which shares nothing with the command's.
import struct
import zlib
from array import array

FLAG = 1 << 31
LARGEST = 2**32 - 1  # an object's size


def save(path, sizes, references, names=("Node",), type_of=lambda at: 0, label_of=None):
    """Object i has sizes[i] bytes and the type names[type_of(i)], and holds references(i). Object 0
    is the root set. A target with FLAG added is weak. The references are an array's elements,
    unless label_of(holder, target) gives their labels."""
    starts, targets, labels = array("I", [0]), array("I"), array("I")
    for holder in range(len(sizes)):
        held = references(holder)
        targets.extend(held)
        if label_of:
            labels.extend([label_of(holder, target) for target in held])
        else:
            labels.extend(range(FLAG, FLAG + len(held)))
        starts.append(len(targets))

    types = array("I", map(type_of, range(len(sizes))))
    save_columns(path, names, types, array("I", sizes), starts, targets, labels)


def save_columns(path, names, types, sizes, starts, targets, labels):
    body = b"HEAPSNP1" + struct.pack("<3I", len(names), len(sizes), len(targets))
    body += b"".join(struct.pack("<I", len(name)) + name.encode() for name in names)
    body += b"".join(column.tobytes() for column in [types, sizes, starts, targets, labels])
    with open(path, "wb") as file:
        file.write(body + struct.pack("<I", zlib.crc32(body)))
