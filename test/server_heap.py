# Writes the heap of a long-running server, which keeps its data in hash maps. test/server.py uses
# a small one, and README.md's table of times has a large one:
#
#     python3 test/server_heap.py FILE ENTRIES
#
# 4,750,000 entries make 20 million objects and 31 million references.
import random
import sys
from array import array

from heaps import FLAG, save_columns

MAP_COUNT = 40
RECORD_TYPES = 2000
LINKED_MAP = 0


def save(path, entry_count, has_services=False):
    """With `has_services`, each map is in a service of its own, and a table holds the shared
    strings. Otherwise one array has all the maps, and only records hold those strings."""
    rng = random.Random(entry_count)
    shared_count = entry_count * 4 // 19
    names = ["(roots)", "Array", "Service", "HashMap", "Entry[]", "Entry", "String", "field"]
    ROOTS, ARRAY, SERVICE, MAP, BUCKETS, ENTRY, STRING, FIELD = range(len(names))
    first_record_type = len(names)
    names += [f"Record{i}" for i in range(RECORD_TYPES)]

    # A map's service comes just before it, and its buckets just after. An entry is followed by its
    # key, its record and the record's string.
    maps = range(4, 4 + 3 * MAP_COUNT, 3)
    shared = range(3 + 3 * MAP_COUNT, 3 + 3 * MAP_COUNT + shared_count)
    entries = range(shared.stop, shared.stop + 4 * entry_count, 4)

    shares = [1 / (i + 1) for i in range(MAP_COUNT)]
    map_of = rng.choices(range(MAP_COUNT), shares, k=entry_count)
    members = [[] for _ in maps]
    for entry, number in zip(entries, map_of):
        if rng.random() >= 0.2:
            members[number].append(entry)

    buckets, following = [], {}
    for held in members:
        rng.shuffle(held)
        slots = [0] * (len(held) * 4 // 3 + 1)
        for entry in held:
            slot = rng.randrange(len(slots))
            if slots[slot]:
                following[entry] = [slots[slot]]
            slots[slot] = entry
        buckets.append(slots)

    linked = members[LINKED_MAP]
    rng.shuffle(linked)
    for before, after in zip(linked, linked[1:]):
        following.setdefault(before, []).append(after)
        following.setdefault(after, []).append(before)

    types, sizes, starts, targets = array("I"), array("I"), array("I", [0]), array("I")

    def add(kind, size, held=()):
        types.append(kind)
        sizes.append(size)
        targets.extend(held)
        starts.append(len(targets))

    add(ROOTS, 0, [1, 2] if has_services else [1])
    add(ARRAY, 16 + 8 * MAP_COUNT, [at - 1 for at in maps] if has_services else maps)
    add(ARRAY, 16 + 8 * shared_count, shared if has_services else [])
    for number, at in enumerate(maps):
        add(SERVICE, 32, [at])
        add(MAP, 48, [at + 1] + (linked[:1] + linked[-1:] if number == LINKED_MAP else []))
        add(BUCKETS, 16 + 8 * len(buckets[number]), filter(None, buckets[number]))
    for _ in shared:
        add(STRING, 8 * rng.randrange(3, 12))
    for entry, number in zip(entries, map_of):
        add(ENTRY, 48, [entry + 1, entry + 2, *following.get(entry, ())])
        add(STRING, 8 * rng.randrange(3, 8))
        held, chance = [entry + 3, rng.choice(shared), maps[number]], rng.random()
        if chance < 0.4:
            held.append(rng.choice(entries) + 2 + (0 if chance < 0.3 else FLAG))
        kind = rng.randrange(RECORD_TYPES)
        add(first_record_type + kind, 48 + 8 * (kind % 16), held)
        add(STRING, 8 * rng.randrange(3, 24))

    save_columns(path, names, types, sizes, starts, targets, array("I", [FIELD]) * len(targets))


if __name__ == "__main__":
    save(sys.argv[1], int(sys.argv[2]))
