# Notes

## Open questions
- Should "the biggest holders" include an object that's inside a bigger holder? Here it does, so the
  list is exactly the largest retained sizes, and those sizes can overlap.
- Should growth by type count garbage that hasn't been collected yet? Here it doesn't, since nothing
  is holding that memory.

## Rules that must always hold
1. An object's retained size is exactly the bytes that would become unreachable without it,
   including its own.
2. Every chain that I'm shown follows real references from a root, and no shorter one exists.
3. A weak reference never keeps anything alive: not in a size, not in a chain and not in growth.
4. No bigger holder is missing from the list.
5. The growth of the types adds up to the growth of the live heap.
6. A damaged snapshot is refused with a reason. It never crashes the command or gives a report.
7. A heap of millions of objects takes seconds, whatever its shape.
