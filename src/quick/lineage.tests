import random

test "two nodes meet at their nearest common ancestor" (seed: u32) {
  var rng = random.new(seed)
  reach = rng.between(1, 6)
  parents = List.filled_by(60, node => u32(max(0, node - rng.between(1, reach))))
  links = List.filled_by(59, i => Link { from: parents[i + 1], to: u32(i + 1) })
  lineage = Lineage.of(60, links) else panic("a tree is connected")
  expect lineage.dominators == parents

  for first in u32(0)..60 {
    for second in u32(0)..60 {
      var a = first, b = second
      while a != b {
        if a > b { a = parents[a] } else { b = parents[b] }
      }

      expect lineage.meet(first, lineage.rank(second)) == a
    }
  }
}

expect Lineage.of(3, [Link { from: 0, to: 1 }]) is none

test "a node's count leaves out the node itself, and the paths that can be avoided" {
  links =
    [(0, 1), (1, 2), (1, 3), (2, 3)].map(((from, to)) => Link { from: u32(from), to: u32(to) })
  expect Lineage.of(4, links)?.count_above([false, true, true, true]) == [0, 0, 1, 1]
}
