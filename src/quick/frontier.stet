// Lists the references of a set of clusters, for the searches of the graph.
//
// A search keeps its frontier as a bit for each cluster, and the cores share it out in *stripes*.
// Taking the clusters in order reads the graph in order, which is several times faster.
import masks
import ../stored { padding }
import ./edge_bits { Edge, new_edge }
import ./graph { Graph }

// Loads are started this many steps early.
pub const lead = 16

// The most edges that are passed on at once.
const group_size = 1024

pub inline fn has(marks: [u64], index: u32) -> Bool { (marks[index / 64] >> (index % 64)) & 1 == 1 }
pub inline fn add(edit marks: [u64], index: u32) { marks[index / 64] |= u64(1) << (index % 64) }

pub simd fn count(marks: [u64]) -> Int { marks.sum(word => word.count_ones()) }

// Adds the indexes of the set bits to `found`. The first word's lowest bit has index `first`.
pub simd fn list_bits(words: [u64], first: Int, edit found: List<u32>) {
  var at = found.size
  found.grow_by(count(words), 0)
  edit indexes = found[..]
  for from in 0..words.size by 64 {
    var used = nonzero(words[from..])
    while used != 0 {
      i = from + masks.first_set_bit(used)
      used = masks.clear_first_set_bit(used)
      base = u32(first + 64 * i)
      var rest = words[i]
      while rest != 0 {
        indexes[at] = base + u32(masks.first_set_bit(rest))
        at += 1
        rest = masks.clear_first_set_bit(rest)
      }
    }
  }
}

// A bit for each of the first 64 words.
inline fn nonzero(words: [u64]) -> u64 {
  if words.size >= 64 { return masks.bitmask_x64(k => words[k] != 0) }
  var bits = u64(0)
  for k, word in words { bits |= u64(Int(word != 0)) << k }
  bits
}

// Passes the references of `clusters` to `handle`, a group at a time. `tag_for` is given a
// position in `clusters`.
pub inline fn each_group(
  graph: Graph,
  clusters: [u32],
  tag_for: fn(Int) -> u32,
  handle: fn(edit [Edge]),
) {
  (records, targets) = (graph.clusters[..], graph.targets[..])
  var group = [Edge(0); group_size + padding], size: Size = 0
  for i, cluster in clusters {
    if i + 2 * lead < clusters.size {
      records.prefetch(Int(clusters[i + 2 * lead]) + 1)
      upcoming = Int(records[clusters[i + lead]].start)
      targets.prefetch(upcoming)
      targets.prefetch(upcoming + padding - 1)
    }

    // Copying a fixed number saves a branch that can't be predicted.
    var start = Int(records[cluster].start)
    end = Int(records[Int(cluster) + 1].start)
    tag = new_edge(0, tag_for(i))
    loop {
      if size > group_size {
        handle(edit group[..size])
        size = 0
      }

      source = targets[start..start + padding]
      var row = [Edge(0); padding]
      for k in 0..padding { row[k] = tag | source[k] }
      group[size..size + padding].copy_from(row)
      size += min(end - start, padding)
      start += padding
      if start >= end { break }
    }
  }

  handle(edit group[..size])
}

// Moves the edges that are wanted to the front, with no branch, and returns how many there are.
pub inline fn retain(edit edges: [Edge], is_wanted: fn(Edge) -> Bool) -> Size {
  var kept: Size = 0
  for i in 0..edges.size {
    next = edges[i]
    edges[kept] = next
    kept += Int(is_wanted(next))
  }

  kept
}
