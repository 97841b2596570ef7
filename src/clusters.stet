// Merges the objects of one block into *clusters*.
//
// A cluster is a *head* and the objects that can only be reached through it. So its head dominates
// it, it's alive or dead as a whole, and every strong reference out of it leads to a head. Each
// gate is a head. An object that no head in its block leads to is garbage, and is in no cluster.
import masks
import ./grain { max_block }
import ./snapshot { flag }
import ./stored { number_at, padding }

// An object that's wide or has this many bytes is a cluster by itself. So no cluster has 4 GiB.
const large: u32 = (1 << 32) / max_block

// A block's share of the snapshot's columns.
pub data Block {
  first: u32,     // its first object
  size: Int,      // its number of objects
  starts: [u8],   // one more than `size`
  sizes: [u8],    // empty if bytes don't matter
  targets: [u8],  // from the first of `starts` on, with padding
  wide: Int,
} where 0 < size <= max_block

inline fn Block.start(self, index: Int) -> u32 { number_at(@starts, index) - number_at(@starts, 0) }

inline fn Block.degree(self, index: Int) -> u32 { @start(index + 1) - @start(index) }

inline fn Block.bytes(self, index: Int) -> u32 {
  if @sizes.is_empty() { 0 } else { number_at(@sizes, index) }
}

inline fn Block.each_strong_target(self, index: Int, visit: fn(u32)) {
  for reference in Int(@start(index))..@start(index + 1) {
    target = number_at(@targets, reference)
    if target < flag { visit(target) }
  }
}

// `start` is where its references to heads begin, in a list of all clusters' references.
pub data Cluster { start: u32, bytes: u32 }

// The clusters of some blocks, in the order of their heads.
pub data Clusters {
  clusters: List<Cluster> = [],
  counts: List<u16> = [],   // each cluster's number of objects
  targets: List<u32> = [],  // the heads that they refer to
}

// A reference's target in the low half, and the number of its holder's cluster in the high half.
// Within a block, clusters are numbered from 1.
type Edge = u64

inline fn target_of(edge: Edge) -> u32 { u32.wrap(edge) }

// The memory for merging, which one block after another can use.
pub type Merger {
  // For each object of the last block, its cluster's number, or 0 if it's in none.
  pub readonly owners: List<u16> = List.filled(max_block, 0),
  // 1 for each head. The last item stands for all the targets outside the block, and weak ones.
  stops: List<u8> = List.filled(max_block + 1, 0),
  amounts: List<u64> = [],  // each cluster's objects in the high half, and bytes in the low
  arrivals: List<Edge> = [],
  departures: List<Edge> = [],
  exits: List<Edge> = [],  // the edges that lead to heads
  exit_count: Size = 0,
  places: List<u32> = [],
}

pub fn Merger.new() -> Merger { Merger {} }

// `heads` has a bit for each of the block's gates, and gets one for each of its other heads.
pub fn Merger.merge(edit self, block: Block, edit heads: [u64], edit out: Clusters) {
  wide = isolate_loners(block, edit heads)
  room = min(Int(block.start(block.size)), block.size * block.wide) + block.size + padding
  @arrivals.grow_to(room, 0)
  @departures.grow_to(room, 0)
  @exits.grow_to(room, 0)

  if not @claim_objects(block, heads) {
    add_joins(block, edit heads)
    if not @claim_objects(block, heads) { panic("two clusters met at an object with one holder") }
  }

  @add_clusters(block, wide, edit out)
}

inline fn add_head(edit heads: [u64], index: Int) { heads[index / 64] |= u64(1) << (index % 64) }

// Makes heads of the wide objects, the large ones, and all that those refer to in the block.
// Returns the wide ones.
fn isolate_loners(block: Block, edit heads: [u64]) -> List<Int> {
  var wide = List<Int>()
  if not has_loners(block.starts, block.sizes, u32(block.wide)) { return wide }
  for index in 0..block.size {
    is_wide = block.degree(index) > block.wide
    if is_wide { wide.push(index) } else if block.bytes(index) < large { continue }
    add_head(edit heads, index)
    block.each_strong_target(index, target => {
      if target -% block.first < block.size { add_head(edit heads, target - block.first) }
    })
  }

  wide
}

simd fn has_loners(starts: [u8], sizes: [u8], wide: u32) -> Bool {
  var widest = 0, largest = u32(0)
  for i in 1..starts.size / 4 {
    widest = max(widest, Int(number_at(starts, i)) - number_at(starts, i - 1))
  }

  for i in 0..sizes.size / 4 { largest = max(largest, number_at(sizes, i)) }
  widest > wide or largest >= large
}

// Makes a head of each object that the block refers to more than once.
fn add_joins(block: Block, edit heads: [u64]) {
  var holders = List.filled(max_block + 1, u32(0))
  for reference in 0..Int(block.start(block.size)) {
    holders[min(number_at(block.targets, reference) -% block.first, u32(block.size))] += 1
  }

  for index in 0..block.size {
    if holders[index] > 1 { add_head(edit heads, index) }
  }
}

// Searches from all the heads at once, a level at a time. Returns false if two clusters meet at an
// object that isn't a head.
fn Merger.claim_objects(edit self, block: Block, heads: [u64]) -> Bool {
  @owners.fill(0)
  @stops.fill(0)
  @stops[block.size] = 1
  var count = 0
  for i, word in heads {
    var rest = word
    while rest != 0 {
      index = 64 * i + masks.first_set_bit(rest)
      rest = masks.clear_first_set_bit(rest)
      @stops[index] = 1
      @arrivals[count] = (u64(count + 1) << 32) | u64(block.first + index)
      count += 1
    }
  }

  @amounts.clear()
  @amounts.grow_to(count + 1, 0)
  @exit_count = search(
    block,
    @stops,
    count,
    edit @arrivals,
    edit @departures,
    edit @exits,
    edit @owners,
    edit @amounts,
  ) else return false

  true
}

// Returns the number of exits. Neither inner loop has a branch that depends on the heap's shape,
// apart from rare ones. An item is written whether it's wanted or not, and counted only if it is.
simd fn search(
  block: Block,
  stops: [u8],
  head_count: Size,
  edit arrivals: [Edge],
  edit departures: [Edge],
  edit exits: [Edge],
  edit owners: [u16],
  edit amounts: [u64],
) -> Size? {
  Block { first, size, starts, sizes, targets, wide } = block
  first_reference = number_at(starts, 0)
  var arrival_count = head_count, exit_count: Size = 0
  while arrival_count > 0 {
    var departure_count: Size = 0
    for arrival in arrivals[..arrival_count] {
      index = Int(target_of(arrival)) - first
      cluster = u16(arrival >> 32)
      if owners[index] != 0 {
        if owners[index] != cluster { return none }
        continue
      }

      owners[index] = cluster
      if not sizes.is_empty() { amounts[cluster] += (u64(1) << 32) | number_at(sizes, index) }

      start = Int(number_at(starts, index)) - first_reference
      degree = Int(number_at(starts, index + 1)) - number_at(starts, index)
      tag = u64(cluster) << 32
      copy_edges(targets, start, tag, edit departures, departure_count)
      if degree > padding or degree > wide {
        if degree > wide { continue }
        for at in padding..degree by padding {
          copy_edges(targets, start + at, tag, edit departures, departure_count + at)
        }
      }

      departure_count += degree
    }

    arrival_count = 0
    for edge in departures[..departure_count] {
      target = target_of(edge)
      stop = stops[min(target -% first, u32(size))]
      arrivals[arrival_count] = edge
      arrival_count += 1 - Int(stop)
      exits[exit_count] = edge
      exit_count += Int(stop) - Int(target / flag)
    }
  }

  exit_count
}

inline fn copy_edges(targets: [u8], from: Int, tag: u64, edit edges: [Edge], to: Int) {
  source = targets[4 * from..4 * (from + padding)]
  var row = [u64(0); padding]
  for k in 0..padding { row[k] = tag | number_at(source, k) }
  edges[to..to + padding].copy_from(row)
}

// Groups the exits by their clusters, with a counting sort. A wide object's weren't searched.
fn Merger.add_clusters(edit self, block: Block, wide: [Int], edit out: Clusters) {
  exits = @exits[..@exit_count]
  @places.clear()
  @places.grow_to(@amounts.size, 0)
  edit places = @places[..]
  for exit in exits { places[exit >> 32] += 1 }
  for index in wide {
    block.each_strong_target(index, _ => { places[@owners[index]] += 1 })
  }

  before = out.clusters.size
  out.clusters.grow_by(places.size - 1, Cluster { start: 0, bytes: 0 })
  out.counts.grow_by(places.size - 1, 0)
  edit clusters = out.clusters[before..]
  edit counts = out.counts[before..]
  var end = u32(out.targets.size)
  for i, amount in @amounts[1..] {
    clusters[i] = Cluster { start: end, bytes: u32.wrap(amount) }
    counts[i] = u16(amount >> 32)
    end += replace(edit places[i + 1], end)
  }

  out.targets.grow_to(end, 0)
  edit targets = out.targets[..]
  for exit in exits {
    edit place = places[exit >> 32]
    targets[place] = target_of(exit)
    place += 1
  }

  for index in wide {
    var place = places[@owners[index]]
    block.each_strong_target(index, target => {
      targets[place] = target
      place += 1
    })
  }
}
