// Merges the objects of one block into *clusters*.
//
// A cluster is a *head* and the objects that can only be reached through it. So its head dominates
// it, it's alive or dead as a whole, and every strong reference out of it leads to a head. Each
// gate is a head. An object that no head in its block leads to is garbage, and is in no cluster.
import masks
import ../snapshot { flag }
import ../stored { number_at, padding }
import ./bits
import ./edge_bits { Edge, new_edge, tag_of, target_of }
import ./grain { max_block }

// An object that's wide or has this many bytes is a cluster by itself. So no cluster has 4 GiB.
const large: u32 = (1 << 32) / max_block

// Most objects have at most this many references.
const copy_size = 4

// To spot a wide object's repeats, at least this many of its recent targets are remembered.
const least_recent = 512

// A block's share of the snapshot's columns.
pub data Block {
  first: u32,     // its first object
  size: Int,      // its number of objects
  starts: [u8],   // one more than `size`
  sizes: [u8],    // empty if bytes don't matter
  targets: [u8],  // from the first of `starts` on, with padding
  wide: Int,
} where 0 < size <= max_block

inline fn Block.start(self, index: Int) -> u32 { number_at(@starts, index) - number_at(@starts, 0) }

inline fn Block.degree(self, index: Int) -> u32 { @start(index + 1) - @start(index) }

inline fn Block.bytes(self, index: Int) -> u32 {
  if @sizes.is_empty() { 0 } else { number_at(@sizes, index) }
}

inline fn Block.each_strong_target(self, index: Int, visit: fn(u32)) {
  for reference in Int(@start(index))..@start(index + 1) {
    target = number_at(@targets, reference)
    if target < flag { visit(target) }
  }
}

// The same, without most repeats. A wide object may hold a few others millions of times.
inline fn Block.each_new_target(self, index: Int, visit: fn(u32)) {
  mask = (1 << u64(max(@degree(index) / 32, least_recent - 1)).bit_width()) - 1
  var recent = List.filled(mask + 1, flag)
  @each_strong_target(index, target => {
    if replace(edit recent[target & mask], target) != target { visit(target) }
  })
}

// `start` is where its references to heads begin, in a list of all clusters' references.
pub data Cluster { start: u32, bytes: u32 }

// The clusters of some blocks, in the order of their heads.
pub data Clusters {
  clusters: List<Cluster> = [],
  counts: List<u16> = [],   // each cluster's number of objects
  targets: List<u32> = [],  // the heads that they refer to
}

// Within a block, clusters are numbered from 1.
type ClusterNumber = u32 where it <= max_block

// The arrays that have an item for each object of a block. A fixed size saves tests of indexes.
type Tables {
  // Its cluster's number, or 0 if it's in none.
  cluster_of: [u16; max_block] = [0; max_block],
  // Whether it's a head. The item after the last object stands for every other target.
  stops: [Bool; max_block + 1] = [false; max_block + 1],
  starts: [u32; max_block + 1] = [0; max_block + 1],
  sizes: [u32; max_block] = [0; max_block],
  // For each cluster, its objects in the high half, and its bytes in the low.
  amounts: [u64; max_block + 1] = [0; max_block + 1],
}

// The memory for merging, which one block after another can use. An edge's tag is its holder's
// cluster.
pub type Merger {
  tables: Box<Tables> = Box.of(Tables {}),
  arrivals: List<Edge> = [],
  departures: List<Edge> = [],
  exits: List<Edge> = [],  // the edges that lead to heads
  exit_count: Size = 0,
  cluster_count: Size = 0,
  places: List<u32> = [],
}

pub fn Merger.cluster_of(self) -> [u16] { @tables.cluster_of[..] }

pub fn Merger.new() -> Merger { Merger {} }

// `heads` has a bit for each of the block's gates, and gets one for each of its other heads.
pub fn Merger.merge(edit self, block: Block, edit heads: [u64], edit out: Clusters) {
  has_loners = @tables.load(block)
  wide = if has_loners { isolate_loners(block, edit heads) } else { List<Int>() }
  room = min(Int(block.start(block.size)), block.size * block.wide) + block.size + padding
  @arrivals.grow_to(room, 0)
  @departures.grow_to(room, 0)
  @exits.grow_to(room, 0)

  if not @claim_objects(block, heads) {
    add_joins(block, edit heads)
    if not @claim_objects(block, heads) { panic("two clusters met at an object with one holder") }
  }

  @add_clusters(block, wide, edit out)
}

// Makes heads of the wide objects, the large ones, and all that those refer to in the block.
// Returns the wide ones.
fn isolate_loners(block: Block, edit heads: [u64]) -> List<Int> {
  var wide = List<Int>()
  for index in 0..block.size {
    is_wide = block.degree(index) > block.wide
    if is_wide { wide.push(index) } else if block.bytes(index) < large { continue }
    bits.add(edit heads, u32(index))
    block.each_strong_target(index, target => {
      if target -% block.first < block.size { bits.add(edit heads, target - block.first) }
    })
  }

  wide
}

// Returns whether any object is wide or large.
simd fn Tables.load(edit self, block: Block) -> Bool {
  (starts, sizes) = (block.starts[..4 * (block.size + 1)], block.sizes)
  for i in 0..block.size + 1 { @starts[i] = number_at(starts, i) }
  edit copies = @sizes[..sizes.size / 4]
  var widest = u32(0), largest = u32(0)
  for i in 0..block.size {
    (start, end) = (@starts[i], @starts[i + 1])
    widest = max(widest, max(start, end) - start)
  }

  for i in 0..copies.size {
    size = number_at(sizes, i)
    copies[i] = size
    largest = max(largest, size)
  }

  widest > block.wide or largest >= large
}

// Makes a head of each object that the block refers to more than once.
fn add_joins(block: Block, edit heads: [u64]) {
  var holders = List.filled(max_block + 1, u32(0))
  for reference in 0..Int(block.start(block.size)) {
    holders[min(number_at(block.targets, reference) -% block.first, u32(block.size))] += 1
  }

  for index in 0..block.size {
    if holders[index] > 1 { bits.add(edit heads, u32(index)) }
  }
}

// Searches from all the heads at once, a level at a time. Returns false if two clusters meet at an
// object that isn't a head.
simd fn Merger.claim_objects(edit self, block: Block, heads: [u64]) -> Bool {
  edit tables = @tables.value
  tables.cluster_of.fill(0)
  tables.stops.fill(false)
  tables.stops[block.size] = true
  edit arrivals = @arrivals[..]
  var count: Size = 0
  for i, word in heads {
    var rest = word
    while rest != 0 {
      index = 64 * i + masks.first_set_bit(rest)
      rest = masks.clear_first_set_bit(rest)
      tables.stops[index] = true
      arrivals[count] = new_edge(block.first + u32(index), u32(count + 1))
      count += 1
    }
  }

  tables.amounts[..count + 1].fill(0)
  @cluster_count = count
  @exit_count = 0
  while count > 0 {
    departure_count =
      depart(block, edit tables, arrivals[..count], edit @departures) else return false
    departures = @departures[..departure_count]
    (arrival_count, exit_count) = arrive(
      block,
      tables,
      departures,
      edit arrivals[..departure_count],
      edit @exits[@exit_count..][..departure_count],
    )
    count = arrival_count
    @exit_count += exit_count
  }

  true
}

// Gives each object that was arrived at to its cluster, and lists its references. Returns how many
// those are. Copying a fixed number of them saves a branch that can't be predicted.
simd fn depart(
  block: Block,
  edit tables: Tables,
  arrivals: [Edge],
  edit departures: [Edge],
) -> Size? {
  Block { first, targets, wide, .. } = block
  first_reference = tables.starts[0]
  few = min(wide, copy_size)
  var count: Size = 0
  for arrival in arrivals {
    index = Int(target_of(arrival)) - first
    cluster = ClusterNumber(tag_of(arrival))
    if tables.cluster_of[index] != 0 {
      if tables.cluster_of[index] != cluster { return none }
      continue
    }

    tables.cluster_of[index] = u16(cluster)
    tables.amounts[cluster] += (u64(1) << 32) | tables.sizes[index]
    start = Int(tables.starts[index]) - first_reference
    degree = Int(tables.starts[index + 1] - tables.starts[index])
    copy_edges(targets, start, arrival, edit departures, count)
    if degree > few {
      if degree > wide { continue }
      for at in copy_size..degree by copy_size {
        copy_edges(targets, start + at, arrival, edit departures, count + at)
      }
    }

    count += degree
  }

  count
}

// The copies get the tag of `like`.
inline fn copy_edges(targets: [u8], from: Int, like: Edge, edit edges: [Edge], to: Int) {
  source = targets[4 * from..4 * (from + copy_size)]
  var row = [Edge(0); copy_size]
  for k in 0..copy_size { row[k] = new_edge(number_at(source, k), tag_of(like)) }
  edges[to..to + copy_size].copy_from(row)
}

// Divides the strong edges into those that lead to heads and the rest, and returns how many each
// list got. To save a branch, an edge is written to both, and counted only where it belongs.
fn arrive(
  block: Block,
  tables: Tables,
  departures: [Edge],
  edit arrivals: [Edge],
  edit exits: [Edge],
) -> (Size, Size) {
  require arrivals.size == departures.size, exits.size == departures.size

  (first, size) = (block.first, u32(block.size))
  var arrival_count: Size = 0, exit_count: Size = 0
  for i, next in departures {
    // This shows that both writes are in range, so they need no guards.
    invariant arrival_count <= i and exit_count <= i

    stops = tables.stops[min(target_of(next) -% first, size)]
    arrivals[arrival_count] = next
    arrival_count += Int(not stops)
    exits[exit_count] = next
    exit_count += Int(stops & (target_of(next) < flag))
  }

  (arrival_count, exit_count)
}

// Groups the exits by their clusters, with a counting sort. A wide object's weren't searched.
fn Merger.add_clusters(edit self, block: Block, wide: [Int], edit out: Clusters) {
  exits = @exits[..@exit_count]
  @places.clear()
  @places.grow_to(@cluster_count + 1, 0)
  edit places = @places[..]
  for exit in exits { places[tag_of(exit)] += 1 }
  for index in wide {
    block.each_new_target(index, _ => { places[@tables.cluster_of[index]] += 1 })
  }

  before = out.clusters.size
  out.clusters.grow_by(places.size - 1, Cluster { start: 0, bytes: 0 })
  out.counts.grow_by(places.size - 1, 0)
  edit clusters = out.clusters[before..]
  edit counts = out.counts[before..]
  var end = u32(out.targets.size)
  for i, amount in @tables.amounts[1..places.size] {
    clusters[i] = Cluster { start: end, bytes: u32.wrap(amount) }
    counts[i] = u16(amount >> 32)
    end += replace(edit places[i + 1], end)
  }

  out.targets.grow_to(end, 0)
  edit targets = out.targets[..]
  for exit in exits {
    edit place = places[tag_of(exit)]
    targets[place] = target_of(exit)
    place += 1
  }

  for index in wide {
    var place = places[@tables.cluster_of[index]]
    block.each_new_target(index, target => {
      targets[place] = target
      place += 1
    })
  }
}
