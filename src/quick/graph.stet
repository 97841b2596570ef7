// The second pass over a stored snapshot. It reduces the heap to the graph of its clusters, which
// is several times smaller, and is all of the heap that's ever in memory.
import cores
import masks
import ../checksum { Checksum }
import ../snapshot { root_set }
import ../stored { Declined, Piece, Stored, number_at, padding }
import ./clusters { Block, Cluster, Clusters, Merger }
import ./gates { Gates }
import ./grain { Grain }

// Which of 32 objects are heads, and the cluster that the first of those has, or would have.
data Heads { is_head: u32 = 0, first_cluster: u32 = 0 }

// The clusters of a batch's objects. A *run* is some neighbors in a block that have the same one.
pub data Runs {
  firsts: List<u64> = [],    // a bit for the first object of each run
  clusters: List<u16> = [],  // each run's cluster, counted from 1 in its block, or 0 for none
}

// The checksums of the columns that were read.
pub data Checksums {
  sizes: Checksum = Checksum {},
  starts: Checksum = Checksum {},
  targets: Checksum = Checksum {},
}

// A batch's clusters are numbered in a row, but the batches come in whatever order they finished.
pub type Graph {
  pub readonly grain: Grain,
  pub readonly has_amounts: Bool,
  pub readonly clusters: List<Cluster>,  // and one more, to end the last one's references
  pub readonly counts: List<u16>,
  pub readonly targets: List<u32>,  // clusters, and then padding
  pub readonly runs: List<Runs>,    // for each batch
  pub readonly checksums: Checksums,
  pub readonly bytes: Int = 0,  // of all the clusters
  heads: List<Heads>,
}

data Batch {
  number: Int,
  heads: List<u64>,  // a bit for each object
  merged: Clusters = Clusters {},
  bytes: Int = 0,
  runs: Runs = Runs {},
  checksums: Checksums = Checksums {},
}

// Unless `has_amounts` is true, the sizes aren't read, and every cluster has 0 bytes, and there are
// no counts.
pub fn Graph.of(heap: Stored, grain: Grain, has_amounts: Bool) -> Graph fails Declined {
  Graph.behind(Gates.find(heap, grain), heap, grain, has_amounts)
}

fn Graph.behind(gates: Gates, heap: Stored, grain: Grain, has_amounts: Bool) -> Graph
    fails Declined {
  batch_count = heap.object_count.ceil_div(grain.batch_size())
  var empty = Graph {
    grain,
    has_amounts,
    clusters: [],
    counts: [],
    targets: [],
    runs: List.filled(batch_count, Runs {}),
    checksums: Checksums {},
    heads: List.filled(2 * gates.is_gate.size, Heads {}),
  }

  // Room that's never used takes no memory.
  empty.clusters.reserve_exact(heap.object_count + 1)
  empty.counts.reserve_exact(heap.object_count)
  empty.targets.reserve_exact(heap.reference_count + padding)

  var (graph, checksums) = cores.fold(
    List.filled_by(batch_count, number => number),
    :any_order,
    (take empty, List.filled(batch_count, Checksums {})),
    number => Batch.read(heap, grain, gates, number, has_amounts),
    (edit so_far, take batch) => {
      so_far.1[batch.number] = batch.checksums
      so_far.0.add(batch)
    },
  )

  for later in checksums {
    graph.checksums.sizes.join(later.sizes)
    graph.checksums.starts.join(later.starts)
    graph.checksums.targets.join(later.targets)
  }

  // If the file has changed since the first pass, a target may not be a head.
  if graph.checksums.targets != gates.targets { fail Declined {} }

  heads = graph.heads[..]
  graph.targets.parallel_chunks(
    grain.references,
    (_, edit part) => number_targets(heads, edit part),
  )
  graph.clusters.push(Cluster { start: u32(graph.targets.size), bytes: 0 })
  graph.targets.grow_by(padding, 0)
  graph
}

fn Batch.read(heap: Stored, grain: Grain, gates: Gates, number: Int, has_amounts: Bool) -> Batch
    fails Declined {
  first = number * grain.batch_size()
  size = min(grain.batch_size(), heap.object_count - first)
  (first_block, end_block) = (first / grain.block, (first + size).ceil_div(grain.block))
  var batch = Batch { number, heads: copy gates.is_gate[first / 64..(first + size).ceil_div(64)] }
  batch.merged.clusters.reserve(size)
  batch.merged.counts.reserve(size)
  batch.merged.targets.reserve(gates.block_starts[end_block] - gates.block_starts[first_block])
  batch.runs.firsts.reserve(batch.heads.size)

  var pieces = Pieces {}, merger = Merger.new()
  for from in first..first + size by grain.read_size() {
    to = min(from + grain.read_size(), first + size)
    pieces.read(heap, from, to, has_amounts, edit batch.checksums)
    for object in from..to by grain.block {
      block = pieces.block(grain, from, object, min(grain.block, to - object))
      bounds = gates.block_starts[object / grain.block..]
      if number_at(block.starts, 0) != bounds[0]
          or number_at(block.starts, block.size) != bounds[1] {
        fail Declined {}
      }

      edit heads = batch.heads[(object - first) / 64..][..block.size.ceil_div(64)]
      merger.merge(block, edit heads, edit batch.merged)
      batch.runs.add(merger.cluster_of()[..block.size.round_up(64)])
    }
  }

  batch.runs.clusters.shrink_to_fit()
  batch.bytes = batch.merged.clusters.sum(cluster => Int(cluster.bytes))
  batch
}

// The columns of a few blocks.
type Pieces {
  starts: Piece = Piece.new(),
  sizes: Piece = Piece.new(),
  targets: Piece = Piece.new(),
}

fn Pieces.read(
  edit self,
  heap: Stored,
  from: Int,
  to: Int,
  has_amounts: Bool,
  edit checksums: Checksums,
) fails Declined {
  heap.read(:starts, from, to + 1, edit @starts)
  heap.read(:targets, @starts.at(0), @starts.at(to - from), edit @targets)
  if has_amounts { heap.read(:sizes, from, to, edit @sizes) }

  // The last start is also the next piece's first.
  checksums.starts.add(@starts.bytes()[if from == 0 { 0 } else { 4 }..])
  checksums.targets.add(@targets.bytes())
  checksums.sizes.add(@sizes.bytes())
}

// The pieces begin at the object `from`, and the block at `first`.
fn Pieces.block(self, grain: Grain, from: Int, first: Int, size: Int) -> Block {
  at = first - from
  Block {
    first: u32(first),
    size,
    starts: @starts.bytes()[4 * at..4 * (at + size + 1)],
    sizes: if @sizes.size > 0 { @sizes.bytes()[4 * at..4 * (at + size)] } else { @sizes.bytes() },
    targets: @targets.padded_bytes()[4 * Int(@starts.at(at) - @starts.at(0))..],
    wide: grain.wide,
  }
}

// Adds a block, whose size is a multiple of 64.
simd fn Runs.add(edit self, cluster_of: [u16]) {
  var count = @clusters.size
  @clusters.grow_by(cluster_of.size, 0)
  edit kept = @clusters[..]
  for at in 0..cluster_of.size by 64 {
    group = cluster_of[at..at + 64]
    var firsts = u64(0)
    if at == 0 {
      firsts = masks.bitmask_x64(k => k == 0 or group[k] != group[k - 1])
    } else {
      before = cluster_of[at - 1..at + 63]
      firsts = masks.bitmask_x64(k => group[k] != before[k])
    }

    @firsts.push(firsts)
    while firsts != 0 {
      kept[count] = group[masks.first_set_bit(firsts)]
      count += 1
      firsts = masks.clear_first_set_bit(firsts)
    }
  }

  @clusters.truncate(count)
}

fn Graph.add(edit self, take batch: Batch) {
  var first_cluster = u32(@clusters.size)
  edit heads = @heads[batch.number * @grain.batch_size() / 32..]
  for i in 0..2 * batch.heads.size {
    is_head = u32.wrap(batch.heads[i / 2] >> (32 * (i % 2)))
    heads[i] = Heads { is_head, first_cluster }
    first_cluster += u32(is_head.count_ones())
  }

  offset = u32(@targets.size)
  for edit cluster in batch.merged.clusters { cluster.start += offset }
  @clusters.extend(batch.merged.clusters)
  if @has_amounts { @counts.extend(batch.merged.counts) }
  @targets.extend(batch.merged.targets)
  @bytes += batch.bytes
  @runs[batch.number] = take batch.runs
}

// Replaces each head by its cluster.
simd fn number_targets(heads: [Heads], edit targets: [u32]) {
  for i in 0..targets.size {
    if i + 64 < targets.size { heads.prefetch(targets[i + 64] / 32) }
    targets[i] = first_cluster_from(heads, targets[i])
  }
}

inline fn first_cluster_from(heads: [Heads], object: u32) -> u32 {
  Heads { is_head, first_cluster } = heads[object / 32]
  first_cluster + u32((is_head & ((u32(1) << (object % 32)) - 1)).count_ones())
}

// The number of clusters.
pub fn Graph.size(self) -> Int { @clusters.size - 1 }

pub fn Graph.stripe_count(self) -> Int { @size().ceil_div(@grain.stripe()) }

pub fn Graph.root(self) -> u32 { @first_cluster_from(root_set) }

// The cluster of the first head that's at or after `object` in its batch.
pub fn Graph.first_cluster_from(self, object: u32) -> u32 { first_cluster_from(@heads, object) }

pub fn Graph.is_head(self, object: u32) -> Bool {
  (@heads[object / 32].is_head >> (object % 32)) & 1 == 1
}

pub fn Graph.head_of(self, cluster: u32) -> u32 {
  for batch, heads in @heads.chunks(@grain.batch_size() / 32) {
    at = heads.partition_point(some_heads => some_heads.first_cluster <= cluster) - 1
    Heads { is_head, first_cluster } = heads.get(at) else continue
    if cluster - first_cluster >= is_head.count_ones() { continue }

    var rest = u64(is_head)
    for _ in first_cluster..cluster { rest = masks.clear_first_set_bit(rest) }
    return u32(batch * @grain.batch_size() + 32 * at + masks.first_set_bit(rest))
  }

  panic("there's no such cluster")
}

pub inline fn Graph.targets_of(self, cluster: u32) -> [u32] {
  @targets[@clusters[cluster].start..@clusters[cluster + 1].start]
}
