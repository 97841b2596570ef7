// Finds exactly what each node of a skeleton retains, without a dominator for every other object.
//
// A cluster's *keeper* is the nearest node that dominates it. Keepers spread from the nodes along
// the references, and where two come to the same cluster, it gets the node at which they meet in
// the dominator tree. A cluster whose keeper has changed passes the new one on.
//
// The tree itself starts from the links between nodes. If what arrives at a node is from outside
// its dominator's subtree, there's a path that those missed. So a link is added, and the tree is
// built again. That only moves nodes up, so the keepers found so far are still good to start from.
//
// A *shade* spreads along with each keeper. The nodes' references start out with various shades,
// and a cluster keeps the first shade that comes to it. All that a cluster dominates hears only
// from it, and so ends up with its keeper and its shade. So no cluster retains more than the bytes
// of all those that have the same two.
import masks
import parallel
import ./edge_bits { Edge, new_edge, tag_of, target_of }
import ./frontier { has, lead }
import ./graph { Graph }
import ./holders { Amount }
import ./lineage { Lineage }
import ./skeleton { Link, Skeleton }
import ./stored { Declined }

// A tangled heap could take very many passes, so after this many passes' work, it's declined. A
// small heap's pass counts as `least_pass` steps, since it can afford more of them.
const max_passes = 12
const least_pass = 100_000

const sender_count = 8

// 1 more than a cluster's keeper, with its shade in the bits below, or 0 if nothing has come to it.
// An opened cluster's mark is for what arrives at its head, and isn't passed on.
type Mark = u16
type ShadeBits = Int where 0 <= it <= 8

// Only the low bits of `shade` count.
inline fn new_mark(keeper: u32, shade: Int, bits: ShadeBits) -> Mark {
  u16(((Int(keeper) + 1) << bits) | (shade & ((1 << bits) - 1)))
}

inline fn keeper_of(mark: Mark, bits: ShadeBits) -> u32 { u32(mark >> bits) - 1 }

// A mark on its way to a cluster, which is given by its position in its stripe.
data Letter { position: u16, mark: Mark }

// One core's letters for each stripe, and the targets and keepers that it sent last. Many
// references lead to the same few objects, and sending one a keeper again can't change anything.
type Sender {
  shade_bits: ShadeBits,
  letters: List<List<Letter>>,
  recent: List<Edge>,
  work: Int = 0,
}

const recent_size = 4096

pub type Keepers {
  marks: List<Mark>,
  shade_bits: ShadeBits,
  pub readonly lineage: Lineage,
  waiting: List<u64>,  // a bit for each cluster whose mark has to be passed on
  work_left: Int,
}

pub fn Keepers.of(graph: Graph, skeleton: Skeleton) -> Keepers fails Declined {
  var links = copy skeleton.links
  var keepers = Keepers {
    marks: List.filled(graph.size(), 0),
    shade_bits: min(16 - u64(skeleton.objects.size).bit_width(), 8),
    lineage: Lineage.of(skeleton.objects.size, links) else fail Declined {},
    waiting: List.filled(skeleton.is_opened.size, 0),
    work_left: max_passes * max(graph.size() + graph.targets.size, least_pass),
  }

  loop {
    keepers.spread(graph, skeleton)
    known = links.size
    for node, opened in skeleton.opened {
      arrived = replace(edit keepers.marks[opened.cluster], 0)
      dominator = keepers.lineage.dominators[node]
      if arrived == 0 { continue }
      keeper = keeper_of(arrived, keepers.shade_bits)
      from = keepers.lineage.meet(dominator, keepers.lineage.rank(keeper))
      if from != dominator { links.push(Link { from, to: u32(node) }) }
    }

    if links.size == known { return keepers }
    keepers.lineage = Lineage.of(skeleton.objects.size, links) else panic("links were only added")
    keepers.spend(graph.size())
    add_marked(edit keepers.waiting, keepers.marks)
  }
}

// Returns a bit for each cluster.
pub fn Keepers.live_clusters(self, skeleton: Skeleton) -> List<u64> {
  var alive = copy skeleton.is_opened
  add_marked(edit alive, @marks)
  alive
}

fn add_marked(edit bits: [u64], marks: [Mark]) {
  bits.parallel_chunks(
    1024,
    (first, edit words) => add_marked_part(edit words, marks[64 * first..]),
  )
}

simd fn add_marked_part(edit words: [u64], marks: [Mark]) {
  for i, edit word in words {
    group = marks.chunk_up_to(i, 64)
    if group.size == 64 {
      word |= masks.bitmask_x64(k => group[k] != 0)
    } else {
      for k, mark in group { word |= u64(Int(mark != 0)) << k }
    }
  }
}

fn Keepers.spend(edit self, work: Int) fails Declined {
  @work_left -= work
  if @work_left < 0 { fail Declined {} }
}

// Passes marks on from the nodes and the waiting clusters, until none changes.
fn Keepers.spread(edit self, graph: Graph, skeleton: Skeleton) fails Declined {
  stripe_count = graph.size().ceil_div(graph.grain.stripe())
  sender = Sender {
    shade_bits: @shade_bits,
    letters: List.filled(stripe_count, []),
    recent: List.filled(recent_size, 0),
  }

  var senders = List.filled(sender_count, sender)

  bits = graph.grain.stripe_bits
  for i, exit in skeleton.exits {
    senders[0].post([new_edge(exit.to, new_mark(exit.from, i, @shade_bits))], bits)
  }

  senders.parallel_each((k, edit sender_k) => {
    for node, opened in skeleton.opened {
      if not opened.is_wide { continue }
      targets = graph.targets_of(opened.cluster)
      sender_k.post_all(
        targets[targets.size * k / sender_count..targets.size * (k + 1) / sender_count],
        u32(node),
        bits,
      )
    }
  })

  // A round on all cores goes through every cluster's bit, so it needs this much work to pay.
  enough = graph.size() / (8 * graph.grain.crowd) + 1
  loop {
    @deliver(graph, skeleton.is_opened, edit senders)
    if frontier.count(@waiting) < enough
        and not @follow_queue(graph, skeleton.is_opened, 2 * enough) {
      return
    }

    @send(graph, edit senders)
  }
}

fn Keepers.send(edit self, graph: Graph, edit senders: [Sender]) {
  stripe = graph.grain.stripe()
  (marks, waiting) = (@marks[..], @waiting[..])
  senders.parallel_each((k, edit sender) => {
    var clusters = List<u32>()
    for number in k..sender.letters.size by sender_count {
      frontier.list_bits(waiting.chunk_up_to(number, stripe / 64), number * stripe, edit clusters)
      sender.send(graph, marks, clusters)
    }
  })

  @waiting.fill(0)
}

simd fn Sender.send(edit self, graph: Graph, marks: [Mark], clusters: [u32]) {
  @work += clusters.size
  shade_bits = @shade_bits
  frontier.each_group(
    graph,
    clusters,
    cluster => marks[cluster],
    (edit group) => {
      @work += group.size
      edit recent = @recent[..recent_size]
      new_count = frontier.retain(edit group, edge => {
        sent = new_edge(target_of(edge), tag_of(edge) >> shade_bits)
        replace(edit recent[(target_of(sent) ^ tag_of(sent)) % recent_size], sent) != sent
      })

      @post(group[..new_count], graph.grain.stripe_bits)
    },
  )
}

fn Sender.post_all(edit self, targets: [u32], keeper: u32, stripe_bits: Int) {
  @work += targets.size
  for i, target in targets {
    @post([new_edge(target, new_mark(keeper, i, @shade_bits))], stripe_bits)
  }
}

inline fn Sender.post(edit self, edges: [Edge], stripe_bits: Int) {
  require 0 <= stripe_bits <= 16

  edit letters = @letters[..]
  for edge in edges {
    position = u16(target_of(edge) & ((u32(1) << stripe_bits) - 1))
    letters[target_of(edge) >> stripe_bits].push(Letter { position, mark: u16(tag_of(edge)) })
  }
}

fn Keepers.deliver(edit self, graph: Graph, is_opened: [u64], edit senders: [Sender])
    fails Declined {
  stripe = graph.grain.stripe()
  lineage = @lineage
  shade_bits = @shade_bits
  edit marks = @marks[..]
  edit waiting = @waiting[..]
  parallel.each_index(graph.size().ceil_div(stripe), number => {
    edit marks_here = marks.chunk_up_to(number, stripe)
    edit waiting_here = waiting.chunk_up_to(number, stripe / 64)
    for sender in senders {
      receive(lineage, shade_bits, sender.letters[number], edit marks_here, edit waiting_here)
    }

    for i, word in is_opened.chunk_up_to(number, stripe / 64) { waiting_here[i] &= ~word }
  })

  for edit sender in senders {
    for edit letters in sender.letters { letters.clear() }
    @spend(replace(edit sender.work, 0))
  }
}

simd fn receive(
  lineage: Lineage,
  bits: ShadeBits,
  letters: [Letter],
  edit marks: [Mark],
  edit waiting: [u64],
) {
  for i, letter in letters {
    if i + lead < letters.size { marks.prefetch(letters[i + lead].position) }
    has_changed = take_in(lineage, bits, edit marks[letter.position], letter.mark)
    waiting[letter.position / 64] |= u64(Int(has_changed)) << (letter.position % 64)
  }
}

// Returns whether the mark changed.
inline fn take_in(lineage: Lineage, bits: ShadeBits, edit mark: Mark, arriving: Mark) -> Bool {
  if mark == 0 {
    mark = arriving
    return true
  }

  keeper = lineage.meet(keeper_of(mark, bits), lineage.rank(keeper_of(arriving, bits)))
  if keeper == keeper_of(mark, bits) { return false }
  mark = new_mark(keeper, mark, bits)
  true
}

// Returns true if it stopped because `limit` clusters or references were waiting.
fn Keepers.follow_queue(edit self, graph: Graph, is_opened: [u64], limit: Int) -> Bool
    fails Declined {
  var first_clusters = List<u32>(), queue = Deque<u32>()
  frontier.list_bits(@waiting, 0, edit first_clusters)
  for cluster in first_clusters { queue.push_back(cluster) }
  while queue.pop_front() is some(cluster) {
    targets = graph.targets_of(cluster)
    if queue.size + targets.size >= limit { return true }
    @spend(1 + targets.size)
    @waiting[cluster / 64] &= ~(u64(1) << (cluster % 64))
    mark = @marks[cluster]
    for target in targets {
      has_changed = take_in(@lineage, @shade_bits, edit @marks[target], mark)
      if has_changed and not has(@waiting, target) and not has(is_opened, target) {
        frontier.add(edit @waiting, target)
        graph.clusters.prefetch(target)
        queue.push_back(target)
      }
    }
  }

  false
}

// Returns what each node retains, and a number of bytes that's more than any other live object
// retains. `sizes` has the nodes' own bytes.
pub fn Keepers.retained(self, graph: Graph, sizes: [u32]) -> (List<Amount>, Int) {
  part_size = max(graph.size().ceil_div(sender_count), graph.grain.references)
  var parts = parallel.filled_by(graph.size().ceil_div(part_size), k => {
    var by_mark = List.filled((sizes.size + 1) << @shade_bits, Amount {})
    for cluster in k * part_size..min((k + 1) * part_size, graph.size()) {
      amount = Amount { objects: graph.counts[cluster], bytes: graph.clusters[cluster].bytes }
      by_mark[@marks[cluster]].add(amount)
    }

    by_mark
  })

  var retained =
    List.filled_by(sizes.size, node => Amount { objects: Int(node > 0), bytes: sizes[node] })
  var by_mark = parts.remove(0), ceiling = 0
  for mark in 1 << @shade_bits..by_mark.size {
    edit amount = by_mark[mark]
    for part in parts { amount.add(part[mark]) }
    retained[keeper_of(u16(mark), @shade_bits)].add(amount)
    if amount.objects > 0 { ceiling = max(ceiling, amount.bytes + 1) }
  }

  for node in reverse @lineage.order[1..] {
    retained[@lineage.dominators[node]].add(retained[node])
  }

  (retained, ceiling)
}
