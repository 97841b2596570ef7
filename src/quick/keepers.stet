// Finds exactly what each node of a skeleton retains, without a dominator for every other object.
//
// A cluster's *keeper* is the nearest node that dominates it. Keepers spread from the nodes along
// the references, and where two come to the same cluster, it gets the node at which they meet in
// the dominator tree. A cluster whose keeper has changed passes the new one on.
//
// The tree itself starts from the links between nodes. If what arrives at a node is from outside
// its dominator's subtree, there's a path that those missed. So a link is added, and the tree is
// built again. That only moves nodes up, so the keepers found so far are still good to start from.
//
// A *shade* spreads along with each keeper. The nodes' references start out with various shades,
// and a cluster keeps the first shade that comes to it. All that a cluster dominates hears only
// from it, and so ends up with its keeper and its shade. So no cluster retains more than the bytes
// of all those that have the same two.
import masks
import parallel
import ../holders { Amount }
import ../stored { Declined }
import ./bits
import ./budget { Budget }
import ./graph { Graph }
import ./lineage { Lineage }
import ./marking { Mark, Rules, keeper_of }
import ./senders { Sender }
import ./skeleton { Link, Skeleton }

const sender_count = 8

// A sender gathers this many clusters before it follows them, so that its loads can overlap.
const least_gathered = 2048

pub type Keepers {
  marks: List<Mark>,  // an opened cluster's is for what arrives at its head, and isn't passed on
  rules: Rules,
  waiting: List<u64>,  // a bit for each cluster whose mark has to be passed on
}

// A tangled heap could take very many passes, so this declines once the budget is spent.
pub fn Keepers.of(graph: Graph, skeleton: Skeleton, edit budget: Budget) -> Keepers fails Declined {
  var links = copy skeleton.links
  wanted = graph.size() * graph.grain.marks_per_cluster
  shade_bits = marking.shade_bits_for(skeleton.objects.size, wanted)
  var keepers = Keepers {
    marks: List.filled(graph.size(), 0),
    rules: Rules.of(Lineage.of(skeleton.objects.size, links) else fail Declined {}, shade_bits),
    waiting: bits.empty(graph.size()),
  }

  var has_news = List.filled(skeleton.objects.size, true)
  loop {
    keepers.spread(graph, skeleton, has_news, edit budget)
    missed = keepers.missed_links(skeleton)
    if missed.is_empty() { break }

    links.append(missed)
    lineage = Lineage.of(skeleton.objects.size, links) else panic("links were only added")
    budget.pay_for_tree(graph, links.size)
    has_news = keepers.move_to(lineage)
  }

  for opened in skeleton.opened { keepers.marks[opened.cluster] = 0 }
  keepers
}

fn Keepers.missed_links(self, skeleton: Skeleton) -> List<Link> {
  Rules { lineage, shade_bits, .. } = @rules
  var links = List<Link>()
  for node, opened in skeleton.opened {
    arrived = @marks[opened.cluster]
    if arrived == 0 { continue }
    from = lineage.meet(@dominator_of(node), lineage.rank(keeper_of(arrived, shade_bits)))
    if from != @dominator_of(node) { links.push(Link { from, to: u32(node) }) }
  }

  links
}

// Changes to a new tree. A node's mark has to be sent again only if the node has come out from
// under some cluster's keeper. Returns which nodes have, and wakes the clusters that they keep.
fn Keepers.move_to(edit self, take lineage: Lineage) -> List<Bool> {
  (marks, shade_bits) = (@marks[..], @rules.shade_bits)
  var is_used = List.filled(lineage.order.size + 1, false)
  for mark in marks { is_used[mark >> shade_bits] = true }
  (before, after) = (@rules.lineage.count_above(is_used[1..]), lineage.count_above(is_used[1..]))
  has_news = List.filled_by(before.size, node => before[node] != after[node])

  @waiting.parallel_chunks(1024, (first, edit words) => {
    for i, edit word in words {
      for k, mark in marks.chunk_up_to(first + i, 64) {
        word |= u64(Int(mark != 0 and has_news[keeper_of(mark, shade_bits)])) << k
      }
    }
  })

  @rules = Rules.of(lineage, shade_bits)
  has_news
}

pub fn Keepers.dominator_of(self, node: Int) -> u32 { @rules.lineage.dominators[node] }

// Returns a bit for each cluster.
pub fn Keepers.live_clusters(self, skeleton: Skeleton) -> List<u64> {
  var alive = copy skeleton.is_opened
  alive.parallel_chunks(1024, (first, edit words) => add_marked(edit words, @marks[64 * first..]))
  alive
}

simd fn add_marked(edit words: [u64], marks: [Mark]) {
  for i, edit word in words {
    group = marks.chunk_up_to(i, 64)
    if group.size == 64 {
      word |= masks.bitmask_x64(k => group[k] != 0)
    } else {
      for k, mark in group { word |= u64(Int(mark != 0)) << k }
    }
  }
}

// Passes marks on from the nodes that have news and the waiting clusters, until none changes.
fn Keepers.spread(
  edit self,
  graph: Graph,
  skeleton: Skeleton,
  has_news: [Bool],
  edit budget: Budget,
) fails Declined {
  var team = List.filled(sender_count, Sender.new(graph, @rules.shade_bits))
  for i, exit in skeleton.exits {
    if has_news[exit.from] { team[0].start(exit.from, i, [exit.to]) }
  }

  var counts = @deliver(graph, skeleton.is_opened, edit team, edit budget)
  for round in wide_rounds(graph, skeleton, has_news) {
    team.parallel_each((k, edit sender) => {
      for i in k..round.size by sender_count { sender.start(round[i].node, i, round[i].targets) }
    })

    counts = @deliver(graph, skeleton.is_opened, edit team, edit budget)
  }

  // A round on all cores goes through every cluster's bit, so it needs this much work to pay.
  enough = graph.size() / (8 * graph.grain.crowd) + 1
  var end = 0
  loop {
    if counts.sum() < enough {
      if not @follow_queue(graph, skeleton.is_opened, 2 * enough, edit budget) { return }
      @send(graph, 0, counts.size, edit team)
    } else {
      // The stripes take turns.
      first = end % counts.size
      var taken = 0
      end = first
      while end < counts.size and taken < graph.grain.round {
        taken += counts[end]
        end += 1
      }

      @send(graph, first, end, edit team)
    }

    counts = @deliver(graph, skeleton.is_opened, edit team, edit budget)
  }
}

// Some of a wide node's references.
data Portion { node: u32, targets: [u32] }

fn wide_rounds(graph: Graph, skeleton: Skeleton, has_news: [Bool]) -> List<List<Portion>> {
  var rounds = List<List<Portion>>(), room = 0
  for node, opened in skeleton.opened {
    if not (opened.is_wide and has_news[node]) { continue }
    for targets in graph.targets_of(opened.cluster).chunks(graph.grain.references) {
      if room <= 0 {
        rounds.push([])
        room = graph.grain.round
      }

      rounds[rounds.size - 1].push(Portion { node: u32(node), targets })
      room -= targets.size
    }
  }

  rounds
}

// Passes on the marks that are waiting in the stripes first..end.
fn Keepers.send(edit self, graph: Graph, first: Int, end: Int, edit team: [Sender]) {
  stripe = graph.grain.stripe()
  (from, to) = (first * stripe / 64, min(end * stripe / 64, @waiting.size))
  share = (stripe / 64).ceil_div(sender_count)
  (marks, waiting) = (@marks[..], @waiting[..to])
  team.parallel_each((k, edit sender) => {
    var clusters = List<u32>()
    for word in from + k * share..to by sender_count * share {
      bits.list(waiting[word..].first_items(share), 64 * word, edit clusters)
      if clusters.size >= least_gathered {
        sender.pass_on(graph, marks, clusters)
        clusters.clear()
      }
    }

    sender.pass_on(graph, marks, clusters)
  })

  @waiting[from..to].fill(0)
}

// Returns how many clusters are then waiting in each stripe.
fn Keepers.deliver(
  edit self,
  graph: Graph,
  is_opened: [u64],
  edit team: [Sender],
  edit budget: Budget,
) -> List<Int> fails Declined {
  stripe = graph.grain.stripe()
  rules = @rules
  edit marks = @marks[..]
  edit waiting = @waiting[..]
  var counts = List.filled(graph.stripe_count(), 0)
  parallel.each_index(counts.size, number => {
    edit marks_here = marks.chunk_up_to(number, stripe)
    edit waiting_here = waiting.chunk_up_to(number, stripe / 64)
    if team.sum(sender => sender.letters[number].size) > stripe / 32 {
      for at in 0..marks_here.size by 32 { marks_here.prefetch(at) }
    } else {
      for sender in team {
        for letter in sender.letters[number] { marks_here.prefetch(letter.position) }
      }
    }

    for sender in team {
      rules.receive(sender.letters[number], edit marks_here, edit waiting_here)
    }

    bits.remove_all(edit waiting_here, is_opened.chunk_up_to(number, stripe / 64))
    counts[number] = bits.count(waiting_here)
  })

  budget.pay_for_round(graph, @waiting, List.filled_by(team.size, k => team[k].clear()))
  counts
}

// Returns true if it stopped because `limit` clusters or references were waiting.
fn Keepers.follow_queue(
  edit self,
  graph: Graph,
  is_opened: [u64],
  limit: Int,
  edit budget: Budget,
) -> Bool fails Declined {
  var first_clusters = List<u32>(), queue = Deque<u32>()
  bits.list(@waiting, 0, edit first_clusters)
  for cluster in first_clusters { queue.push_back(cluster) }
  while queue.pop_front() is some(cluster) {
    targets = graph.targets_of(cluster)
    if queue.size + targets.size >= limit { return true }
    budget.spend(1 + targets.size)
    bits.remove(edit @waiting, cluster)
    mark = @marks[cluster]
    for target in targets {
      has_changed = @rules.take_in(edit @marks[target], mark)
      if has_changed and not bits.has(@waiting, target) and not bits.has(is_opened, target) {
        bits.add(edit @waiting, target)
        graph.clusters.prefetch(target)
        queue.push_back(target)
        budget.pay_for_move(graph, cluster, target)
      }
    }
  }

  false
}

// Returns what each node retains, and a number of bytes that's more than any other live object
// retains. `sizes` has the nodes' own bytes.
pub fn Keepers.retained(self, graph: Graph, sizes: [u32]) -> (List<Amount>, Int) {
  part_size = max(graph.size().ceil_div(sender_count), graph.grain.references)
  var parts = parallel.filled_by(graph.size().ceil_div(part_size), k => {
    var by_mark = List.filled((sizes.size + 1) << @rules.shade_bits, Amount {})
    for cluster in k * part_size..min((k + 1) * part_size, graph.size()) {
      amount = Amount { objects: graph.counts[cluster], bytes: graph.clusters[cluster].bytes }
      by_mark[@marks[cluster]].add(amount)
    }

    by_mark
  })

  var retained =
    List.filled_by(sizes.size, node => Amount { objects: Int(node > 0), bytes: sizes[node] })
  var by_mark = parts.remove(0), ceiling = 0
  for mark in 1 << @rules.shade_bits..by_mark.size {
    edit amount = by_mark[mark]
    for part in parts { amount.add(part[mark]) }
    retained[keeper_of(u16(mark), @rules.shade_bits)].add(amount)
    if amount.objects > 0 { ceiling = max(ceiling, amount.bytes + 1) }
  }

  for node in reverse @rules.lineage.order[1..] {
    retained[@dominator_of(node)].add(retained[node])
  }

  (retained, ceiling)
}
