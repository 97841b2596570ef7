// Sorts marks into letters for each stripe, so that one core can then change a stripe by itself.
import ./edge_bits { Edge, new_edge, tag_of, target_of }
import ./frontier
import ./graph { Graph }
import ./marking { Letter, Mark, ShadeBits, new_mark }

const recent_size = 4096

// One core's letters.
pub type Sender {
  pub readonly letters: List<List<Letter>>,  // for each stripe
  stripe_bits: Int,
  shade_bits: ShadeBits,
  // The targets and keepers that were sent last. Many references lead to the same few objects, and
  // sending one a keeper again can't change anything.
  recent: List<Edge> = List.filled(recent_size, 0),
  work: Int = 0,
}

pub fn Sender.new(graph: Graph, shade_bits: ShadeBits) -> Sender {
  Sender {
    letters: List.filled(graph.stripe_count(), []),
    stripe_bits: graph.grain.stripe_bits,
    shade_bits,
  }
}

// Drops the letters, and returns how many clusters and references were looked at to make them.
pub fn Sender.clear(edit self) -> Int {
  for edit letters in @letters { letters.clear() }
  replace(edit @work, 0)
}

// Sends each cluster's mark to its targets.
pub simd fn Sender.pass_on(edit self, graph: Graph, marks: [Mark], clusters: [u32]) {
  @work += clusters.size
  passed = clusters.map(cluster => marks[cluster])
  frontier.each_group(graph, clusters, i => passed[i], (edit group) => @post_new(edit group))
}

// Sends a node's own mark to its targets, with one shade after another.
pub fn Sender.start(edit self, node: u32, first_shade: Int, targets: [u32]) {
  @work += targets.size
  (stripe_bits, shade_bits) = (@stripe_bits, @shade_bits)
  edit letters = @letters[..]
  for i, target in targets {
    post(edit letters, stripe_bits, target, new_mark(node, first_shade + i, shade_bits))
  }
}

simd fn Sender.post_new(edit self, edit edges: [Edge]) {
  @work += edges.size
  (stripe_bits, shades) = (@stripe_bits, new_edge(0, (u32(1) << @shade_bits) - 1))
  edit recent = @recent[..recent_size]
  new_count = frontier.retain(edit edges, edge => {
    sent = edge & ~shades
    replace(edit recent[(sent ^ (sent >> 36)) % recent_size], sent) != sent
  })

  edit letters = @letters[..]
  for edge in edges[..new_count] {
    post(edit letters, stripe_bits, target_of(edge), u16(tag_of(edge)))
  }
}

inline fn post(edit letters: [List<Letter>], stripe_bits: Int, target: u32, mark: Mark) {
  require 0 <= stripe_bits <= 16

  position = u16(target & ((u32(1) << stripe_bits) - 1))
  letters[target >> stripe_bits].push(Letter { position, mark })
}
