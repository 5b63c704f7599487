// A draft is a cut that's put together from minimum cuts, as a flag for each edge. It meets the
// goal, but may have needless edges.

import ./flows { Link, are_links_of }
import ./goals { Goal }
import ./graphs { Graph }
import ./min_cuts { Cut }
import ./pieces { Pieces, cuts_only }
import ./rules { are_apart, is_forbidden }

pub data Draft { is_cut: List<Bool>, lower_bound: Int }

pub fn add_cut(edit is_cut: List<Bool>, cut: Cut) {
  proved require every edge in cut.links { 0 <= edge < is_cut.size }
  claim is_cut.size == (old is_cut).size
  claim every edge, flag in is_cut { flag == ((old is_cut)[edge] or cut.links.has(edge)) }

  for edge in cut.links { is_cut[edge] = true }
}

pub spec fn has_cut(is_cut: [Bool], cut: Cut) -> Bool {
  every edge in cut.links { is_cut.get(edge) == true }
}

pub spec fn flags_only_cuttable(is_cut: [Bool], graph: Graph) -> Bool {
  is_cut.size == graph.edges.size
    and every index, edge in graph.edges { edge.cost is not none or not is_cut[index] }
}

// Whether cutting the flagged edges parts these two nodes.
pub spec fn parts(is_cut: [Bool], graph: Graph, a: Int, b: Int) -> Bool {
  any labels: List<Int> { cuts_only(labels, graph, is_cut) and are_apart(labels, a, b) }
}

// Whether the flagged edges may be cut, and that would meet the goal.
pub spec fn is_enough(is_cut: [Bool], graph: Graph, goal: Goal) -> Bool {
  flags_only_cuttable(is_cut, graph) and every a in 0..graph.node_count {
    every b in 0..graph.node_count {
      if is_forbidden(goal, a, b) { parts(is_cut, graph, a, b) }
    }
  }
}

// A cut that parts two clusters' leaders also parts their other nodes.
pub proof fn cut_parts_clusters(
  is_cut: [Bool],
  graph: Graph,
  clusters: Pieces,
  links: [Link],
  cut: Cut,
  a: Int,
  b: Int,
) {
  require are_links_of(links, graph, clusters), cut.is_border(links), has_cut(is_cut, cut)
  require clusters.piece_of.size == graph.node_count
  require 0 <= a < graph.node_count, 0 <= b < graph.node_count
  require are_apart(cut.sides, clusters.leader_of(a), clusters.leader_of(b))
  claim parts(is_cut, graph, a, b)

  labels = range_list(0, graph.node_count)
    .map(node => Int(are_apart(cut.sides, clusters.leader_of(a), clusters.leader_of(node))))
  prove cuts_only(labels, graph, is_cut) and are_apart(labels, a, b)
}
