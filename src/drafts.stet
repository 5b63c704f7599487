// A draft is a cut that's put together from minimum cuts, as a flag for each edge. It meets the
// goal, but may have needless edges.

import ./flows { Link, cut_capacity, have_ends_of }
import ./goals { Goal }
import ./graphs { Edge, Graph }
import ./pieces { Pieces, cuts_only }
import ./rules { are_apart, cost_of, cuts, is_forbidden }
import ./searches { Cut }

pub data Draft { is_cut: List<Bool>, lower_bound: Int }

pub fn add_cut(edit is_cut: List<Bool>, cut: Cut) {
  proved require every edge in cut.links { 0 <= edge < is_cut.size }
  claim is_cut.size == (old is_cut).size
  claim every edge, flag in is_cut { flag == ((old is_cut)[edge] or cut.links.has(edge)) }

  for edge in cut.links { is_cut[edge] = true }
}

pub spec fn has_cut(is_cut: [Bool], cut: Cut) -> Bool {
  every edge in cut.links { is_cut.get(edge) == true }
}

pub spec fn flags_only_cuttable(is_cut: [Bool], graph: Graph) -> Bool {
  is_cut.size == graph.edges.size
    and every index, edge in graph.edges { edge.cost is not none or not is_cut[index] }
}

// Whether cutting the flagged edges parts these two nodes.
pub spec fn parts(is_cut: [Bool], graph: Graph, a: Int, b: Int) -> Bool {
  any labels: List<Int> { cuts_only(labels, graph, is_cut) and are_apart(labels, a, b) }
}

// Whether the flagged edges may be cut, and that would meet the goal.
pub spec fn is_enough(is_cut: [Bool], graph: Graph, goal: Goal) -> Bool {
  flags_only_cuttable(is_cut, graph) and every a in 0..graph.node_count {
    every b in 0..graph.node_count {
      if is_forbidden(goal, a, b) { parts(is_cut, graph, a, b) }
    }
  }
}

// A cut that parts two clusters' leaders also parts their other nodes.
pub proof fn cut_parts_clusters(
  is_cut: [Bool],
  graph: Graph,
  clusters: Pieces,
  links: [Link],
  cut: Cut,
  a: Int,
  b: Int,
) {
  require have_ends_of(links, graph, clusters), cut.is_border(links), has_cut(is_cut, cut)
  require clusters.piece_of.size == graph.node_count
  require 0 <= a < graph.node_count, 0 <= b < graph.node_count
  require are_apart(cut.sides, clusters.leader_of(a), clusters.leader_of(b))
  claim parts(is_cut, graph, a, b)

  labels = range_list(0, graph.node_count)
    .map(node => Int(are_apart(cut.sides, clusters.leader_of(a), clusters.leader_of(node))))
  prove cuts_only(labels, graph, is_cut) and are_apart(labels, a, b)
}

pub spec fn flagged_cost(is_cut: [Bool], edges: [Edge]) -> Int {
  claim if (every flag in is_cut { not flag }) { result == 0 }

  if is_cut.size == 0 or edges.size == 0 { return 0 }
  flagged_cost(is_cut[1..], edges[1..]) + if is_cut[0] { edges[0].cost else 0 } else { 0 }
}

// An answer that cuts only flagged edges costs no more than they do.
pub proof fn fewer_edges_cost_less(labels: [Int], is_cut: [Bool], edges: [Edge]) {
  require is_cut.size == edges.size
  require every index, edge in edges {
    (edge.cost else 0) >= 0 and (is_cut[index] or not cuts(labels, edge))
  }

  claim cost_of(labels, edges) <= flagged_cost(is_cut, edges)

  if edges.size > 0 { fewer_edges_cost_less(labels, is_cut[1..], edges[1..]) }
}

// Adding a cut to a draft costs no more than the cut's capacity.
pub proof fn cut_adds_its_capacity(
  is_cut: [Bool],
  before: [Bool],
  edges: [Edge],
  sides: [Int],
  links: [Link],
) {
  require is_cut.size == edges.size, before.size == edges.size, links.size == edges.size
  require every index, link in links {
    link.capacity >= 0
      and (is_cut[index] == before[index]
        or (are_apart(sides, link.from, link.to) and link.capacity == (edges[index].cost else 0)))
  }

  claim flagged_cost(is_cut, edges) <= flagged_cost(before, edges) + cut_capacity(sides, links)

  if edges.size > 0 {
    cut_adds_its_capacity(is_cut[1..], before[1..], edges[1..], sides, links[1..])
  }
}
