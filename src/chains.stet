// Deals with uncuttable edges. The nodes that they join form a cluster, which no answer can split.

import graph { Network }

import ./goals { Goal }
import ./graphs { Graph }
import ./pieces { Pieces }
import ./rules {
  is_blocking_chain, is_first_blocked, is_solution, names_only_nodes, parts_all_before,
  spares_uncuttable,
}

// A chain of uncuttable edges that joins a forbidden pair, which are its first and last nodes. The
// edge `edges[i]` joins `nodes[i]` and `nodes[i + 1]`. If a node was paired with itself, the chain
// is that one node.
pub data Inseparable { nodes: List<Int>, edges: List<Int> }

Inseparable is Shown {
  fn text(self) -> Text {
    if @nodes is [node] { return "node {node} can't be kept apart from itself" }
    chain = @nodes.map(node => "{node}").join(" - ")
    "uncuttable edges join two nodes that must be kept apart: {chain}"
  }
}

// Returns the clusters, or fails if one of them holds a forbidden pair.
pub fn find_clusters(graph: Graph, goal: Goal) -> Pieces fails Inseparable {
  proved require names_only_nodes(goal, graph)
  claim if fails Inseparable(chain) { is_blocking_chain(chain.nodes, chain.edges, graph, goal) }
  claim if fails Inseparable(chain) { is_first_blocked(chain.nodes, graph, goal) }
  claim if succeeds { are_clusters(result, graph, goal) }

  clusters = pieces.find(graph, graph.edges.map(edge => edge.cost is not none))
  if goal.joined_pair(clusters.piece_of) is some((a, b)) {
    chain = shortest_chain(graph, a, b)
    if not chain.joins(graph, a, b) { panic("a chain's uncuttable edges join its two ends") }
    prove spares_uncuttable(clusters.piece_of, graph)
      and parts_all_before(
        clusters.piece_of,
        goal,
        chain.nodes[0],
        chain.nodes[chain.nodes.size - 1],
      )
    fail chain
  }

  clusters
}

// Whether the clusters are themselves an answer to a valid request, and every node stays with its
// leader in any answer that spares the uncuttable edges.
pub spec fn are_clusters(clusters: Pieces, graph: Graph, goal: Goal) -> Bool {
  names_only_nodes(goal, graph)
    and is_solution(clusters.piece_of, graph, goal)
    and every rival: List<Int> {
      if spares_uncuttable(rival, graph) { clusters.stays_with_leaders(rival) }
    }
}

fn Inseparable.joins(self, graph: Graph, from: Int, to: Int) -> Bool {
  if @nodes.size != @edges.size + 1 or @nodes[0] != from or @nodes[@edges.size] != to {
    return false
  }

  for at, index in @edges {
    edge = graph.edges.get(index) else return false
    step = (@nodes[at], @nodes[at + 1])
    if edge.cost is not none or (step != (edge.from, edge.to) and step != (edge.to, edge.from)) {
      return false
    }
  }

  true
}

fn shortest_chain(graph: Graph, from: Int, to: Int) -> Inseparable {
  var indexes = List<Int>(), ends = List<(Int, Int)>()
  for index, edge in graph.edges {
    if edge.cost is not none { continue }
    indexes.push(index)
    ends.push((edge.from, edge.to))
  }

  network = Network.undirected(graph.node_count, ends)
    else panic("a chain can't be traced among more than 2^30 nodes or uncuttable edges")
  path = network.shortest_path(from, to, List.filled(ends.size, u32(1)))
    else panic("the nodes of a cluster are joined by uncuttable edges")
  Inseparable {
    nodes: path.nodes.map(node => Int(node)),
    edges: path.edges.map(edge => indexes[edge]),
  }
}
