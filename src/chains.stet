// Deals with uncuttable edges. The nodes that they join form a cluster, which no answer can split.

import graph { Network }

import ./goals { Goal }
import ./graphs { Graph }
import ./pieces { Pieces }

// A chain of uncuttable edges that joins a forbidden pair, which are its first and last nodes. The
// edge `edges[i]` joins `nodes[i]` and `nodes[i + 1]`. If a node was paired with itself, the chain
// is that one node.
pub data Inseparable { nodes: List<Int>, edges: List<Int> }

Inseparable is Shown {
  fn text(self) -> Text {
    if @nodes is [node] { return "node {node} can't be kept apart from itself" }
    chain = @nodes.map(node => "{node}").join(" - ")
    "uncuttable edges join two nodes that must be kept apart: {chain}"
  }
}

// Returns the clusters, or fails if one of them holds a forbidden pair.
pub fn find_clusters(graph: Graph, goal: Goal) -> Pieces fails Inseparable {
  clusters = pieces.find(graph, graph.edges.map(edge => edge.cost is not none))
  if goal.joined_pair(clusters.piece_of) is some((a, b)) { fail shortest_chain(graph, a, b) }
  clusters
}

fn shortest_chain(graph: Graph, from: Int, to: Int) -> Inseparable {
  var indexes = List<Int>(), ends = List<(Int, Int)>()
  for index, edge in graph.edges {
    if edge.cost is not none { continue }
    indexes.push(index)
    ends.push((edge.from, edge.to))
  }

  network = Network.undirected(graph.node_count, ends)
    else panic("a chain can't be traced among more than 2^30 nodes or uncuttable edges")
  path = network.shortest_path(from, to, List.filled(ends.size, u32(1)))
    else panic("the nodes of a cluster are joined by uncuttable edges")
  Inseparable {
    nodes: path.nodes.map(node => Int(node)),
    edges: path.edges.map(edge => indexes[edge]),
  }
}
