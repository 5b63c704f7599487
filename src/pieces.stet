// Finds the connected pieces that are left when some of a graph's edges are cut.

import ./graphs { Graph }
import ./rules { are_apart, cuts, lists_members }

// Pieces are numbered in the order of their lowest nodes, which `first_nodes` holds.
pub data Pieces { piece_of: List<Int>, first_nodes: List<Int> }

// `is_cut` has a flag for each edge.
pub fn find(graph: Graph, is_cut: [Bool]) -> Pieces {
  claim result.piece_of.size == graph.node_count
  claim every piece in result.piece_of { 0 <= piece < result.first_nodes.size }

  // Nodes only share a piece if uncut edges join them.
  claim every rival: List<Int> {
    if cuts_only(rival, graph, is_cut) { result.stays_with_leaders(rival) }
  }

  var parents = List.filled_by(graph.node_count, node => node)
  for index, edge in graph.edges {
    invariant every rival: List<Int> {
      if cuts_only(rival, graph, is_cut) { stays_with_parents(rival, parents) }
    }

    if is_cut[index] { continue }
    a = find_root(edit parents, edge.from)
    b = find_root(edit parents, edge.to)
    parents[max(a, b)] = min(a, b)
  }

  // A parent is lower than its children, so it gets its piece before they do.
  var piece_of = List<Int>(), first_nodes = List<Int>()
  for node, parent in parents {
    if parent == node {
      piece_of.push(first_nodes.size)
      first_nodes.push(node)
    } else {
      piece_of.push(piece_of[parent])
    }
  }

  Pieces { piece_of, first_nodes }
}

// The "find" of a union-find forest, in which a root is its own parent. It halves the path as it
// goes.
pub fn find_root(edit parents: List<Int>, start: Int) -> Int {
  claim parents.size == (old parents).size
  claim every rival: List<Int> {
    if stays_with_parents(rival, old parents) {
      stays_with_parents(rival, parents) and not are_apart(rival, start, result)
    }
  }

  var node = start
  while parents[node] != node {
    grandparent = parents[parents[node]]
    parents[node] = grandparent
    node = grandparent
  }

  node
}

// The nodes of each piece, in rising order.
pub fn Pieces.members(self) -> List<List<Int>> {
  claim lists_members(result, @piece_of)

  var members = List.filled(@first_nodes.size, List<Int>())
  for node, piece in @piece_of { members[piece].push(node) }

  members
}

// The node that stands for a node's whole piece.
pub fn Pieces.leader(self, node: Int) -> Int { @first_nodes[@piece_of[node]] }

pub spec fn Pieces.stays_with_leaders(self, rival: [Int]) -> Bool {
  every node, piece in @piece_of {
    @first_nodes.get(piece) is some(leader) and not are_apart(rival, node, leader)
  }
}

// Whether `rival` cuts no edge but those that are flagged.
pub spec fn cuts_only(rival: [Int], graph: Graph, is_cut: [Bool]) -> Bool {
  every index, edge in graph.edges {
    if cuts(rival, edge) { is_cut.get(index) == true }
  }
}

spec fn stays_with_parents(rival: [Int], parents: [Int]) -> Bool {
  every node, parent in parents { not are_apart(rival, node, parent) }
}
