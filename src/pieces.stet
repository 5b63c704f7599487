// Finds the connected pieces that are left when some of a graph's edges are cut.

part proofs/tying

import ./forests { Forest }
import ./graphs { Graph }
import ./rules {
  are_apart, are_in_order, cuts, fits_in_a_list, has_only_nodes_below, is_rising, is_storable,
  keeps_whole, lies_in, lists_members, parts_groups,
}

// Pieces are numbered in the order of their lowest nodes, which `first_nodes` holds.
pub type Pieces { pub readonly piece_of: List<Int>, pub readonly first_nodes: List<Int> }
  claim are_numbered(@piece_of, @first_nodes)

spec fn are_numbered(piece_of: [Int], first_nodes: [Int]) -> Bool {
  first_nodes.size <= piece_of.size
    and (every node, piece in piece_of {
      0 <= piece < first_nodes.size and first_nodes[piece] <= node
    })
    and (every piece, first in first_nodes { piece_of.get(first) == piece })
    and every piece in 1..first_nodes.size { first_nodes[piece - 1] < first_nodes[piece] }
}

// `is_cut` has a flag for each edge.
pub fn find(graph: Graph, is_cut: [Bool]) -> Pieces {
  proved require is_cut.size == graph.edges.size
  claim result.piece_of.size == graph.node_count

  // Nodes share a piece exactly if uncut edges join them.
  claim are_pieces_of(result.piece_of, graph, is_cut)
  claim every rival: List<Int> {
    if cuts_only(rival, graph, is_cut) { result.stays_with_leaders(rival) }
  }

  claim never panics
  claim terminates

  from_forest(join_uncut(graph, is_cut))
}

// Merges the pieces that each chosen group lies in. The result needn't be connected, so it's only
// for finding flows, and is never shown to a caller.
pub fn Pieces.tie(self, groups: [List<Int>], chosen: [Int]) -> Pieces {
  proved require has_only_nodes_below(groups, @piece_of.size)
  proved require every at in chosen { 0 <= at < groups.size }
  claim result.is_tied_from(self, groups, chosen)
  claim never panics
  claim terminates

  var forest = Forest(@piece_of.size)
  for node in 0..@piece_of.size {
    // The prover can find these, but only by a long search.
    invariant @joins_no_more(forest.roots, groups, chosen)
      and every done in 0..node { not are_apart(forest.roots, done, @leader_of(done)) }

    unite(edit forest, node, @leader(node))
  }

  for index, at in chosen {
    invariant @joins_no_more(forest.roots, groups, chosen) and @stays_with_leaders(forest.roots)
    invariant keeps_groups_whole(forest.roots, groups, chosen[..index])

    for position, node in groups[at] {
      invariant keeps_groups_whole(forest.roots, groups, chosen[..index])
      invariant every done in groups[at][..position] {
        not are_apart(forest.roots, done, groups[at][0])
      }

      unite(edit forest, node, groups[at][0])
    }
  }

  from_forest(forest)
}

// Whether these pieces join what `loose` does, and the nodes of each chosen group, and no more.
pub spec fn Pieces.is_tied_from(self, loose: Pieces, groups: [List<Int>], chosen: [Int]) -> Bool {
  @piece_of.size == loose.piece_of.size
    and loose.stays_with_leaders(@piece_of)
    and keeps_groups_whole(@piece_of, groups, chosen)
    and every rival: List<Int> {
      if loose.stays_with_leaders(rival) and keeps_groups_whole(rival, groups, chosen) {
        @stays_with_leaders(rival)
      }
    }
}

pub spec fn keeps_groups_whole(rival: [Int], groups: [List<Int>], chosen: [Int]) -> Bool {
  every at in chosen {
    0 <= at < groups.size and every node in groups[at] { not are_apart(rival, node, groups[at][0]) }
  }
}

// Makes a piece of each tree.
fn from_forest(take forest: Forest) -> Pieces {
  proved require every node, root in forest.roots { root <= node }
  claim result.piece_of.size == (old forest).roots.size
  claim every node, piece in result.piece_of {
    result.first_nodes[piece] == (old forest).roots[node]
  }

  claim never panics
  claim terminates

  spec roots = forest.roots

  // A root is the lowest node of its tree, so it gets its piece before the others do.
  var piece_of = List<Int>(), first_nodes = List<Int>()
  for node in 0..forest.size() {
    invariant forest.roots == roots and piece_of.size == node
    invariant are_numbered(piece_of, first_nodes)

    root = forest.find_root(node)
    if root == node {
      piece_of.push(first_nodes.size)
      first_nodes.push(node)
    } else {
      piece_of.push(piece_of[root])
    }
  }

  Pieces { piece_of, first_nodes }
}

fn join_uncut(graph: Graph, is_cut: [Bool]) -> Forest {
  proved require is_cut.size == graph.edges.size
  claim result.roots.size == graph.node_count and every node, root in result.roots { root <= node }
  claim cuts_only(result.roots, graph, is_cut)
  claim every rival: List<Int> {
    if cuts_only(rival, graph, is_cut) { stays_with_roots(rival, result.roots) }
  }

  claim never panics
  claim terminates

  var forest = Forest(graph.node_count)
  for index, edge in graph.edges {
    // Each uncut edge so far has both of its ends in one tree.
    invariant every at in 0..index { is_cut[at] or not cuts(forest.roots, graph.edges[at]) }

    if not is_cut[index] { unite(edit forest, edge.from, edge.to) }
  }

  forest
}

// Joins two nodes' trees under the lower of their roots.
fn unite(edit forest: Forest, from: Int, to: Int) {
  proved require 0 <= from < forest.roots.size and 0 <= to < forest.roots.size

  a = forest.find_root(from)
  b = forest.find_root(to)
  forest.join(max(a, b), min(a, b))
}

// The nodes of each piece, in rising order.
pub fn Pieces.members(self) -> List<List<Int>> {
  claim lists_members(result, @piece_of) and are_in_order(result)
  claim never panics
  claim terminates

  var members = List.filled(@first_nodes.size, List<Int>())
  for node, piece in @piece_of {
    invariant members.size == @first_nodes.size and lists_members(members, @piece_of[..node])
    invariant every nodes in members { is_rising(nodes) }

    members[piece].push(node)
  }

  members
}

// The node that stands for a node's whole piece.
pub fn Pieces.leader(self, node: Int) -> Int { @first_nodes[@piece_of[node]] }

pub spec fn Pieces.leader_of(self, node: Int) -> Int {
  if 0 <= node < @piece_of.size { @first_nodes[@piece_of[node]] } else { node }
}

pub spec fn Pieces.stays_with_leaders(self, rival: [Int]) -> Bool {
  every node, piece in @piece_of {
    @first_nodes.get(piece) is some(leader) and not are_apart(rival, node, leader)
  }
}

// Whether `rival` cuts no edge but those that are flagged.
pub spec fn cuts_only(rival: [Int], graph: Graph, is_cut: [Bool]) -> Bool {
  every index, edge in graph.edges {
    if cuts(rival, edge) { is_cut.get(index) == true }
  }
}

// Whether two nodes have the same label exactly if edges that aren't flagged join them.
pub spec fn are_pieces_of(labels: [Int], graph: Graph, is_cut: [Bool]) -> Bool {
  labels.size == graph.node_count and cuts_only(labels, graph, is_cut) and every rival: List<Int> {
    if cuts_only(rival, graph, is_cut) { keeps_whole(rival, labels) }
  }
}

spec fn stays_with_roots(rival: [Int], roots: [Int]) -> Bool {
  every node, root in roots { not are_apart(rival, node, root) }
}
