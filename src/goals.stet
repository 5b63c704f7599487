// What a caller wants kept apart.

import ./conflicts { Clues }
import ./graphs { Graph }
import ./groupings { Grouping }
import ./pieces { Pieces }
import ./rules {
  are_apart, is_unknown, lies_in, meets, must_part, names_only_groups, names_only_nodes,
  names_only_nodes_below, parts_pairs, parts_pairs_before, parts_terminals, parts_terminals_before,
}

// The forbidden pairs are every two different terminals, or those that are listed, or a node from
// each of two groups that must be apart.
pub type Goal = terminals(List<Int>) | pairs(List<(Int, Int)>) | groups(Grouping)

// A terminal, one of a pair or a member of a group isn't a node of the graph.
pub data UnknownNode { node: Int }

UnknownNode is Shown {
  fn text(self) -> Text { "node {@node} isn't in the graph" }
}

pub fn Goal.check_nodes(self, graph: Graph) fails UnknownNode {
  claim succeeds == names_only_nodes(self, graph)
  claim if fails UnknownNode(unknown) { is_unknown(unknown.node, self, graph) }
  claim never panics
  claim terminates

  match self {
    :terminals(terminals) => for node in terminals { check_node(graph, node) }
    :pairs(pairs) => for (a, b) in pairs {
      check_node(graph, a)
      check_node(graph, b)
    }
    :groups(grouping) => for group in grouping.groups {
      for node in group { check_node(graph, node) }
    }
  }
}

fn check_node(graph: Graph, node: Int) fails UnknownNode {
  if not 0 <= node < graph.node_count { fail UnknownNode { node } }
}

// Whether no forbidden pair is in one piece.
pub fn Goal.is_met_by(self, piece_of: [Int]) -> Bool {
  proved require names_only_nodes_below(self, piece_of.size) and names_only_groups(self)
  proved require every piece in piece_of { 0 <= piece < piece_of.size }
  claim result == meets(piece_of, self)
  claim never panics
  claim terminates

  match self {
    :terminals(terminals) => joined_terminals(terminals, piece_of) is none
    :pairs(pairs) => joined_pair(pairs, piece_of) is none
    :groups(grouping) => grouping.joined_groups(piece_of) is none
  }
}

// Returns the first pair whose nodes are in the same piece, if there is one.
pub fn joined_pair(pairs: [(Int, Int)], piece_of: [Int]) -> (Int, Int)? {
  proved require names_only_nodes_below(Goal.pairs(pairs), piece_of.size)
  claim if result is some((a, b)) { pairs.has((a, b)) }
  claim if result is some((a, b)) {
    not are_apart(piece_of, a, b) and parts_pairs_before(piece_of, pairs, a, b)
  }

  claim if result is none { parts_pairs(piece_of, pairs) }

  pairs.first_where(((a, b)) => piece_of[a] == piece_of[b])
}

// Returns the first two different terminals that are in the same piece, if there are any.
pub fn joined_terminals(terminals: [Int], piece_of: [Int]) -> (Int, Int)? {
  proved require every node in terminals { 0 <= node < piece_of.size }
  claim if result is some((a, b)) { a != b and terminals.has(a) and terminals.has(b) }
  claim if result is some((a, b)) {
    not are_apart(piece_of, a, b) and parts_terminals_before(piece_of, terminals, a, b)
  }

  claim if result is none { parts_terminals(piece_of, terminals) }

  var terminal_in = Map<Int, Int>()
  for at, terminal in terminals {
    invariant every its_piece, other in terminal_in {
      terminals[..at].has(other) and piece_of.get(other) == its_piece
    }

    invariant every done in terminals[..at] {
      piece_of.get(done) is some(its_piece) and terminal_in.get(its_piece) == done
    }

    piece = piece_of[terminal]
    if terminal_in.get(piece) is some(other) and other != terminal { return (other, terminal) }
    terminal_in[piece] = terminal
  }

  none
}

// Says whether each of these pairs of different pieces holds a forbidden pair between them.
pub fn Goal.needs_borders(self, left: Pieces, borders: [(Int, Int)]) -> Bool {
  proved require names_only_nodes_below(self, left.piece_of.size) and names_only_groups(self)
  proved require every border in borders {
    0 <= border.0 < left.first_nodes.size and 0 <= border.1 < left.first_nodes.size
  }

  claim result == every border in borders { needs_border(self, left.piece_of, border.0, border.1) }
  claim never panics
  claim terminates

  piece_of = left.piece_of
  match self {
    :terminals(terminals) => {
      held = Set.of(terminals.map(node => piece_of[node]))
      borders.all(((p, q)) => held.has(p) and held.has(q))
    }
    :pairs(pairs) => {
      held = Set.of(pairs.map(((a, b)) => (piece_of[a], piece_of[b])))
      borders.all(((p, q)) => held.has((p, q)) or held.has((q, p)))
    }
    :groups(_) => {
      marks = conflicts.marks_for(self, left)
      var clues = Clues()
      for (p, q) in borders {
        if not conflicts.clash(marks, p, q, edit clues) { return false }
      }

      true
    }
  }
}

// Whether a forbidden pair has one node in piece p, and the other in piece q. A border is between
// different pieces, so it doesn't matter that a terminal counts as a pair with itself if p is q.
pub spec fn needs_border(goal: Goal, piece_of: [Int], p: Int, q: Int) -> Bool {
  match goal {
    :terminals(terminals) => (any a in terminals { piece_of.get(a) == p })
      and (any b in terminals { piece_of.get(b) == q })
    :pairs(pairs) => any pair in pairs {
      (piece_of.get(pair.0) == p and piece_of.get(pair.1) == q)
        or (piece_of.get(pair.0) == q and piece_of.get(pair.1) == p)
    }
    :groups(grouping) => any i, first in grouping.groups {
      any j, second in grouping.groups {
        (must_part(grouping, i, j) or must_part(grouping, j, i))
          and lies_in(first, piece_of, p)
          and lies_in(second, piece_of, q)
      }
    }
  }
}
