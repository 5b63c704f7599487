// What a caller wants kept apart.

import ./graphs { Graph }
import ./rules {
  are_apart, is_forbidden, is_unknown, meets, names_only_nodes, names_only_nodes_below,
  parts_all_before, parts_terminals,
}

// Either every two different terminals are a forbidden pair, or the pairs are listed.
pub type Goal = terminals(List<Int>) | pairs(List<(Int, Int)>)

// A terminal, or one of a pair, isn't a node of the graph.
pub data UnknownNode { node: Int }

UnknownNode is Shown {
  fn text(self) -> Text { "node {@node} isn't in the graph" }
}

pub fn Goal.check_nodes(self, graph: Graph) fails UnknownNode {
  claim succeeds == names_only_nodes(self, graph)
  claim if fails UnknownNode(unknown) { is_unknown(unknown.node, self, graph) }
  claim never panics
  claim terminates

  match self {
    :terminals(terminals) => for node in terminals { check_node(graph, node) }
    :pairs(pairs) => for (a, b) in pairs {
      check_node(graph, a)
      check_node(graph, b)
    }
  }
}

fn check_node(graph: Graph, node: Int) fails UnknownNode {
  if not 0 <= node < graph.node_count { fail UnknownNode { node } }
}

// Returns the first forbidden pair whose nodes are in the same piece, if there is one.
pub fn Goal.joined_pair(self, piece_of: [Int]) -> (Int, Int)? {
  proved require names_only_nodes_below(self, piece_of.size)
  claim if result is some((a, b)) { is_forbidden(self, a, b) } else { meets(piece_of, self) }
  claim if result is some((a, b)) {
    not are_apart(piece_of, a, b) and parts_all_before(piece_of, self, a, b)
  }

  claim never panics
  claim terminates

  match self {
    :terminals(terminals) => joined_terminals(terminals, piece_of)
    :pairs(pairs) => pairs.first_where(((a, b)) => piece_of[a] == piece_of[b])
  }
}

fn joined_terminals(terminals: [Int], piece_of: [Int]) -> (Int, Int)? {
  proved require every node in terminals { 0 <= node < piece_of.size }
  claim if result is some((a, b)) { a != b and terminals.has(a) and terminals.has(b) }
  claim if result is some((a, b)) {
    not are_apart(piece_of, a, b) and parts_all_before(piece_of, Goal.terminals(terminals), a, b)
  }

  claim if result is none { parts_terminals(piece_of, terminals) }

  var terminal_in = Map<Int, Int>()
  for at, terminal in terminals {
    invariant every its_piece, other in terminal_in {
      terminals[..at].has(other) and piece_of.get(other) == its_piece
    }

    invariant every done in terminals[..at] {
      piece_of.get(done) is some(its_piece) and terminal_in.get(its_piece) == done
    }

    piece = piece_of[terminal]
    if terminal_in.get(piece) is some(other) and other != terminal { return (other, terminal) }
    terminal_in[piece] = terminal
  }

  none
}

// Says whether each of these pairs of different pieces holds a forbidden pair between them.
pub fn Goal.needs_borders(self, piece_of: [Int], borders: [(Int, Int)]) -> Bool {
  proved require names_only_nodes_below(self, piece_of.size)
  claim result == every border in borders { needs_border(self, piece_of, border.0, border.1) }
  claim never panics
  claim terminates

  match self {
    :terminals(terminals) => {
      held = Set.of(terminals.map(node => piece_of[node]))
      borders.all(((p, q)) => held.has(p) and held.has(q))
    }
    :pairs(pairs) => {
      held = Set.of(pairs.map(((a, b)) => (piece_of[a], piece_of[b])))
      borders.all(((p, q)) => held.has((p, q)) or held.has((q, p)))
    }
  }
}

// Whether a forbidden pair has one node in piece p, and the other in a different piece q.
pub spec fn needs_border(goal: Goal, piece_of: [Int], p: Int, q: Int) -> Bool {
  match goal {
    :terminals(terminals) => (any a in terminals { piece_of.get(a) == p })
      and (any b in terminals { piece_of.get(b) == q })
    :pairs(pairs) => any pair in pairs {
      (piece_of.get(pair.0) == p and piece_of.get(pair.1) == q)
        or (piece_of.get(pair.0) == q and piece_of.get(pair.1) == p)
    }
  }
}
