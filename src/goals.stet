// What a caller wants kept apart.

import ./graphs { Graph }

// Either every two different terminals are a forbidden pair, or the pairs are listed.
pub type Goal = terminals(List<Int>) | pairs(List<(Int, Int)>)

// A terminal, or one of a pair, isn't a node of the graph.
pub data UnknownNode { node: Int }

UnknownNode is Shown {
  fn text(self) -> Text { "node {@node} isn't in the graph" }
}

pub fn Goal.check_nodes(self, graph: Graph) fails UnknownNode {
  match self {
    :terminals(terminals) => for node in terminals { check_node(graph, node) }
    :pairs(pairs) => for (a, b) in pairs {
      check_node(graph, a)
      check_node(graph, b)
    }
  }
}

fn check_node(graph: Graph, node: Int) fails UnknownNode {
  if not 0 <= node < graph.node_count { fail UnknownNode { node } }
}

// Returns the first forbidden pair whose nodes are in the same piece, if there is one.
pub fn Goal.joined_pair(self, piece_of: [Int]) -> (Int, Int)? {
  match self {
    :terminals(terminals) => joined_terminals(terminals, piece_of)
    :pairs(pairs) => pairs.first_where(((a, b)) => piece_of[a] == piece_of[b])
  }
}

fn joined_terminals(terminals: [Int], piece_of: [Int]) -> (Int, Int)? {
  var terminal_in = Map<Int, Int>()
  for terminal in terminals {
    piece = piece_of[terminal]
    if terminal_in.get(piece) is some(other) and other != terminal { return (other, terminal) }
    terminal_in[piece] = terminal
  }

  none
}
