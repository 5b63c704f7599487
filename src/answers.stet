// Turns a cut into the answer that a caller gets.

import ./goals { Goal }
import ./graphs { Graph }
import ./pieces
import ./restoring

// A cut that meets the goal but may have needless edges, as a flag for each edge.
pub data Draft { is_cut: List<Bool>, lower_bound: Int }

pub data Separation {
  // The positions of the edges to remove, in rising order, and what they cost together.
  cut: List<Int>,
  cost: Int,
  // No way of keeping the same nodes apart costs less than this.
  lower_bound: Int,
  // The nodes of each connected piece that's left, in rising order. The pieces are in the order of
  // their lowest nodes.
  pieces: List<List<Int>>,
  // For each node, its piece's position in `pieces`.
  piece_of: List<Int>,
}

// The most that any other answer could save. If it's 0, this one is the best.
pub fn Separation.max_saving(self) -> Int { @cost - @lower_bound }

pub fn finish(graph: Graph, goal: Goal, draft: Draft) -> Separation {
  is_cut = restoring.restore(graph, goal, draft.is_cut)
  left = pieces.find(graph, is_cut)

  var cut = List<Int>(), cost = 0
  for index, edge in graph.edges {
    if not is_cut[index] { continue }
    cut.push(index)
    cost += (edge.cost else panic("an uncuttable edge is never cut"))
  }

  Separation {
    cut,
    cost,
    lower_bound: draft.lower_bound,
    pieces: left.members(),
    piece_of: left.piece_of,
  }
}
