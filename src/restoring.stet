// Puts back every cut edge that isn't needed.

import ./goals { Goal }
import ./graphs { Graph }
import ./pieces { Pieces }

// Takes a flag for each edge of a cut that meets the goal, and returns those of a minimal cut
// within it.
//
// Neighboring pieces merge unless that would join a forbidden pair. One pass is enough, since
// pieces only grow, and so a merge that's refused would be refused later too.
pub fn restore(graph: Graph, goal: Goal, is_cut: [Bool]) -> List<Bool> {
  start = pieces.find(graph, is_cut)
  var parents = List.filled_by(start.first_nodes.size, piece => piece)
  var marks = conflict_marks(goal, start)
  for (a, b) in borders_by_cost(graph, start) {
    var large = pieces.find_root(edit parents, a), small = pieces.find_root(edit parents, b)
    if marks[large].size < marks[small].size { swap(edit large, edit small) }
    if large == small or marks[small].any(mark => marks[large].has(mark)) { continue }
    parents[small] = large
    moved = replace(edit marks[small], Set())
    marks[large].add_all(moved)
  }

  merged = start.piece_of.map(piece => pieces.find_root(edit parents, piece))
  graph.edges.map(edge => merged[edge.from] != merged[edge.to])
}

// Gives each piece some marks, so that two pieces share one exactly if they must stay apart. All
// terminals have the same mark, and each listed pair has its own.
fn conflict_marks(goal: Goal, start: Pieces) -> List<Set<Int>> {
  var marks = List.filled(start.first_nodes.size, Set<Int>())
  match goal {
    :terminals(terminals) => for node in terminals { marks[start.piece_of[node]].add(0) }
    :pairs(pairs) => for mark, (a, b) in pairs {
      marks[start.piece_of[a]].add(mark)
      marks[start.piece_of[b]].add(mark)
    }
  }

  marks
}

// The pairs of neighboring pieces, costliest first. A merge restores all of the edges between two
// pieces, so it's their total that counts.
fn borders_by_cost(graph: Graph, start: Pieces) -> List<(Int, Int)> {
  var costs = Map<(Int, Int), Int>()
  for edge in graph.edges {
    a = start.piece_of[edge.from]
    b = start.piece_of[edge.to]
    if a == b { continue }
    cost = edge.cost else panic("an uncuttable edge is never cut")
    costs.get_or_insert((min(a, b), max(a, b)), 0) += cost
  }

  costs.entry_list().sorted_by(border => -border.value).map(border => border.key)
}
