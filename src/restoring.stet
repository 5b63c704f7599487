// Puts back every cut edge that isn't needed.

import ./forests { Forest }
import ./goals { Goal }
import ./graphs { Graph }
import ./pieces { Pieces }

// Takes a flag for each edge of a cut that meets the goal, and returns those of a minimal cut
// within it.
//
// Neighboring pieces merge unless that would join a forbidden pair. One pass is enough, since
// pieces only grow, and so a merge that's refused would be refused later too.
pub fn restore(graph: Graph, goal: Goal, is_cut: [Bool]) -> List<Bool> {
  proved require is_cut.size == graph.edges.size
  claim result.size == graph.edges.size

  start = pieces.find(graph, is_cut)
  var forest = Forest(start.first_nodes.size)
  var marks = conflict_marks(goal, start)
  for (a, b) in borders_by_cost(graph, start) {
    var large = forest.find_root(a), small = forest.find_root(b)
    if marks[large].size < marks[small].size { swap(edit large, edit small) }
    if large == small or marks[small].any(mark => marks[large].has(mark)) { continue }
    forest.join(small, large)
    moved = replace(edit marks[small], Set())
    marks[large].add_all(moved)
  }

  merged = start.piece_of.map(piece => forest.find_root(piece))
  graph.edges.map(edge => merged[edge.from] != merged[edge.to])
}

// Gives each piece some marks, so that two pieces share one exactly if they must stay apart. All
// terminals have the same mark, and each listed pair has its own.
fn conflict_marks(goal: Goal, start: Pieces) -> List<Set<Int>> {
  var marks = List.filled(start.first_nodes.size, Set<Int>())
  match goal {
    :terminals(terminals) => for node in terminals { marks[start.piece_of[node]].add(0) }
    :pairs(pairs) => for mark, (a, b) in pairs {
      marks[start.piece_of[a]].add(mark)
      marks[start.piece_of[b]].add(mark)
    }
  }

  marks
}

// The pairs of neighboring pieces, costliest first. A merge restores all of the edges between two
// pieces, so it's their total that counts.
fn borders_by_cost(graph: Graph, start: Pieces) -> List<(Int, Int)> {
  claim every border in result {
    0 <= border.0 < start.first_nodes.size and 0 <= border.1 < start.first_nodes.size
  }

  var costs = Map<(Int, Int), Int>()
  for edge in graph.edges {
    invariant every border, _ in costs {
      0 <= border.0 < start.first_nodes.size and 0 <= border.1 < start.first_nodes.size
    }

    a = start.piece_of[edge.from]
    b = start.piece_of[edge.to]
    if a == b { continue }
    cost = edge.cost else panic("an uncuttable edge is never cut")
    costs.get_or_insert((min(a, b), max(a, b)), 0) += cost
  }

  costs.entry_list().sorted_by(border => -border.value).map(border => border.key)
}
