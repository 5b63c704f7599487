// Puts back every cut edge that isn't needed.

part proofs/restoring

import ./conflicts { Clues, Mark, has_clash, show_conflicts }
import ./drafts { is_enough }
import ./forests { Forest }
import ./goals { Goal, needs_border }
import ./graphs { Edge, Graph, total_cost }
import ./pieces { Pieces, are_pieces_of, cuts_only }
import ./rules {
  cuts, cuts_within, has_connected_pieces, is_solution, is_storable, meets, names_only_groups,
  names_only_nodes, spares_uncuttable,
}

// Whether the flagged edges are those between these pieces, which meet the goal and can't be
// merged.
pub spec fn is_finished(labels: [Int], graph: Graph, goal: Goal, is_cut: [Bool]) -> Bool {
  meets(labels, goal)
    and needs_every_border(labels, graph, goal)
    and every index, edge in graph.edges { is_cut.get(index) == cuts(labels, edge) }
}

// Whether the flagged edges meet the goal, and none of them can be restored.
pub spec fn is_restored(is_cut: [Bool], graph: Graph, goal: Goal) -> Bool {
  every labels: List<Int> {
    if are_pieces_of(labels, graph, is_cut) { is_finished(labels, graph, goal, is_cut) }
  }
}

spec fn needs_every_border(labels: [Int], graph: Graph, goal: Goal) -> Bool {
  labels.size == graph.node_count and every edge in graph.edges {
    if cuts(labels, edge) {
      needs_border(goal, labels, labels[edge.from], labels[edge.to])
    }
  }
}

// Takes a flag for each edge of a cut that meets the goal, and returns those of a minimal cut
// within it.
pub fn restore(graph: Graph, goal: Goal, is_cut: [Bool]) -> List<Bool> {
  proved require names_only_nodes(goal, graph) and names_only_groups(goal)
  proved require is_enough(is_cut, graph, goal)
  claim result.size == is_cut.size and every index, flag in result { is_cut[index] or not flag }
  claim is_restored(result, graph, goal)
  claim never panics
  claim terminates

  restore_between(graph, goal, pieces.find(graph, is_cut))
}

// The same, for the cut between pieces that have already been found.
pub fn restore_between(graph: Graph, goal: Goal, start: Pieces) -> List<Bool> {
  proved require names_only_nodes(goal, graph) and is_solution(start.piece_of, graph, goal)
  proved require names_only_groups(goal) and has_connected_pieces(start.piece_of, graph)
  claim result.size == graph.edges.size
    and every index, edge in graph.edges { cuts(start.piece_of, edge) or not result[index] }

  claim is_restored(result, graph, goal)
  claim never panics
  claim terminates

  merged = merge_pieces(graph, goal, start)
  stays_cut = graph.edges.map(edge => merged[edge.from] != merged[edge.to])
  prove every labels: List<Int> {
    if are_pieces_of(labels, graph, stays_cut) { is_finished(labels, graph, goal, stays_cut) }
  } by {
    numbering_is_ignored(merged, labels, graph, goal, stays_cut)
  }

  stays_cut
}

// Returns a label for each node. Neighboring pieces merge unless that would join a forbidden pair.
// One pass is enough, since pieces only grow, and so a merge that's refused would be refused later
// too.
fn merge_pieces(graph: Graph, goal: Goal, start: Pieces) -> List<Int> {
  proved require names_only_nodes(goal, graph) and is_solution(start.piece_of, graph, goal)
  proved require names_only_groups(goal) and has_connected_pieces(start.piece_of, graph)
  claim meets(result, goal) and needs_every_border(result, graph, goal)
  claim cuts_within(result, start.piece_of, graph) and has_connected_pieces(result, graph)
  claim never panics
  claim terminates

  var forest = Forest(start.first_nodes.size)
  var marks = conflicts.marks_for(goal, start), clues = Clues()
  spec var labels = start.piece_of
  borders = borders_by_cost(graph, start)
  for at, (a, b) in borders {
    invariant forest.roots.size == start.first_nodes.size and marks.size == forest.roots.size
    invariant every node, piece in start.piece_of { labels[node] == forest.roots[piece] }
    invariant show_conflicts(marks, goal, labels)
    invariant meets(labels, goal) and has_connected_pieces(labels, graph)
    invariant every done in borders[..at] {
      forest.roots[done.0] == forest.roots[done.1]
        or needs_border(goal, labels, forest.roots[done.0], forest.roots[done.1])
    }

    var large = forest.find_root(a), small = forest.find_root(b)
    if marks[large].size < marks[small].size { swap(edit large, edit small) }
    if large == small or conflicts.clash(marks, small, large, edit clues) { continue }
    proof neighbors_merge_into_one_piece(labels, graph, small, large)
    proof merging_keeps_conflicts(goal, labels, small, large)
    spec before = marks
    forest.join(small, large)
    moved = replace(edit marks[small], Set())
    marks[large].add_all(moved)
    proof merging_moves_marks(marks, before, goal, labels, small, large)
    spec labels = merged_labels(labels, small, large)
  }

  var merged = copy start.piece_of
  for node, piece in start.piece_of { merged[node] = forest.find_root(piece) }

  prove merged == labels
  merged
}

// The pairs of neighboring pieces, costliest first. A merge restores all of the edges between two
// pieces, so it's their total that counts.
fn borders_by_cost(graph: Graph, start: Pieces) -> List<(Int, Int)> {
  proved require start.piece_of.size == graph.node_count
    and spares_uncuttable(start.piece_of, graph)
  claim every border in result { is_border(start, graph, border) }
  claim every edge in graph.edges {
    if cuts(start.piece_of, edge) { result.has(border_at(start, edge)) }
  }

  claim never panics
  claim terminates

  var costs = Map<(Int, Int), Int>()
  for index, edge in graph.edges {
    invariant every border, total in costs {
      is_border(start, graph, border) and 0 <= total <= total_cost(graph.edges[..index])
    }

    invariant every done in graph.edges[..index] {
      if cuts(start.piece_of, done) { costs.has(border_at(start, done)) }
    }

    a = start.piece_of[edge.from]
    b = start.piece_of[edge.to]
    if a == b { continue }
    cost = edge.cost else panic("an uncuttable edge is never cut")
    costs.get_or_insert((min(a, b), max(a, b)), 0) += cost
  }

  costs.entry_list().sorted_by(border => -border.value).map(border => border.key)
}
