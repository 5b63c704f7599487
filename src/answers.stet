// Turns a cut into the answer that a caller gets.

import ./drafts { Draft, flagged_cost, flags_only_cuttable, is_enough }
import ./goals { Goal, UnknownNode, needs_border }
import ./graphs { Graph, total_cost }
import ./pieces { Pieces }
import ./restoring { is_finished, is_restored }
import ./rules {
  are_in_order, cost_of, cuts, has_connected_pieces, is_lower_bound, is_minimal, is_rising,
  is_solution, lies_in, lists_cut, lists_members, meets, names_only_groups, names_only_nodes,
}

pub data Separation {
  // The positions of the edges to remove, in rising order, and what they cost together.
  cut: List<Int>,
  cost: Int,
  // No way of keeping the same nodes apart costs less than this.
  lower_bound: Int,
  // The nodes of each connected piece that's left, in rising order. The pieces are in the order of
  // their lowest nodes.
  pieces: List<List<Int>>,
  // For each node, its piece's position in `pieces`.
  piece_of: List<Int>,
}

// The most that any other answer could save. If it's 0, this one is the best.
pub fn Separation.max_saving(self) -> Int { @cost - @lower_bound }

// The pieces that a group's nodes lie in, as positions in `pieces`, in rising order and each once.
pub fn Separation.pieces_of(self, group: [Int]) -> List<Int> fails UnknownNode {
  claim succeeds == every node in group { 0 <= node < @piece_of.size }
  claim if fails UnknownNode(unknown) {
    group.has(unknown.node) and not 0 <= unknown.node < @piece_of.size
  }

  claim if succeeds {
    is_rising(result) and every piece: Int { result.has(piece) == lies_in(group, @piece_of, piece) }
  }

  claim never panics
  claim terminates

  var found = group.map(node => @piece_of.get(node) else fail UnknownNode { node })
  found.sort()
  found.dedup()
  found
}

// Whether the cut, its cost and the pieces all describe the answer that `piece_of` does.
pub spec fn Separation.is_consistent(self, graph: Graph) -> Bool {
  lists_cut(@cut, @piece_of, graph.edges)
    and @cost == cost_of(@piece_of, graph.edges)
    and lists_members(@pieces, @piece_of)
    and are_in_order(@pieces)
    and has_connected_pieces(@piece_of, graph)
}

// Whether an answer follows the rules that every answer does.
pub spec fn is_sound(answer: Separation, graph: Graph, goal: Goal) -> Bool {
  is_solution(answer.piece_of, graph, goal)
    and is_minimal(answer.piece_of, graph, goal)
    and answer.is_consistent(graph)
    and is_lower_bound(answer.lower_bound, graph, goal)
    and 0 <= answer.lower_bound <= answer.cost
}

pub fn finish(graph: Graph, goal: Goal, draft: Draft) -> Separation {
  proved require names_only_nodes(goal, graph) and names_only_groups(goal)
  proved require is_enough(draft.is_cut, graph, goal)
  claim is_solution(result.piece_of, graph, goal) and is_minimal(result.piece_of, graph, goal)
  claim result.is_consistent(graph) and result.lower_bound == draft.lower_bound
  claim 0 <= result.cost <= flagged_cost(draft.is_cut, graph.edges)
  claim never panics
  claim terminates

  is_cut = restoring.restore(graph, goal, draft.is_cut)
  answer = describe(graph, goal, is_cut, draft.lower_bound)

  // Restoring only takes edges out of the draft.
  proof drafts.fewer_edges_cost_less(answer.piece_of, draft.is_cut, graph.edges)
  answer
}

// `is_cut` flags a cut that has nothing left to restore.
pub fn describe(graph: Graph, goal: Goal, is_cut: [Bool], lower_bound: Int) -> Separation {
  proved require names_only_nodes(goal, graph) and names_only_groups(goal)
  proved require flags_only_cuttable(is_cut, graph) and is_restored(is_cut, graph, goal)
  claim is_solution(result.piece_of, graph, goal) and is_minimal(result.piece_of, graph, goal)
  claim result.is_consistent(graph) and result.lower_bound == lower_bound and result.cost >= 0
  claim every index, edge in graph.edges { is_cut[index] == cuts(result.piece_of, edge) }
  claim never panics
  claim terminates

  left = checked_pieces(graph, goal, is_cut)
  var cut = List<Int>(), cost = 0
  for index, edge in graph.edges {
    invariant lists_cut(cut, left.piece_of, graph.edges[..index])
    invariant 0 <= cost <= total_cost(graph.edges[..index])

    // The prover can find this one, but only by a long search.
    invariant cost == cost_of(left.piece_of, graph.edges[..index])

    if left.piece_of[edge.from] == left.piece_of[edge.to] { continue }
    cut.push(index)
    cost += (edge.cost else panic("an uncuttable edge is never cut"))
  }

  Separation { cut, cost, lower_bound, pieces: left.members(), piece_of: left.piece_of }
}

// Returns the pieces that a cut leaves, and panics unless it meets the goal and needs every edge.
// The checks are proved to pass. They stay so that no answer rests on the search's proofs alone.
fn checked_pieces(graph: Graph, goal: Goal, is_cut: [Bool]) -> Pieces {
  proved require is_cut.size == graph.edges.size
  proved require names_only_nodes(goal, graph) and names_only_groups(goal)
  proved require is_restored(is_cut, graph, goal)
  claim result.piece_of.size == graph.node_count and meets(result.piece_of, goal)
  claim has_connected_pieces(result.piece_of, graph) and is_minimal(result.piece_of, graph, goal)
  claim every index, edge in graph.edges { is_cut[index] == cuts(result.piece_of, edge) }
  claim never panics
  claim terminates

  left = pieces.find(graph, is_cut)
  prove is_finished(left.piece_of, graph, goal, is_cut)
  if not goal.is_met_by(left.piece_of) { panic("a cut parts every forbidden pair") }

  var borders = List<(Int, Int)>()
  for index, edge in graph.edges {
    invariant every border in borders { needs_border(goal, left.piece_of, border.0, border.1) }
    invariant every at, done in graph.edges[..index] {
      is_cut.get(at) == cuts(left.piece_of, done)
        and (not is_cut[at] or borders.has((left.piece_of[done.from], left.piece_of[done.to])))
    }

    (p, q) = (left.piece_of[edge.from], left.piece_of[edge.to])
    if is_cut[index] != (p != q) { panic("a cut's edges are those between its pieces") }
    if p != q { borders.push((p, q)) }
  }

  if not goal.needs_borders(left, borders) { panic("no edge of a cut can be restored") }
  left
}
