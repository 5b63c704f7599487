// What the package's claims mean for a caller. This file is only here for its proofs, and can't be
// imported.

import ./multicut { Separation }
import ./src/goals { Goal }
import ./src/graphs { Edge, Graph }
import ./src/rules {
  are_apart, cost_of, is_blocking_chain, is_forbidden, is_lower_bound, is_solution,
}

spec fn joins(edge: Edge, a: Int, b: Int) -> Bool {
  (edge.from == a and edge.to == b) or (edge.from == b and edge.to == a)
}

// No walk that avoids an answer's cut leads from one of a forbidden pair to the other.
pub proof fn no_walk_is_left(
  graph: Graph,
  goal: Goal,
  answer: Separation,
  nodes: [Int],
  edges: [Int],
) {
  require is_solution(answer.piece_of, graph, goal), answer.is_consistent(graph)
  require nodes.size == edges.size + 1
  require every at, index in edges {
    graph.edges.get(index) is some(edge)
      and joins(edge, nodes[at], nodes[at + 1])
      and not answer.cut.has(index)
  }

  claim not is_forbidden(goal, nodes[0], nodes[edges.size])

  prove every at in 0..nodes.size { not are_apart(answer.piece_of, nodes[0], nodes[at]) }
}

// A request that's refused with a chain has no answer at all.
pub proof fn a_chain_rules_out_every_answer(
  graph: Graph,
  goal: Goal,
  nodes: [Int],
  edges: [Int],
  rival: [Int],
) {
  require is_blocking_chain(nodes, edges, graph, goal)
  claim not is_solution(rival, graph, goal)

  if is_solution(rival, graph, goal) {
    prove every at in 0..nodes.size { not are_apart(rival, nodes[0], nodes[at]) }
  }
}

// No other answer saves more than `max_saving()`, and one that met the bound would save just that.
pub proof fn no_answer_saves_more(graph: Graph, goal: Goal, answer: Separation, rival: List<Int>) {
  require is_lower_bound(answer.lower_bound, graph, goal), 0 <= answer.lower_bound <= answer.cost
  require is_solution(rival, graph, goal)
  claim answer.cost - cost_of(rival, graph.edges) <= answer.max_saving()
  claim answer.cost - answer.max_saving() == answer.lower_bound
}
