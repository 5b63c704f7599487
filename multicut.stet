// Removes a light set of edges so that chosen nodes can no longer reach each other.
//
//     graph = Graph(4, [Edge(0, 1, 5), Edge(1, 2, 2), Edge.uncuttable(2, 3)])
//     answer = multicut.separate_terminals(graph, [0, 3])   // It cuts edge 1, at a cost of 2.

pub module

import ./src/answers { is_sound }
import ./src/chains
import ./src/goals { Goal }
import ./src/graphs
import ./src/groupings { Grouping }
import ./src/plans { weighs }
import ./src/requests
import ./src/rules {
  can_be_met, cost_of, distinct_count, is_blocking_chain, is_first_group_chain, is_first_pair_chain,
  is_first_terminal_chain, is_first_unknown_edge, is_first_unknown_group, is_solution, is_unknown,
  is_within_ratio, names_only_edges, names_only_groups, names_only_nodes, nonempty_count,
}

pub type Edge = graphs.Edge
pub type Graph = graphs.Graph
pub type Separation = answers.Separation
pub type PlanOutcome = plans.PlanOutcome

pub type InvalidGraph = graphs.InvalidGraph
pub type UnknownNode = goals.UnknownNode
pub type UnknownGroup = groupings.UnknownGroup
pub type UnknownEdge = plans.UnknownEdge
pub type Inseparable = chains.Inseparable
pub type InseparableGroups = chains.InseparableGroups

// Cuts the graph so that no terminal can reach another, for at most twice the least possible cost.
// With two terminals, the cost is the least possible. A terminal that's listed twice counts once.
pub fn separate_terminals(graph: Graph, terminals: [Int]) -> Separation
    fails UnknownNode | Inseparable {
  spec wanted = Goal.terminals(terminals)

  claim (fails UnknownNode) == not names_only_nodes(wanted, graph)
  claim if fails UnknownNode(unknown) { is_unknown(unknown.node, wanted, graph) }
  claim if fails Inseparable(chain) { is_blocking_chain(chain.nodes, chain.edges, graph, wanted) }
  claim if fails Inseparable(chain) {
    is_first_terminal_chain(chain.nodes, chain.edges, graph, terminals)
  }

  claim if succeeds { is_sound(result, graph, wanted) }
  claim if succeeds {
    is_within_ratio(result.cost, result.lower_bound, distinct_count(terminals))
  }

  // With two terminals, the answer is the best.
  claim if succeeds and distinct_count(terminals) == 2 { result.cost == result.lower_bound }
  claim if succeeds {
    every rival: List<Int> {
      if is_solution(rival, graph, wanted) { result.cost <= 2 * cost_of(rival, graph.edges) }
    }
  }

  // A valid request is answered if any answer exists.
  claim if names_only_nodes(wanted, graph) and can_be_met(wanted, graph) { succeeds }
  claim never panics
  claim terminates

  requests.for_terminals(graph, terminals).answer(graph)
}

// Cuts the graph so that the two nodes of each pair can't reach each other. Nodes of different
// pairs may stay connected. The pairs are cut in the order that they're given, so another order may
// cost more or less.
pub fn separate_pairs(graph: Graph, pairs: [(Int, Int)]) -> Separation
    fails UnknownNode | Inseparable {
  spec wanted = Goal.pairs(pairs)

  claim (fails UnknownNode) == not names_only_nodes(wanted, graph)
  claim if fails UnknownNode(unknown) { is_unknown(unknown.node, wanted, graph) }
  claim if fails Inseparable(chain) { is_blocking_chain(chain.nodes, chain.edges, graph, wanted) }
  claim if fails Inseparable(chain) { is_first_pair_chain(chain.nodes, chain.edges, graph, pairs) }
  claim if succeeds { is_sound(result, graph, wanted) }
  claim if succeeds { result.cost <= pairs.size * result.lower_bound }

  // With one pair, the answer is the best.
  claim if succeeds and pairs.size == 1 { result.cost == result.lower_bound }

  // A valid request is answered if any answer exists.
  claim if names_only_nodes(wanted, graph) and can_be_met(wanted, graph) { succeeds }
  claim never panics
  claim terminates

  requests.for_pairs(graph, pairs).answer(graph)
}

// Cuts the graph so that no node of any group can reach a node of another, for at most twice the
// least possible cost. With two groups, the cost is the least possible. A group may end in several
// pieces, which `Separation.pieces_of` lists.
pub fn separate_groups(graph: Graph, groups: [List<Int>]) -> Separation
    fails UnknownNode | InseparableGroups {
  spec all = Grouping { groups, pairs: none }
  spec wanted = Goal.groups(all)

  claim (fails UnknownNode) == not names_only_nodes(wanted, graph)
  claim if fails UnknownNode(unknown) { is_unknown(unknown.node, wanted, graph) }
  claim if fails InseparableGroups(chain) {
    is_blocking_chain(chain.nodes, chain.edges, graph, wanted)
  }

  claim if fails InseparableGroups(chain) {
    is_first_group_chain(chain.groups.0, chain.groups.1, chain.nodes, chain.edges, graph, all)
  }

  claim if succeeds { is_sound(result, graph, wanted) }
  claim if succeeds {
    is_within_ratio(result.cost, result.lower_bound, nonempty_count(groups))
  }

  // With two groups that aren't empty, the answer is the best.
  claim if succeeds and nonempty_count(groups) == 2 { result.cost == result.lower_bound }
  claim if succeeds {
    every rival: List<Int> {
      if is_solution(rival, graph, wanted) { result.cost <= 2 * cost_of(rival, graph.edges) }
    }
  }

  // A valid request is answered if any answer exists.
  claim if names_only_nodes(wanted, graph) and can_be_met(wanted, graph) { succeeds }
  claim never panics
  claim terminates

  requests.for_groups(graph, groups).answer(graph)
}

// Cuts the graph so that, for each pair of positions in `groups`, no node of the one group can
// reach a node of the other. Groups that aren't paired may stay connected, and may share nodes. The
// pairs are cut in the order that they're given, so another order may cost more or less.
pub fn separate_group_pairs(graph: Graph, groups: [List<Int>], pairs: [(Int, Int)]) -> Separation
    fails UnknownNode | UnknownGroup | InseparableGroups {
  spec listed = Grouping { groups, pairs }
  spec wanted = Goal.groups(listed)

  claim (fails UnknownNode) == not names_only_nodes(wanted, graph)
  claim if fails UnknownNode(unknown) { is_unknown(unknown.node, wanted, graph) }
  claim (fails UnknownGroup) == (names_only_nodes(wanted, graph) and not names_only_groups(wanted))
  claim if fails UnknownGroup(unknown) {
    is_first_unknown_group(unknown.position, pairs, groups.size)
  }

  claim if fails InseparableGroups(chain) {
    is_blocking_chain(chain.nodes, chain.edges, graph, wanted)
  }

  claim if fails InseparableGroups(chain) {
    is_first_group_chain(chain.groups.0, chain.groups.1, chain.nodes, chain.edges, graph, listed)
  }

  claim if succeeds { is_sound(result, graph, wanted) }
  claim if succeeds { result.cost <= pairs.size * result.lower_bound }

  // With one pair, the answer is the best.
  claim if succeeds and pairs.size == 1 { result.cost == result.lower_bound }

  // A valid request is answered if any answer exists.
  claim if names_only_nodes(wanted, graph)
      and names_only_groups(wanted)
      and can_be_met(wanted, graph) {
    succeeds
  }

  claim never panics
  claim terminates

  requests.for_group_pairs(graph, groups, pairs).answer(graph)
}

// Like `separate_terminals`, but also weighs a plan, which lists the positions of edges to remove.
// If the plan works and the answer without it is no cheaper, nothing outside the plan is cut. Its
// needless edges are restored, and its uncuttable edges stay.
pub fn separate_terminals_with_plan(graph: Graph, terminals: [Int], plan: [Int]) -> PlanOutcome
    fails UnknownNode | Inseparable | UnknownEdge {
  spec wanted = Goal.terminals(terminals)

  claim if separate_terminals(graph, terminals) fails UnknownNode(refusal) {
    fails UnknownNode(same) and same == refusal
  }

  claim if separate_terminals(graph, terminals) fails Inseparable(refusal) {
    fails Inseparable(same) and same == refusal
  }

  claim if separate_terminals(graph, terminals) succeeds {
    if names_only_edges(plan, graph) {
      succeeds and weighs(result, plan, separate_terminals(graph, terminals), graph, wanted)
    } else {
      fails UnknownEdge(unknown) and is_first_unknown_edge(unknown.position, plan, graph)
    }
  }

  claim if succeeds { is_sound(result.answer, graph, wanted) }
  claim never panics
  claim terminates

  requests.for_terminals(graph, terminals).answer_with_plan(graph, plan)
}

// Like `separate_pairs`, but weighs a plan as `separate_terminals_with_plan` does.
pub fn separate_pairs_with_plan(graph: Graph, pairs: [(Int, Int)], plan: [Int]) -> PlanOutcome
    fails UnknownNode | Inseparable | UnknownEdge {
  spec wanted = Goal.pairs(pairs)

  claim if separate_pairs(graph, pairs) fails UnknownNode(refusal) {
    fails UnknownNode(same) and same == refusal
  }

  claim if separate_pairs(graph, pairs) fails Inseparable(refusal) {
    fails Inseparable(same) and same == refusal
  }

  claim if separate_pairs(graph, pairs) succeeds {
    if names_only_edges(plan, graph) {
      succeeds and weighs(result, plan, separate_pairs(graph, pairs), graph, wanted)
    } else {
      fails UnknownEdge(unknown) and is_first_unknown_edge(unknown.position, plan, graph)
    }
  }

  claim if succeeds { is_sound(result.answer, graph, wanted) }
  claim never panics
  claim terminates

  requests.for_pairs(graph, pairs).answer_with_plan(graph, plan)
}

// Like `separate_groups`, but weighs a plan as `separate_terminals_with_plan` does.
pub fn separate_groups_with_plan(graph: Graph, groups: [List<Int>], plan: [Int]) -> PlanOutcome
    fails UnknownNode | InseparableGroups | UnknownEdge {
  spec wanted = Goal.groups(Grouping { groups, pairs: none })

  claim if separate_groups(graph, groups) fails UnknownNode(refusal) {
    fails UnknownNode(same) and same == refusal
  }

  claim if separate_groups(graph, groups) fails InseparableGroups(refusal) {
    fails InseparableGroups(same) and same == refusal
  }

  claim if separate_groups(graph, groups) succeeds {
    if names_only_edges(plan, graph) {
      succeeds and weighs(result, plan, separate_groups(graph, groups), graph, wanted)
    } else {
      fails UnknownEdge(unknown) and is_first_unknown_edge(unknown.position, plan, graph)
    }
  }

  claim if succeeds { is_sound(result.answer, graph, wanted) }
  claim never panics
  claim terminates

  requests.for_groups(graph, groups).answer_with_plan(graph, plan)
}

// Like `separate_group_pairs`, but weighs a plan as `separate_terminals_with_plan` does.
pub fn separate_group_pairs_with_plan(
  graph: Graph,
  groups: [List<Int>],
  pairs: [(Int, Int)],
  plan: [Int],
) -> PlanOutcome fails UnknownNode | UnknownGroup | InseparableGroups | UnknownEdge {
  spec wanted = Goal.groups(Grouping { groups, pairs })

  claim if separate_group_pairs(graph, groups, pairs) fails UnknownNode(refusal) {
    fails UnknownNode(same) and same == refusal
  }

  claim if separate_group_pairs(graph, groups, pairs) fails UnknownGroup(refusal) {
    fails UnknownGroup(same) and same == refusal
  }

  claim if separate_group_pairs(graph, groups, pairs) fails InseparableGroups(refusal) {
    fails InseparableGroups(same) and same == refusal
  }

  claim if separate_group_pairs(graph, groups, pairs) succeeds {
    if names_only_edges(plan, graph) {
      succeeds and weighs(result, plan, separate_group_pairs(graph, groups, pairs), graph, wanted)
    } else {
      fails UnknownEdge(unknown) and is_first_unknown_edge(unknown.position, plan, graph)
    }
  }

  claim if succeeds { is_sound(result.answer, graph, wanted) }
  claim never panics
  claim terminates

  requests.for_group_pairs(graph, groups, pairs).answer_with_plan(graph, plan)
}
