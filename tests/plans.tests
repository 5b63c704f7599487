import multicut {
  Edge, Graph, Inseparable, InseparableGroups, PlanOutcome, UnknownEdge, UnknownGroup, UnknownNode,
  separate_group_pairs, separate_group_pairs_with_plan, separate_groups, separate_groups_with_plan,
  separate_pairs, separate_pairs_with_plan, separate_terminals, separate_terminals_with_plan,
}
import random

import ./model
import ./samples

fn path(costs: [Int]) -> Graph {
  Graph(costs.size + 1, List.filled_by(costs.size, node => Edge(node, node + 1, costs[node])))
}

fn expect_works(outcome: PlanOutcome, cut: [Int], cost: Int, lower_bound: Int) {
  expect outcome.plan_works and outcome.answer.cut == cut
  expect outcome.answer.cost == cost and outcome.answer.lower_bound == lower_bound
}

test "a plan that's as cheap as the answer is kept" {
  plan: List<Int> = each([0], [1, 1], [2])
  outcome = separate_terminals_with_plan(path([5, 5, 5]), [0, 3], plan)
  expect_works(outcome, [plan[0]], cost: 5, lower_bound: 5)
}

test "a plan that works but costs more loses to the cheaper answer" {
  outcome = separate_terminals_with_plan(path([4, 1]), [0, 2], [0])
  expect_works(outcome, [1], cost: 1, lower_bound: 1)
}

fn triangle() -> Graph { Graph(3, [Edge(0, 1, 1), Edge(1, 2, 2), Edge(0, 2, 4)]) }

test "a plan that doesn't work changes nothing" {
  outcome = separate_terminals_with_plan(triangle(), [0, 2], each([2], []))
  expect not outcome.plan_works and outcome.answer == separate_terminals(triangle(), [0, 2])
  expect outcome.answer.cut == [0, 2] and outcome.answer.cost == 5
  expect outcome.answer.lower_bound == 5
}

test "an empty plan works if nothing has to be cut" {
  expect_works(separate_terminals_with_plan(triangle(), [0], []), [], cost: 0, lower_bound: 0)
  expect_works(separate_terminals_with_plan(Graph(0, []), [], []), [], cost: 0, lower_bound: 0)
}

// Nodes 0, 1 and 2 each hang from a ring, which is cheaper to cut than two of their own edges.
fn ring() -> Graph {
  spokes: List<Edge> = [Edge(0, 3, 7), Edge(1, 4, 7), Edge(2, 5, 7)]
  Graph(6, spokes + [Edge(3, 4, 4), Edge(4, 5, 4), Edge(5, 3, 4)])
}

test "a cheaper plan for terminals is kept" {
  expect separate_terminals(ring(), [0, 1, 2]).cost == 14
  outcome = separate_terminals_with_plan(ring(), [0, 1, 2], [5, 3, 4])
  expect_works(outcome, [3, 4, 5], cost: 12, lower_bound: 11)
  expect outcome.answer.pieces == [[0, 3], [1, 4], [2, 5]]
}

test "a cheaper plan for groups is kept" {
  groups: List<List<Int>> = [[0], [1], [2]]
  expect separate_groups(ring(), groups).cost == 14
  outcome = separate_groups_with_plan(ring(), groups, [5, 3, 4])
  expect_works(outcome, [3, 4, 5], cost: 12, lower_bound: 11)
  expect outcome.answer.pieces == [[0, 3], [1, 4], [2, 5]]
}

// The hub is the last node.
fn star(costs: [Int]) -> Graph {
  Graph(costs.size + 1, List.filled_by(costs.size, leaf => Edge(leaf, costs.size, costs[leaf])))
}

test "a cheaper plan for pairs is kept" {
  graph = star([2, 2, 2, 3])
  pairs = [(0, 3), (1, 3), (2, 3)]
  expect separate_pairs(graph, pairs).cost == 6
  outcome = separate_pairs_with_plan(graph, pairs, [3])
  expect_works(outcome, [3], cost: 3, lower_bound: 3)
  expect outcome.answer.pieces == [[0, 1, 2, 4], [3]]
}

test "adding edges to a good plan can lose its saving, as the costliest is restored first" {
  outcome = separate_pairs_with_plan(star([2, 2, 2, 3]), [(0, 3), (1, 3), (2, 3)], [0, 1, 2, 3])
  expect_works(outcome, [0, 1, 2], cost: 6, lower_bound: 3)
}

// Once 5 and 6 are rejoined, their two edges to 7 cost more together than the one to 8.
test "a plan's borders are weighed once, before any is restored" {
  kite: List<Edge> = [Edge(5, 6, 10), Edge(5, 7, 4), Edge(6, 7, 4), Edge(5, 8, 7)]
  graph = Graph(9, star([2, 2, 2, 3]).edges + kite)
  pairs = [(0, 3), (1, 3), (2, 3), (7, 8)]
  unplanned = separate_pairs(graph, pairs)
  expect unplanned.cut == [0, 1, 2, 7] and unplanned.cost == 13 and unplanned.lower_bound == 10

  outcome = separate_pairs_with_plan(graph, pairs, [3, 4, 5, 6, 7])
  expect_works(outcome, [3, 5, 6], cost: 11, lower_bound: 10)
}

test "a cheaper plan for pairs of groups is kept" {
  graph = star([1, 1, 2, 3])
  groups: List<List<Int>> = [[0, 1], [2], [3]]
  pairs = [(0, 2), (1, 2)]
  expect separate_group_pairs(graph, groups, pairs).cost == 4
  outcome = separate_group_pairs_with_plan(graph, groups, pairs, [3])
  expect_works(outcome, [3], cost: 3, lower_bound: 3)
  expect groups.map(group => outcome.answer.pieces_of(group)) == [[0], [0], [1]]
}

test "a plan's needless edges are restored before it's compared, even if they're free" {
  kept = each(0, 2)
  outcome = separate_terminals_with_plan(path([5, 9, 5, 0]), [0, 3], [1, kept, 3])
  expect_works(outcome, [kept], cost: 5, lower_bound: 5)
}

test "a plan's uncuttable edges stay, so it works only if its other edges are enough" {
  graph = Graph(4, [Edge(0, 1, 5), Edge.uncuttable(1, 2), Edge(2, 3, 5)])
  expect separate_terminals_with_plan(graph, [0, 3], [1])
    == PlanOutcome { answer: separate_terminals(graph, [0, 3]), plan_works: false }

  kept = each(0, 2)
  outcome = separate_terminals_with_plan(graph, [0, 3], [1, kept])
  expect_works(outcome, [kept], cost: 5, lower_bound: 5)
}

test "an edge that's listed twice counts once, even at the largest cost" {
  most = (1 << 62) - 1
  outcome = separate_terminals_with_plan(path([most]), [0, 1], [0, 0, 0])
  expect_works(outcome, [0], cost: most, lower_bound: most)
}

test "a plan is refused for its first unknown edge, unless the terminals are refused" {
  graph = path([1, 1])
  expect separate_terminals_with_plan(graph, [0, 2], [0, 2, -1]) fails UnknownEdge { position: 2 }
  expect separate_terminals_with_plan(graph, [], [-1, 2]) fails UnknownEdge { position: -1 }
  expect separate_terminals_with_plan(graph, [0, 9], [0, 2, -1]) fails UnknownNode { node: 9 }

  welded = Graph(2, [Edge.uncuttable(0, 1)])
  expect separate_terminals_with_plan(welded, [0, 1], [0, 2]) fails Inseparable {
    nodes: [0, 1],
    edges: [0],
  }
}

test "the other requests' own failures come before an unknown edge too" {
  graph = Graph(3, [Edge.uncuttable(0, 1)])
  expect separate_pairs_with_plan(graph, [(0, 3)], [1]) fails UnknownNode { node: 3 }
  expect separate_pairs_with_plan(graph, [(0, 1)], [1]) fails Inseparable { .. }
  expect separate_pairs_with_plan(graph, [(0, 2)], [1]) fails UnknownEdge { position: 1 }

  expect separate_groups_with_plan(graph, [[0], [3]], [1]) fails UnknownNode { node: 3 }
  expect separate_groups_with_plan(graph, [[0], [1]], [1]) fails InseparableGroups { .. }
  expect separate_groups_with_plan(graph, [[0], [2]], [1]) fails UnknownEdge { position: 1 }

  groups: List<List<Int>> = [[0], [1], [2]]
  expect separate_group_pairs_with_plan(graph, [[3]], [], [1]) fails UnknownNode { node: 3 }
  expect separate_group_pairs_with_plan(graph, groups, [(0, 3)], [1]) fails UnknownGroup { .. }
  expect separate_group_pairs_with_plan(graph, groups, [(0, 1)], [1]) fails InseparableGroups { .. }
  expect separate_group_pairs_with_plan(graph, groups, [(0, 2)], [1]) fails UnknownEdge { .. }
}

expect "{UnknownEdge { position: 2 }}" == "there's no edge 2"

// Most are small, so that a random plan often ties with the answer.
fn random_graphs(edit rng: random.Rng) -> List<Graph> {
  var graphs = List.filled_by(10, _ => samples.random_graph(edit rng))
  graphs.push(samples.random_mesh(edit rng, 8 + rng.below(20)))
  graphs
}

test "plans for terminals follow the rules" (seed: u32) {
  var rng = random.new(seed)
  for graph in random_graphs(edit rng) {
    terminals = List.filled_by(rng.below(6), _ => Int(rng.below(graph.node_count)))
    unplanned = separate_terminals(graph, terminals) catch Inseparable(_) { continue }
    forbidden = terminals.flat_map(a => terminals.filter(b => a < b).map(b => (a, b)))
    plan = samples.random_plan(edit rng, graph, forbidden)
    outcome = separate_terminals_with_plan(graph, terminals, plan)
    model.expect_sound_outcome(graph, forbidden, plan, unplanned, outcome)
    expect separate_terminals_with_plan(graph, terminals, plan.reversed() + plan) == outcome
  }
}

// No pair has the same number twice, since that would only be refused.
fn random_pairs(edit rng: random.Rng, below: Size) -> List<(Int, Int)> {
  List
    .filled_by(rng.below(7), _ => (Int(rng.below(below)), Int(rng.below(below))))
    .filter(((a, b)) => a != b)
}

test "plans for pairs follow the rules" (seed: u32) {
  var rng = random.new(seed)
  for graph in random_graphs(edit rng) {
    pairs = random_pairs(edit rng, graph.node_count)
    unplanned = separate_pairs(graph, pairs) catch Inseparable(_) { continue }
    plan = samples.random_plan(edit rng, graph, pairs)
    outcome = separate_pairs_with_plan(graph, pairs, plan)
    model.expect_sound_outcome(graph, pairs, plan, unplanned, outcome)

    // An answer that's given back as the plan stays as it is.
    again = separate_pairs_with_plan(graph, pairs, outcome.answer.cut)
    expect again == PlanOutcome { answer: outcome.answer, plan_works: true }
  }
}

test "plans for groups follow the rules" (seed: u32) {
  var rng = random.new(seed)
  for graph in random_graphs(edit rng) {
    groups = samples.random_groups(edit rng, graph.node_count, 3)
    unplanned = separate_groups(graph, groups) catch InseparableGroups(_) { continue }
    forbidden = model.implied_pairs(groups, [(0, 1), (0, 2), (1, 2)])
    plan = samples.random_plan(edit rng, graph, forbidden)
    outcome = separate_groups_with_plan(graph, groups, plan)
    model.expect_sound_outcome(graph, forbidden, plan, unplanned, outcome)
  }
}

test "plans for pairs of groups follow the rules" (seed: u32) {
  var rng = random.new(seed)
  for graph in random_graphs(edit rng) {
    groups = samples.random_groups(edit rng, graph.node_count, 5)
    pairs = random_pairs(edit rng, 5)
    unplanned = separate_group_pairs(graph, groups, pairs) catch InseparableGroups(_) { continue }
    forbidden = model.implied_pairs(groups, pairs)
    plan = samples.random_plan(edit rng, graph, forbidden)
    outcome = separate_group_pairs_with_plan(graph, groups, pairs, plan)
    model.expect_sound_outcome(graph, forbidden, plan, unplanned, outcome)
  }
}
