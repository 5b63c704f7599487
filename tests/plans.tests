import multicut {
  Edge, Graph, Inseparable, PlanOutcome, UnknownEdge, UnknownNode, separate_terminals,
  separate_terminals_with_plan,
}
import random

import ./model

fn path(costs: [Int]) -> Graph {
  Graph(costs.size + 1, List.filled_by(costs.size, node => Edge(node, node + 1, costs[node])))
}

fn expect_works(outcome: PlanOutcome, cut: [Int], cost: Int, lower_bound: Int) {
  expect outcome.plan_works and outcome.answer.cut == cut
  expect outcome.answer.cost == cost and outcome.answer.lower_bound == lower_bound
}

test "a plan that's as cheap as the answer is kept" {
  plan: List<Int> = each([0], [1, 1], [2])
  outcome = separate_terminals_with_plan(path([5, 5, 5]), [0, 3], plan)
  expect_works(outcome, [plan[0]], cost: 5, lower_bound: 5)
}

test "a plan that works but costs more loses to the cheaper answer" {
  outcome = separate_terminals_with_plan(path([4, 1]), [0, 2], [0])
  expect_works(outcome, [1], cost: 1, lower_bound: 1)
}

fn triangle() -> Graph { Graph(3, [Edge(0, 1, 1), Edge(1, 2, 2), Edge(0, 2, 4)]) }

test "a plan that doesn't work changes nothing" {
  outcome = separate_terminals_with_plan(triangle(), [0, 2], each([2], []))
  expect not outcome.plan_works and outcome.answer == separate_terminals(triangle(), [0, 2])
  expect outcome.answer.cut == [0, 2] and outcome.answer.cost == 5
  expect outcome.answer.lower_bound == 5
}

test "an empty plan works if nothing has to be cut" {
  expect_works(separate_terminals_with_plan(triangle(), [0], []), [], cost: 0, lower_bound: 0)
  expect_works(separate_terminals_with_plan(Graph(0, []), [], []), [], cost: 0, lower_bound: 0)
}

// Nodes 0, 1 and 2 each hang from a ring, which is cheaper to cut than two of their own edges.
fn ring() -> Graph {
  spokes: List<Edge> = [Edge(0, 3, 7), Edge(1, 4, 7), Edge(2, 5, 7)]
  Graph(6, spokes + [Edge(3, 4, 4), Edge(4, 5, 4), Edge(5, 3, 4)])
}

test "a cheaper plan for terminals is kept" {
  expect separate_terminals(ring(), [0, 1, 2]).cost == 14
  outcome = separate_terminals_with_plan(ring(), [0, 1, 2], [5, 3, 4])
  expect_works(outcome, [3, 4, 5], cost: 12, lower_bound: 11)
  expect outcome.answer.pieces == [[0, 3], [1, 4], [2, 5]]
}

test "a plan's needless edges are restored before it's compared, even if they're free" {
  kept = each(0, 2)
  outcome = separate_terminals_with_plan(path([5, 9, 5, 0]), [0, 3], [1, kept, 3])
  expect_works(outcome, [kept], cost: 5, lower_bound: 5)
}

test "a plan's uncuttable edges stay, so it works only if its other edges are enough" {
  graph = Graph(4, [Edge(0, 1, 5), Edge.uncuttable(1, 2), Edge(2, 3, 5)])
  expect separate_terminals_with_plan(graph, [0, 3], [1])
    == PlanOutcome { answer: separate_terminals(graph, [0, 3]), plan_works: false }

  kept = each(0, 2)
  outcome = separate_terminals_with_plan(graph, [0, 3], [1, kept])
  expect_works(outcome, [kept], cost: 5, lower_bound: 5)
}

test "an edge that's listed twice counts once, even at the largest cost" {
  most = (1 << 62) - 1
  outcome = separate_terminals_with_plan(path([most]), [0, 1], [0, 0, 0])
  expect_works(outcome, [0], cost: most, lower_bound: most)
}

test "a plan is refused for its first unknown edge, unless the terminals are refused" {
  graph = path([1, 1])
  expect separate_terminals_with_plan(graph, [0, 2], [0, 2, -1]) fails UnknownEdge { position: 2 }
  expect separate_terminals_with_plan(graph, [], [-1, 2]) fails UnknownEdge { position: -1 }
  expect separate_terminals_with_plan(graph, [0, 9], [0, 2, -1]) fails UnknownNode { node: 9 }

  welded = Graph(2, [Edge.uncuttable(0, 1)])
  expect separate_terminals_with_plan(welded, [0, 1], [0, 2]) fails Inseparable {
    nodes: [0, 1],
    edges: [0],
  }
}

expect "{UnknownEdge { position: 2 }}" == "there's no edge 2"

// Most are small, so that a random plan often ties with the answer.
fn random_graphs(edit rng: random.Rng) -> List<Graph> {
  var graphs = List.filled_by(10, _ => model.random_graph(edit rng))
  graphs.push(model.random_mesh(edit rng, 8 + rng.below(20)))
  graphs
}

test "plans for terminals follow the rules" (seed: u32) {
  var rng = random.new(seed)
  for graph in random_graphs(edit rng) {
    terminals = List.filled_by(rng.below(6), _ => Int(rng.below(graph.node_count)))
    unplanned = separate_terminals(graph, terminals) catch Inseparable(_) { continue }
    forbidden = terminals.flat_map(a => terminals.filter(b => a < b).map(b => (a, b)))
    plan = model.random_plan(edit rng, graph, forbidden)
    outcome = separate_terminals_with_plan(graph, terminals, plan)
    model.expect_sound_outcome(graph, forbidden, plan, unplanned, outcome)
    expect separate_terminals_with_plan(graph, terminals, plan.reversed() + plan) == outcome
  }
}
