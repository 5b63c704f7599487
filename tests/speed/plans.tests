// Plans for very many pairs or terminals.
//
// A test is limited in its steps. These requests are large enough to reach that limit if the work
// grows with the square of their size.

import multicut {
  Edge, Graph, UnknownEdge, separate_group_pairs_with_plan, separate_pairs,
  separate_pairs_with_plan, separate_terminals_with_plan,
}
import random

// Two services of `size` modules each, with a light edge between each two modules that face each
// other, and a client for each module.
fn two_services(size: Size) -> Graph {
  var edges = List<Edge>()
  for hub in [0, size] {
    for at in 1..size { edges.push(Edge(hub, hub + at, 1_000_000)) }
  }

  for at in 0..size { edges.push(Edge(at, size + at, 1)) }
  for at in 0..2 * size { edges.push(Edge(at, 2 * size + at, 1)) }
  Graph(4 * size, edges)
}

// These terminals would take minutes to part.
test "a plan with an unknown edge is refused without waiting for a cut" {
  star = Graph(400_000, List.filled_by(399_999, at => Edge(0, 1 + at, 1)))
  terminals = List.filled_by(200_000, at => 200_000 + at)
  expect separate_terminals_with_plan(star, terminals, [-1]) fails UnknownEdge { position: -1 }
}

test "a plan for very many pairs is weighed quickly" {
  leaves = List.filled_by(20_000, at => at + 2)
  graph = Graph(20_002, [Edge(0, 1, 3)] + leaves.map(leaf => Edge(leaf, 0, 2)))
  pairs = leaves.map(leaf => (leaf, 1))
  expect separate_pairs(graph, pairs).cost == 40_000

  outcome = separate_pairs_with_plan(graph, pairs, [0])
  expect outcome.plan_works and outcome.answer.cut == [0]
  expect outcome.answer.cost == 3 and outcome.answer.lower_bound == 3

  everything = separate_pairs_with_plan(graph, pairs, List.filled_by(20_001, index => index))
  expect everything.plan_works and everything.answer.cost <= 40_000
}

test "a plan of every edge is weighed quickly, though two pieces hold very many pairs' nodes" {
  size = 100_000
  graph = two_services(size)
  pairs = List.filled_by(2 * size, at => (2 * size + at, at)) + [(size - 1, 2 * size - 1)]
  every_edge = List.filled_by(graph.edges.size, index => index)
  outcome = separate_pairs_with_plan(graph, pairs, every_edge)
  expect outcome.plan_works
  expect outcome.answer.cut == every_edge.filter(index => graph.edges[index].cost == 1)
  expect outcome.answer.cost == 300_000 and outcome.answer.lower_bound == 300_000
}

test "a plan that scatters a group with very many partners is weighed quickly" {
  size = 100_000
  [l, x, y, z] = [2, 2 + size, 2 + 2 * size, 2 + 3 * size]
  var edges: List<Edge> = [Edge(0, 1, 1)]
  for at in 0..size { edges.push(Edge(0, l + at, 1)) }
  for at in 0..size { edges.push(Edge(1, y + at, 5)) }
  for at in 0..size { edges.push(Edge(y + at, z + at, 1)) }

  groups: List<List<Int>> =
    [List.filled_by(size, at => l + at)] + List.filled_by(3 * size, at => [x + at]) + [[1]]
  pairs = List.filled_by(size, at => (0, 1 + at))
    + [(0, 1 + 3 * size)]
    + List.filled_by(size, at => (1 + size + at, 1 + 2 * size + at))
  last_edges = List.filled_by(size, at => 1 + 2 * size + at)
  plan = List.filled_by(size, at => 1 + at) + last_edges
  outcome = separate_group_pairs_with_plan(Graph(2 + 4 * size, edges), groups, pairs, plan)
  expect outcome.plan_works and outcome.answer.cut == [0] + last_edges
  expect outcome.answer.cost == 100_001 and outcome.answer.lower_bound == 100_001
}

// Modules hang from a few hubs, with light edges between them, and so do the nodes of one large
// group. Most pairs are with a node that has no edges, so they need no cut, but have to be
// remembered. The few that do need one come last.
test "any plan for very many pairs is weighed quickly" {
  var rng = random.new(u32(each(0..3))), edges = List<Edge>()
  count: Int = 100_000
  hub_count: Int = 2 + rng.below(4)
  [modules, members, loose] = [hub_count, hub_count + count, hub_count + 2 * count]
  for at in 0..count {
    edges.push(Edge(at % hub_count, modules + at, 1_000_000))
    edges.push(Edge(modules + rng.below(count), modules + rng.below(count), 1))
    edges.push(Edge(rng.below(hub_count), members + at, rng.below(3)))
  }

  graph = Graph(loose + count, edges)
  share = [1, 10][rng.below(2)]
  plan = List
    .filled_by(edges.size, index => index)
    .filter(index => index % 3 > 0 or rng.below(share) == 0)
  spare_pairs = List.filled_by(2 * count, at => (loose + at % count, modules + at))
  pairs = spare_pairs + List.filled_by(hub_count - 1, at => (members - 1, members - 2 - at))

  // Each node is a group at its own position, and the large group comes after them.
  large: Int = graph.node_count
  groups: List<List<Int>> =
    List.filled_by(large, node => [node]) + [List.filled_by(count, at => members + at)]
  large_pairs = List.filled_by(count, at => (large, loose + at))
  outcome = match each(0..4) {
    0 => separate_pairs_with_plan(graph, pairs, plan)
    1 => separate_group_pairs_with_plan(graph, groups, pairs, plan)
    2 => separate_group_pairs_with_plan(graph, groups, spare_pairs + large_pairs, plan)
    else => separate_group_pairs_with_plan(graph, groups, pairs + large_pairs + [(large, 0)], plan)
  }

  expect outcome.plan_works
}
