import multicut { Edge, Graph, Inseparable, Separation, UnknownNode, separate_terminals }
import random

import ./model
import ./samples

test "two terminals are parted at the cheapest place" {
  graph = Graph(4, [Edge(0, 1, 5), Edge(1, 2, 2), Edge.uncuttable(2, 3)])
  expect separate_terminals(graph, [0, 3]) == Separation {
    cut: [1],
    cost: 2,
    lower_bound: 2,
    pieces: [[0, 1], [2, 3]],
    piece_of: [0, 0, 1, 1],
  }
}

test "the hub of a star stays with its costliest terminal" {
  answer = separate_terminals(Graph(4, [Edge(3, 0, 4), Edge(3, 1, 6), Edge(3, 2, 5)]), [0, 1, 2])
  expect answer.cut == [0, 2] and answer.cost == 9
  expect answer.lower_bound == 8 and answer.max_saving() == 1
}

// Each terminal hangs from a ring. Cutting the ring costs 60, but a terminal alone is a little
// cheaper to cut at its own edge.
test "the heuristic's worst case stays within twice the best" {
  var edges = List<Edge>()
  for node in 0..6 {
    edges.extend([Edge(node, (node + 1) % 6, 10), Edge(node, node + 6, 19)])
  }

  answer = separate_terminals(Graph(12, edges), [6, 7, 8, 9, 10, 11])
  expect answer.cost == 95 and answer.lower_bound == 57
}

test "fewer than two different terminals need no cut" {
  terminals: List<Int> = each([], [1], [1, 1])
  answer = separate_terminals(Graph(3, [Edge(0, 1, 5)]), terminals)
  expect answer.cut.is_empty() and answer.lower_bound == 0 and answer.pieces == [[0, 1], [2]]
}

test "an empty graph has no pieces" {
  expect separate_terminals(Graph(0, []), []).pieces.is_empty()
}

test "the largest total cost doesn't overflow" {
  most = (1 << 62) - 1
  answer = separate_terminals(Graph(2, [Edge(0, 1, most - 1), Edge(1, 0, 1)]), [0, 1])
  expect answer.cost == most and answer.lower_bound == most
}

test "terminals that can't be parted are refused" {
  graph = Graph(3, [Edge.uncuttable(1, 2), Edge.uncuttable(0, 1)])
  expect separate_terminals(graph, [0, 2]) fails Inseparable { nodes: [0, 1, 2], edges: [1, 0] }
  expect separate_terminals(graph, [0, 3]) fails UnknownNode { node: 3 }
}

test "the first terminal that's joined to an earlier one is shown" {
  graph = Graph(4, [Edge.uncuttable(0, 1), Edge.uncuttable(2, 3)])
  expect separate_terminals(graph, [0, 3, 2, 1]) fails Inseparable { nodes: [3, 2], edges: [1] }
}

fn compare_with_model(graph: Graph, terminals: [Int]) {
  var forbidden = List<(Int, Int)>()
  for at, b in terminals {
    forbidden.append(terminals[..at].filter(a => a != b).map(a => (a, b)))
  }

  answer = separate_terminals(graph, terminals) catch Inseparable(chain) {
    model.expect_real_chain(graph, forbidden, chain)
    return
  }

  model.expect_sound_answer(graph, forbidden, answer)

  // This is the heuristic's own guarantee, which is a little better than twice the best.
  count = Set.of(terminals).size
  expect i128(answer.cost) * count <= 2 * (count - 1) * i128(answer.lower_bound)
}

test "small graphs agree with a search of every cut" (seed: u32) {
  var rng = random.new(seed)
  for _ in 0..10 {
    graph = samples.random_graph(edit rng)
    compare_with_model(graph, List.filled_by(rng.below(7), _ => Int(rng.below(graph.node_count))))
  }
}

test "meshes follow the rules, and the smaller ones agree with a search of every partition" (
  seed: u32,
) {
  var rng = random.new(seed)
  for count in [8 + rng.below(5), 13 + rng.below(68)] {
    graph = samples.random_mesh(edit rng, count)
    terminals = List.filled_by(3 + rng.below(4), _ => Int(rng.below(count)))
    compare_with_model(graph, terminals[..2])
    compare_with_model(graph, terminals)
  }
}

test "fans follow the rules" (seed: u32) {
  var rng = random.new(seed)
  compare_with_model(samples.random_fan(edit rng, 80), [Int(rng.below(78)), 78, 79])
}
