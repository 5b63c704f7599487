import multicut { Edge, Graph, Inseparable, UnknownNode, separate_pairs }
import random

import ./model
import ./samples

test "an edge that a later cut makes needless is restored" {
  path = Graph(3, [Edge(0, 1, 1), Edge(1, 2, 5)])
  answer = separate_pairs(path, [(0, 2), (1, 2)])
  expect answer.cut == [1] and answer.pieces == [[0, 1], [2]] and answer.max_saving() == 0
}

test "pairs that don't compete for edges add up in the bound" {
  path = Graph(4, [Edge(0, 1, 3), Edge(1, 2, 1), Edge(2, 3, 4)])
  answer = separate_pairs(path, [(0, 1), (2, 3)])
  expect answer.cut == [0, 2] and answer.lower_bound == 7
}

test "pairs that share only an uncuttable edge don't compete" {
  ends: List<Edge> = [Edge(5, 2, 7), Edge(5, 3, 2)]
  graph = Graph(6, [Edge(0, 4, 3), Edge(1, 4, 6), Edge.uncuttable(4, 5)] + ends)
  answer = separate_pairs(graph, each([(0, 2), (1, 3)], [(1, 3), (0, 2)]))
  expect answer.cut == [0, 4] and answer.cost == 5 and answer.lower_bound == 5
}

test "pairs are cut in the order that they're listed" {
  graph = Graph(4, [Edge(0, 1, 1), Edge(0, 2, 2), Edge(2, 3, 5)])
  pairs = [(1, 2), (2, 3), (0, 3)]
  forward = separate_pairs(graph, pairs)
  expect forward.cut == [0, 2] and forward.cost == 6 and forward.lower_bound == 6

  backward = separate_pairs(graph, pairs.reversed())
  expect backward.cut == [1, 2] and backward.cost == 7 and backward.lower_bound == 6
}

// The ladder's paths have so many lengths that a flood takes over, and it runs into the triangle.
test "a pair adds to the bound, though it hangs from the paths of a costlier one" {
  rails = [0, 45].flat_map(first => List.filled_by(44, at => Edge(first + at, first + at + 1, 100)))
  rungs = List.filled_by(45, at => Edge(at, 45 + at, 1))
  triangle: List<Edge> = [Edge(2, 90, 100), Edge(90, 91, 10), Edge(91, 92, 10), Edge(92, 90, 10)]
  graph = Graph(93, rails + rungs + triangle)
  pairs: List<(Int, Int)> = each([(0, 45), (91, 92)], [(91, 92), (0, 45)])
  answer = if each(false, true) {
    multicut.separate_group_pairs(graph, List.filled_by(93, node => [node]), pairs)
  } else {
    separate_pairs(graph, pairs)
  }

  expect answer.cost == 65 and answer.lower_bound == 65 and answer.max_saving() == 0
}

// Each pair is cheapest to cut at its own edge, but the edge that they share costs only 3.
test "the bound shows when a shared edge might do better" {
  graph = Graph(5, [Edge(0, 3, 2), Edge(1, 3, 2), Edge(2, 3, 2), Edge(3, 4, 3)])
  answer = separate_pairs(graph, [(0, 4), (1, 4), (2, 4)])
  expect answer.cost == 6 and answer.lower_bound == 3
}

// Parting 4 from 5 costs all three edges of the path from 0 to 3. The cheap pair's shortest route
// runs along that path, so if it went first it would use them all up, for a bound of only 1.
test "the costliest pair is routed first, wherever it's listed" {
  var edges: List<Edge> = [Edge(0, 1, 1), Edge(1, 2, 1), Edge(2, 3, 1), Edge(8, 0, 1)]
  for (a, b) in [(4, 0), (4, 6), (6, 2), (5, 3), (5, 7), (7, 1)] { edges.push(Edge(a, b, 9)) }
  answer = separate_pairs(Graph(9, edges), each([(4, 5), (8, 3)], [(8, 3), (4, 5)]))
  expect answer.cut == [0, 1, 2] and answer.lower_bound == 3
}

test "a pair that's repeated, either way round, is paid for once" {
  answer = separate_pairs(Graph(2, [Edge(0, 1, 5)]), [(0, 1), (1, 0), (0, 1)])
  expect answer.cost == 5 and answer.lower_bound == 5
}

test "with no pairs, nothing is cut" {
  expect separate_pairs(Graph(2, [Edge(0, 1, 0)]), []).pieces == [[0, 1]]
}

test "the largest total cost doesn't overflow" {
  most = (1 << 62) - 1
  answer = separate_pairs(Graph(2, [Edge(0, 1, most)]), [(0, 1), (1, 0), (0, 1)])
  expect answer.cost == most and answer.lower_bound == most
}

test "pairs that can't be parted are refused" {
  graph = Graph(3, [Edge(0, 1, 1), Edge.uncuttable(1, 2)])
  expect separate_pairs(graph, [(0, 1), (2, 1)]) fails Inseparable { nodes: [2, 1], edges: [1] }
  expect separate_pairs(graph, [(0, 0)]) fails Inseparable { nodes: [0], edges: [] }
  expect separate_pairs(graph, [(0, -1)]) fails UnknownNode { node: -1 }
}

test "an unknown node is refused before an earlier pair that can't be parted" {
  graph = Graph(3, [Edge.uncuttable(0, 1), Edge.uncuttable(0, 2)])
  pairs = [(0, 0), (1, 9)]
  expect separate_pairs(graph, pairs) fails UnknownNode { node: 9 }
  expect multicut.separate_pairs_with_plan(graph, pairs, [7]) fails UnknownNode { node: 9 }
}

test "of several pairs that can't be parted, the first is shown" {
  graph = Graph(4, [Edge.uncuttable(0, 1), Edge.uncuttable(2, 3)])
  expect separate_pairs(graph, [(0, 2), (3, 2), (1, 1), (0, 1)]) fails Inseparable {
    nodes: [3, 2],
    edges: [1],
  }
}

fn compare_with_model(graph: Graph, pairs: [(Int, Int)]) {
  answer = separate_pairs(graph, pairs) catch Inseparable(chain) {
    model.expect_real_chain(graph, pairs, chain)
    return
  }

  model.expect_sound_answer(graph, pairs, answer)
  expect answer.cost <= pairs.size * i128(answer.lower_bound)
}

test "small graphs agree with a search of every cut" (seed: u32) {
  var rng = random.new(seed)
  for _ in 0..10 {
    graph = samples.random_graph(edit rng)
    count = graph.node_count
    pairs = List.filled_by(rng.below(7), _ => (Int(rng.below(count)), Int(rng.below(count))))
    compare_with_model(graph, pairs)
    compare_with_model(graph, pairs.filter(((a, b)) => a != b))
  }
}

test "meshes follow the rules, and the smaller ones agree with a search of every partition" (
  seed: u32,
) {
  var rng = random.new(seed)
  for count in [8 + rng.below(5), 13 + rng.below(68)] {
    graph = samples.random_mesh(edit rng, count)
    pairs = List.filled_by(1 + rng.below(8), _ => (Int(rng.below(count)), Int(rng.below(count))))
    compare_with_model(graph, pairs[..1])
    compare_with_model(graph, pairs.filter(((a, b)) => a != b))
  }
}

test "fans follow the rules" (seed: u32) {
  var rng = random.new(seed)
  graph = samples.random_fan(edit rng, 80)
  compare_with_model(graph, [(0, 79), (78, Int(rng.below(78))), (78, 79)])
}

// The terminals' bound stands in for the best cost, which is at least as much.
test "listing every pair of some nodes, in any order, costs at most twice the best" (seed: u32) {
  var rng = random.new(seed), pairs = List<(Int, Int)>()
  graph = samples.random_mesh(edit rng, 8 + rng.below(30))
  terminals = Set.of(List.filled_by(3 + rng.below(6), _ => Int(rng.below(graph.node_count)))).keys()
  for at, b in terminals { pairs.append(terminals[..at].map(a => (a, b))) }
  rng.shuffle(edit pairs)

  as_terminals = multicut.separate_terminals(graph, terminals) catch Inseparable(_) { return }
  expect separate_pairs(graph, pairs).cost <= 2 * as_terminals.lower_bound
}
