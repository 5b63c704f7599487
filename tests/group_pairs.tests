import multicut { Edge, Graph, InseparableGroups, UnknownGroup, UnknownNode, separate_group_pairs }
import random

import ./model
import ./samples

test "a large group is parted at the one edge that its nodes share" {
  leaves = List.filled_by(1000, at => at + 2)
  graph = Graph(1002, [Edge(0, 1, 3)] + leaves.map(leaf => Edge(leaf, 0, 2)))
  answer = separate_group_pairs(graph, [leaves, [1]], [(0, 1)])
  expect answer.cut == [0] and answer.cost == 3 and answer.lower_bound == 3
}

test "being in the same group doesn't join two nodes" {
  graph = Graph(5, [Edge.uncuttable(0, 3), Edge.uncuttable(1, 4), Edge(0, 2, 5)])
  groups: List<List<Int>> = [[0, 1], [2], [3], [4]]
  answer = separate_group_pairs(graph, groups, [(0, 1), (2, 3)])
  expect answer.cut == [2] and answer.cost == 5 and answer.lower_bound == 5
  expect answer.pieces == [[0, 3], [1, 4], [2]]
  expect groups.map(group => answer.pieces_of(group)) == [[0, 1], [2], [0], [1]]
}

test "a group may be the smaller of one pair and the larger of another" {
  graph = Graph(6, [Edge(0, 5, 9), Edge(1, 3, 2), Edge(4, 5, 4), Edge(3, 4, 7), Edge(0, 1, 1)])
  groups: List<List<Int>> = [[0, 1, 2], [3, 4], [5]]
  pairs = [(0, 1), (1, 2)]
  answer = separate_group_pairs(graph, groups, pairs)
  expect answer.cut == [1, 2] and answer.cost == 6 and answer.lower_bound == 6
  expect answer.pieces == [[0, 1, 5], [2], [3, 4]]

  outcome = multicut.separate_group_pairs_with_plan(graph, groups, pairs, [0, 1, 2, 3, 4])
  expect outcome.plan_works and outcome.answer == answer
}

fn short_path() -> Graph { Graph(4, [Edge(0, 1, 1), Edge(1, 2, 1), Edge(2, 3, 7)]) }

test "groups that aren't paired may share nodes" {
  answer = separate_group_pairs(short_path(), [[0, 1], [1, 2], [3]], [(0, 2), (1, 2)])
  expect answer.cut == [2] and answer.cost == 7 and answer.pieces == [[0, 1, 2], [3]]
}

test "with no pairs, or only pairs that have an empty group, nothing is cut" {
  pairs: List<(Int, Int)> = each([], [(3, 3), (0, 3), (3, 2)])
  answer = separate_group_pairs(short_path(), [[0, 1], [1, 2], [3], []], pairs)
  expect answer.cut.is_empty() and answer.cost == 0 and answer.lower_bound == 0
}

test "a pair that's repeated, either way round, is paid for once, even at the largest cost" {
  most = (1 << 62) - 1
  graph = Graph(4, [Edge(0, 1, most - 1), Edge(2, 3, 1)])
  answer = separate_group_pairs(graph, [[0, 2], [1, 3]], [(0, 1), (1, 0), (0, 1)])
  expect answer.cost == most and answer.lower_bound == most
}

test "a group that's paired with itself is refused" {
  expect separate_group_pairs(
    short_path(),
    [[0, 1], [1, 2], [3]],
    [(2, 2)],
  ) fails InseparableGroups { groups: (2, 2), nodes: [3], edges: [] }
}

test "a chain runs from the pair's first group to its second" {
  path = Graph(5, List.filled_by(4, node => Edge.uncuttable(node, node + 1)))
  expect separate_group_pairs(path, [[0, 2], [4]], [(1, 0)]) fails InseparableGroups {
    groups: (1, 0),
    nodes: [4, 3, 2],
    edges: [3, 2],
  }
}

test "an unknown node is refused before an unknown group, and that before a chain" {
  graph = Graph(3, [Edge.uncuttable(0, 1)])
  expect separate_group_pairs(graph, [[0], [1], [9]], [(0, 1), (0, 5)]) fails UnknownNode {
    node: 9,
  }

  expect separate_group_pairs(graph, [[0], [1]], [(0, 1), (-1, 2), (0, 5)]) fails UnknownGroup {
    position: -1,
  }
}

fn compare_with_model(graph: Graph, groups: [List<Int>], pairs: [(Int, Int)]) {
  answer = separate_group_pairs(graph, groups, pairs) catch InseparableGroups(chain) {
    model.expect_real_group_chain(graph, groups, pairs, chain)
    return
  }

  model.expect_sound_group_answer(graph, groups, pairs, answer)
  expect answer.cost <= pairs.size * i128(answer.lower_bound)
}

fn compare_random_request(edit rng: random.Rng, graph: Graph) {
  count = 2 + rng.below(6)
  groups = samples.random_groups(edit rng, graph.node_count, count)
  pairs = List.filled_by(1 + rng.below(6), _ => (Int(rng.below(count)), Int(rng.below(count))))
  compare_with_model(graph, groups, pairs)
  compare_with_model(graph, groups, pairs[..1])
  compare_with_model(
    graph,
    groups,
    pairs.filter(((i, j)) => not groups[i].any(node => groups[j].has(node))),
  )
}

test "small graphs agree with a search of every cut" (seed: u32) {
  var rng = random.new(seed)
  for _ in 0..10 {
    graph = samples.random_graph(edit rng)
    compare_random_request(edit rng, graph)
  }
}

test "meshes follow the rules, and the smaller ones agree with a search of every partition" (
  seed: u32,
) {
  var rng = random.new(seed)
  for count in [8 + rng.below(5), 13 + rng.below(28)] {
    graph = samples.random_mesh(edit rng, count)
    compare_random_request(edit rng, graph)
  }
}

test "fans follow the rules" (seed: u32) {
  var rng = random.new(seed)
  compare_with_model(
    samples.random_fan(edit rng, 80),
    [[0, 1], [78, 79], [78], [79]],
    [(0, 1), (2, 3)],
  )
}

test "repeating a group's nodes changes neither the cut nor the bound" (seed: u32) {
  var rng = random.new(seed)
  for _ in 0..10 {
    graph = samples.random_mesh(edit rng, 8 + rng.below(20))
    groups = samples.random_groups(edit rng, graph.node_count, 5)
    pairs = [(0, 1), (2, 3), (4, 0)]
    answer = separate_group_pairs(graph, groups, pairs) catch InseparableGroups(_) { continue }
    expect separate_group_pairs(graph, samples.with_repeats(edit rng, groups), pairs) == answer
  }
}
