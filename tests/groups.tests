import multicut { Edge, Graph, Inseparable, InseparableGroups, UnknownNode, separate_groups }
import random

import ./model
import ./samples

test "a large group is parted at the one edge that its nodes share" {
  leaves = List.filled_by(1000, at => at + 2)
  graph = Graph(1002, [Edge(0, 1, 3)] + leaves.map(leaf => Edge(leaf, 0, 2)))
  answer = separate_groups(graph, [leaves, [1]])
  expect answer.cut == [0] and answer.cost == 3 and answer.lower_bound == 3
}

test "a group may be empty, list a node twice or end in several pieces" {
  groups: List<List<Int>> = [[2, 0, 2], [], [1]]
  answer = separate_groups(Graph(5, [Edge(0, 1, 4), Edge(1, 2, 5), Edge(2, 3, 1)]), groups)
  expect answer.cut == [0, 1] and answer.cost == 9 and answer.lower_bound == 9
  expect answer.pieces == [[0], [1], [2, 3], [4]]
  expect groups.map(group => answer.pieces_of(group)) == [[0, 2], [], [1]]
  expect answer.pieces_of([0, 5]) fails UnknownNode { node: 5 }
}

test "the hub of a star stays with its costliest group" {
  costs = [1, 2, 2, 2, 3, 4]
  groups: List<List<Int>> = [[0, 1], [2, 3], [4, 5]]
  answer = separate_groups(Graph(7, List.filled_by(6, leaf => Edge(leaf, 6, costs[leaf]))), groups)
  expect answer.cut == [0, 1, 2, 3] and answer.cost == 7 and answer.lower_bound == 7
  expect answer.pieces == [[0], [1], [2], [3], [4, 5, 6]]
  expect groups.map(group => answer.pieces_of(group)) == [[0, 1], [2, 3], [4]]
}

test "fewer than two groups with nodes need no cut" {
  groups: List<List<Int>> = each([], [[]], [[0, 1]], [[], [1, 0], []])
  answer = separate_groups(Graph(3, [Edge(0, 1, 0)]), groups)
  expect answer.cut.is_empty() and answer.lower_bound == 0 and answer.pieces == [[0, 1], [2]]
}

test "the largest total cost doesn't overflow" {
  most = (1 << 62) - 1
  answer = separate_groups(Graph(3, [Edge(0, 1, most - 1), Edge(1, 2, 1)]), [[0, 2], [1]])
  expect answer.cost == most and answer.lower_bound == most
}

test "groups that share a node are refused, unless a node is unknown" {
  graph = Graph(4, [Edge(0, 1, 1), Edge(1, 2, 1), Edge(2, 3, 7)])
  expect separate_groups(graph, [[0, 1], [1, 2], [3]]) fails InseparableGroups {
    groups: (0, 1),
    nodes: [1],
    edges: [],
  }

  expect separate_groups(graph, [[0, 1], [1, 2], [4]]) fails UnknownNode { node: 4 }
}

test "the first two groups that are joined are shown, by their shortest chain" {
  path = Graph(5, List.filled_by(4, node => Edge.uncuttable(node, node + 1)))
  expect separate_groups(path, [[0, 2], [4]]) fails InseparableGroups {
    groups: (0, 1),
    nodes: [2, 3, 4],
    edges: [2, 3],
  }

  expect separate_groups(path, [[0], [4], [1]]) fails InseparableGroups {
    groups: (0, 1),
    nodes: [0, 1, 2, 3, 4],
    edges: [0, 1, 2, 3],
  }
}

// Makes one of the four calls that can part two groups. The plans name an unknown edge.
fn part_by_each_call(graph: Graph, groups: [List<Int>]) {
  _ = match each(0..4) {
    0 => separate_groups(graph, groups)
    1 => multicut.separate_groups_with_plan(graph, groups, [7]).answer
    2 => multicut.separate_group_pairs(graph, groups, [(0, 1)])
    else => multicut.separate_group_pairs_with_plan(graph, groups, [(0, 1)], [7]).answer
  }
}

test "of the nodes that are as near, a chain ends at the one that's listed first" {
  graph = Graph(3, [Edge.uncuttable(0, 1), Edge.uncuttable(0, 2)])
  (end, other, edge) = each((2, 1, 1), (1, 2, 0))
  expect part_by_each_call(graph, [[0], [end, other]]) fails InseparableGroups {
    groups: (0, 1),
    nodes: [0, end],
    edges: [edge],
  }
}

test "a chain takes no short cut from one node of a group to another" {
  graph = Graph(5, [Edge.uncuttable(0, 2), Edge.uncuttable(3, 1)])
  expect separate_groups(graph, [[0], [1], [2, 3]]) fails InseparableGroups {
    groups: (0, 2),
    nodes: [0, 2],
    edges: [0],
  }
}

fn compare_with_model(graph: Graph, groups: [List<Int>]) {
  var pairs = List<(Int, Int)>()
  for j in 0..groups.size { pairs.append(List.filled_by(j, i => (i, j))) }

  answer = separate_groups(graph, groups) catch InseparableGroups(chain) {
    model.expect_real_group_chain(graph, groups, pairs, chain)
    return
  }

  model.expect_sound_group_answer(graph, groups, pairs, answer)
  count = groups.count(group => not group.is_empty())
  expect i128(answer.cost) * count <= 2 * (count - 1) * i128(answer.lower_bound)
}

test "small graphs agree with a search of every cut" (seed: u32) {
  var rng = random.new(seed)
  for _ in 0..10 {
    graph = samples.random_graph(edit rng)
    compare_with_model(graph, samples.random_groups(edit rng, graph.node_count, rng.below(6)))
  }
}

test "meshes follow the rules, and the smaller ones agree with a search of every partition" (
  seed: u32,
) {
  var rng = random.new(seed)
  for count in [8 + rng.below(5), 13 + rng.below(28)] {
    graph = samples.random_mesh(edit rng, count)
    groups = samples.random_groups(edit rng, count, 3 + rng.below(4))
    compare_with_model(graph, groups[..2])
    compare_with_model(graph, groups)
  }
}

test "groups of one node get the same answer as terminals" (seed: u32) {
  var rng = random.new(seed)
  graph = samples.random_mesh(edit rng, 40)
  terminals = Set.of(List.filled_by(5, _ => Int(rng.below(40)))).keys()
  answer = multicut.separate_terminals(graph, terminals) catch Inseparable(_) { return }
  expect separate_groups(graph, terminals.map(node => [node])) == answer
}
