// Requests with very large groups, or very many.
//
// A test is limited in its steps. These requests are large enough to reach that limit if the work
// grows with the square of their size.

import multicut { Edge, Graph, InseparableGroups, separate_group_pairs, separate_groups }
import random

import ../samples

// The even nodes and the odd nodes of a long path.
fn alternating_groups() -> (Graph, List<List<Int>>) {
  path = Graph(200_000, List.filled_by(199_999, node => Edge(node, node + 1, 1)))
  (path, [0, 1].map(first => List.filled_by(100_000, at => 2 * at + first)))
}

test "two large groups are parted quickly" {
  (path, groups) = alternating_groups()
  answer = if each(false, true) {
    separate_group_pairs(path, groups, [(0, 1)])
  } else {
    separate_groups(path, groups)
  }

  expect answer.cut.size == 199_999 and answer.cost == 199_999 and answer.lower_bound == 199_999
  expect answer.pieces.size == 200_000 and answer.pieces_of(groups[1]) == groups[1]
}

test "two large groups that share a node are refused quickly" {
  (path, apart) = alternating_groups()
  groups: List<List<Int>> = [apart[0], apart[1] + [199_998]]
  expect separate_groups(path, groups) fails InseparableGroups {
    groups: (0, 1),
    nodes: [199_998],
    edges: [],
  }

  expect separate_group_pairs(path, groups, [(0, 1)]) fails InseparableGroups {
    groups: (0, 1),
    nodes: [199_998],
    edges: [],
  }
}

test "very many groups are parted quickly" {
  path = Graph(60_000, List.filled_by(59_999, node => Edge(node, node + 1, 1)))
  answer = separate_groups(path, List.filled_by(30_000, at => [2 * at, 2 * at + 1]))
  expect answer.cost == 29_999 and answer.max_saving() == 0
}

// The large group ends in a piece for each of its nodes.
test "a large group is parted quickly from many single nodes" {
  count = 20_000
  graph = Graph(2 * count, List.filled_by(count, at => Edge(at, count + at, 1)))
  groups: List<List<Int>> =
    [List.filled_by(count, at => at)] + List.filled_by(count, at => [count + at])
  pairs = List.filled_by(count, at => if at % 2 == 0 { (0, at + 1) } else { (at + 1, 0) })
  answer = separate_group_pairs(graph, groups, pairs)
  expect answer.cost == count and answer.max_saving() == 0
}

test "groups that list their one node twice are parted quickly" {
  graph = Graph(80_000, List.filled_by(40_000, at => Edge(2 * at, 2 * at + 1, 1)))
  groups: List<List<Int>> = List.filled_by(80_000, node => [node, node])
  answer = separate_group_pairs(graph, groups, List.filled_by(40_000, at => (2 * at, 2 * at + 1)))
  expect answer.cut.size == 40_000 and answer.cost == 40_000 and answer.lower_bound == 40_000
}

// Each edge has a pair of its own. Its first node is a group by itself, or is in one large group.
test "repeating a group's nodes changes neither the answer nor the time" {
  var rng = random.new(u32(each(0..4)))
  count = 30_000
  graph = Graph(2 * count, List.filled_by(count, at => Edge(at, count + at, rng.below(100))))
  large_size = if each(false, true) { count / 2 } else { 0 }
  groups: List<List<Int>> =
    List.filled_by(2 * count, node => [node]) + [List.filled_by(large_size, node => node)]
  pairs = List.filled_by(count, at => (if at < large_size { 2 * count } else { at }, count + at))
  expect separate_group_pairs(graph, samples.with_repeats(edit rng, groups), pairs)
    == separate_group_pairs(graph, groups, pairs)
}

test "pairs that are listed group by group are parted quickly, though their costs interleave" {
  size = 40_000
  var rng = random.new(1)
  costs = if each(false, true) {
    List.filled_by(2 * size, _ => 1 + rng.below(1_000_000))
  } else {
    List.filled_by(2 * size, at => 1 + at % size)
  }

  graph = Graph(4 * size, List.filled_by(2 * size, at => Edge(at, 2 * size + at, costs[at])))
  groups: List<List<Int>> = [0, size].map(first => List.filled_by(size, at => first + at))
    + List.filled_by(2 * size, at => [2 * size + at])
  answer = separate_group_pairs(graph, groups, List.filled_by(2 * size, at => (at / size, 2 + at)))
  expect answer.cut.size == 2 * size and answer.cost == costs.sum() and answer.max_saving() == 0
}

// Each edge has a pair of its own, either way round. A run of them shares one large group, or else
// has only single nodes.
test "pairs that are listed group by group are parted quickly, whatever the costs" {
  var rng = random.new(u32(each(0..8)))
  run_count = 2 + rng.below(9)
  size = 40_000 / run_count
  count = run_count * size
  cost_limit = [2, 1000, 1 << 40][rng.below(3)]
  costs = List.filled_by(count, _ => Int(rng.below(cost_limit)))
  graph = Graph(2 * count, List.filled_by(count, at => Edge(at, count + at, costs[at])))

  var groups: List<List<Int>> = List.filled_by(2 * count, node => [node])
  var pairs = List<(Int, Int)>()
  for run in 0..run_count {
    members = List.filled_by(size, at => run * size + at)
    is_large = run == 0 or rng.below(4) > 0
    for node in members {
      (own, other) = (if is_large { groups.size } else { node }, count + node)
      pairs.push(if rng.below(2) == 0 { (own, other) } else { (other, own) })
    }

    groups.push(members)
  }

  answer = separate_group_pairs(graph, groups, pairs)
  expect answer.cut.size == count and answer.cost == costs.sum() and answer.max_saving() == 0
}
