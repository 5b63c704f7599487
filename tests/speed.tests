// A test is limited in its steps. These graphs are large enough to reach that limit if the work
// grows with the square of their size.

import multicut {
  Edge, Graph, InseparableGroups, Separation, UnknownEdge, separate_terminals_with_plan,
  separate_group_pairs, separate_group_pairs_with_plan, separate_groups, separate_pairs,
  separate_pairs_with_plan, separate_terminals,
}
import random

import ./samples

test "a long chain whose nodes all use one shared node is parted from it quickly" {
  shared = 20_000
  var edges = List<Edge>()
  for node in 1..shared {
    edges.extend([Edge(node - 1, node, 1_000_000), Edge(node, shared, 1)])
  }

  fan = Graph(shared + 1, edges)
  expect separate_terminals(fan, [0, shared]).cost == shared - 1
  expect separate_pairs(fan, [(0, shared)]).cost == shared - 1
}

// Rails run side by side, and are too costly to cut. So the best cut between the outer two takes
// all of the rungs in one gap, and its flow needs thousands of long paths.
test "a long, thin graph is split lengthwise quickly, at its cheapest gap" {
  set_time_limit(120s)
  var rng = random.new(u32(each(0..32))), edges = List<Edge>(), gap_costs = List<Int>()
  rail_count = 2 + rng.below(3)
  length = 60_000 / rail_count
  for rail in 0..rail_count {
    // An uncuttable rail acts as a single node with many edges.
    cost: Int? = if rng.below(3) == 0 { none } else { 1_000_000 }
    for node in rail * length + 1..(rail + 1) * length {
      edges.push(Edge { from: node - 1, to: node, cost })
    }
  }

  for gap in 0..rail_count - 1 {
    are_all_at_end = rng.below(4) == 0
    rungs = List.filled_by(length, step => {
      node = gap * length + if are_all_at_end { length - 1 } else { step }
      Edge(node, node + length, 1 + rng.below(9))
    })

    edges.extend(rungs)
    gap_costs.push(rungs.sum(rung => rung.cost else 0))
  }

  if rng.below(2) == 0 { rng.shuffle(edit edges) }
  graph = Graph(rail_count * length, edges)
  (a, b) = (Int(rng.below(length)), (rail_count - 1) * length + rng.below(length))
  answer = if rng.below(2) == 0 {
    separate_terminals(graph, [a, b])
  } else {
    separate_pairs(graph, [(a, b)])
  }

  expect answer.cost == gap_costs.min() and answer.max_saving() == 0
}

test "two large groups are parted quickly, and refused quickly" {
  path = Graph(200_000, List.filled_by(199_999, node => Edge(node, node + 1, 1)))
  var groups = [0, 1].map(first => List.filled_by(100_000, at => 2 * at + first))
  is_listed = each(false, true)
  answer = separate_two(path, groups, is_listed)
  expect answer.cut.size == 199_999 and answer.cost == 199_999 and answer.lower_bound == 199_999
  expect answer.pieces.size == 200_000 and answer.pieces_of(groups[1]) == groups[1]

  groups[1].push(199_998)
  expect separate_two(path, groups, is_listed) fails InseparableGroups {
    groups: (0, 1),
    nodes: [199_998],
    edges: [],
  }
}

fn separate_two(graph: Graph, groups: [List<Int>], is_listed: Bool) -> Separation {
  if is_listed {
    separate_group_pairs(graph, groups, [(0, 1)])
  } else {
    separate_groups(graph, groups)
  }
}

test "very many groups are parted quickly" {
  path = Graph(60_000, List.filled_by(59_999, node => Edge(node, node + 1, 1)))
  answer = separate_groups(path, List.filled_by(30_000, at => [2 * at, 2 * at + 1]))
  expect answer.cost == 29_999 and answer.max_saving() == 0
}

// The large group ends in a piece for each of its nodes.
test "a large group is parted quickly from many single nodes" {
  count = 20_000
  graph = Graph(2 * count, List.filled_by(count, at => Edge(at, count + at, 1)))
  groups: List<List<Int>> =
    [List.filled_by(count, at => at)] + List.filled_by(count, at => [count + at])
  pairs = List.filled_by(count, at => if at % 2 == 0 { (0, at + 1) } else { (at + 1, 0) })
  answer = separate_group_pairs(graph, groups, pairs)
  expect answer.cost == count and answer.max_saving() == 0
}

test "a plan for very many pairs is weighed quickly" {
  leaves = List.filled_by(20_000, at => at + 2)
  graph = Graph(20_002, [Edge(0, 1, 3)] + leaves.map(leaf => Edge(leaf, 0, 2)))
  pairs = leaves.map(leaf => (leaf, 1))
  expect separate_pairs(graph, pairs).cost == 40_000

  outcome = separate_pairs_with_plan(graph, pairs, [0])
  expect outcome.plan_works and outcome.answer.cut == [0]
  expect outcome.answer.cost == 3 and outcome.answer.lower_bound == 3

  everything = separate_pairs_with_plan(graph, pairs, List.filled_by(20_001, index => index))
  expect everything.plan_works and everything.answer.cost <= 40_000
}

// These terminals would take minutes to part.
test "a plan with an unknown edge is refused without waiting for a cut" {
  star = Graph(400_000, List.filled_by(399_999, at => Edge(0, 1 + at, 1)))
  terminals = List.filled_by(200_000, at => 200_000 + at)
  expect separate_terminals_with_plan(star, terminals, [-1]) fails UnknownEdge { position: -1 }
}

test "groups that list their one node twice are parted quickly" {
  graph = Graph(80_000, List.filled_by(40_000, at => Edge(2 * at, 2 * at + 1, 1)))
  groups: List<List<Int>> = List.filled_by(80_000, node => [node, node])
  answer = separate_group_pairs(graph, groups, List.filled_by(40_000, at => (2 * at, 2 * at + 1)))
  expect answer.cut.size == 40_000 and answer.cost == 40_000 and answer.lower_bound == 40_000
}

// Each edge has a pair of its own. Its first node is a group by itself, or is in one large group.
test "repeating a group's nodes changes neither the answer nor the time" {
  var rng = random.new(u32(each(0..4)))
  count = 30_000
  graph = Graph(2 * count, List.filled_by(count, at => Edge(at, count + at, rng.below(100))))
  large_size = if each(false, true) { count / 2 } else { 0 }
  groups: List<List<Int>> =
    List.filled_by(2 * count, node => [node]) + [List.filled_by(large_size, node => node)]
  pairs = List.filled_by(count, at => (if at < large_size { 2 * count } else { at }, count + at))
  expect separate_group_pairs(graph, samples.with_repeats(edit rng, groups), pairs)
    == separate_group_pairs(graph, groups, pairs)
}

test "pairs that are listed group by group are parted quickly, though their costs interleave" {
  size = 40_000
  var rng = random.new(1)
  costs = if each(false, true) {
    List.filled_by(2 * size, _ => 1 + rng.below(1_000_000))
  } else {
    List.filled_by(2 * size, at => 1 + at % size)
  }

  graph = Graph(4 * size, List.filled_by(2 * size, at => Edge(at, 2 * size + at, costs[at])))
  groups: List<List<Int>> = [0, size].map(first => List.filled_by(size, at => first + at))
    + List.filled_by(2 * size, at => [2 * size + at])
  answer = separate_group_pairs(graph, groups, List.filled_by(2 * size, at => (at / size, 2 + at)))
  expect answer.cut.size == 2 * size and answer.cost == costs.sum() and answer.max_saving() == 0
}

// Each edge has a pair of its own, either way round. A run of them shares one large group, or else
// has only single nodes.
test "pairs that are listed group by group are parted quickly, whatever the costs" {
  var rng = random.new(u32(each(0..8)))
  run_count = 2 + rng.below(9)
  size = 40_000 / run_count
  count = run_count * size
  cost_limit = [2, 1000, 1 << 40][rng.below(3)]
  costs = List.filled_by(count, _ => Int(rng.below(cost_limit)))
  graph = Graph(2 * count, List.filled_by(count, at => Edge(at, count + at, costs[at])))

  var groups: List<List<Int>> = List.filled_by(2 * count, node => [node])
  var pairs = List<(Int, Int)>()
  for run in 0..run_count {
    members = List.filled_by(size, at => run * size + at)
    is_large = run == 0 or rng.below(4) > 0
    for node in members {
      (own, other) = (if is_large { groups.size } else { node }, count + node)
      pairs.push(if rng.below(2) == 0 { (own, other) } else { (other, own) })
    }

    groups.push(members)
  }

  answer = separate_group_pairs(graph, groups, pairs)
  expect answer.cut.size == count and answer.cost == costs.sum() and answer.max_saving() == 0
}

// Two services of `size` modules each, with a light edge between each two modules that face each
// other, and a client for each module.
fn two_services(size: Size) -> Graph {
  var edges = List<Edge>()
  for hub in [0, size] {
    for at in 1..size { edges.push(Edge(hub, hub + at, 1_000_000)) }
  }

  for at in 0..size { edges.push(Edge(at, size + at, 1)) }
  for at in 0..2 * size { edges.push(Edge(at, 2 * size + at, 1)) }
  Graph(4 * size, edges)
}

test "a plan of every edge is weighed quickly, though two pieces hold very many pairs' nodes" {
  size = 100_000
  graph = two_services(size)
  pairs = List.filled_by(2 * size, at => (2 * size + at, at)) + [(size - 1, 2 * size - 1)]
  every_edge = List.filled_by(graph.edges.size, index => index)
  outcome = separate_pairs_with_plan(graph, pairs, every_edge)
  expect outcome.plan_works
  expect outcome.answer.cut == every_edge.filter(index => graph.edges[index].cost == 1)
  expect outcome.answer.cost == 300_000 and outcome.answer.lower_bound == 300_000
}

test "a plan that scatters a group with very many partners is weighed quickly" {
  size = 100_000
  [l, x, y, z] = [2, 2 + size, 2 + 2 * size, 2 + 3 * size]
  var edges: List<Edge> = [Edge(0, 1, 1)]
  for at in 0..size { edges.push(Edge(0, l + at, 1)) }
  for at in 0..size { edges.push(Edge(1, y + at, 5)) }
  for at in 0..size { edges.push(Edge(y + at, z + at, 1)) }

  groups: List<List<Int>> =
    [List.filled_by(size, at => l + at)] + List.filled_by(3 * size, at => [x + at]) + [[1]]
  pairs = List.filled_by(size, at => (0, 1 + at))
    + [(0, 1 + 3 * size)]
    + List.filled_by(size, at => (1 + size + at, 1 + 2 * size + at))
  last_edges = List.filled_by(size, at => 1 + 2 * size + at)
  plan = List.filled_by(size, at => 1 + at) + last_edges
  outcome = separate_group_pairs_with_plan(Graph(2 + 4 * size, edges), groups, pairs, plan)
  expect outcome.plan_works and outcome.answer.cut == [0] + last_edges
  expect outcome.answer.cost == 100_001 and outcome.answer.lower_bound == 100_001
}

// Modules hang from a few hubs, with light edges between them, and so do the nodes of one large
// group. Most pairs are with a node that has no edges, so they need no cut, but have to be
// remembered. The few that do need one come last.
test "any plan for very many pairs is weighed quickly" {
  var rng = random.new(u32(each(0..3))), edges = List<Edge>()
  count: Int = 100_000
  hub_count: Int = 2 + rng.below(4)
  [modules, members, loose] = [hub_count, hub_count + count, hub_count + 2 * count]
  for at in 0..count {
    edges.push(Edge(at % hub_count, modules + at, 1_000_000))
    edges.push(Edge(modules + rng.below(count), modules + rng.below(count), 1))
    edges.push(Edge(rng.below(hub_count), members + at, rng.below(3)))
  }

  graph = Graph(loose + count, edges)
  share = [1, 10][rng.below(2)]
  plan = List
    .filled_by(edges.size, index => index)
    .filter(index => index % 3 > 0 or rng.below(share) == 0)
  spare_pairs = List.filled_by(2 * count, at => (loose + at % count, modules + at))
  pairs = spare_pairs + List.filled_by(hub_count - 1, at => (members - 1, members - 2 - at))

  // Each node is a group at its own position, and the large group comes after them.
  large: Int = graph.node_count
  groups: List<List<Int>> =
    List.filled_by(large, node => [node]) + [List.filled_by(count, at => members + at)]
  large_pairs = List.filled_by(count, at => (large, loose + at))
  outcome = match each(0..4) {
    0 => separate_pairs_with_plan(graph, pairs, plan)
    1 => separate_group_pairs_with_plan(graph, groups, pairs, plan)
    2 => separate_group_pairs_with_plan(graph, groups, spare_pairs + large_pairs, plan)
    else => separate_group_pairs_with_plan(graph, groups, pairs + large_pairs + [(large, 0)], plan)
  }

  expect outcome.plan_works
}

// The random numbers that the owner's cases are drawn with.
type Draws { last: Int = 1 }

fn Draws.below(edit self, limit: Int) -> Int {
  @last = 48_271 * @last % 2_147_483_647
  @last % limit
}

type Request = terminals | groups | pair

fn separate_nodes(graph: Graph, a: Int, b: Int, request: Request) -> Separation {
  match request {
    :terminals => separate_terminals(graph, [a, b])
    :groups => separate_groups(graph, [[a], [b]])
    :pair => separate_pairs(graph, [(a, b)])
  }
}

test "two nodes of a costly hierarchy with light calls across it are parted quickly" {
  count = 400_000
  var draws = Draws {}, edges = List<Edge>()
  for node in 1..count {
    edges.push(Edge(node, max(0, node - 1 - draws.below(5000)), 10_000))
  }

  for _ in 0..count { edges.push(Edge(draws.below(count), draws.below(count), 1)) }
  answer = separate_nodes(Graph(count, edges), 0, count - 1, each(Request.all))
  expect answer.cut == [399_998, 452_084, 641_326, 703_572, 716_385, 758_918]
  expect answer.cost == 10_005 and answer.lower_bound == 10_005
}

fn grid_edges(first: Int, side: Int, cost: Int) -> List<Edge> {
  var edges = List<Edge>()
  for at in 0..side * side {
    if at % side < side - 1 { edges.push(Edge(first + at, first + at + 1, cost)) }
    if at / side < side - 1 { edges.push(Edge(first + at, first + at + side, cost)) }
  }

  edges
}

test "two costly grids that light edges join are parted quickly" {
  size = 160_000
  grids = grid_edges(0, 400, 1000) + grid_edges(size, 400, 1000)
  var draws = Draws {}
  light = List.filled_by(1600, _ => Edge(draws.below(size), size + draws.below(size), 1))
  graph = Graph(2 * size, grids + light)
  answer = separate_nodes(graph, 0, 2 * size - 1, each(Request.terminals, :pair))
  expect answer.cut == List.filled_by(1600, at => grids.size + at)
  expect answer.cost == 1600 and answer.lower_bound == 1600
}

// Each part is a grid or a hierarchy, and is too costly to cut. Light edges join it to the next at
// random places, so the paths across have very many lengths, and each has room for very little.
test "costly parts that light edges join are parted quickly, at the cheapest gaps" {
  set_time_limit(120s)
  var rng = random.new(u32(each(0..12))), edges = List<Edge>(), gap_costs = List<Int>()
  part_count = 2 + rng.below(3)
  side = (200_000 / part_count).isqrt()
  size = side * side
  for part in 0..part_count {
    first = part * size
    cost = 100_000 * (1 + rng.below(100))
    if rng.below(2) == 0 {
      edges.append(grid_edges(first, side, cost))
    } else {
      for at in 1..size {
        edges.push(Edge(first + at, first + max(0, at - 1 - rng.below(1000)), cost))
        edges.push(Edge(first + rng.below(size), first + rng.below(size), 1))
      }
    }

    if part == 0 { continue }
    light = List.filled_by(
      2000,
      _ => Edge(first - 1 - rng.below(size), first + rng.below(size), 1 + rng.below(9)),
    )
    edges.extend(light)
    gap_costs.push(light.sum(edge => edge.cost else 0))
  }

  graph = Graph(Size(part_count * size), edges)
  nodes = List.filled_by(part_count, part => part * size + rng.below(size))
  if rng.below(3) == 0 {
    expect separate_terminals(graph, nodes).cost == gap_costs.sum()
  } else {
    answer = separate_nodes(graph, nodes[0], nodes[part_count - 1], Request.all[rng.below(3)])
    expect answer.cost == gap_costs.min() and answer.max_saving() == 0
  }
}
