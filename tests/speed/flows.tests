// Graphs whose maximum flows are hard to find.
//
// A test is limited in its steps. These requests are large enough to reach that limit if the work
// grows with the square of their size.

import multicut { Edge, Graph, Separation, separate_groups, separate_pairs, separate_terminals }
import random

// The calls that can part two nodes.
type Call = terminals | groups | pair

fn separate_two(graph: Graph, a: Int, b: Int, call: Call) -> Separation {
  match call {
    :terminals => separate_terminals(graph, [a, b])
    :groups => separate_groups(graph, [[a], [b]])
    :pair => separate_pairs(graph, [(a, b)])
  }
}

// The random numbers that the owner's cases are drawn with.
type Draws { last: Int = 1 }

fn Draws.below(edit self, limit: Int) -> Int {
  @last = 48_271 * @last % 2_147_483_647
  @last % limit
}

fn grid_edges(first: Int, side: Int, cost: Int) -> List<Edge> {
  var edges = List<Edge>()
  for at in 0..side * side {
    if at % side < side - 1 { edges.push(Edge(first + at, first + at + 1, cost)) }
    if at / side < side - 1 { edges.push(Edge(first + at, first + at + side, cost)) }
  }

  edges
}

test "a long chain whose nodes all use one shared node is parted from it quickly" {
  shared = 20_000
  var edges = List<Edge>()
  for node in 1..shared {
    edges.extend([Edge(node - 1, node, 1_000_000), Edge(node, shared, 1)])
  }

  fan = Graph(shared + 1, edges)
  expect separate_terminals(fan, [0, shared]).cost == shared - 1
  expect separate_pairs(fan, [(0, shared)]).cost == shared - 1
}

// Rails run side by side, and are too costly to cut. So the best cut between the outer two takes
// all of the rungs in one gap, and its flow needs thousands of long paths.
test "a long, thin graph is split lengthwise quickly, at its cheapest gap" {
  set_time_limit(120s)
  var rng = random.new(u32(each(0..32))), edges = List<Edge>(), gap_costs = List<Int>()
  rail_count = 2 + rng.below(3)
  length = 60_000 / rail_count
  for rail in 0..rail_count {
    // An uncuttable rail acts as a single node with many edges.
    cost: Int? = if rng.below(3) == 0 { none } else { 1_000_000 }
    for node in rail * length + 1..(rail + 1) * length {
      edges.push(Edge { from: node - 1, to: node, cost })
    }
  }

  for gap in 0..rail_count - 1 {
    are_all_at_end = rng.below(4) == 0
    rungs = List.filled_by(length, step => {
      node = gap * length + if are_all_at_end { length - 1 } else { step }
      Edge(node, node + length, 1 + rng.below(9))
    })

    edges.extend(rungs)
    gap_costs.push(rungs.sum(rung => rung.cost else 0))
  }

  if rng.below(2) == 0 { rng.shuffle(edit edges) }
  graph = Graph(rail_count * length, edges)
  (a, b) = (Int(rng.below(length)), (rail_count - 1) * length + rng.below(length))
  answer = separate_two(graph, a, b, if rng.below(2) == 0 { :terminals } else { :pair })
  expect answer.cost == gap_costs.min() and answer.max_saving() == 0
}

test "two nodes of a costly hierarchy with light calls across it are parted quickly" {
  count = 400_000
  var draws = Draws {}, edges = List<Edge>()
  for node in 1..count {
    edges.push(Edge(node, max(0, node - 1 - draws.below(5000)), 10_000))
  }

  for _ in 0..count { edges.push(Edge(draws.below(count), draws.below(count), 1)) }
  answer = separate_two(Graph(count, edges), 0, count - 1, each(Call.all))
  expect answer.cut == [399_998, 452_084, 641_326, 703_572, 716_385, 758_918]
  expect answer.cost == 10_005 and answer.lower_bound == 10_005
}

test "two costly grids that light edges join are parted quickly" {
  size = 160_000
  grids = grid_edges(0, 400, 1000) + grid_edges(size, 400, 1000)
  var draws = Draws {}
  light = List.filled_by(1600, _ => Edge(draws.below(size), size + draws.below(size), 1))
  graph = Graph(2 * size, grids + light)
  answer = separate_two(graph, 0, 2 * size - 1, each(Call.terminals, :pair))
  expect answer.cut == List.filled_by(1600, at => grids.size + at)
  expect answer.cost == 1600 and answer.lower_bound == 1600
}

// Each part is a grid or a hierarchy, and is too costly to cut. Light edges join it to the next at
// random places, so the paths across have very many lengths, and each has room for very little.
test "costly parts that light edges join are parted quickly, at the cheapest gaps" {
  set_time_limit(120s)
  var rng = random.new(u32(each(0..12))), edges = List<Edge>(), gap_costs = List<Int>()
  part_count = 2 + rng.below(3)
  side = (200_000 / part_count).isqrt()
  size = side * side
  for part in 0..part_count {
    first = part * size
    cost = 100_000 * (1 + rng.below(100))
    if rng.below(2) == 0 {
      edges.append(grid_edges(first, side, cost))
    } else {
      for at in 1..size {
        edges.push(Edge(first + at, first + max(0, at - 1 - rng.below(1000)), cost))
        edges.push(Edge(first + rng.below(size), first + rng.below(size), 1))
      }
    }

    if part == 0 { continue }
    light = List.filled_by(
      2000,
      _ => Edge(first - 1 - rng.below(size), first + rng.below(size), 1 + rng.below(9)),
    )
    edges.extend(light)
    gap_costs.push(light.sum(edge => edge.cost else 0))
  }

  graph = Graph(Size(part_count * size), edges)
  nodes = List.filled_by(part_count, part => part * size + rng.below(size))
  if rng.below(3) == 0 {
    expect separate_terminals(graph, nodes).cost == gap_costs.sum()
  } else {
    answer = separate_two(graph, nodes[0], nodes[part_count - 1], Call.all[rng.below(3)])
    expect answer.cost == gap_costs.min() and answer.max_saving() == 0
  }
}
