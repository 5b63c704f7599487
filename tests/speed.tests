// A test is limited in its steps. These graphs are large enough to reach that limit if the work
// grows with the square of their size.

import multicut { Edge, Graph, separate_pairs, separate_terminals }
import random

test "a long chain whose nodes all use one shared node is parted from it quickly" {
  shared = 20_000
  var edges = List<Edge>()
  for node in 1..shared {
    edges.extend([Edge(node - 1, node, 1_000_000), Edge(node, shared, 1)])
  }

  fan = Graph(shared + 1, edges)
  expect separate_terminals(fan, [0, shared]).cost == shared - 1
  expect separate_pairs(fan, [(0, shared)]).cost == shared - 1
}

// Rails run side by side, and are too costly to cut. So the best cut between the outer two takes
// all of the rungs in one gap, and its flow needs thousands of long paths.
test "a long, thin graph is split lengthwise quickly, at its cheapest gap" {
  var rng = random.new(u32(each(0..32))), edges = List<Edge>(), gap_costs = List<Int>()
  rail_count = 2 + rng.below(3)
  length = 60_000 / rail_count
  for rail in 0..rail_count {
    // An uncuttable rail acts as a single node with many edges.
    cost: Int? = if rng.below(3) == 0 { none } else { 1_000_000 }
    for node in rail * length + 1..(rail + 1) * length {
      edges.push(Edge { from: node - 1, to: node, cost })
    }
  }

  for gap in 0..rail_count - 1 {
    are_all_at_end = rng.below(4) == 0
    rungs = List.filled_by(length, step => {
      node = gap * length + if are_all_at_end { length - 1 } else { step }
      Edge(node, node + length, 1 + rng.below(9))
    })

    edges.extend(rungs)
    gap_costs.push(rungs.sum(rung => rung.cost else 0))
  }

  if rng.below(2) == 0 { rng.shuffle(edit edges) }
  graph = Graph(rail_count * length, edges)
  (a, b) = (Int(rng.below(length)), (rail_count - 1) * length + rng.below(length))
  answer = if rng.below(2) == 0 {
    separate_terminals(graph, [a, b])
  } else {
    separate_pairs(graph, [(a, b)])
  }

  expect answer.cost == gap_costs.min() and answer.max_saving() == 0
}
