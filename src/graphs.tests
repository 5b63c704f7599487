test "loops, parallel edges and free edges are accepted" {
  graph = Graph(2, [Edge(0, 0, 1), Edge(0, 1, 0), Edge.uncuttable(1, 0)])
  expect graph.node_count == 2 and graph.edges.size == 3
}

test "an edge has to end at nodes of the graph" {
  node = each(-1, 2, Int.min_value(), Int.max_value())
  edge = each(Edge(0, node, 1), Edge(node, 0, 1), Edge.uncuttable(node, 1))
  expect Graph(2, [Edge(0, 1, 1), edge]) fails :unknown_end(1)
}

test "a cost can't be negative" {
  expect Graph(2, [Edge(0, 1, each(-1, Int.min_value()))]) fails :negative_cost(0)
}

test "the costs may add up to the limit, and no more" {
  expect Graph(2, [Edge(0, 1, max_total_cost - 1), Edge(0, 1, 1)]).edges.size == 2
  too_much = each(2, Int.max_value())
  expect Graph(2, [Edge(0, 1, max_total_cost - 1), Edge(0, 1, too_much)]) fails :costs_too_large
}

test "costs that only pass the limit together are refused" {
  third = Edge(0, 1, ((1 << 62) - 1) / 3)
  expect Graph(2, [third, third, Edge.uncuttable(0, 1), third]).edges.size == 4
  expect Graph(2, [
    third,
    third,
    Edge.uncuttable(0, 1),
    third,
    Edge(0, 1, 1),
  ]) fails :costs_too_large
}

test "the first edge that's at fault is the one that's named" {
  expect Graph(2, [Edge(0, 1, -1), Edge(0, 2, 1)]) fails :negative_cost(0)
  expect Graph(2, [Edge(0, 2, 1), Edge(0, 1, -1)]) fails :unknown_end(0)
}

test "costs that are too large are only reported if no earlier edge is at fault" {
  (stray, huge) = (Edge(0, 2, 1), Edge(0, 1, 1 << 62))
  expect Graph(2, [stray, huge]) fails :unknown_end(0)
  expect Graph(2, [huge, stray]) fails :costs_too_large
}

expect "{InvalidGraph.unknown_end(3)}" == "edge 3 ends at a node that isn't in the graph"
expect "{InvalidGraph.costs_too_large}" == "the costs add up to more than 4611686018427387903"
expect "{InvalidGraph.negative_cost(3)}" == "edge 3 has a negative cost"
