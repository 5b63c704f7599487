test "loops, parallel edges and free edges are accepted" {
  graph = Graph(2, [Edge(0, 0, 1), Edge(0, 1, 0), Edge.uncuttable(1, 0)])
  expect graph.node_count == 2 and graph.edges.size == 3
}

test "an edge has to end at nodes of the graph" {
  node = each(-1, 2, Int.min_value(), Int.max_value())
  edge = each(Edge(0, node, 1), Edge(node, 0, 1), Edge.uncuttable(node, 1))
  expect Graph(2, [Edge(0, 1, 1), edge]) fails :unknown_end(1)
}

test "a cost can't be negative" {
  expect Graph(2, [Edge(0, 1, each(-1, Int.min_value()))]) fails :negative_cost(0)
}

test "the costs may add up to the limit, and no more" {
  expect Graph(2, [Edge(0, 1, max_total_cost - 1), Edge(0, 1, 1)]).edges.size == 2
  too_much = each(2, Int.max_value())
  expect Graph(2, [Edge(0, 1, max_total_cost - 1), Edge(0, 1, too_much)]) fails :costs_too_large
}

expect "{InvalidGraph.negative_cost(3)}" == "edge 3 has a negative cost"
