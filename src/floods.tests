import random

import ./fixtures { empty_flow, library_total }
import ./graphs { Edge, Graph, max_total_cost }

// What a flood alone makes of an empty flow.
fn flooded(take flow: Flow) -> Flow {
  arcs = Arcs(flow.is_terminal.size, flow.links)
  var flood = Flood(flow, arcs)
  for _ in 0..flow.is_terminal.size { _ = flood.advance(edit flow, arcs) }
  flow
}

test "what can't reach a sink goes back the way that it came" {
  graph = Graph(4, [Edge(0, 1, 9), Edge(0, 2, 1), Edge(1, 2, 9), Edge(1, 3, 2)])
  var flow = flooded(empty_flow(graph, :node(3)))
  expect flow.total == 2

  // Nothing goes round the triangle, so no more than the total has left the source.
  flow.use_up()
  expect flow.links[0].capacity + flow.links[1].capacity == 8
}

test "the largest cost floods without overflow" {
  graph = Graph(3, [Edge(1, 0, max_total_cost - 1), Edge(1, 2, 1)])
  expect flooded(empty_flow(graph, :node(2))).total == 1
}

test "a flood by itself finds as large a flow as the graph library does" (seed: u32) {
  var rng = random.new(seed)
  graph = fixtures.random_graph(edit rng, [10, 10, 1000])
  expect flooded(empty_flow(graph, :node(29))).total == library_total(graph, 0, [29])
  expect flooded(empty_flow(graph, :other_terminals, [0, 28, 29])).total
    == library_total(graph, 0, [28, 29])
}
