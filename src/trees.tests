import random

import ./fixtures { empty_flow, library_total }
import ./graphs { Edge, Graph, max_total_cost }

// What the trees alone add to an empty flow.
fn total_sent(take flow: Flow) -> Int {
  arcs = Arcs(flow.is_terminal.size, flow.links)
  var trees = Trees(flow, arcs)
  while not trees.advance(edit flow, arcs) {}
  flow.total
}

test "the largest cost is sent without overflow, and so is the least beside it" {
  graph = Graph(3, [Edge(1, 0, 1), Edge(1, 2, 1), Edge(2, 0, max_total_cost - 2)])
  expect total_sent(empty_flow(graph, :node(2))) == max_total_cost - 1
}

test "the trees by themselves find as large a flow as the graph library does" (seed: u32) {
  var rng = random.new(seed)
  graph = fixtures.random_graph(edit rng, [3, 10, 100, 10_000])
  expect total_sent(empty_flow(graph, :node(29))) == library_total(graph, 0, [29])
  expect total_sent(empty_flow(graph, :other_terminals, [0, 28, 29]))
    == library_total(graph, 0, [28, 29])
}
