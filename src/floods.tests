import graph { Network }
import random

import ./flows { Sinks }
import ./graphs { Edge, Graph, max_total_cost }
import ./pieces

// Floods a graph that has no uncuttable edges, from node 0.
fn flooded(graph: Graph, terminals: [Int], sinks: Sinks) -> Flow {
  var flow = Flow(graph, pieces.find(graph, List.filled(graph.edges.size, true)), terminals)
  flow.restart(0, sinks)
  arcs = Arcs(graph.node_count, flow.links)
  var preflow = start(flow, arcs)
  for _ in 0..graph.node_count { _ = advance(edit preflow, edit flow, arcs) }
  flow
}

test "what can't reach a sink goes back the way that it came" {
  graph = Graph(4, [Edge(0, 1, 9), Edge(0, 2, 1), Edge(1, 2, 9), Edge(1, 3, 2)])
  var flow = flooded(graph, [], :node(3))
  expect flow.total == 2

  // Nothing goes round the triangle, so no more than the total has left the source.
  flow.use_up()
  expect flow.links[0].capacity + flow.links[1].capacity == 8
}

test "the largest cost floods without overflow" {
  graph = Graph(3, [Edge(1, 0, max_total_cost - 1), Edge(1, 2, 1)])
  expect flooded(graph, [], :node(2)).total == 1
}

test "a flood by itself finds as large a flow as the graph library does" (seed: u32) {
  var rng = random.new(seed)
  ends = List.filled_by(20 + rng.below(100), _ => (Int(rng.below(30)), Int(rng.below(30))))
  costs = ends.map(_ => u32(rng.below(if rng.below(3) == 0 { 1000 } else { 10 })))
  graph = Graph(30, List.filled_by(ends.size, i => Edge(ends[i].0, ends[i].1, costs[i])))

  // The library has one sink, so a costly edge joins the other to it.
  reference = Network.undirected(30, ends + [(28, 29)]) else panic("the ends are in range")
  expect flooded(graph, [], :node(29)).total == reference.max_flow(0, 29, costs + [0]).total
  expect flooded(graph, [0, 28, 29], :other_terminals).total
    == reference.max_flow(0, 29, costs + [1_000_000]).total
}
