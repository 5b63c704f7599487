import graph { Network }
import random

import ./flows { Sinks }
import ./graphs { Edge, Graph, max_total_cost }
import ./pieces

// What the trees alone send from node 0, in a graph that has no uncuttable edges.
fn total_sent(graph: Graph, terminals: [Int], sinks: Sinks) -> Int {
  var flow = Flow(graph, pieces.find(graph, List.filled(graph.edges.size, true)), terminals)
  flow.restart(0, sinks)
  arcs = Arcs(graph.node_count, flow.links)
  var trees = Trees(flow, arcs)
  while not trees.advance(edit flow, arcs) {}
  flow.total
}

test "the largest cost is sent without overflow, and so is the least beside it" {
  graph = Graph(3, [Edge(1, 0, 1), Edge(1, 2, 1), Edge(2, 0, max_total_cost - 2)])
  expect total_sent(graph, [], :node(2)) == max_total_cost - 1
}

test "the trees by themselves find as large a flow as the graph library does" (seed: u32) {
  var rng = random.new(seed)
  ends = List.filled_by(20 + rng.below(100), _ => (Int(rng.below(30)), Int(rng.below(30))))
  costs = ends.map(_ => u32(rng.below([3, 10, 100, 10_000][rng.below(4)])))
  graph = Graph(30, List.filled_by(ends.size, i => Edge(ends[i].0, ends[i].1, costs[i])))

  // The library has one sink, so a costly edge joins the other to it.
  reference = Network.undirected(30, ends + [(28, 29)]) else panic("the ends are in range")
  expect total_sent(graph, [], :node(29)) == reference.max_flow(0, 29, costs + [0]).total
  expect total_sent(graph, [0, 28, 29], :other_terminals)
    == reference.max_flow(0, 29, costs + [10_000_000]).total
}
