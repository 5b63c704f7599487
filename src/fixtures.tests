// Sets up flows for the tests in this folder, and says how large they should get. None of these
// graphs has an uncuttable edge.

import graph { Network }
import random

import ./flows { Flow, Sinks }
import ./graphs { Edge, Graph }
import ./pieces { Pieces }

// Only uncuttable edges join nodes into clusters. So here each node is a cluster of its own, as it
// would be a piece of its own if every edge were cut.
pub fn lone_clusters(graph: Graph) -> Pieces {
  pieces.find(graph, List.filled(graph.edges.size, true))
}

// A flow from node 0, which carries nothing yet.
pub fn empty_flow(graph: Graph, sinks: Sinks, terminals: [Int] = []) -> Flow {
  var flow = Flow(graph, lone_clusters(graph), terminals)
  flow.restart(0, sinks)
  flow
}

// A graph of 30 nodes. Each edge draws one of the limits, and then a cost below it.
pub fn random_graph(edit rng: random.Rng, cost_limits: [Int]) -> Graph {
  Graph(30, List.filled_by(20 + rng.below(100), _ => {
    limit = cost_limits[rng.below(cost_limits.size)]
    Edge(rng.below(30), rng.below(30), rng.below(limit))
  }))
}

// The largest flow that Stet's graph library finds. It allows only one sink, so edges that can't
// fill up join the others to the first.
pub fn library_total(graph: Graph, source: Int, sinks: [Int]) -> Int {
  ends = graph.edges.map(edge => (edge.from, edge.to)) + sinks[1..].map(sink => (sink, sinks[0]))
  costs = graph.edges.map(edge => u32(edge.cost else panic("every edge has a cost")))
  ties = List.filled(sinks.size - 1, u32(costs.sum() + 1))
  network = Network.undirected(graph.node_count, ends) else panic("the ends are in range")
  network.max_flow(source, sinks[0], costs + ties).total
}
