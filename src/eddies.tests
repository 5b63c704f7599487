import random

import ./fixtures
import ./graphs { Edge, Graph }

// Each edge carries as much as it costs, from its first node to its second.
fn full(graph: Graph) -> Preflow {
  var preflow = Preflow(fixtures.empty_flow(graph, :other_terminals))
  for index, link in copy preflow.links {
    if link.from != link.to { preflow.push(index, link.from, link.to, link.capacity) }
  }

  preflow
}

fn without_eddies(take preflow: Preflow) -> Preflow {
  arcs = Arcs(preflow.held.size, preflow.links)
  while not remove(edit preflow, arcs) {}
  preflow
}

test "a circle is taken back, whether or not it's on the flow's way" {
  on_the_way: List<Edge> = [Edge(0, 1, 5), Edge(1, 2, 8), Edge(2, 1, 3), Edge(2, 3, 5)]
  apart: List<Edge> = [Edge(4, 5, 2), Edge(5, 6, 2), Edge(6, 4, 2)]
  expect without_eddies(full(Graph(7, on_the_way + apart))).carried == [5, 5, 0, 5, 0, 0, 0]
}

test "no circle is left, no link carries more, and each node holds what it did" (seed: u32) {
  var rng = random.new(seed)
  edges = List.filled_by(rng.below(100), _ => Edge(rng.below(20), rng.below(20), rng.below(10)))
  before = full(Graph(20, edges))
  after = without_eddies(before)
  expect after.held == before.held
  for index, amount in after.carried { expect 0 <= amount <= before.carried[index] }

  // If there's no circle, the links run out when those that nothing feeds are dropped in turn.
  var left = List.filled_by(edges.size, index => index).filter(index => after.carried[index] > 0)
  for _ in 0..20 {
    fed = left.map(index => edges[index].to)
    left.retain(index => fed.has(edges[index].from))
  }

  expect left.is_empty()
}
