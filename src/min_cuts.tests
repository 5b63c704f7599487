import random

import ./fixtures { empty_flow, library_total }
import ./graphs { Edge, Graph, max_total_cost }
import ./pieces

// The cut between node 0 and the sinks.
fn cut_and_total(graph: Graph, sinks: [Int]) -> (List<Int>, Int) {
  var flow = empty_flow(graph, :other_terminals, sinks)
  var search = Search(flow)
  cut = find(edit search, edit flow).links
  (cut.sorted(), flow.total)
}

test "a cut parts the source from all of the sinks, near and far" {
  graph = Graph(5, [Edge(0, 1, 9), Edge(1, 2, 2), Edge(3, 1, 3), Edge(3, 4, 1), Edge(1, 1, 1)])
  expect cut_and_total(graph, [2, 4]) == ([1, 3], 3)
}

test "flow on the shortest path is taken back when two longer paths do better" {
  ends = [(0, 1), (1, 2), (2, 3), (1, 4), (4, 5), (5, 3), (0, 6), (6, 7), (7, 2)]
  expect cut_and_total(Graph(8, ends.map(((a, b)) => Edge(a, b, 1))), [3]) == ([0, 6], 2)
}

test "an edge that costs nothing still has to be cut" {
  expect cut_and_total(Graph(2, [Edge(0, 1, 0)]), [1]) == ([0], 0)
}

test "the largest cost flows in one step" {
  expect cut_and_total(Graph(2, [Edge(1, 0, max_total_cost)]), [1]) == ([0], max_total_cost)
}

test "a search that's used again and again agrees with the graph library" (seed: u32) {
  var rng = random.new(seed)
  graph = fixtures.random_graph(edit rng, [10])
  var flow = empty_flow(graph, :other_terminals, [29])
  var search = Search(flow)
  for source in 0..10 {
    flow.restart(source, if source % 2 == 0 { :node(29) } else { :other_terminals })
    cut = find(edit search, edit flow).links
    expect flow.total == library_total(graph, source, [29])
    expect cut.sum(edge => graph.edges[edge].cost else 0) == flow.total
    left = pieces.find(graph, List.filled_by(graph.edges.size, edge => cut.has(edge)))
    expect left.piece_of[source] != left.piece_of[29]
  }
}
