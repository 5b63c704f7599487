// A test is limited in its steps. These graphs are large enough to reach that limit if the work
// grows with the square of their size.

import multicut { Edge, Graph, separate_pairs, separate_terminals }

test "a long chain whose nodes all use one shared node is parted from it quickly" {
  shared = 20_000
  var edges = List<Edge>()
  for node in 1..shared { edges.extend([Edge(node - 1, node, 1_000_000), Edge(node, shared, 1)]) }
  fan = Graph(shared + 1, edges)
  expect separate_terminals(fan, [0, shared]).cost == shared - 1
  expect separate_pairs(fan, [(0, shared)]).cost == shared - 1
}
