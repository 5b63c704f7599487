import ./graphs { Edge }

test "pieces are numbered by their lowest nodes" {
  graph = Graph(6, [Edge(5, 3, 1), Edge(4, 0, 1), Edge(3, 1, 1), Edge(0, 1, 1), Edge(2, 2, 1)])
  pieces = find(graph, [false, false, false, true, false])
  expect pieces == Pieces { piece_of: [0, 1, 2, 1, 0, 1], first_nodes: [0, 1, 2] }
  expect pieces.members() == [[0, 4], [1, 3, 5], [2]]
}

test "a graph with no nodes has no pieces" { expect find(Graph(0, []), []).members().is_empty() }

test "a long path is one piece, whichever way its edges are listed" {
  var edges = List.filled_by(5000, node => Edge(node, node + 1, 1))
  if each(false, true) { edges.reverse() }
  expect find(Graph(5001, edges), List.filled(5000, false)).first_nodes == [0]
}

test "tying merges the pieces of each chosen group, and of no other" {
  loose = find(Graph(6, [Edge(1, 4, 1)]), [false])
  groups: List<List<Int>> = [[5, 4, 5], [], [0, 2], [3, 2]]
  expect loose.tie(groups, [0, 1, 3])
    == Pieces { piece_of: [0, 1, 2, 2, 1, 1], first_nodes: [0, 1, 2] }
  expect loose.tie(groups, []) == loose
}
