import ./graphs { Edge }
import ./groupings { Grouping }

// The edges that stay cut, if all of them are cut at first.
fn still_cut(graph: Graph, goal: Goal) -> List<Bool> {
  restore(graph, goal, List.filled(graph.edges.size, true))
}

test "a spare node joins the terminal that it's most costly to cut from" {
  graph = Graph(4, [Edge(3, 0, 2), Edge(3, 1, 5), Edge(3, 2, 4)])
  expect still_cut(graph, :terminals([0, 1, 2])) == [true, false, true]
}

test "two light edges together outweigh a heavier one" {
  graph = Graph(3, [Edge(0, 2, 5), Edge(1, 2, 3), Edge(2, 1, 3)])
  expect still_cut(graph, :terminals([0, 1])) == [true, false, false]
}

test "a merged piece keeps the conflicts of both of its parts" {
  path = Graph(4, [Edge(0, 1, 9), Edge(1, 2, 1), Edge(2, 3, 8)])
  expect still_cut(path, :pairs([each((0, 3), (1, 2), (3, 1), (2, 0))])) == [false, true, false]
}

test "nodes of different pairs may share a piece" {
  ring = Graph(4, [Edge(0, 1, 9), Edge(1, 2, 1), Edge(2, 3, 8), Edge(3, 0, 1)])
  expect still_cut(ring, :pairs([(0, 2), (1, 3)])) == [false, true, false, true]
}

test "loops and free edges are restored too" {
  expect still_cut(Graph(2, [Edge(0, 0, 4), Edge(0, 1, 0)]), :terminals([0])) == [false, false]
}

test "pieces of the same group merge, and those of groups that must be apart don't" {
  path = Graph(5, [Edge(0, 1, 1), Edge(1, 2, 1), Edge(2, 3, 1), Edge(3, 4, 1)])
  groups: List<List<Int>> = [[0, 1, 4], [2], [3]]
  expect still_cut(path, :groups(Grouping { groups, pairs: none })) == [false, true, true, true]
  expect still_cut(path, :groups(Grouping { groups, pairs: [(1, 0)] }))
    == [false, true, false, true]
}
