import ./fixtures
import ./graphs { Edge }

test "only the pair's own groups are tied, and closed edges stay closed" {
  graph = Graph(5, [Edge(0, 3, 4), Edge(1, 4, 6), Edge(0, 2, 5), Edge(1, 2, 1)])
  clusters = fixtures.lone_clusters(graph)
  groups: List<List<Int>> = [[0, 1], [2], [3], [4], [3, 4]]
  var network = Network(graph, clusters)
  expect network.min_cut(graph, clusters, groups, (0, 1)).links.sorted() == [2, 3]
  expect network.flow.total == 6
  expect network.min_cut(graph, clusters, groups, (2, 3)).links == [3] and network.flow.total == 1

  network.close([0])
  _ = network.min_cut(graph, clusters, groups, (4, 0))
  expect network.flow.total == 6

  network.reopen(graph)
  _ = network.min_cut(graph, clusters, groups, (4, 0))
  expect network.flow.total == 10
}
