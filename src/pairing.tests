test "after the costliest pairs, those that tie the same groups are routed together" {
  groups: List<List<Int>> = [[0, 1], [2, 3], [4], [5]]
  pairs = [(0, 2), (3, 0), (0, 2), (1, 2), (1, 3), (2, 3), (3, 2)]
  costs = [9, 7, 3, 8, 5, 6, 4]
  expect routing_order(groups, pairs, costs, 7) == [0, 3, 1, 5, 4, 6, 2]
  expect routing_order(groups, pairs, costs, 2) == [0, 3, 1, 2, 5, 6, 4]
  expect routing_order(groups, pairs, costs, 1) == [0, 3, 4, 1, 2, 5, 6]
}
