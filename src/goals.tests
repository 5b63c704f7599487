test "a goal may only name nodes of the graph" {
  node = each(-1, 3, Int.max_value())
  goal = each(
    Goal.terminals([0, node]),
    Goal.pairs([(node, 1)]),
    Goal.pairs([(0, 1), (1, node)]),
    Goal.groups(Grouping { groups: [[0], [1, node]], pairs: [] }),
  )
  expect goal.check_nodes(Graph(3, [])) fails UnknownNode { node }
}

expect "{UnknownNode { node: -1 }}" == "node -1 isn't in the graph"

test "a terminal that's listed twice isn't joined to itself" {
  expect joined_terminals([0, 2, 0], [0, 0, 1]) is none
  expect joined_terminals([0, 2, 0, 1], [0, 0, 1]) == (0, 1)
}

test "only listed pairs count as joined" {
  expect joined_pair([(0, 2), (2, 1)], [0, 0, 1]) is none
  expect joined_pair([(0, 2), (1, 0)], [0, 0, 1]) == (1, 0)
}

test "a border is only needed between the pieces of a forbidden pair" {
  left = pieces.find(Graph(4, []), [])
  expect Goal.terminals([0, 1, 2]).needs_borders(left, [(0, 1), (2, 0)])
  expect not Goal.terminals([0, 1, 2]).needs_borders(left, [(0, 1), (2, 3)])
  expect Goal.pairs([(0, 1), (2, 3)]).needs_borders(left, [(1, 0), (2, 3)])
  expect not Goal.pairs([(0, 1), (2, 3)]).needs_borders(left, [(1, 2)])
}

test "a border is only needed between the pieces of two groups that must be apart" {
  left = pieces.find(Graph(5, []), [])
  groups: List<List<Int>> = [[0, 1], [2], [3]]
  all = Goal.groups(Grouping { groups, pairs: none })
  expect all.needs_borders(left, [(0, 2), (2, 1), (2, 3)])
  expect not all.needs_borders(left, [each((0, 1), (3, 4))])

  listed = Goal.groups(Grouping { groups, pairs: [(0, 1)] })
  expect listed.needs_borders(left, [(0, 2), (2, 1)])
  expect not listed.needs_borders(left, [each((0, 1), (2, 3))])
}
