test "the first position that has no group is reported" {
  position = each(-1, 2, Int.max_value())
  pair = each((position, 7), (1, position))
  expect check_pairs([[0], []], [(0, 1), pair, (9, 0)]) fails UnknownGroup { position }
}

expect "{UnknownGroup { position: -1 }}" == "there's no group -1"

test "a group isn't joined to itself unless it's paired with itself" {
  groups: List<List<Int>> = [[0, 1, 0], [], [2]]
  expect Grouping { groups, pairs: none }.joined_groups([0, 0, 1]) is none
  expect Grouping { groups, pairs: [(1, 1), (2, 2)] }.joined_groups([0, 0, 1]) == (2, 2)
}

test "all groups are compared in the order (0, 1), (0, 2), (1, 2), (0, 3)" {
  expect Grouping { groups: [[0], [1], [1], [0]], pairs: none }.joined_groups([0, 1]) == (1, 2)
  expect Grouping { groups: [[0], [1], [1, 0]], pairs: none }.joined_groups([0, 1]) == (0, 2)
}

test "only listed pairs of groups count as joined" {
  groups: List<List<Int>> = [[0, 1], [1, 2], [3]]
  expect Grouping { groups, pairs: [(0, 2), (2, 1)] }.joined_groups([0, 1, 2, 3]) is none
  expect Grouping { groups, pairs: [(0, 2), (2, 1), (0, 1)] }.joined_groups([0, 1, 2, 2]) == (2, 1)
}
