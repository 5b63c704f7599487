test "each path goes the short way round a ring, and a loop leads nowhere" {
  ends = [(0, 1), (1, 2), (2, 3), (3, 4), (4, 0), (5, 5)]
  paths = find(6, ends.map(((from, to)) => Link { from, to, capacity: 0 }), [0])
  expect paths.distance == [0, 1, 2, 2, 1, unreached]
  expect paths.last_link[1..5] == [0, 1, 3, 4]
}

test "of two paths that tie, the one from the lower node is kept" {
  ends = [(0, 2), (0, 1), (2, 3), (1, 3), (3, 1)]
  expect find(4, ends.map(((from, to)) => Link { from, to, capacity: 0 }), [0]).last_link[3] == 3
}

test "each path comes from the nearest start" {
  path = List.filled_by(6, node => Link { from: node, to: node + 1, capacity: 0 })
  expect find(7, path, [5, 0, 5]).distance == [0, 1, 2, 2, 1, 0, 1]
}
