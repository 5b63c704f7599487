test "a link has an arc at each end, unless it's a loop" {
  ends = [(2, 0), (1, 1), (0, 2), (3, 0)]
  arcs = Arcs(4, ends.map(((from, to)) => Link { from, to, capacity: 1 }))
  expect arcs.first == [0, 3, 3, 5, 6]
  expect arcs.list.map(arc => (arc.link, arc.target))
    == [(0, 2), (2, 2), (3, 3), (0, 0), (2, 0), (3, 0)]
}
