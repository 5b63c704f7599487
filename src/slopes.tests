// Node 0 is at the bottom, 1 and 2 are just above it, and 3 is above 2.
fn hill() -> Slope {
  var slope = Slope(4)
  slope.place(0, none)
  for (node, below) in [(1, 0), (2, 0), (3, 2)] { slope.place(node, below) }
  slope
}

test "waiting nodes are taken highest first, and never from the bottom" {
  var slope = hill()
  for node in [1, 0, 3] { slope.wait(node) }
  expect slope.take_highest() == 3
  expect slope.take_highest() == 1
  expect slope.take_highest() is none
}

test "a node only rises as far as it has to" {
  var slope = hill()
  slope.raise_above(3, 0)
  slope.raise_above(1, 3)
  expect slope.heights == [0, 3, 1, 2]
}

test "when the last node leaves a height, it's stranded along with all above it" {
  var slope = hill()
  slope.raise_above(1, 3)
  slope.raise_above(2, 3)
  expect slope.heights == [0, stranded, stranded, stranded]
}
