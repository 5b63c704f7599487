import ./graphs { Edge }

// Uncuttable edges lead from 0 to 3 by way of 1 and 2, and by way of 4. Node 5 can be cut off.
fn welded_ring() -> Graph {
  Graph(6, [
    Edge(0, 3, 1),
    Edge.uncuttable(0, 1),
    Edge.uncuttable(1, 2),
    Edge.uncuttable(2, 3),
    Edge.uncuttable(4, 0),
    Edge.uncuttable(3, 4),
    Edge(3, 5, 1),
  ])
}

test "nodes that uncuttable edges join are one cluster" {
  expect find_terminal_clusters(welded_ring(), [0, 5]).piece_of == [0, 0, 0, 0, 0, 1]
}

test "the chain that's shown is the shortest, and has no cuttable edge" {
  chain = Inseparable { nodes: [0, 4, 3], edges: [4, 5] }
  expect find_terminal_clusters(welded_ring(), [5, 0, 3]) fails chain
  expect find_pair_clusters(welded_ring(), [(5, 1), (0, 3)]) fails chain
}

test "a node that's paired with itself is a chain of no edges" {
  expect find_pair_clusters(welded_ring(), [(5, 5)]) fails Inseparable { nodes: [5], edges: [] }
}

test "a chain is printed as its nodes" {
  expect "{Inseparable { nodes: [0, 4, 3], edges: [4, 5] }}"
    == "uncuttable edges join two nodes that must be kept apart: 0 - 4 - 3"
  expect "{Inseparable { nodes: [5], edges: [] }}" == "node 5 can't be kept apart from itself"
}

test "the check of a chain rejects a cuttable edge, a gap and a wrong end" {
  expect Inseparable { nodes: [3, 4, 0], edges: [5, 4] }.joins(welded_ring(), 3, 0)
  expect not Inseparable { nodes: [0, 3], edges: [0] }.joins(welded_ring(), 0, 3)
  expect not Inseparable { nodes: [0, 1, 3], edges: [1, 3] }.joins(welded_ring(), 0, 3)
  expect not Inseparable { nodes: [0, 1], edges: [1] }.joins(welded_ring(), 0, 3)
}

test "a chain between two sets of nodes joins the two that are nearest" {
  expect shortest_chain(welded_ring(), [5, 0, 1], [5, 3]) == Inseparable { nodes: [5], edges: [] }
  expect shortest_chain(welded_ring(), [0, 1], [5, 3, 2])
    == Inseparable { nodes: [1, 2], edges: [2] }
  expect shortest_chain(welded_ring(), [0], [4, 1]) == Inseparable { nodes: [0, 4], edges: [4] }
}

test "a chain between groups is printed with their positions" {
  expect "{InseparableGroups { groups: (2, 0), nodes: [0, 4, 3], edges: [4, 5] }}"
    == "group 2 can't be kept apart from group 0, as uncuttable edges join them: 0 - 4 - 3"
  expect "{InseparableGroups { groups: (0, 1), nodes: [5], edges: [] }}"
    == "group 0 can't be kept apart from group 1, as both have node 5"
}
