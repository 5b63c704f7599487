import ./fixtures
import ./graphs { Edge, Graph }

// An empty flow from one end of a path of two links to the other.
fn path_flow() -> Flow {
  fixtures.empty_flow(Graph(3, [Edge(0, 1, 5), Edge(2, 1, 3)]), :node(2))
}

test "a preflow only becomes the flow once nothing is held on the way" {
  var flow = path_flow()
  var preflow = Preflow(flow)
  preflow.push(0, 0, 1, 5)
  preflow.push(1, 1, 2, 3)
  preflow.offer(edit flow)
  expect preflow.held == [-5, 2, 3] and flow.total == 0

  preflow.push(0, 1, 0, 2)
  preflow.offer(edit flow)
  expect flow.total == 3 and flow.room(0, 0) == 2 and flow.room(1, 1) == 0
}

test "a smaller flow doesn't replace a larger one" {
  var flow = path_flow()
  flow.send([0, 1], proof_only([0, 1, 2]), 2)
  Preflow(flow).offer(edit flow)
  expect flow.total == 2
}
