// Makes random graphs, groups and plans for the other tests.

import multicut { Edge, Graph }
import random

import ./model

// Costs are small, so that there are many ties and zeros. Loops and parallel edges are common too.
pub fn random_graph(edit rng: random.Rng) -> Graph {
  node_count = 1 + rng.below(7)
  var edges = List<Edge>()
  for _ in 0..rng.below(11) {
    from = rng.below(node_count)
    to = rng.below(node_count)
    edges.push(
      if rng.below(8) == 0 { Edge.uncuttable(from, to) } else { Edge(from, to, rng.below(7)) }
    )
  }

  Graph(node_count, edges)
}

// Most edges join nodes that are near in number, so paths are long and flows have to be rerouted.
// The costs are all tiny, all moderate, or so large that they come near the limit.
pub fn random_mesh(edit rng: random.Rng, node_count: Size) -> Graph {
  edge_count = node_count + rng.below(2 * node_count + 1)
  cost_limit = [3, 100, (1 << 62) / edge_count][rng.below(3)]
  var edges = List<Edge>()
  for _ in 0..edge_count {
    from = rng.below(node_count)
    to = (from + if rng.below(6) == 0 { rng.below(node_count) } else { 1 + rng.below(3) })
      % node_count
    cost = rng.below(cost_limit)
    edges.push(if rng.below(12) == 0 { Edge.uncuttable(from, to) } else { Edge(from, to, cost) })
  }

  Graph(node_count, edges)
}

// A costly chain, each of whose nodes has a light edge to one of the last two nodes. Its flows need
// paths of so many lengths that a flood takes over from the search.
pub fn random_fan(edit rng: random.Rng, node_count: Size) -> Graph {
  var edges = List<Edge>()
  for node in 1..node_count - 2 {
    edges.push(Edge(node - 1, node, 100 + rng.below(200)))
    edges.push(Edge(node, node_count - 1 - rng.below(2), rng.below(4)))
  }

  Graph(node_count, edges)
}

// Two costly rails that light rungs join, which a flood is needed to part. The first node is on one
// rail, and the last is on the other.
pub fn random_ladder(edit rng: random.Rng, length: Size) -> Graph {
  var edges = List<Edge>()
  for node in 0..length {
    edges.push(Edge(node, 2 * length - 1 - node, 1 + rng.below(2)))
    if node == 0 { continue }
    for end in [node, length + node] { edges.push(Edge(end - 1, end, 200 + rng.below(200))) }
  }

  Graph(2 * length, edges)
}

// Groups may be empty, and may list a node twice. Only some requests have groups that overlap.
pub fn random_groups(edit rng: random.Rng, node_count: Size, count: Size) -> List<List<Int>> {
  var groups = List.filled(count, List<Int>())
  if count == 0 { return groups }
  may_overlap = rng.below(4) == 0
  homes = List.filled_by(node_count, _ => Int(rng.below(count)))
  for _ in 0..rng.below(node_count + 3) {
    node = Int(rng.below(node_count))
    groups[if may_overlap { rng.below(count) } else { homes[node] }].push(node)
  }

  groups
}

// The same groups, in which each node is listed from one to three times.
pub fn with_repeats(edit rng: random.Rng, groups: [List<Int>]) -> List<List<Int>> {
  groups.map(group => group.flat_map(node => List.filled(1 + rng.below(3), node)))
}

// Starts from a random cut that needs all of its edges. It may then lose one, or gain some that are
// needless, uncuttable or already listed.
pub fn random_plan(edit rng: random.Rng, graph: Graph, forbidden: [(Int, Int)]) -> List<Int> {
  var plan = model.removable(graph, List.filled_by(graph.edges.size, index => index))
  rng.shuffle(edit plan)
  for index in copy plan {
    rest = plan.filter(other => other != index)
    if model.separates(graph, rest, forbidden) { plan = rest }
  }

  if rng.below(4) == 0 { _ = plan.pop() }
  if rng.below(2) == 0 {
    for _ in 0..rng.below(graph.edges.size + 1) { plan.push(rng.below(graph.edges.size)) }
  }

  plan
}
