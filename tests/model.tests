// The rules in NOTES.md, stated slowly and plainly. Nothing here calls the package's own logic.

import multicut { Edge, Graph, Inseparable, Separation }
import random

// Costs are small, so that there are many ties and zeros. Loops and parallel edges are common too.
pub fn random_graph(edit rng: random.Rng) -> Graph {
  node_count = 1 + rng.below(7)
  var edges = List<Edge>()
  for _ in 0..rng.below(11) {
    from = rng.below(node_count)
    to = rng.below(node_count)
    edges.push(
      if rng.below(8) == 0 { Edge.uncuttable(from, to) } else { Edge(from, to, rng.below(7)) }
    )
  }

  Graph(node_count, edges)
}

// For each node, the lowest node that it can still reach.
fn lowest_reachable(graph: Graph, cut: [Int]) -> List<Int> {
  var lowest = List.filled_by(graph.node_count, node => node), has_changed = true
  while has_changed {
    has_changed = false
    for index, edge in graph.edges {
      if lowest[edge.from] == lowest[edge.to] or cut.has(index) { continue }
      least = min(lowest[edge.from], lowest[edge.to])
      lowest[edge.from] = least
      lowest[edge.to] = least
      has_changed = true
    }
  }

  lowest
}

fn separates(graph: Graph, cut: [Int], forbidden: [(Int, Int)]) -> Bool {
  lowest = lowest_reachable(graph, cut)
  forbidden.all(((a, b)) => lowest[a] != lowest[b])
}

// Tries every set of cuttable edges, and returns none if no set will do.
pub fn best_cost(graph: Graph, forbidden: [(Int, Int)]) -> Int? {
  var cuts: List<(List<Int>, Int)> = [([], 0)]
  for index, edge in graph.edges {
    cost = edge.cost else continue
    cuts.append(cuts.map(((cut, total)) => (cut + [index], total + cost)))
  }

  cuts.sort_by(((_, total)) => total)
  cuts.first_where(((cut, _)) => separates(graph, cut, forbidden)).map(((_, total)) => total)
}

pub fn expect_sound_answer(graph: Graph, forbidden: [(Int, Int)], answer: Separation, best: Int) {
  expect separates(graph, answer.cut, forbidden)
  for restored in answer.cut {
    expect not separates(graph, answer.cut.filter(edge => edge != restored), forbidden)
    expect graph.edges[restored].cost is not none
  }

  expect answer.cut == Set.of(answer.cut).keys().sorted()
  expect answer.cost == answer.cut.sum(edge => graph.edges[edge].cost else 0)
  expect 0 <= answer.lower_bound <= best <= answer.cost

  lowest = lowest_reachable(graph, answer.cut)
  nodes = List.filled_by(graph.node_count, node => node)
  firsts = nodes.filter(node => lowest[node] == node)
  expect answer.pieces == firsts.map(first => nodes.filter(node => lowest[node] == first))
  expect answer.piece_of.map(piece => firsts[piece]) == lowest
}

pub fn expect_real_chain(graph: Graph, forbidden: [(Int, Int)], chain: Inseparable) {
  expect chain.nodes.size == chain.edges.size + 1
  expect forbidden.has((chain.nodes[0], chain.nodes[chain.edges.size]))
  for at, index in chain.edges {
    (a, b) = (chain.nodes[at], chain.nodes[at + 1])
    expect [Edge.uncuttable(a, b), Edge.uncuttable(b, a)].has(graph.edges[index])
  }
}
