// The rules in NOTES.md, stated slowly and plainly. Nothing here calls the package's own logic.

import multicut { Edge, Graph, Inseparable, InseparableGroups, PlanOutcome, Separation }

// For each node, the lowest node that it can still reach.
fn lowest_reachable(graph: Graph, cut: [Int]) -> List<Int> {
  var lowest = List.filled_by(graph.node_count, node => node), has_changed = true
  while has_changed {
    has_changed = false
    for index, edge in graph.edges {
      if lowest[edge.from] == lowest[edge.to] or cut.has(index) { continue }
      least = min(lowest[edge.from], lowest[edge.to])
      lowest[edge.from] = least
      lowest[edge.to] = least
      has_changed = true
    }
  }

  lowest
}

pub fn separates(graph: Graph, cut: [Int], forbidden: [(Int, Int)]) -> Bool {
  lowest = lowest_reachable(graph, cut)
  forbidden.all(((a, b)) => lowest[a] != lowest[b])
}

// Tries every set of cuttable edges, and returns none if no set will do.
fn best_cost(graph: Graph, forbidden: [(Int, Int)]) -> Int? {
  var cuts: List<(List<Int>, Int)> = [([], 0)]
  for index, edge in graph.edges {
    cost = edge.cost else continue
    cuts.append(cuts.map(((cut, total)) => (cut + [index], total + cost)))
  }

  cuts.sort_by(((_, total)) => total)
  cuts.first_where(((cut, _)) => separates(graph, cut, forbidden)).map(((_, total)) => total)
}

// Tries every partition of the nodes, which reaches larger graphs than `best_cost`.
fn best_partition_cost(graph: Graph, forbidden: [(Int, Int)]) -> Int? {
  var labels = List<Int>(), best: Int? = none
  try_partitions(graph, forbidden, edit labels, 0, edit best)
  best
}

// Places the nodes that have no label yet. Those that have one cost `cost` between them.
fn try_partitions(
  graph: Graph,
  forbidden: [(Int, Int)],
  edit labels: List<Int>,
  cost: Int,
  edit best: Int?,
) {
  if best is some(least) and cost >= least { return }
  node = labels.size
  if node == graph.node_count {
    best = cost
    return
  }

  edges = graph.edges.filter(edge => max(edge.from, edge.to) == node)
  pairs = forbidden.filter(((a, b)) => max(a, b) == node)
  for label in 0..=(labels.max() else -1) + 1 {
    labels.push(label)
    cut = edges.filter(edge => labels[edge.from] != labels[edge.to])
    if cut.all(edge => edge.cost is not none) and pairs.all(((a, b)) => labels[a] != labels[b]) {
      try_partitions(
        graph,
        forbidden,
        edit labels,
        cost + cut.sum(edge => edge.cost else 0),
        edit best,
      )
    }

    labels.truncate(node)
  }
}

// The least that any answer costs. It panics if there's none, and returns none if the graph is too
// large to search.
fn known_best_cost(graph: Graph, forbidden: [(Int, Int)]) -> Int? {
  if graph.node_count > 12 { return none }
  best = best_partition_cost(graph, forbidden) else panic("an impossible request was answered")
  if graph.edges.size <= 10 { expect best_cost(graph, forbidden) == best }
  best
}

pub fn expect_sound_answer(graph: Graph, forbidden: [(Int, Int)], answer: Separation) {
  expect separates(graph, answer.cut, forbidden)
  for restored in answer.cut {
    expect not separates(graph, answer.cut.filter(edge => edge != restored), forbidden)
    expect graph.edges[restored].cost is not none
  }

  expect answer.cut == Set.of(answer.cut).keys().sorted()
  expect answer.cost == answer.cut.sum(edge => graph.edges[edge].cost else 0)
  expect 0 <= answer.lower_bound <= answer.cost
  if known_best_cost(graph, forbidden) is some(best) {
    expect answer.lower_bound <= best <= answer.cost
  }

  lowest = lowest_reachable(graph, answer.cut)
  nodes = List.filled_by(graph.node_count, node => node)
  firsts = nodes.filter(node => lowest[node] == node)
  expect answer.pieces == firsts.map(first => nodes.filter(node => lowest[node] == first))
  expect answer.piece_of.map(piece => firsts[piece]) == lowest
}

// The fewest uncuttable edges that lead from one node to another, if any do.
fn chain_size(graph: Graph, from: Int, to: Int) -> Int? {
  var reached = Set.of([from])
  for size in 0..graph.node_count {
    if reached.has(to) { return size }
    touching = graph.edges.filter(
      edge => edge.cost is none and (reached.has(edge.from) or reached.has(edge.to))
    )
    for edge in touching { reached.extend([edge.from, edge.to]) }
  }

  none
}

// `forbidden` is in the order in which the pairs turn up in the request.
pub fn expect_real_chain(graph: Graph, forbidden: [(Int, Int)], chain: Inseparable) {
  expect chain.nodes.size == chain.edges.size + 1
  (first, last) = (chain.nodes[0], chain.nodes[chain.edges.size])
  expect forbidden.first_where(((a, b)) => chain_size(graph, a, b) is not none) == (first, last)
  expect chain_size(graph, first, last) == chain.edges.size
  expect_uncuttable_steps(graph, chain.nodes, chain.edges)
}

fn expect_uncuttable_steps(graph: Graph, nodes: [Int], edges: [Int]) {
  for at, index in edges {
    (a, b) = (nodes[at], nodes[at + 1])
    expect [Edge.uncuttable(a, b), Edge.uncuttable(b, a)].has(graph.edges[index])
  }
}

// Every pair of nodes that these pairs of groups forbid.
pub fn implied_pairs(groups: [List<Int>], pairs: [(Int, Int)]) -> List<(Int, Int)> {
  pairs.flat_map(((i, j)) => groups[i].flat_map(a => groups[j].map(b => (a, b))))
}

pub fn expect_sound_group_answer(
  graph: Graph,
  groups: [List<Int>],
  pairs: [(Int, Int)],
  answer: Separation,
) {
  expect_sound_answer(graph, implied_pairs(groups, pairs), answer)
  positions = List.filled_by(answer.pieces.size, piece => piece)
  for group in groups {
    expect answer.pieces_of(group)
      == positions.filter(piece => group.any(node => answer.pieces[piece].has(node)))
  }
}

pub fn expect_real_group_chain(
  graph: Graph,
  groups: [List<Int>],
  pairs: [(Int, Int)],
  chain: InseparableGroups,
) {
  expect pairs.first_where(pair => group_chain_size(graph, groups, pair) is not none)
    == chain.groups
  expect group_chain_size(graph, groups, chain.groups) == chain.edges.size
  expect chain.nodes.size == chain.edges.size + 1
  expect groups[chain.groups.0].has(chain.nodes[0])
  expect groups[chain.groups.1].has(chain.nodes[chain.edges.size])
  expect_uncuttable_steps(graph, chain.nodes, chain.edges)
}

fn group_chain_size(graph: Graph, groups: [List<Int>], pair: (Int, Int)) -> Int? {
  implied_pairs(groups, [pair]).filter_map(((a, b)) => chain_size(graph, a, b)).min()
}

// The edges that a plan removes: those that it lists and that can be cut, each once.
pub fn removable(graph: Graph, plan: [Int]) -> List<Int> {
  Set.of(plan).keys().filter(index => graph.edges[index].cost is not none)
}

// `unplanned` is the answer to the same request without a plan.
pub fn expect_sound_outcome(
  graph: Graph,
  forbidden: [(Int, Int)],
  plan: [Int],
  unplanned: Separation,
  outcome: PlanOutcome,
) {
  answer = outcome.answer
  removed = removable(graph, plan)
  expect outcome.plan_works == separates(graph, removed, forbidden)
  if not outcome.plan_works {
    expect answer == unplanned
    return
  }

  expect_sound_answer(graph, forbidden, answer)
  plan_cost = removed.sum(index => graph.edges[index].cost else 0)
  expect answer.cost <= min(plan_cost, unplanned.cost)
  expect answer.lower_bound == unplanned.lower_bound
  expect answer.cut.all(index => plan.has(index))
    or (unplanned.cost < plan_cost and answer == unplanned)
}
