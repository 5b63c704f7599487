// The rules in NOTES.md, stated slowly and plainly. Nothing here calls the package's own logic.

import multicut { Edge, Graph, Inseparable, InseparableGroups, PlanOutcome, Separation }
import random

// Costs are small, so that there are many ties and zeros. Loops and parallel edges are common too.
pub fn random_graph(edit rng: random.Rng) -> Graph {
  node_count = 1 + rng.below(7)
  var edges = List<Edge>()
  for _ in 0..rng.below(11) {
    from = rng.below(node_count)
    to = rng.below(node_count)
    edges.push(
      if rng.below(8) == 0 { Edge.uncuttable(from, to) } else { Edge(from, to, rng.below(7)) }
    )
  }

  Graph(node_count, edges)
}

// Most edges join nodes that are near in number, so paths are long and flows have to be rerouted.
// The costs are all tiny, all moderate, or so large that they come near the limit.
pub fn random_mesh(edit rng: random.Rng, node_count: Size) -> Graph {
  edge_count = node_count + rng.below(2 * node_count + 1)
  cost_limit = [3, 100, (1 << 62) / edge_count][rng.below(3)]
  var edges = List<Edge>()
  for _ in 0..edge_count {
    from = rng.below(node_count)
    to = (from + if rng.below(6) == 0 { rng.below(node_count) } else { 1 + rng.below(3) })
      % node_count
    cost = rng.below(cost_limit)
    edges.push(if rng.below(12) == 0 { Edge.uncuttable(from, to) } else { Edge(from, to, cost) })
  }

  Graph(node_count, edges)
}

// A costly chain, each of whose nodes has a light edge to one of the last two nodes. Its flows need
// paths of so many lengths that a flood takes over from the search.
pub fn random_fan(edit rng: random.Rng, node_count: Size) -> Graph {
  var edges = List<Edge>()
  for node in 1..node_count - 2 {
    edges.push(Edge(node - 1, node, 100 + rng.below(200)))
    edges.push(Edge(node, node_count - 1 - rng.below(2), rng.below(4)))
  }

  Graph(node_count, edges)
}

// Two costly rails that light rungs join, which a flood is needed to part. The first node is on one
// rail, and the last is on the other.
pub fn random_ladder(edit rng: random.Rng, length: Size) -> Graph {
  var edges = List<Edge>()
  for node in 0..length {
    edges.push(Edge(node, 2 * length - 1 - node, 1 + rng.below(2)))
    if node == 0 { continue }
    for end in [node, length + node] { edges.push(Edge(end - 1, end, 200 + rng.below(200))) }
  }

  Graph(2 * length, edges)
}

// For each node, the lowest node that it can still reach.
fn lowest_reachable(graph: Graph, cut: [Int]) -> List<Int> {
  var lowest = List.filled_by(graph.node_count, node => node), has_changed = true
  while has_changed {
    has_changed = false
    for index, edge in graph.edges {
      if lowest[edge.from] == lowest[edge.to] or cut.has(index) { continue }
      least = min(lowest[edge.from], lowest[edge.to])
      lowest[edge.from] = least
      lowest[edge.to] = least
      has_changed = true
    }
  }

  lowest
}

fn separates(graph: Graph, cut: [Int], forbidden: [(Int, Int)]) -> Bool {
  lowest = lowest_reachable(graph, cut)
  forbidden.all(((a, b)) => lowest[a] != lowest[b])
}

// Tries every set of cuttable edges, and returns none if no set will do.
fn best_cost(graph: Graph, forbidden: [(Int, Int)]) -> Int? {
  var cuts: List<(List<Int>, Int)> = [([], 0)]
  for index, edge in graph.edges {
    cost = edge.cost else continue
    cuts.append(cuts.map(((cut, total)) => (cut + [index], total + cost)))
  }

  cuts.sort_by(((_, total)) => total)
  cuts.first_where(((cut, _)) => separates(graph, cut, forbidden)).map(((_, total)) => total)
}

// Tries every way of putting the nodes into groups, which reaches larger graphs than `best_cost`.
fn best_grouping_cost(graph: Graph, forbidden: [(Int, Int)]) -> Int? {
  var group_of = List<Int>(), best: Int? = none
  try_groupings(graph, forbidden, edit group_of, 0, edit best)
  best
}

// Places the nodes that `group_of` doesn't have yet. Those that it has cost `cost` between them.
fn try_groupings(
  graph: Graph,
  forbidden: [(Int, Int)],
  edit group_of: List<Int>,
  cost: Int,
  edit best: Int?,
) {
  if best is some(least) and cost >= least { return }
  node = group_of.size
  if node == graph.node_count {
    best = cost
    return
  }

  edges = graph.edges.filter(edge => max(edge.from, edge.to) == node)
  pairs = forbidden.filter(((a, b)) => max(a, b) == node)
  for group in 0..=(group_of.max() else -1) + 1 {
    group_of.push(group)
    cut = edges.filter(edge => group_of[edge.from] != group_of[edge.to])
    if cut.all(edge => edge.cost is not none)
        and pairs.all(((a, b)) => group_of[a] != group_of[b]) {
      try_groupings(
        graph,
        forbidden,
        edit group_of,
        cost + cut.sum(edge => edge.cost else 0),
        edit best,
      )
    }

    group_of.truncate(node)
  }
}

// The least that any answer costs. It panics if there's none, and returns none if the graph is too
// large to search.
fn known_best_cost(graph: Graph, forbidden: [(Int, Int)]) -> Int? {
  if graph.node_count > 12 { return none }
  best = best_grouping_cost(graph, forbidden) else panic("an impossible request was answered")
  if graph.edges.size <= 10 { expect best_cost(graph, forbidden) == best }
  best
}

pub fn expect_sound_answer(graph: Graph, forbidden: [(Int, Int)], answer: Separation) {
  expect separates(graph, answer.cut, forbidden)
  for restored in answer.cut {
    expect not separates(graph, answer.cut.filter(edge => edge != restored), forbidden)
    expect graph.edges[restored].cost is not none
  }

  expect answer.cut == Set.of(answer.cut).keys().sorted()
  expect answer.cost == answer.cut.sum(edge => graph.edges[edge].cost else 0)
  expect 0 <= answer.lower_bound <= answer.cost
  if known_best_cost(graph, forbidden) is some(best) {
    expect answer.lower_bound <= best <= answer.cost
  }

  lowest = lowest_reachable(graph, answer.cut)
  nodes = List.filled_by(graph.node_count, node => node)
  firsts = nodes.filter(node => lowest[node] == node)
  expect answer.pieces == firsts.map(first => nodes.filter(node => lowest[node] == first))
  expect answer.piece_of.map(piece => firsts[piece]) == lowest
}

// The fewest uncuttable edges that lead from one node to another, if any do.
fn chain_size(graph: Graph, from: Int, to: Int) -> Int? {
  var reached = Set.of([from])
  for size in 0..graph.node_count {
    if reached.has(to) { return size }
    touching = graph.edges.filter(
      edge => edge.cost is none and (reached.has(edge.from) or reached.has(edge.to))
    )
    for edge in touching { reached.extend([edge.from, edge.to]) }
  }

  none
}

// `forbidden` is in the order in which the pairs turn up in the request.
pub fn expect_real_chain(graph: Graph, forbidden: [(Int, Int)], chain: Inseparable) {
  expect chain.nodes.size == chain.edges.size + 1
  (first, last) = (chain.nodes[0], chain.nodes[chain.edges.size])
  expect forbidden.first_where(((a, b)) => chain_size(graph, a, b) is not none) == (first, last)
  expect chain_size(graph, first, last) == chain.edges.size
  expect_uncuttable_steps(graph, chain.nodes, chain.edges)
}

fn expect_uncuttable_steps(graph: Graph, nodes: [Int], edges: [Int]) {
  for at, index in edges {
    (a, b) = (nodes[at], nodes[at + 1])
    expect [Edge.uncuttable(a, b), Edge.uncuttable(b, a)].has(graph.edges[index])
  }
}

// Groups may be empty, and may list a node twice. Only some requests have groups that overlap.
pub fn random_groups(edit rng: random.Rng, node_count: Size, count: Size) -> List<List<Int>> {
  var groups = List.filled(count, List<Int>())
  if count == 0 { return groups }
  may_overlap = rng.below(4) == 0
  homes = List.filled_by(node_count, _ => Int(rng.below(count)))
  for _ in 0..rng.below(node_count + 3) {
    node = Int(rng.below(node_count))
    groups[if may_overlap { rng.below(count) } else { homes[node] }].push(node)
  }

  groups
}

// The same groups, in which each node is listed from one to three times.
pub fn with_repeats(edit rng: random.Rng, groups: [List<Int>]) -> List<List<Int>> {
  groups.map(group => group.flat_map(node => List.filled(1 + rng.below(3), node)))
}

// Every pair of nodes that these pairs of groups forbid.
pub fn implied_pairs(groups: [List<Int>], pairs: [(Int, Int)]) -> List<(Int, Int)> {
  pairs.flat_map(((i, j)) => groups[i].flat_map(a => groups[j].map(b => (a, b))))
}

pub fn expect_sound_group_answer(
  graph: Graph,
  groups: [List<Int>],
  pairs: [(Int, Int)],
  answer: Separation,
) {
  expect_sound_answer(graph, implied_pairs(groups, pairs), answer)
  positions = List.filled_by(answer.pieces.size, piece => piece)
  for group in groups {
    expect answer.pieces_of(group)
      == positions.filter(piece => group.any(node => answer.pieces[piece].has(node)))
  }
}

pub fn expect_real_group_chain(
  graph: Graph,
  groups: [List<Int>],
  pairs: [(Int, Int)],
  chain: InseparableGroups,
) {
  expect pairs.first_where(pair => group_chain_size(graph, groups, pair) is not none)
    == chain.groups
  expect group_chain_size(graph, groups, chain.groups) == chain.edges.size
  expect chain.nodes.size == chain.edges.size + 1
  expect groups[chain.groups.0].has(chain.nodes[0])
  expect groups[chain.groups.1].has(chain.nodes[chain.edges.size])
  expect_uncuttable_steps(graph, chain.nodes, chain.edges)
}

fn group_chain_size(graph: Graph, groups: [List<Int>], pair: (Int, Int)) -> Int? {
  implied_pairs(groups, [pair]).filter_map(((a, b)) => chain_size(graph, a, b)).min()
}

// Starts from a random cut that needs all of its edges. It may then lose one, or gain some that are
// needless, uncuttable or already listed.
pub fn random_plan(edit rng: random.Rng, graph: Graph, forbidden: [(Int, Int)]) -> List<Int> {
  var plan = removable(graph, List.filled_by(graph.edges.size, index => index))
  rng.shuffle(edit plan)
  for index in copy plan {
    rest = plan.filter(other => other != index)
    if separates(graph, rest, forbidden) { plan = rest }
  }

  if rng.below(4) == 0 { _ = plan.pop() }
  if rng.below(2) == 0 {
    for _ in 0..rng.below(graph.edges.size + 1) { plan.push(rng.below(graph.edges.size)) }
  }

  plan
}

fn removable(graph: Graph, plan: [Int]) -> List<Int> {
  Set.of(plan).keys().filter(index => graph.edges[index].cost is not none)
}

// `unplanned` is the answer to the same request without a plan.
pub fn expect_sound_outcome(
  graph: Graph,
  forbidden: [(Int, Int)],
  plan: [Int],
  unplanned: Separation,
  outcome: PlanOutcome,
) {
  answer = outcome.answer
  removed = removable(graph, plan)
  expect outcome.plan_works == separates(graph, removed, forbidden)
  if not outcome.plan_works {
    expect answer == unplanned
    return
  }

  expect_sound_answer(graph, forbidden, answer)
  plan_cost = removed.sum(index => graph.edges[index].cost else 0)
  expect answer.cost <= min(plan_cost, unplanned.cost)
  expect answer.lower_bound == unplanned.lower_bound
  expect answer.cut.all(index => plan.has(index))
    or (unplanned.cost < plan_cost and answer == unplanned)
}
