// Runs large graphs of several shapes through the package, and prints how long each takes. An
// argument sets the number of nodes.

import multicut { Edge, Graph, Inseparable, Separation }
import random

fn grid(edit rng: random.Rng, side: Size) -> Graph {
  var edges = List<Edge>()
  for node in 0..side * side {
    if node % side > 0 { edges.push(Edge(node - 1, node, 1 + rng.below(100))) }
    if node >= side { edges.push(Edge(node - side, node, 1 + rng.below(100))) }
  }

  Graph(side * side, edges)
}

// A grid whose top row can't be split, and nor can its bottom row. A cut between them has to cross
// the whole grid, which is the slowest kind to find.
fn welded_grid(edit rng: random.Rng, side: Size) -> Graph {
  var edges = copy grid(edit rng, side).edges
  last = side * side - 1
  for step in 1..side {
    edges.extend([Edge.uncuttable(0, step), Edge.uncuttable(last, last - step)])
  }

  Graph(side * side, edges)
}

// Each node has three edges to random others, and one edge in a hundred is uncuttable.
fn tangle(edit rng: random.Rng, node_count: Size) -> Graph {
  Graph(node_count, List.filled_by(3 * node_count, index => Edge {
    from: index / 3,
    to: rng.below(node_count),
    cost: if index % 100 == 0 { none } else { 1 + rng.below(100) },
  }))
}

// A costly tree, with as many light edges across it.
fn hierarchy(edit rng: random.Rng, node_count: Size) -> Graph {
  var edges = List<Edge>()
  for node in 1..node_count {
    edges.push(Edge(node, max(0, node - 1 - rng.below(5000)), 10_000))
    edges.push(Edge(rng.below(node_count), rng.below(node_count), 1))
  }

  Graph(node_count, edges)
}

// Two costly grids, with a light edge between them for each hundred nodes of one.
fn two_grids(edit rng: random.Rng, side: Size) -> Graph {
  size = side * side
  shape = grid(edit rng, side).edges
  grids =
    [0, size].flat_map(first => shape.map(edge => Edge(first + edge.from, first + edge.to, size)))
  light = List.filled_by(size / 100, _ => Edge(rng.below(size), size + rng.below(size), 1))
  Graph(2 * size, grids + light)
}

fn spread_nodes(graph: Graph, count: Size) -> List<Int> {
  List.filled_by(count, index => index * (graph.node_count / count) + index % 7)
}

fn report(name: Str, started: MonotonicTime, answer: Separation) {
  took = (Clock.monotonic() - started).ms()
  Console.print("{name}: cost {answer.cost}, bound {answer.lower_bound}, {took} ms")
}

fn run_terminals(shape: Str, graph: Graph, terminals: [Int]) {
  started = Clock.monotonic()
  answer = multicut.separate_terminals(graph, terminals)
  report("{shape}, {terminals.size} terminals", started, answer)
  if Set.of(terminals.map(node => answer.piece_of[node])).size < terminals.size {
    panic("two terminals share a piece")
  }
}

fn run_pairs(shape: Str, graph: Graph, nodes: [Int]) {
  half = nodes.size / 2
  pairs = List.filled_by(half, index => (nodes[index], nodes[half + index]))
  started = Clock.monotonic()
  answer = multicut.separate_pairs(graph, pairs)
  report("{shape}, {half} pairs", started, answer)
  if pairs.any(((a, b)) => answer.piece_of[a] == answer.piece_of[b]) {
    panic("a pair shares a piece")
  }
}

// Times a quick request with no plan, with its own answer as the plan, and with the plan that takes
// longest to weigh, which lists every edge.
fn run_plans(shape: Str, graph: Graph, terminals: [Int]) {
  var started = Clock.monotonic()
  unplanned = multicut.separate_terminals(graph, terminals)
  report("{shape}, no plan", started, unplanned)
  for plan in [unplanned.cut, List.filled_by(graph.edges.size, index => index)] {
    started = Clock.monotonic()
    outcome = multicut.separate_terminals_with_plan(graph, terminals, plan)
    report("{shape}, a plan of {plan.size} edges", started, outcome.answer)
    if not outcome.plan_works or outcome.answer.cost > unplanned.cost {
      panic("these plans work, and no plan raises the cost")
    }
  }
}

// Groups of consecutive nodes, which together hold about half of the graph. A node that has an
// uncuttable edge is left out, so that the groups can be parted.
fn spread_groups(graph: Graph, count: Size) -> List<List<Int>> {
  welded =
    Set.of(graph.edges.filter(edge => edge.cost is none).flat_map(edge => [edge.from, edge.to]))
  step = graph.node_count / count
  List.filled_by(
    count,
    index => List.filled_by(step / 2, at => index * step + at).filter(node => not welded.has(node)),
  )
}

// It also times the same request as terminals, with each group tied together by hand.
fn run_groups(shape: Str, graph: Graph, groups: [List<Int>]) {
  started = Clock.monotonic()
  answer = multicut.separate_groups(graph, groups)
  report("{shape}, {groups.size} groups", started, answer)
  held = groups.flat_map(group => answer.pieces_of(group))
  if Set.of(held).size < held.size { panic("two groups share a piece") }

  ties = groups.flat_map(group => group.map(node => Edge.uncuttable(group[0], node)))
  run_terminals(
    "{shape} with ties",
    Graph(graph.node_count, graph.edges + ties),
    groups.map(group => group[0]),
  )
}

fn run_group_pairs(shape: Str, graph: Graph, groups: [List<Int>]) {
  half = groups.size / 2
  pairs = List.filled_by(half, index => (index, half + index))
  started = Clock.monotonic()
  answer = multicut.separate_group_pairs(graph, groups, pairs)
  report("{shape}, {half} pairs of groups", started, answer)
  held = groups.map(group => Set.of(answer.pieces_of(group)))
  if pairs.any(((i, j)) => held[i].has_any(held[j])) { panic("a pair of groups shares a piece") }
}

fn run_goals(shape: Str, graph: Graph) {
  run_terminals(shape, graph, spread_nodes(graph, 10))
  run_terminals(shape, graph, spread_nodes(graph, 1000))
  run_pairs(shape, graph, spread_nodes(graph, 20))
  run_pairs(shape, graph, spread_nodes(graph, 200))
  run_groups(shape, graph, spread_groups(graph, 10))
  run_groups(shape, graph, spread_groups(graph, 1000))
  run_group_pairs(shape, graph, spread_groups(graph, 20))
  run_plans(shape, graph, spread_nodes(graph, 1000))
}

fn run_chain(node_count: Size) {
  path = Graph(node_count, List.filled_by(node_count - 1, node => Edge.uncuttable(node, node + 1)))
  started = Clock.monotonic()
  _ = multicut.separate_terminals(path, [0, node_count - 1]) catch Inseparable(chain) {
    Console.print("chain of {chain.edges.size} edges: {(Clock.monotonic() - started).ms()} ms")
    if chain.nodes.size != node_count { panic("the chain is the whole path") }
    return
  }

  panic("an impossible request was answered")
}

fn main() {
  node_count = match Env.args() {
    [count] => Size(count.to_int() else panic("the argument is a number of nodes"))
    else => 40_000
  }

  var rng = random.new(1)
  run_goals("grid", grid(edit rng, node_count.isqrt()))
  run_goals("tangle", tangle(edit rng, node_count))

  welded = welded_grid(edit rng, (node_count / 4).isqrt())
  run_terminals("welded grid", welded, [0, welded.node_count - 1])

  path = List.filled_by(node_count - 1, node => Edge(node, node + 1, 1 + rng.below(100)))
  run_terminals("path", Graph(node_count, path), [0, node_count - 1])

  star = List.filled_by(node_count - 1, leaf => Edge(0, leaf + 1, 1 + rng.below(100)))
  run_terminals("star", Graph(node_count, star), star.map(edge => edge.to))

  run_chain(node_count)

  tree = hierarchy(edit rng, node_count)
  run_terminals("hierarchy", tree, [0, node_count - 1])
  run_terminals("hierarchy", tree, spread_nodes(tree, 10))

  grids = two_grids(edit rng, (node_count / 2).isqrt())
  run_terminals("two grids", grids, [0, grids.node_count - 1])
}
