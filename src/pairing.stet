// Parts listed pairs, of nodes or of groups, by cutting them in turn.

import ./chains { are_clusters, is_clustering }
import ./drafts { Draft, flagged_cost, flags_only_cuttable, has_cut, is_enough, parts }
import ./goals { Goal }
import ./graphs { Graph, total_cost }
import ./groupings { Grouping }
import ./networks { Network, capacity_left, costs_at_least, groups_to_tie, has_nodes, splits }
import ./pieces { Pieces }
import ./rules { cost_of, has_only_nodes_below, is_lower_bound }
import ./searches { Cut }

// Ties that are allowed in a graph of any size, since the costliest pairs matter most to the bound.
const least_ties = 8

// How many nodes and edges any further ties may go over in all. That takes a few tenths of a
// second, and is enough for every pair of a small request.
const tying_budget = 8_000_000

// Each node of a pair is a group of its own.
pub fn cut_pairs(graph: Graph, clusters: Pieces, pairs: [(Int, Int)]) -> Draft {
  proved require are_clusters(clusters, graph, Goal.pairs(pairs))
  claim is_enough(result.is_cut, graph, Goal.pairs(pairs))
  claim is_lower_bound(result.lower_bound, graph, Goal.pairs(pairs))
  claim flagged_cost(result.is_cut, graph.edges) <= pairs.size * result.lower_bound
  claim result.lower_bound >= 0
  claim never panics
  claim terminates

  groups: List<List<Int>> = pairs.map(((a, _)) => [a]) + pairs.map(((_, b)) => [b])
  cut_in_turn(graph, clusters, groups, List.filled_by(pairs.size, at => (at, pairs.size + at)))
}

// A pair that has an empty group forbids nothing.
pub fn cut_group_pairs(
  graph: Graph,
  clusters: Pieces,
  groups: [List<Int>],
  pairs: [(Int, Int)],
) -> Draft {
  spec goal = Goal.groups(Grouping { groups, pairs })

  proved require are_clusters(clusters, graph, goal)
  claim is_enough(result.is_cut, graph, goal) and is_lower_bound(result.lower_bound, graph, goal)
  claim flagged_cost(result.is_cut, graph.edges) <= pairs.size * result.lower_bound
  claim result.lower_bound >= 0
  claim never panics
  claim terminates

  var needed = List<(Int, Int)>()
  for at, (i, j) in pairs {
    invariant needed.size <= at
      and every pair in needed { pairs.has(pair) and has_nodes(groups, pair) }
    invariant every pair in pairs[..at] { needed.has(pair) == has_nodes(groups, pair) }

    if not groups[i].is_empty() and not groups[j].is_empty() { needed.push((i, j)) }
  }

  // A group's size decides how its flows are found, so a node that's listed twice mustn't add to
  // it.
  cut_in_turn(graph, clusters, without_repeats(groups), needed)
}

fn without_repeats(groups: [List<Int>]) -> List<List<Int>> {
  claim result.size == groups.size and every at, group in groups {
    (every node in group { result[at].has(node) }) and every node in result[at] { group.has(node) }
  }

  claim never panics
  claim terminates

  groups.map(group => Set.of(group).keys())
}

// Gives each pair of groups a minimum cut of what the earlier pairs have left.
fn cut_in_turn(graph: Graph, clusters: Pieces, groups: [List<Int>], pairs: [(Int, Int)]) -> Draft {
  proved require is_clustering(clusters, graph) and has_only_nodes_below(groups, graph.node_count)
  proved require splits_all(clusters.piece_of, graph, groups, pairs)
  claim flags_only_cuttable(result.is_cut, graph)
  claim every pair in pairs { parts_pair(result.is_cut, graph, groups, pair) }
  claim every rival: List<Int> {
    if splits_all(rival, graph, groups, pairs) { result.lower_bound <= cost_of(rival, graph.edges) }
  }

  claim flagged_cost(result.is_cut, graph.edges) <= pairs.size * result.lower_bound
  claim result.lower_bound >= 0
  claim never panics
  claim terminates

  var network = Network(graph, clusters)
  var is_cut = List.filled(graph.edges.size, false), costs = List<Int>()
  for at, pair in pairs {
    invariant network.is_for(graph, clusters, groups) and flags_only_cuttable(is_cut, graph)
    invariant every done in pairs[..at] { parts_pair(is_cut, graph, groups, done) }
    invariant every index, link in network.flow.links {
      is_cut[index] or link.capacity == (graph.edges[index].cost else 0)
    }

    invariant costs.size == at and flagged_cost(is_cut, graph.edges) <= costs.sum()
    invariant every done, cost in costs {
      cost >= 0 and costs_at_least(pairs[done], cost, graph, groups)
    }

    cut = network.min_cut(graph, clusters, groups, pair)
    costs.push(network.flow.total)
    proof networks.flow_fits_whole_graph(network, graph, clusters, groups, pair)

    spec before = is_cut
    drafts.add_cut(edit is_cut, cut)
    proof drafts.cut_adds_its_capacity(is_cut, before, graph.edges, cut.sides, network.flow.links)
    proof cut_parts_pair(is_cut, before, network, graph, clusters, groups, pair, cut)
    network.close(cut.links)
  }

  // The first pair to be routed has the whole graph to itself. So if that's the costliest, the
  // bound is at least the total cost divided by the number of pairs.
  order = routing_order(groups, pairs, costs, affordable_ties(graph))
  network.reopen(graph)
  lower_bound = route_together(edit network, graph, clusters, groups, pairs, order)
  prove every index, cost in costs { order.has(index) and cost <= lower_bound }

  // No one cut costs more than the bound, so k of them cost at most k times it.
  proof sum_bounds(costs, cost => cost, 0, lower_bound)
  Draft { is_cut, lower_bound }
}

// How many times the groups can be tied again, which goes over the whole graph, without adding much
// to a request's time.
fn affordable_ties(graph: Graph) -> Int {
  claim result > 0

  least_ties + tying_budget / (1 + graph.node_count + graph.edges.size)
}

// Costliest first gives the best bounds, but may have to tie other groups for every pair. So only
// the first `strict_count` keep to that order. Each of the rest joins the costliest of them that
// ties the same groups.
fn routing_order(
  groups: [List<Int>],
  pairs: [(Int, Int)],
  costs: [Int],
  strict_count: Int,
) -> List<Int> {
  proved require costs.size == pairs.size and every cost in costs { cost >= 0 }
  proved require strict_count > 0 and every pair in pairs { has_nodes(groups, pair) }
  claim every index in result { 0 <= index < costs.size }
  claim every index, cost in costs { result.has(index) and cost <= costs[result[0]] }
  claim never panics
  claim terminates

  by_cost = costliest_first(costs)
  split = min(strict_count, by_cost.size)
  var runs = Map<List<Int>, Int>(), run_of = List.filled(pairs.size, 0)
  for index in by_cost[split..] {
    next_run = runs.size
    run_of[index] = runs.get_or_insert(groups_to_tie(groups, pairs[index]), next_run)
  }

  by_cost[..split] + by_cost[split..].sorted_by(index => run_of[index])
}

fn costliest_first(costs: [Int]) -> List<Int> {
  proved require every cost in costs { cost >= 0 }
  claim every index in result { 0 <= index < costs.size }
  claim every index, cost in costs { result.has(index) and cost <= costs[result[0]] }
  claim never panics
  claim terminates

  List.filled_by(costs.size, index => index).sorted_by(index => -costs[index])
}

spec fn splits_all(labels: [Int], graph: Graph, groups: [List<Int>], pairs: [(Int, Int)]) -> Bool {
  every pair in pairs { splits(labels, graph, groups, pair) }
}

// Whether cutting the flagged edges parts a pair's two groups.
spec fn parts_pair(is_cut: [Bool], graph: Graph, groups: [List<Int>], pair: (Int, Int)) -> Bool {
  0 <= pair.0 < groups.size and 0 <= pair.1 < groups.size and every a in groups[pair.0] {
    every b in groups[pair.1] { parts(is_cut, graph, a, b) }
  }
}

// A draft that gains a pair's cut parts that pair, and all that it parted before.
proof fn cut_parts_pair(
  is_cut: [Bool],
  before: [Bool],
  network: Network,
  graph: Graph,
  clusters: Pieces,
  groups: [List<Int>],
  pair: (Int, Int),
  cut: Cut,
) {
  require network.is_for(graph, clusters, groups), network.runs_between(groups, pair)
  require network.flow.fills(cut.sides), cut.is_border(network.flow.links), has_cut(is_cut, cut)
  require is_cut.size == before.size, every index, flag in before { is_cut[index] or not flag }
  claim parts_pair(is_cut, graph, groups, pair)
  claim every other: (Int, Int) {
    if parts_pair(before, graph, groups, other) { parts_pair(is_cut, graph, groups, other) }
  }

  prove every a in groups[pair.0] {
    every b in groups[pair.1] { parts(is_cut, graph, a, b) }
  } by {
    drafts.cut_parts_clusters(is_cut, graph, network.tied, network.flow.links, cut, a, b)
  }
}

// Routes as much as possible for each pair, in the capacity that the earlier ones have left, and
// returns the total. All of it has to cross any answer's cut, so no answer costs less.
fn route_together(
  edit network: Network,
  graph: Graph,
  clusters: Pieces,
  groups: [List<Int>],
  pairs: [(Int, Int)],
  order: [Int],
) -> Int {
  proved require network.is_for(graph, clusters, groups) and network.is_open(graph)
  proved require splits_all(clusters.piece_of, graph, groups, pairs)
  proved require every index in order { 0 <= index < pairs.size }
  claim result >= 0 and every rival: List<Int> {
    if splits_all(rival, graph, groups, pairs) { result <= cost_of(rival, graph.edges) }
  }

  claim every cost: Int {
    if order.size > 0 and costs_at_least(pairs[order[0]], cost, graph, groups) { cost <= result }
  }

  claim never panics
  claim terminates

  prove every rival: List<Int> {
    capacity_left(rival, graph.edges, network.flow.links) == cost_of(rival, graph.edges)
  }

  var total = 0
  for at, index in order {
    invariant total >= 0 and (at > 0 or network.is_open(graph))

    invariant every rival: List<Int> {
      if splits_all(rival, graph, groups, pairs) {
        total + capacity_left(rival, graph.edges, network.flow.links) <= cost_of(rival, graph.edges)
      }
    }

    // No pair needs what the last one leaves.
    is_thrifty = at < order.size - 1
    routed = network.route(graph, clusters, groups, pairs[index], is_thrifty)

    // The clusters are an answer too, so the total can't overflow.
    prove capacity_left(clusters.piece_of, graph.edges, network.flow.links) >= 0
    prove total + routed <= cost_of(clusters.piece_of, graph.edges) <= total_cost(graph.edges)
    total += routed
  }

  total
}
