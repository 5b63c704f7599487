// Parts listed pairs, of nodes or of groups, by cutting them in turn.

import ./chains { are_clusters }
import ./drafts { Draft, flagged_cost, flags_only_cuttable, is_enough, parts }
import ./goals { Goal }
import ./graphs { Graph }
import ./groupings { Grouping }
import ./networks { Network }
import ./pieces { Pieces }
import ./rules { is_lower_bound }

// Each node of a pair is a group of its own.
pub fn cut_pairs(graph: Graph, clusters: Pieces, pairs: [(Int, Int)]) -> Draft {
  proved require are_clusters(clusters, graph, Goal.pairs(pairs))
  claim is_enough(result.is_cut, graph, Goal.pairs(pairs))
  claim is_lower_bound(result.lower_bound, graph, Goal.pairs(pairs))
  claim flagged_cost(result.is_cut, graph.edges) <= pairs.size * result.lower_bound
  claim result.lower_bound >= 0
  claim never panics
  claim terminates

  groups: List<List<Int>> = pairs.map(((a, _)) => [a]) + pairs.map(((_, b)) => [b])
  cut_in_turn(graph, clusters, groups, List.filled_by(pairs.size, at => (at, pairs.size + at)))
}

// A pair that has an empty group forbids nothing.
pub fn cut_group_pairs(
  graph: Graph,
  clusters: Pieces,
  groups: [List<Int>],
  pairs: [(Int, Int)],
) -> Draft {
  spec goal = Goal.groups(Grouping { groups, pairs })

  proved require are_clusters(clusters, graph, goal)
  claim is_enough(result.is_cut, graph, goal) and is_lower_bound(result.lower_bound, graph, goal)
  claim flagged_cost(result.is_cut, graph.edges) <= pairs.size * result.lower_bound
  claim result.lower_bound >= 0
  claim never panics
  claim terminates

  cut_in_turn(
    graph,
    clusters,
    groups,
    pairs.filter(((i, j)) => groups[i].size > 0 and groups[j].size > 0),
  )
}

// Gives each pair of groups a minimum cut of what the earlier pairs have left.
fn cut_in_turn(graph: Graph, clusters: Pieces, groups: [List<Int>], pairs: [(Int, Int)]) -> Draft {
  var network = Network(graph, clusters)
  var is_cut = List.filled(graph.edges.size, false), costs = List<Int>()
  for pair in pairs {
    cut = network.min_cut(graph, clusters, groups, pair)
    costs.push(network.flow.total)
    drafts.add_cut(edit is_cut, cut)
    network.flow.close(cut.links)
  }

  // The first pair to be routed has the whole graph to itself. So if that's the costliest, the
  // bound is at least the total cost divided by the number of pairs.
  order = List.filled_by(pairs.size, index => index).sorted_by(index => -costs[index])
  network.reopen(graph)
  lower_bound = route_together(edit network, graph, clusters, groups, pairs, order)
  Draft { is_cut, lower_bound }
}

// Routes as much as possible for each pair, in the capacity that the earlier ones have left, and
// returns the total. All of it has to cross any answer's cut, so no answer costs less.
fn route_together(
  edit network: Network,
  graph: Graph,
  clusters: Pieces,
  groups: [List<Int>],
  pairs: [(Int, Int)],
  order: [Int],
) -> Int {
  var total = 0
  for index in order {
    _ = network.min_cut(graph, clusters, groups, pairs[index])
    total += network.flow.total
    network.flow.use_up()
  }

  total
}
