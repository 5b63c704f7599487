// Parts listed pairs, by cutting them in turn.

import ./chains { are_clusters }
import ./drafts { Draft, flagged_cost, flags_only_cuttable, is_enough, parts }
import ./flows { Flow, Link, are_narrowed, cut_capacity }
import ./goals { Goal }
import ./graphs { Graph, total_cost }
import ./min_cuts { Search }
import ./pieces { Pieces }
import ./rules { are_apart, cost_of, is_lower_bound, is_solution }

// Gives each pair a minimum cut of what the earlier pairs have left.
pub fn cut_pairs(graph: Graph, clusters: Pieces, pairs: [(Int, Int)]) -> Draft {
  proved require are_clusters(clusters, graph, Goal.pairs(pairs))
  claim is_enough(result.is_cut, graph, Goal.pairs(pairs))
  claim is_lower_bound(result.lower_bound, graph, Goal.pairs(pairs))
  claim flagged_cost(result.is_cut, graph.edges) <= pairs.size * result.lower_bound
  claim result.lower_bound >= 0
  claim never panics
  claim terminates

  var flow = Flow(graph, clusters, [])
  spec start = flow
  var search = Search(flow)
  var is_cut = List.filled(graph.edges.size, false), costs = List<Int>()
  for at, (a, b) in pairs {
    invariant search.suits(flow) and flow.is_terminal == start.is_terminal
    invariant are_narrowed(flow.links, start.links) and flags_only_cuttable(is_cut, graph)
    invariant every done in pairs[..at] { parts(is_cut, graph, done.0, done.1) }
    invariant every index, link in flow.links {
      is_cut[index] or link.capacity == start.links[index].capacity
    }

    invariant costs.size == at and flagged_cost(is_cut, graph.edges) <= costs.sum()
    invariant every done, cost in costs {
      cost >= 0 and costs_at_least(pairs[done], cost, clusters, start.links)
    }

    flow.restart(clusters.leader(a), :node(clusters.leader(b)))
    cut = search.min_cut(edit flow)
    costs.push(flow.total)
    proof flow_fits_whole_graph(flow, (a, b), clusters, start.links)

    spec before = is_cut
    drafts.add_cut(edit is_cut, cut)
    proof drafts.cut_adds_its_capacity(is_cut, before, graph.edges, cut.sides, flow.links)
    proof drafts.cut_parts_clusters(is_cut, graph, clusters, start.links, cut, a, b)
    flow.close(cut.links)
  }

  // The first pair to be routed has the whole graph to itself. So if that's the costliest, the
  // bound is at least the total cost divided by the number of pairs.
  order = List.filled_by(pairs.size, index => index).sorted_by(index => -costs[index])
  var fresh = Flow(graph, clusters, [])
  lower_bound = route_together(edit search, edit fresh, proof_only(graph), clusters, pairs, order)
  prove every index, cost in costs { order.has(index) and cost <= lower_bound }

  // No one cut costs more than the bound, so k of them cost at most k times it.
  proof sum_bounds(costs, cost => cost, 0, lower_bound)
  Draft { is_cut, lower_bound }
}

// Whether every cut between a pair's clusters costs at least this much.
spec fn costs_at_least(pair: (Int, Int), cost: Int, clusters: Pieces, links: [Link]) -> Bool {
  every rival: List<Int> {
    if are_apart(rival, clusters.leader_of(pair.0), clusters.leader_of(pair.1)) {
      cost <= cut_capacity(rival, links)
    }
  }
}

// What flows between a pair once some links are closed could flow before, too.
proof fn flow_fits_whole_graph(flow: Flow, pair: (Int, Int), clusters: Pieces, links: [Link]) {
  require are_narrowed(flow.links, links), flow.source == clusters.leader_of(pair.0)
  require flow.sinks is :node(sink) and sink == clusters.leader_of(pair.1)
  claim costs_at_least(pair, flow.total, clusters, links)
}

// Routes as much as possible for each pair, in the capacity that the earlier ones have left, and
// returns the total. All of it has to cross any answer's cut, so no answer costs less.
fn route_together(
  edit search: Search,
  edit flow: Flow,
  graph: ProofOnly<Graph>,
  clusters: Pieces,
  pairs: [(Int, Int)],
  order: [Int],
) -> Int {
  proved require are_clusters(clusters, graph, Goal.pairs(pairs))
  proved require search.suits(flow) and flow.is_terminal.size == graph.node_count
  proved require every rival: List<Int> {
    if clusters.stays_with_leaders(rival) {
      cut_capacity(rival, flow.links) == cost_of(rival, graph.edges)
    }
  }

  proved require every index in order { 0 <= index < pairs.size }
  claim result >= 0 and is_lower_bound(result, graph, Goal.pairs(pairs))
  claim every cost: Int {
    if order.size > 0 and costs_at_least(pairs[order[0]], cost, clusters, old flow.links) {
      cost <= result
    }
  }

  claim never panics
  claim terminates

  var total = 0
  for at, index in order {
    invariant total >= 0 and (at > 0 or flow.links == old flow.links)
    invariant every cost: Int {
      if at > 0 and costs_at_least(pairs[order[0]], cost, clusters, old flow.links) {
        cost <= total
      }
    }

    invariant search.suits(flow) and flow.is_terminal.size == graph.node_count
    invariant every rival: List<Int> {
      if is_solution(rival, graph, Goal.pairs(pairs)) {
        total + cut_capacity(rival, flow.links) <= cost_of(rival, graph.edges)
      }
    }

    (a, b) = pairs[index]
    flow.restart(clusters.leader(a), :node(clusters.leader(b)))
    _ = search.min_cut(edit flow)
    routed = flow.total
    flow.use_up()

    // The clusters are an answer too, so the total can't overflow.
    prove cut_capacity(clusters.piece_of, flow.links) >= 0
    prove total + routed <= cost_of(clusters.piece_of, graph.edges) <= total_cost(graph.edges)
    total += routed
  }

  total
}
