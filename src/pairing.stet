// Parts listed pairs, by cutting them in turn.

import ./chains { are_clusters }
import ./drafts { Draft, flags_only_cuttable, is_enough, parts }
import ./flows { Flow, are_links_of, are_narrowed, cut_capacity }
import ./goals { Goal }
import ./graphs { Graph }
import ./min_cuts { Search }
import ./pieces { Pieces }
import ./rules { cost_of, is_lower_bound, is_solution }

// Gives each pair a minimum cut of what the earlier pairs have left.
pub fn cut_pairs(graph: Graph, clusters: Pieces, pairs: [(Int, Int)]) -> Draft {
  proved require are_clusters(clusters, graph, Goal.pairs(pairs))
  claim is_enough(result.is_cut, graph, Goal.pairs(pairs))
  claim is_lower_bound(result.lower_bound, graph, Goal.pairs(pairs))

  var flow = Flow(graph, clusters, [])
  spec start = flow
  var search = Search(flow)
  var is_cut = List.filled(graph.edges.size, false), costs = List<Int>()
  for at, (a, b) in pairs {
    invariant search.suits(flow) and flow.is_terminal == start.is_terminal
    invariant are_narrowed(flow.links, start.links) and flags_only_cuttable(is_cut, graph)
    invariant every done in pairs[..at] { parts(is_cut, graph, done.0, done.1) }

    flow.restart(clusters.leader(a), :node(clusters.leader(b)))
    cut = search.min_cut(edit flow)
    costs.push(flow.total)
    flow.close(cut.links)
    drafts.add_cut(edit is_cut, cut)
    proof drafts.cut_parts_clusters(is_cut, graph, clusters, start.links, cut, a, b)
  }

  // The first pair to be routed has the whole graph to itself. So if that's the costliest, the
  // bound is at least the total cost divided by the number of pairs.
  order = List.filled_by(pairs.size, index => index).sorted_by(index => -costs[index])
  var fresh = Flow(graph, clusters, [])
  Draft {
    is_cut,
    lower_bound: route_together(edit search, edit fresh, proof_only(graph), clusters, pairs, order),
  }
}

// Routes as much as possible for each pair, in the capacity that the earlier ones have left, and
// returns the total. All of it has to cross any answer's cut, so no answer costs less.
fn route_together(
  edit search: Search,
  edit flow: Flow,
  graph: ProofOnly<Graph>,
  clusters: Pieces,
  pairs: [(Int, Int)],
  order: [Int],
) -> Int {
  proved require are_clusters(clusters, graph, Goal.pairs(pairs))
  proved require search.suits(flow) and flow.is_terminal.size == graph.node_count
  proved require every rival: List<Int> {
    if clusters.stays_with_leaders(rival) {
      cut_capacity(rival, flow.links) == cost_of(rival, graph.edges)
    }
  }

  claim is_lower_bound(result, graph, Goal.pairs(pairs))

  var total = 0
  for index in order {
    invariant search.suits(flow) and flow.is_terminal.size == graph.node_count
    invariant every rival: List<Int> {
      if is_solution(rival, graph, Goal.pairs(pairs)) {
        total + cut_capacity(rival, flow.links) <= cost_of(rival, graph.edges)
      }
    }

    (a, b) = pairs[index]
    flow.restart(clusters.leader(a), :node(clusters.leader(b)))
    _ = search.min_cut(edit flow)
    total += flow.total
    flow.use_up()
  }

  total
}
