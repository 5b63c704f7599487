// Parts all terminals, by the isolation heuristic of Dahlhaus, Johnson, Papadimitriou, Seymour and
// Yannakakis.

part proofs/isolating

import ./chains { are_clusters }
import ./drafts { Draft, flags_only_cuttable, has_cut, is_enough, parts }
import ./flows { Flow, Link, are_links_of, border_capacity, cut_capacity }
import ./goals { Goal }
import ./graphs { Graph }
import ./min_cuts { Cut, Search }
import ./pieces { Pieces }
import ./rules { are_apart, is_forbidden, is_lower_bound, is_solution, meets }

// Finds the cheapest cut between each terminal and all the others, and combines them. The costliest
// is left out, since the others already isolate its terminal.
//
// Any answer isolates every terminal, and each edge that it cuts borders at most two of their
// pieces. So it costs at least half of what these cuts add up to.
pub fn isolate_terminals(graph: Graph, clusters: Pieces, terminals: [Int]) -> Draft {
  proved require are_clusters(clusters, graph, Goal.terminals(terminals))
  claim is_enough(result.is_cut, graph, Goal.terminals(terminals))
  claim is_lower_bound(result.lower_bound, graph, Goal.terminals(terminals))

  sources = distinct_leaders(clusters, terminals)
  var flow = Flow(graph, clusters, sources)
  spec start = flow
  var search = Search(flow)
  var cuts = List<Cut>(), costs = List<Int>()
  for at, source in sources {
    invariant search.suits(flow) and cuts.size == at and costs.size == at
    invariant every done, cut in cuts { isolates(cut, sources[done], sources, start.links) }
    invariant flow.links == start.links and flow.is_terminal == start.is_terminal
    invariant every rival: List<Int> {
      if are_all_apart(rival, sources) {
        costs.sum() <= borders_capacity(rival, sources[..at], start.links)
      }
    }

    flow.restart(source, :other_terminals)
    cuts.push(search.min_cut(edit flow))
    costs.push(flow.total)
    prove every rival: List<Int> {
      if are_all_apart(rival, sources) {
        borders_capacity(rival, sources[..at], start.links) + flow.total
          <= borders_capacity(rival, sources[..at + 1], start.links)
      }
    } by {
      flows.fits_through_border(flow, rival)
      one_more_border(rival, sources, at, start.links)
    }
  }

  prove every rival: List<Int> {
    borders_capacity(rival, sources, start.links) <= 2 * cut_capacity(rival, start.links)
  } by {
    borders_count_twice(rival, sources, start.links)
  }

  costliest = costs.find_max_by(cost => cost)
  var is_cut = List.filled(graph.edges.size, false)
  for at, cut in cuts {
    invariant flags_only_cuttable(is_cut, graph)
    invariant every done in 0..at { done == costliest or has_cut(is_cut, cuts[done]) }

    if at != costliest { drafts.add_cut(edit is_cut, cut) }
  }

  // Of any two terminals, at least one has had its cut added.
  prove every a in terminals {
    every b in terminals {
      if a != b { parts(is_cut, graph, a, b) }
    }
  } by {
    if sources.find(clusters.leader_of(a)) is some(i)
        and sources.find(clusters.leader_of(b)) is some(j) {
      drafts.cut_parts_clusters(
        is_cut,
        graph,
        clusters,
        start.links,
        cuts[if i == costliest { j } else { i }],
        a,
        b,
      )
    }
  }

  Draft { is_cut, lower_bound: costs.sum().ceil_div(2) }
}

fn distinct_leaders(clusters: Pieces, terminals: [Int]) -> List<Int> {
  claim every terminal in terminals { result.has(clusters.leader_of(terminal)) }
  claim every leader in result { 0 <= leader < clusters.piece_of.size }
  claim every rival: List<Int> {
    if clusters.stays_with_leaders(rival) and meets(rival, Goal.terminals(terminals)) {
      are_all_apart(rival, result)
    }
  }

  Set.of(terminals.map(terminal => clusters.leader(terminal))).keys()
}
