// Parts all terminals or all groups, by the isolation heuristic of Dahlhaus, Johnson,
// Papadimitriou, Seymour and Yannakakis.

part proofs/isolating

import ./chains { are_clusters }
import ./drafts { Draft, flagged_cost, flags_only_cuttable, has_cut, is_enough, parts }
import ./flows { Flow, Link, border_capacity, cut_capacity, total_capacity }
import ./goals { Goal }
import ./graphs { Graph, max_total_cost }
import ./groupings { Grouping }
import ./min_cuts
import ./pieces { Pieces, gathered }
import ./rules {
  are_apart, cost_of, distinct_count, is_lower_bound, is_solution, is_storable, is_within_ratio,
  meets, nonempty_count, spares_uncuttable,
}
import ./searches { Cut, Search }

pub fn isolate_terminals(graph: Graph, clusters: Pieces, terminals: [Int]) -> Draft {
  proved require are_clusters(clusters, graph, Goal.terminals(terminals))
  claim is_enough(result.is_cut, graph, Goal.terminals(terminals))
  claim is_lower_bound(result.lower_bound, graph, Goal.terminals(terminals))
  claim 0 <= result.lower_bound <= max_total_cost
  claim is_within_ratio(
    flagged_cost(result.is_cut, graph.edges),
    result.lower_bound,
    distinct_count(terminals),
  )
  claim never panics
  claim terminates

  isolate(graph, clusters, distinct_leaders(clusters, terminals))
}

// Ties each group into one terminal. That raises no answer's cost, since all of the pieces that a
// group lies in could be counted as one.
pub fn isolate_groups(graph: Graph, clusters: Pieces, groups: [List<Int>]) -> Draft {
  spec goal = Goal.groups(Grouping { groups, pairs: none })

  proved require are_clusters(clusters, graph, goal)
  claim is_enough(result.is_cut, graph, goal) and is_lower_bound(result.lower_bound, graph, goal)
  claim 0 <= result.lower_bound <= max_total_cost
  claim is_within_ratio(
    flagged_cost(result.is_cut, graph.edges),
    result.lower_bound,
    nonempty_count(groups),
  )
  claim never panics
  claim terminates

  var chosen = List<Int>()
  for at, group in groups {
    invariant chosen.size == nonempty_count(groups[..at]) and lists_nonempty(chosen, groups[..at])

    if not group.is_empty() { chosen.push(at) }
  }

  tied = clusters.tie(groups, chosen)
  sources = chosen.map(at => tied.leader(groups[at][0]))
  proof gathering_parts_sources(graph, clusters, tied, groups, chosen, sources, clusters.piece_of)
  draft = isolate(graph, tied, sources)
  prove every rival: List<Int> {
    if is_solution(rival, graph, goal) { draft.lower_bound <= cost_of(rival, graph.edges) }
  } by {
    gathering_parts_sources(graph, clusters, tied, groups, chosen, sources, rival)
  }

  draft
}

// Finds the cheapest cut between each source and all the others, and combines them. The costliest
// is left out, since the others already isolate its source.
//
// Any answer isolates every source, and each edge that it cuts borders at most two of their
// pieces. So it costs at least half of what these cuts add up to.
fn isolate(graph: Graph, clusters: Pieces, sources: [Int]) -> Draft {
  proved require clusters.piece_of.size == graph.node_count
    and spares_uncuttable(clusters.piece_of, graph)
  proved require every source in sources { 0 <= source < graph.node_count }
  proved require are_all_apart(clusters.piece_of, sources)
  claim flags_only_cuttable(result.is_cut, graph)
    and parts_sources(result.is_cut, graph, clusters, sources)
  claim every rival: List<Int> {
    if clusters.stays_with_leaders(rival) and are_all_apart(rival, sources) {
      result.lower_bound <= cost_of(rival, graph.edges)
    }
  }

  claim 0 <= result.lower_bound <= max_total_cost
  claim is_within_ratio(flagged_cost(result.is_cut, graph.edges), result.lower_bound, sources.size)
  claim never panics
  claim terminates

  if sources is [source, sink] { return part_two(graph, clusters, source, sink) }

  var flow = Flow(graph, clusters, sources)
  spec start = flow
  var search = Search(flow)
  var cuts = List<Cut>(), costs = List<Int>()
  for at, source in sources {
    invariant search.suits(flow) and cuts.size == at and costs.size == at
    invariant every done, cut in cuts { isolates(cut, sources[done], sources, start.links) }
    invariant every done, cut in cuts {
      0 <= costs[done] and costs[done] == cut_capacity(cut.sides, start.links)
    }

    invariant every rival: List<Int> {
      if are_all_apart(rival, sources) {
        costs.sum() <= borders_capacity(rival, sources[..at], start.links)
      }
    }

    flow.restart(source, :other_terminals)
    cuts.push(min_cuts.find(edit search, edit flow))
    costs.push(flow.total)
    prove every rival: List<Int> {
      if are_all_apart(rival, sources) {
        borders_capacity(rival, sources[..at], start.links) + flow.total
          <= borders_capacity(rival, sources[..at + 1], start.links)
      }
    } by {
      flows.fits_through_borders(flow)
      one_more_border(rival, sources, at, start.links)
    }
  }

  prove every rival: List<Int> {
    borders_capacity(rival, sources, start.links) <= 2 * cut_capacity(rival, start.links)
  } by {
    borders_count_twice(rival, sources, start.links)
  }

  // The clusters are an answer too, so the total can't overflow.
  prove costs.sum() <= 2 * cut_capacity(clusters.piece_of, start.links)
  prove cut_capacity(clusters.piece_of, start.links) <= total_capacity(start.links)
  lower_bound = costs.sum().ceil_div(2)

  costliest = costs.find_max_by(cost => cost)
  is_cut = combine(graph, cuts, costliest, proof_only(costs), proof_only(start.links))
  proof if costliest is some(left_out) {
    leaving_out_the_most(costs, left_out, flagged_cost(is_cut, graph.edges), lower_bound)
  }

  // Of any two sources, at least one has had its cut added.
  prove every a in 0..graph.node_count {
    every b in 0..graph.node_count {
      if have_different_sources(clusters, sources, a, b) { parts(is_cut, graph, a, b) }
    }
  } by {
    if sources.find(clusters.leader_of(a)) is some(i)
        and sources.find(clusters.leader_of(b)) is some(j) {
      drafts.cut_parts_clusters(
        is_cut,
        graph,
        clusters,
        start.links,
        cuts[if i == costliest { j } else { i }],
        a,
        b,
      )
    }
  }

  Draft { is_cut, lower_bound }
}

// One cut isolates both of two sources, and its search can start from both ends, as a pair's does.
fn part_two(graph: Graph, clusters: Pieces, source: Int, sink: Int) -> Draft {
  proved require clusters.piece_of.size == graph.node_count
    and spares_uncuttable(clusters.piece_of, graph)
  proved require 0 <= source < graph.node_count and 0 <= sink < graph.node_count and source != sink
  claim flags_only_cuttable(result.is_cut, graph)
    and parts_sources(result.is_cut, graph, clusters, [source, sink])
  claim every rival: List<Int> {
    if clusters.stays_with_leaders(rival) and are_apart(rival, source, sink) {
      result.lower_bound <= cost_of(rival, graph.edges)
    }
  }

  claim 0 <= result.lower_bound <= max_total_cost
  claim flagged_cost(result.is_cut, graph.edges) <= result.lower_bound
  claim never panics
  claim terminates

  var flow = Flow(graph, clusters, [])
  var search = Search(flow)
  flow.restart(source, :node(sink))
  cuts: List<Cut> = [min_cuts.find(edit search, edit flow)]
  is_cut = combine(graph, cuts, none, proof_only([flow.total]), proof_only(flow.links))
  prove every a in 0..graph.node_count {
    every b in 0..graph.node_count {
      if have_different_sources(clusters, [source, sink], a, b) { parts(is_cut, graph, a, b) }
    }
  } by {
    drafts.cut_parts_clusters(is_cut, graph, clusters, flow.links, cuts[0], a, b)
  }

  prove every rival: List<Int> {
    if are_apart(rival, source, sink) { flow.total <= cut_capacity(rival, flow.links) }
  } by {
    flows.fits_through_borders(flow)
  }

  Draft { is_cut, lower_bound: flow.total }
}

// Flags the edges of all of the cuts but one.
fn combine(
  graph: Graph,
  cuts: [Cut],
  left_out: Int?,
  costs: ProofOnly<List<Int>>,
  links: ProofOnly<List<Link>>,
) -> List<Bool> {
  proved require links.size == graph.edges.size and costs.size == cuts.size
  proved require every index, link in links {
    link.capacity == (graph.edges[index].cost else 0)
      and (graph.edges[index].cost is not none or link.from == link.to)
  }

  proved require every at, cut in cuts {
    cut.is_border(links) and costs[at] == cut_capacity(cut.sides, links)
  }

  claim flags_only_cuttable(result, graph)
  claim every at, cut in cuts { at == left_out or has_cut(result, cut) }
  claim flagged_cost(result, graph.edges) <= total_without(costs, left_out)
  claim never panics
  claim terminates

  var is_cut = List.filled(graph.edges.size, false)
  for at, cut in cuts {
    if at == left_out { continue }
    spec before = is_cut
    drafts.add_cut(edit is_cut, cut)
    proof drafts.cut_adds_its_capacity(is_cut, before, graph.edges, cut.sides, links)
  }

  is_cut
}

fn distinct_leaders(clusters: Pieces, terminals: [Int]) -> List<Int> {
  proved require every terminal in terminals { 0 <= terminal < clusters.piece_of.size }
  claim result.size == distinct_count(terminals)
  claim every terminal in terminals { result.has(clusters.leader_of(terminal)) }
  claim every leader in result { 0 <= leader < clusters.piece_of.size }
  claim every rival: List<Int> {
    if clusters.stays_with_leaders(rival) and meets(rival, Goal.terminals(terminals)) {
      are_all_apart(rival, result)
    }
  }

  claim never panics
  claim terminates

  var distinct = Set<Int>()
  for at, terminal in terminals {
    invariant distinct.size == distinct_count(terminals[..at])
    invariant every node: Int { distinct.has(node) == terminals[..at].has(node) }

    distinct.add(terminal)
  }

  distinct.keys().map(terminal => clusters.leader(terminal))
}
