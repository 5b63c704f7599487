// Parts all terminals or all groups, by the isolation heuristic of Dahlhaus, Johnson,
// Papadimitriou, Seymour and Yannakakis.

part proofs/isolating

import ./chains { are_clusters }
import ./drafts { Draft, flagged_cost, flags_only_cuttable, has_cut, is_enough, parts }
import ./flows {
  Flow, Link, border_capacity, cut_capacity, have_ends_of, have_known_ends, total_capacity,
}
import ./goals { Goal }
import ./graphs { Graph, max_total_cost }
import ./groupings { Grouping }
import ./min_cuts
import ./pieces { Pieces, gathered }
import ./rules {
  are_apart, cost_of, distinct_count, fits_in_a_list, is_lower_bound, is_solution, is_storable,
  is_within_ratio, meets, nonempty_count, spares_uncuttable,
}
import ./searches { Cut, Search }

pub fn isolate_terminals(graph: Graph, clusters: Pieces, terminals: [Int]) -> Draft {
  proved require are_clusters(clusters, graph, Goal.terminals(terminals))
  claim is_enough(result.is_cut, graph, Goal.terminals(terminals))
  claim is_lower_bound(result.lower_bound, graph, Goal.terminals(terminals))
  claim 0 <= result.lower_bound <= max_total_cost
  claim is_within_ratio(
    flagged_cost(result.is_cut, graph.edges),
    result.lower_bound,
    distinct_count(terminals),
  )
  claim never panics
  claim terminates

  isolate(graph, clusters, distinct_leaders(clusters, terminals))
}

// Ties each group into one terminal. That raises no answer's cost, since all of the pieces that a
// group lies in could be counted as one.
pub fn isolate_groups(graph: Graph, clusters: Pieces, groups: [List<Int>]) -> Draft {
  spec goal = Goal.groups(Grouping { groups, pairs: none })

  proved require are_clusters(clusters, graph, goal)
  claim is_enough(result.is_cut, graph, goal) and is_lower_bound(result.lower_bound, graph, goal)
  claim 0 <= result.lower_bound <= max_total_cost
  claim is_within_ratio(
    flagged_cost(result.is_cut, graph.edges),
    result.lower_bound,
    nonempty_count(groups),
  )
  claim never panics
  claim terminates

  var chosen = List<Int>()
  for at, group in groups {
    invariant chosen.size == nonempty_count(groups[..at]) and lists_nonempty(chosen, groups[..at])

    if not group.is_empty() { chosen.push(at) }
  }

  tied = clusters.tie(groups, chosen)
  sources = chosen.map(at => tied.leader(groups[at][0]))
  proof gathering_parts_sources(graph, clusters, tied, groups, chosen, sources, clusters.piece_of)
  draft = isolate(graph, tied, sources)
  prove every rival: List<Int> {
    if is_solution(rival, graph, goal) { draft.lower_bound <= cost_of(rival, graph.edges) }
  } by {
    gathering_parts_sources(graph, clusters, tied, groups, chosen, sources, rival)
  }

  draft
}

// Finds the cheapest cut between each source and all the others, and combines them. The costliest
// is left out, since the others already isolate its source.
//
// Any answer isolates every source, and each edge that it cuts borders at most two of their
// pieces. So it costs at least half of what these cuts add up to.
fn isolate(graph: Graph, clusters: Pieces, sources: [Int]) -> Draft {
  proved require clusters.piece_of.size == graph.node_count
    and spares_uncuttable(clusters.piece_of, graph)
  proved require every source in sources { 0 <= source < graph.node_count }
  proved require are_all_apart(clusters.piece_of, sources)
  claim flags_only_cuttable(result.is_cut, graph)
    and parts_sources(result.is_cut, graph, clusters, sources)
  claim every rival: List<Int> {
    if clusters.stays_with_leaders(rival) and are_all_apart(rival, sources) {
      result.lower_bound <= cost_of(rival, graph.edges)
    }
  }

  claim 0 <= result.lower_bound <= max_total_cost
  claim is_within_ratio(flagged_cost(result.is_cut, graph.edges), result.lower_bound, sources.size)
  claim never panics
  claim terminates

  var flow = Flow(graph, clusters, sources)
  isolations = find_isolations(edit flow, sources)
  proof isolations_cost_at_most_twice(isolations, sources, flow.links)

  // The clusters are an answer too, so the total can't overflow.
  prove total_of(isolations) <= 2 * cut_capacity(clusters.piece_of, flow.links)
  prove cut_capacity(clusters.piece_of, flow.links) <= total_capacity(flow.links)
  lower_bound = isolations.sum(isolation => isolation.cost).ceil_div(2)

  costliest = isolations.find_max_by(isolation => isolation.cost)
  is_cut = combine(graph, isolations, costliest, proof_only(flow.links))
  proof leaving_out_the_most(isolations, costliest, flagged_cost(is_cut, graph.edges), lower_bound)
  proof all_but_one_are_enough(is_cut, graph, clusters, isolations, costliest, sources, flow.links)
  Draft { is_cut, lower_bound }
}

// A cheapest cut between one source and all the others.
data Isolation { cut: Cut, cost: Int }

// Returns an isolation for each source.
fn find_isolations(edit flow: Flow, sources: [Int]) -> List<Isolation> {
  proved require are_terminals_of(sources, flow)
  proved require if sources is [source, sink] { source != sink }
  claim flow.links == old flow.links and are_isolations_of(result, sources, flow.links)
  claim never panics
  claim terminates

  var search = Search(flow)

  // One cut isolates both of two sources, and its search can start from both ends.
  if sources is [source, sink] {
    flow.restart(source, :node(sink))
    shared = Isolation { cut: min_cuts.find(edit search, edit flow), cost: flow.total }
    proof filled_cut_isolates_source(shared, flow, sources)
    proof filled_cut_isolates_sink(shared, flow, source, sink)
    return [shared, shared]
  }

  var isolations = List<Isolation>()
  for at, source in sources {
    flow.restart(source, :other_terminals)
    isolations.push(Isolation { cut: min_cuts.find(edit search, edit flow), cost: flow.total })
    proof filled_cut_isolates_source(isolations[at], flow, sources)
  }

  isolations
}

// Flags the edges of all of the cuts but one.
fn combine(
  graph: Graph,
  isolations: [Isolation],
  left_out: Int?,
  links: ProofOnly<List<Link>>,
) -> List<Bool> {
  proved require links.size == graph.edges.size
  proved require every index, link in links {
    link.capacity == (graph.edges[index].cost else 0)
      and (graph.edges[index].cost is not none or link.from == link.to)
  }

  proved require every isolation in isolations { isolation.is_cut_of(links) }
  claim flags_only_cuttable(result, graph)
  claim every at, isolation in isolations { at == left_out or has_cut(result, isolation.cut) }
  claim flagged_cost(result, graph.edges) <= total_without(isolations, left_out)
  claim never panics
  claim terminates

  var is_cut = List.filled(graph.edges.size, false)
  for at, isolation in isolations {
    if at == left_out { continue }
    spec before = is_cut
    drafts.add_cut(edit is_cut, isolation.cut)
    proof drafts.cut_adds_its_capacity(is_cut, before, graph.edges, isolation.cut.sides, links)
  }

  is_cut
}

fn distinct_leaders(clusters: Pieces, terminals: [Int]) -> List<Int> {
  proved require every terminal in terminals { 0 <= terminal < clusters.piece_of.size }
  claim result.size == distinct_count(terminals)
  claim every terminal in terminals { result.has(clusters.leader_of(terminal)) }
  claim every leader in result { 0 <= leader < clusters.piece_of.size }
  claim every rival: List<Int> {
    if clusters.stays_with_leaders(rival) and meets(rival, Goal.terminals(terminals)) {
      are_all_apart(rival, result)
    }
  }

  claim never panics
  claim terminates

  var distinct = Set<Int>()
  for at, terminal in terminals {
    invariant distinct.size == distinct_count(terminals[..at])
    invariant every node: Int { distinct.has(node) == terminals[..at].has(node) }

    distinct.add(terminal)
  }

  distinct.keys().map(terminal => clusters.leader(terminal))
}
