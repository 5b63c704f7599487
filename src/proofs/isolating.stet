// Why the isolating cuts part all of the sources, and no answer costs less than half of their
// total.

part of isolating

spec fn are_all_apart(rival: [Int], sources: [Int]) -> Bool {
  every i in 0..sources.size {
    every j in 0..sources.size { i == j or are_apart(rival, sources[i], sources[j]) }
  }
}

spec fn have_different_sources(clusters: Pieces, sources: [Int], a: Int, b: Int) -> Bool {
  (first, second) = (clusters.leader_of(a), clusters.leader_of(b))
  first != second and sources.has(first) and sources.has(second)
}

// Whether cutting the flagged edges parts each source's cluster from every other's.
spec fn parts_sources(is_cut: [Bool], graph: Graph, clusters: Pieces, sources: [Int]) -> Bool {
  every a in 0..graph.node_count {
    every b in 0..graph.node_count {
      if have_different_sources(clusters, sources, a, b) { parts(is_cut, graph, a, b) }
    }
  }
}

spec fn is_with_any(rival: [Int], sources: [Int], node: Int) -> Bool {
  any source in sources { not are_apart(rival, source, node) }
}

// A cut link's capacity, once for each of its ends that's in the piece of one of these sources.
spec fn charge(rival: [Int], sources: [Int], link: Link) -> Int {
  if not are_apart(rival, link.from, link.to) { return 0 }
  (if is_with_any(rival, sources, link.from) { link.capacity } else { 0 })
    + (if is_with_any(rival, sources, link.to) { link.capacity } else { 0 })
}

spec fn borders_capacity(rival: [Int], sources: [Int], links: [Link]) -> Int {
  links.sum(link => charge(rival, sources, link))
}

proof fn one_more_border(rival: [Int], sources: [Int], at: Int, links: [Link]) {
  require 0 <= at < sources.size, are_all_apart(rival, sources)
  claim borders_capacity(rival, sources[..at + 1], links)
    == borders_capacity(rival, sources[..at], links) + border_capacity(rival, sources[at], links)

  if links.size > 0 { one_more_border(rival, sources, at, links[1..]) }
}

proof fn borders_count_twice(rival: [Int], sources: [Int], links: [Link]) {
  require every link in links { link.capacity >= 0 }
  claim borders_capacity(rival, sources, links) <= 2 * cut_capacity(rival, links)

  if links.size > 0 { borders_count_twice(rival, sources, links[1..]) }
}

spec fn are_terminals_of(sources: [Int], flow: Flow) -> Bool {
  (every source in sources { 0 <= source < flow.is_terminal.size })
    and every node, flag in flow.is_terminal { flag == sources.has(node) }
}

spec fn Isolation.is_cut_of(self, links: [Link]) -> Bool {
  @cut.is_border(links) and 0 <= @cost and @cost == cut_capacity(@cut.sides, links)
}

// Whether the cut parts one of the sources from all the others, and no answer does that for less.
spec fn Isolation.isolates(self, source: Int, sources: [Int], links: [Link]) -> Bool {
  @is_cut_of(links)
    and (every other in sources { other == source or are_apart(@cut.sides, source, other) })
    and every rival: List<Int> {
      if are_all_apart(rival, sources) { @cost <= border_capacity(rival, source, links) }
    }
}

spec fn are_isolations_of(isolations: [Isolation], sources: [Int], links: [Link]) -> Bool {
  isolations.size == sources.size
    and every at, isolation in isolations { isolation.isolates(sources[at], sources, links) }
}

proof fn filled_cut_isolates_source(isolation: Isolation, flow: Flow, sources: [Int]) {
  require isolation.cut.is_filled_by(flow), isolation.cost == flow.total
  require are_terminals_of(sources, flow), sources.has(flow.source)
  require if flow.sinks is :node(sink) { sources == [flow.source, sink] }
  claim isolation.isolates(flow.source, sources, flow.links)

  flows.fits_through_borders(flow)
}

// The border of the sink's piece is also a border around the source, with all else on its side.
proof fn filled_cut_isolates_sink(isolation: Isolation, flow: Flow, source: Int, sink: Int) {
  require isolation.cut.is_filled_by(flow), isolation.cost == flow.total
  require flow.has_ends(), flow.source == source, flow.sinks == :node(sink)
  claim isolation.isolates(sink, [source, sink], flow.links)

  flows.fits_through_borders(flow)
  prove every rival: List<Int> {
    if are_apart(rival, source, sink) { flow.total <= border_capacity(rival, sink, flow.links) }
  } by {
    sides = range_list(0, flow.is_terminal.size).map(node => Int(are_apart(rival, sink, node)))
    prove is_storable(sides) and are_apart(sides, source, sink)
    same_border(sides, source, rival, sink, flow.links, flow.is_terminal.size)
  }
}

proof fn same_border(
  sides: [Int],
  source: Int,
  rival: [Int],
  sink: Int,
  links: [Link],
  count: Int,
) {
  require have_known_ends(links, count)
  require every node in 0..count {
    are_apart(sides, source, node) != are_apart(rival, sink, node)
  }

  claim border_capacity(sides, source, links) == border_capacity(rival, sink, links)

  if links.size > 0 { same_border(sides, source, rival, sink, links[1..], count) }
}

spec fn total_of(isolations: [Isolation]) -> Int { isolations.sum(isolation => isolation.cost) }

proof fn isolations_cost_at_most_twice(isolations: [Isolation], sources: [Int], links: [Link]) {
  require are_isolations_of(isolations, sources, links), every link in links { link.capacity >= 0 }
  claim every rival: List<Int> {
    if are_all_apart(rival, sources) { total_of(isolations) <= 2 * cut_capacity(rival, links) }
  } by {
    isolations_fit_borders(isolations, sources, links, rival, sources.size)

    // A cut link borders at most two of the sources' pieces.
    borders_count_twice(rival, sources, links)
  }
}

proof fn isolations_fit_borders(
  isolations: [Isolation],
  sources: [Int],
  links: [Link],
  rival: List<Int>,
  count: Int,
) {
  require are_isolations_of(isolations, sources, links), 0 <= count <= sources.size
  require is_storable(rival), are_all_apart(rival, sources)
  claim total_of(isolations[..count]) <= borders_capacity(rival, sources[..count], links)

  if count > 0 {
    isolations_fit_borders(isolations, sources, links, rival, count - 1)
    one_more_border(rival, sources, count - 1, links)
  }
}

spec fn total_without(isolations: [Isolation], left_out: Int?) -> Int {
  total_of(isolations) - (isolations.get(left_out else -1)?.cost else 0)
}

// The costliest of k cuts is at least 1/k of their total.
proof fn leaving_out_the_most(isolations: [Isolation], left_out: Int?, cost: Int, bound: Int) {
  require if left_out is some(at) {
    0 <= at < isolations.size
      and every other in isolations { 0 <= other.cost <= isolations[at].cost }
  } else {
    isolations.size == 0 and bound == 0
  }

  require cost <= total_without(isolations, left_out), total_of(isolations) <= 2 * bound
  claim is_within_ratio(cost, bound, isolations.size)

  if left_out is some(at) {
    prove total_of(isolations) <= isolations[at].cost * isolations.size
  }
}

// Of any two sources, at least one has had its cut added.
proof fn all_but_one_are_enough(
  is_cut: [Bool],
  graph: Graph,
  clusters: Pieces,
  isolations: [Isolation],
  left_out: Int?,
  sources: [Int],
  links: [Link],
) {
  require clusters.piece_of.size == graph.node_count, have_ends_of(links, graph, clusters)
  require are_isolations_of(isolations, sources, links)
  require every at, isolation in isolations { at == left_out or has_cut(is_cut, isolation.cut) }
  claim parts_sources(is_cut, graph, clusters, sources)

  prove every a in 0..graph.node_count {
    every b in 0..graph.node_count {
      if have_different_sources(clusters, sources, a, b) { parts(is_cut, graph, a, b) }
    }
  } by {
    if sources.find(clusters.leader_of(a)) is some(i)
        and sources.find(clusters.leader_of(b)) is some(j) {
      kept = isolations[if i == left_out { j } else { i }]
      drafts.cut_parts_clusters(is_cut, graph, clusters, links, kept.cut, a, b)
    }
  }
}

// Whether `chosen` has the positions of the groups that aren't empty, in rising order.
spec fn lists_nonempty(chosen: [Int], groups: [List<Int>]) -> Bool {
  (every at in chosen { 0 <= at < groups.size and groups[at].size > 0 })
    and (every at, group in groups { group.size == 0 or chosen.has(at) })
    and every later in 0..chosen.size {
      every earlier in 0..later { chosen[earlier] < chosen[later] }
    }
}

// Any answer for the groups gives one for their tied leaders, which costs no more.
proof fn gathering_parts_sources(
  graph: Graph,
  clusters: Pieces,
  tied: Pieces,
  groups: List<List<Int>>,
  chosen: [Int],
  sources: [Int],
  rival: List<Int>,
) {
  spec goal = Goal.groups(Grouping { groups, pairs: none })
  spec sides = gathered(rival, groups, chosen)

  require are_clusters(clusters, graph, goal), is_solution(rival, graph, goal)
  require is_storable(rival), fits_in_a_list(groups.size)
  require lists_nonempty(chosen, groups), tied.is_tied_from(clusters, groups, chosen)
  require sources.size == chosen.size,
    every index, at in chosen { sources[index] == tied.leader_of(groups[at][0]) }

  claim tied.stays_with_leaders(sides)
    and are_all_apart(sides, sources)
    and are_all_apart(tied.piece_of, sources)
  claim is_storable(sides) and cost_of(sides, graph.edges) <= cost_of(rival, graph.edges)

  pieces.gathering_suits_ties(tied, clusters, groups, chosen, chosen, rival)
}
