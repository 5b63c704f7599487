// What a flow between two tied groups says about the cuts of the real graph.

part of networks

pub spec fn have_same_capacities(links: [Link], before: [Link]) -> Bool {
  links.size == before.size
    and every index, link in links { link.capacity == before[index].capacity }
}

// Whether the flow's two ends stand for the pair's groups, and no other group is tied.
pub spec fn Network.runs_between(self, groups: [List<Int>], pair: (Int, Int)) -> Bool {
  (every at in @chosen { at == pair.0 or at == pair.1 })
    and @flow.sinks is :node(sink)
    and ((@is_led_by(groups, pair.0, @flow.source) and @is_led_by(groups, pair.1, sink))
      or (@is_led_by(groups, pair.1, @flow.source) and @is_led_by(groups, pair.0, sink)))
}

spec fn Network.is_led_by(self, groups: [List<Int>], at: Int, leader: Int) -> Bool {
  0 <= at < groups.size and every node in groups[at] { @tied.leader_of(node) == leader }
}

// Whether `sides` cuts only the links of edges that `rival` cuts.
spec fn cuts_fewer(sides: [Int], links: [Link], rival: [Int], edges: [Edge]) -> Bool {
  links.size == edges.size and every index, link in links {
    if are_apart(sides, link.from, link.to) { cuts(rival, edges[index]) }
  }
}

proof fn answers_shut_out_the_sink(
  network: Network,
  graph: Graph,
  clusters: Pieces,
  groups: List<List<Int>>,
  pair: (Int, Int),
  rival: List<Int>,
) {
  spec sides = gathered(rival, groups, [pair.0, pair.1])
  spec flow = network.flow

  require network.is_for(graph, clusters, groups), network.runs_between(groups, pair)
  require is_storable(rival), splits(rival, graph, groups, pair)

  claim shuts_out_sinks(sides, flow.source, flow.sinks, flow.is_terminal)
  claim is_storable(sides) and cuts_fewer(sides, flow.links, rival, graph.edges)

  pieces.gathering_suits_ties(
    network.tied,
    clusters,
    groups,
    network.chosen,
    [pair.0, pair.1],
    rival,
  )
  prove sides.get(network.tied.leader_of(groups[pair.0][0])) == pair.0
  prove sides.get(network.tied.leader_of(groups[pair.1][0])) == pair.1
}

// What flows between a pair once some edges are closed has to cross every cut between them.
pub proof fn flow_fits_whole_graph(
  network: Network,
  graph: Graph,
  clusters: Pieces,
  groups: List<List<Int>>,
  pair: (Int, Int),
) {
  require network.is_for(graph, clusters, groups), network.runs_between(groups, pair)
  claim costs_at_least(pair, network.flow.total, graph, groups)

  prove every rival: List<Int> {
    if splits(rival, graph, groups, pair) { network.flow.total <= cost_of(rival, graph.edges) }
  } by {
    answers_shut_out_the_sink(network, graph, clusters, groups, pair, rival)
    flow_fits_cut(network.flow, gathered(rival, groups, [pair.0, pair.1]), rival, graph.edges)
  }
}

proof fn flow_fits_cut(flow: Flow, sides: List<Int>, rival: [Int], edges: [Edge]) {
  require is_storable(sides),
    shuts_out_sinks(sides, flow.source, flow.sinks, flow.is_terminal),
    cuts_fewer(sides, flow.links, rival, edges)
  require every index, link in flow.links { link.capacity <= (edges[index].cost else 0) }
  claim flow.total <= cost_of(rival, edges)

  flows.fits_through_borders(flow)
  fewer_links_cost_less(sides, flow.source, flow.links, rival, edges)
}

proof fn fewer_links_cost_less(
  sides: [Int],
  source: Int,
  links: [Link],
  rival: [Int],
  edges: [Edge],
) {
  require cuts_fewer(sides, links, rival, edges)
  require every index, link in links { 0 <= link.capacity <= (edges[index].cost else 0) }
  claim flows.border_capacity(sides, source, links) <= cost_of(rival, edges)

  if links.size > 0 {
    fewer_links_cost_less(sides, source, links[1..], rival, edges[1..])
  }
}

// While all edges are open, a minimum cut is an answer for its pair that costs just what flows.
proof fn open_cut_is_an_answer(
  network: Network,
  graph: Graph,
  clusters: Pieces,
  groups: List<List<Int>>,
  pair: (Int, Int),
  sides: List<Int>,
) {
  require network.is_for(graph, clusters, groups), network.runs_between(groups, pair)
  require network.is_open(graph), network.flow.fills(sides), sides.size == graph.node_count
  require is_storable(sides), splits(clusters.piece_of, graph, groups, pair)
  claim every cost: Int {
    if costs_at_least(pair, cost, graph, groups) { cost <= network.flow.total }
  }

  labels = range_list(0, graph.node_count).map(node => sides[network.tied.leader_of(node)])
  prove spares_uncuttable(network.tied.piece_of, graph)
  prove is_storable(labels) and splits(labels, graph, groups, pair)
  flows.links_cost_as_edges(sides, network.flow.links, labels, graph.edges)
}

// The edges that `rival` cuts lose at least as much capacity as the links that `sides` does.
proof fn narrowing_carries_over(
  rival: [Int],
  sides: [Int],
  edges: [Edge],
  links: [Link],
  before: [Link],
  start: [Link],
) {
  require cuts_fewer(sides, before, rival, edges),
    are_narrowed(links, before),
    have_same_capacities(before, start)
  claim cut_capacity(sides, before) - cut_capacity(sides, links)
    <= capacity_left(rival, edges, start) - capacity_left(rival, edges, links)

  if edges.size > 0 {
    narrowing_carries_over(rival, sides, edges[1..], links[1..], before[1..], start[1..])
  }
}
