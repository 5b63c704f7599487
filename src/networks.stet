// Finds flows between one pair of groups after another, in the capacity that's left.
//
// A flow runs between two nodes, so each of the pair's groups is tied into one. No other group may
// be tied meanwhile, or the flow could take a short cut that isn't in the graph.

part proofs/networks

import ./chains { is_clustering }
import ./flows { Flow, Link, are_narrowed, cut_capacity, have_ends_of, shuts_out_sinks }
import ./graphs { Edge, Graph }
import ./min_cuts
import ./pieces { Pieces, gathered }
import ./rules {
  are_apart, cost_of, cuts, fits_in_a_list, has_only_nodes_below, is_storable, parts_groups,
  spares_uncuttable,
}
import ./searches { Cut, Search }

pub type Network {
  pub readonly flow: Flow,
  search: Search,
  // The positions of the groups that are tied, and the clusters once they are.
  chosen: List<Int> = [],
  pub readonly tied: Pieces,
}

pub spec fn Network.is_for(self, graph: Graph, clusters: Pieces, groups: [List<Int>]) -> Bool {
  is_clustering(clusters, graph)
    and fits_in_a_list(groups.size)
    and has_only_nodes_below(groups, graph.node_count)
    and @tied.is_tied_from(clusters, groups, @chosen)
    and @search.suits(@flow)
    and @flow.is_terminal.size == graph.node_count
    and have_ends_of(@flow.links, graph, @tied)
    and every index, link in @flow.links { link.capacity <= (graph.edges[index].cost else 0) }
}

// Whether every edge has its whole capacity.
pub spec fn Network.is_open(self, graph: Graph) -> Bool {
  @flow.links.size == graph.edges.size
    and every index, link in @flow.links { link.capacity == (graph.edges[index].cost else 0) }
}

// Whether a pair has two groups, and neither is empty.
pub spec fn has_nodes(groups: [List<Int>], pair: (Int, Int)) -> Bool {
  0 <= pair.0 < groups.size
    and 0 <= pair.1 < groups.size
    and groups[pair.0].size > 0
    and groups[pair.1].size > 0
}

// Whether `labels` is an answer for this pair alone.
pub spec fn splits(labels: [Int], graph: Graph, groups: [List<Int>], pair: (Int, Int)) -> Bool {
  has_nodes(groups, pair)
    and labels.size == graph.node_count
    and spares_uncuttable(labels, graph)
    and parts_groups(labels, groups[pair.0], groups[pair.1])
}

// Whether every cut between a pair's groups costs at least this much.
pub spec fn costs_at_least(pair: (Int, Int), cost: Int, graph: Graph, groups: [List<Int>]) -> Bool {
  every rival: List<Int> {
    if splits(rival, graph, groups, pair) { cost <= cost_of(rival, graph.edges) }
  }
}

// The capacity that's left in the edges that `rival` cuts.
pub spec fn capacity_left(rival: [Int], edges: [Edge], links: [Link]) -> Int {
  claim if (every link in links { link.capacity >= 0 }) { result >= 0 }

  if edges.size == 0 or links.size == 0 { return 0 }
  capacity_left(rival, edges[1..], links[1..])
    + if cuts(rival, edges[0]) { links[0].capacity } else { 0 }
}

pub fn Network.new(graph: Graph, clusters: Pieces) -> Network {
  proved require is_clustering(clusters, graph)
  claim result.is_open(graph)
  claim every groups: List<List<Int>> {
    if has_only_nodes_below(groups, graph.node_count) { result.is_for(graph, clusters, groups) }
  }

  claim never panics
  claim terminates

  flow = Flow(graph, clusters, [])
  Network { search: Search(flow), flow, tied: clusters }
}

// Gives every edge its whole capacity again.
pub fn Network.reopen(edit self, graph: Graph) {
  proved require @tied.piece_of.size == graph.node_count
  claim never panics
  claim terminates

  @flow = Flow(graph, @tied, [])
}

// Leaves some edges out of later flows, as if they'd been cut.
pub fn Network.close(edit self, edges: [Int]) {
  proved require every edge in edges { 0 <= edge < @flow.links.size }
  claim @chosen == old @chosen and @tied == old @tied and @search == old @search
  claim are_narrowed(@flow.links, old @flow.links) and @flow.is_terminal == old @flow.is_terminal
  claim every index, link in @flow.links {
    edges.has(index) or link.capacity == (old @flow.links)[index].capacity
  }

  claim never panics
  claim terminates

  @flow.close(edges)
}

// The positions of those of a pair's groups that have more than one node, in rising order.
pub fn groups_to_tie(groups: [List<Int>], pair: (Int, Int)) -> List<Int> {
  proved require has_nodes(groups, pair)
  claim every at: Int {
    result.has(at) == ((at == pair.0 or at == pair.1) and groups[at].size > 1)
  }

  claim never panics
  claim terminates

  [min(pair.0, pair.1), max(pair.0, pair.1)].filter(at => groups[at].size > 1)
}

// Finds a maximum flow between two groups, and returns a cheapest cut.
pub fn Network.min_cut(
  edit self,
  graph: Graph,
  clusters: Pieces,
  groups: [List<Int>],
  pair: (Int, Int),
  is_thrifty: Bool = false,
) -> Cut {
  proved require @is_for(graph, clusters, groups) and splits(clusters.piece_of, graph, groups, pair)
  claim @is_for(graph, clusters, groups) and have_same_capacities(@flow.links, old @flow.links)
  claim @runs_between(groups, pair)
  claim @flow.fills(result.sides) and result.is_border(@flow.links)
  claim result.sides.size == graph.node_count
  claim never panics
  claim terminates

  // Each round of a search goes over all of the source's links, so that's the smaller group.
  (from, to) = if groups[pair.0].size <= groups[pair.1].size { pair } else { (pair.1, pair.0) }

  // Tying goes over the whole graph, so it's only done if it has to be.
  chosen = groups_to_tie(groups, pair)
  if chosen != @chosen {
    @tied = clusters.tie(groups, chosen)
    @chosen = chosen
    @flow.relink(graph, @tied)
    @search = Search(@flow)
  }

  // The two groups have different leaders, since the clusters are an answer.
  proof pieces.gathering_suits_ties(@tied, clusters, groups, @chosen, [from, to], clusters.piece_of)
  @flow.restart(@tied.leader(groups[from][0]), :node(@tied.leader(groups[to][0])))
  min_cuts.find(edit @search, edit @flow, is_thrifty)
}

// Routes as much as possible between two groups, and takes that out of the edges' capacities.
// A thrifty flow takes longer to find, but tends to leave more for the pairs that come after it.
pub fn Network.route(
  edit self,
  graph: Graph,
  clusters: Pieces,
  groups: [List<Int>],
  pair: (Int, Int),
  is_thrifty: Bool,
) -> Int {
  proved require @is_for(graph, clusters, groups) and splits(clusters.piece_of, graph, groups, pair)
  claim @is_for(graph, clusters, groups) and result >= 0
  claim every rival: List<Int> {
    if splits(rival, graph, groups, pair) {
      capacity_left(rival, graph.edges, @flow.links) + result
        <= capacity_left(rival, graph.edges, old @flow.links)
    }
  }

  claim every cost: Int {
    if (old self).is_open(graph) and costs_at_least(pair, cost, graph, groups) { cost <= result }
  }

  claim never panics
  claim terminates

  cut = @min_cut(graph, clusters, groups, pair, is_thrifty)
  proof if @is_open(graph) {
    open_cut_is_an_answer(self, graph, clusters, groups, pair, cut.sides)
  }

  spec before = self
  routed = @flow.total
  @flow.use_up()
  prove every rival: List<Int> {
    if splits(rival, graph, groups, pair) {
      capacity_left(rival, graph.edges, @flow.links) + routed
        <= capacity_left(rival, graph.edges, old @flow.links)
    }
  } by {
    answers_shut_out_the_sink(before, graph, clusters, groups, pair, rival)
    narrowing_carries_over(
      rival,
      gathered(rival, groups, [pair.0, pair.1]),
      graph.edges,
      @flow.links,
      before.flow.links,
      old @flow.links,
    )
  }

  routed
}
