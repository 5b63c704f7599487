// Finds flows between one pair of groups after another, in the capacity that's left.
//
// A flow runs between two nodes, so each of the pair's groups is tied into one. No other group may
// be tied meanwhile, or the flow could take a short cut that isn't in the graph.

import ./flows { Flow }
import ./graphs { Graph }
import ./min_cuts { Cut, Search }
import ./pieces { Pieces }

pub type Network {
  pub flow: Flow,
  search: Search,
  // The positions of the groups that are tied, and the clusters once they are.
  chosen: List<Int> = [],
  tied: Pieces,
}

pub fn Network.new(graph: Graph, clusters: Pieces) -> Network {
  flow = Flow(graph, clusters, [])
  Network { search: Search(flow), flow, tied: clusters }
}

// Gives every edge its whole capacity again.
pub fn Network.reopen(edit self, graph: Graph) { @flow = Flow(graph, @tied, []) }

// Finds a maximum flow between two groups, and returns a cheapest cut.
pub fn Network.min_cut(
  edit self,
  graph: Graph,
  clusters: Pieces,
  groups: [List<Int>],
  pair: (Int, Int),
) -> Cut {
  // Each round of a search goes over all of the source's links, so that's the smaller group.
  (from, to) = if groups[pair.0].size <= groups[pair.1].size { pair } else { (pair.1, pair.0) }

  // Tying goes over the whole graph, so it's only done if it has to be.
  chosen = [from, to].filter(at => groups[at].size > 1)
  if chosen != @chosen {
    @tied = clusters.tie(groups, chosen)
    @chosen = chosen
    @flow.relink(graph, @tied)
    @search = Search(@flow)
  }

  @flow.restart(@tied.leader(groups[from][0]), :node(@tied.leader(groups[to][0])))
  @search.min_cut(edit @flow)
}
