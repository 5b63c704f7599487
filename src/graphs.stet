// The graph that a caller supplies, which is checked once as it's built.

// The most that a graph's costs may add up to. The solver counts each edge from both of its ends,
// so twice the total has to fit in an Int.
pub const max_total_cost = (1 << 62) - 1

// An edge has no direction, so its two ends can be in either order. It's uncuttable if its cost is
// none.
pub data Edge { from: Int, to: Int, cost: Int? }

pub fn Edge.new(from: Int, to: Int, cost: Int) -> Edge { Edge { from, to, cost } }

pub fn Edge.uncuttable(from: Int, to: Int) -> Edge { Edge { from, to, cost: none } }

// The nodes are numbered from 0, and an edge is known by its position in `edges`.
pub type Graph { pub readonly node_count: Size, pub readonly edges: List<Edge> }
  claim every edge in @edges {
    0 <= edge.from < @node_count and 0 <= edge.to < @node_count and (edge.cost else 0) >= 0
  }

  claim total_cost(@edges) <= max_total_cost

pub spec fn total_cost(edges: [Edge]) -> Int { edges.sum(edge => edge.cost else 0) }

spec fn has_known_ends(edge: Edge, node_count: Int) -> Bool {
  0 <= edge.from < node_count and 0 <= edge.to < node_count
}

// The limit is spelled as README.md gives it, so that a slip in `max_total_cost` breaks a claim.
spec fn are_valid(edges: [Edge], node_count: Int) -> Bool {
  (every edge in edges { has_known_ends(edge, node_count) and (edge.cost else 0) >= 0 })
    and total_cost(edges) < 1 << 62
}

// The first two cases hold the position of the edge that's at fault.
pub type InvalidGraph = unknown_end(Int) | negative_cost(Int) | costs_too_large

InvalidGraph is Shown {
  fn text(self) -> Text {
    match self {
      :unknown_end(edge) => "edge {edge} ends at a node that isn't in the graph"
      :negative_cost(edge) => "edge {edge} has a negative cost"
      :costs_too_large => "the costs add up to more than {max_total_cost}"
    }
  }
}

// Loops, parallel edges and edges that cost 0 are all allowed.
pub fn Graph.new(node_count: Size, take edges: List<Edge>) -> Graph fails InvalidGraph {
  claim if succeeds {
    result.node_count == node_count and result.edges == old edges
  }

  claim succeeds == are_valid(old edges, node_count)

  // The fault that's reported is the first one.
  claim if fails :unknown_end(at) {
    (old edges).get(at) is some(edge)
      and not has_known_ends(edge, node_count)
      and are_valid((old edges)[..at], node_count)
  }

  claim if fails :negative_cost(at) {
    (old edges).get(at) is some(edge)
      and (edge.cost else 0) < 0
      and are_valid((old edges)[..at], node_count)
  }

  claim if fails :costs_too_large {
    any at in 0..(old edges).size {
      total_cost((old edges)[..at + 1]) >= 1 << 62 and are_valid((old edges)[..at], node_count)
    }
  }

  claim never panics
  claim terminates

  var total = 0
  for index, edge in edges {
    if not (0 <= edge.from < node_count and 0 <= edge.to < node_count) { fail :unknown_end(index) }
    cost = edge.cost else continue
    if cost < 0 { fail :negative_cost(index) }
    if cost > max_total_cost - total { fail :costs_too_large }
    total += cost
  }

  Graph { node_count, edges }
}
