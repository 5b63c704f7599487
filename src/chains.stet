// Deals with uncuttable edges. The nodes that they join form a cluster, which no answer can split.

import ./flows { Link, leads }
import ./goals { Goal }
import ./graphs { Graph }
import ./groupings { Grouping }
import ./pieces { Pieces }
import ./rules {
  are_apart, is_blocking_chain, is_chain, is_chain_between, is_first_group_chain,
  is_first_pair_chain, is_first_terminal_chain, is_shortest_between, is_solution, names_only_groups,
  names_only_nodes, parts_groups, spares_uncuttable,
}
import ./shortest_paths { are_close }

// A chain of uncuttable edges that joins a forbidden pair, which are its first and last nodes. The
// edge `edges[i]` joins `nodes[i]` and `nodes[i + 1]`. If a node was paired with itself, the chain
// is that one node.
pub data Inseparable { nodes: List<Int>, edges: List<Int> }

Inseparable is Shown {
  fn text(self) -> Text {
    if @nodes is [node] { return "node {node} can't be kept apart from itself" }
    "uncuttable edges join two nodes that must be kept apart: {spelled(@nodes)}"
  }
}

// The positions of two groups that must be apart, and a chain from a node of the first to a node of
// the second, as in Inseparable. If they share a node, the chain is that one node.
pub data InseparableGroups { groups: (Int, Int), nodes: List<Int>, edges: List<Int> }

InseparableGroups is Shown {
  fn text(self) -> Text {
    (first, second) = @groups
    subject = "group {first} can't be kept apart from group {second}"
    if @nodes is [node] { return "{subject}, as both have node {node}" }
    "{subject}, as uncuttable edges join them: {spelled(@nodes)}"
  }
}

fn spelled(chain: [Int]) -> Text { chain.map(node => "{node}").join(" - ") }

fn all_clusters(graph: Graph) -> Pieces {
  pieces.find(graph, graph.edges.map(edge => edge.cost is not none))
}

// Returns the clusters, or fails if one of them holds two terminals.
pub fn find_terminal_clusters(graph: Graph, terminals: [Int]) -> Pieces fails Inseparable {
  spec goal = Goal.terminals(terminals)

  proved require names_only_nodes(goal, graph)
  claim if fails Inseparable(chain) { is_blocking_chain(chain.nodes, chain.edges, graph, goal) }
  claim if fails Inseparable(chain) {
    is_first_terminal_chain(chain.nodes, chain.edges, graph, terminals)
  }

  claim if succeeds { are_clusters(result, graph, goal) }
  claim never panics
  claim terminates

  clusters = all_clusters(graph)
  (a, b) = goals.joined_terminals(terminals, clusters.piece_of) else return clusters
  fail shortest_chain(graph, [a], [b])
}

// Returns the clusters, or fails if one of them holds both nodes of a pair.
pub fn find_pair_clusters(graph: Graph, pairs: [(Int, Int)]) -> Pieces fails Inseparable {
  spec goal = Goal.pairs(pairs)

  proved require names_only_nodes(goal, graph)
  claim if fails Inseparable(chain) { is_blocking_chain(chain.nodes, chain.edges, graph, goal) }
  claim if fails Inseparable(chain) { is_first_pair_chain(chain.nodes, chain.edges, graph, pairs) }
  claim if succeeds { are_clusters(result, graph, goal) }
  claim never panics
  claim terminates

  clusters = all_clusters(graph)
  (a, b) = goals.joined_pair(pairs, clusters.piece_of) else return clusters
  fail shortest_chain(graph, [a], [b])
}

// Returns the clusters, or fails if one of them holds nodes of two groups that must be apart.
pub fn find_group_clusters(graph: Graph, grouping: Grouping) -> Pieces fails InseparableGroups {
  proved require grouping.is_valid(graph.node_count)
  claim if fails InseparableGroups(chain) {
    is_first_group_chain(chain.groups.0, chain.groups.1, chain.nodes, chain.edges, graph, grouping)
  }

  claim if succeeds { are_clusters(result, graph, Goal.groups(grouping)) }
  claim never panics
  claim terminates

  clusters = all_clusters(graph)
  (i, j) = grouping.joined_groups(clusters.piece_of) else return clusters
  chain = shortest_chain(graph, grouping.groups[i], grouping.groups[j])
  fail InseparableGroups { groups: (i, j), nodes: chain.nodes, edges: chain.edges }
}

// Whether the clusters are themselves an answer to a valid request.
pub spec fn are_clusters(clusters: Pieces, graph: Graph, goal: Goal) -> Bool {
  names_only_nodes(goal, graph)
    and names_only_groups(goal)
    and is_solution(clusters.piece_of, graph, goal)
    and is_clustering(clusters, graph)
}

// Whether the clusters spare the uncuttable edges, and every node stays with its leader in any
// answer that does.
pub spec fn is_clustering(clusters: Pieces, graph: Graph) -> Bool {
  clusters.piece_of.size == graph.node_count
    and spares_uncuttable(clusters.piece_of, graph)
    and every rival: List<Int> {
      if spares_uncuttable(rival, graph) { clusters.stays_with_leaders(rival) }
    }
}

fn Inseparable.joins(self, graph: Graph, from: Int, to: Int) -> Bool {
  if @nodes.size != @edges.size + 1 or @nodes[0] != from or @nodes[@edges.size] != to {
    return false
  }

  for at, index in @edges {
    edge = graph.edges.get(index) else return false
    step = (@nodes[at], @nodes[at + 1])
    if edge.cost is not none or (step != (edge.from, edge.to) and step != (edge.to, edge.from)) {
      return false
    }
  }

  true
}

// Returns a shortest chain from any node in `from` to any in `to`.
fn shortest_chain(graph: Graph, from: [Int], to: [Int]) -> Inseparable {
  proved require every node in from { 0 <= node < graph.node_count }
  proved require every node in to { 0 <= node < graph.node_count }
  proved require every rival: List<Int> {
    if spares_uncuttable(rival, graph) { not parts_groups(rival, from, to) }
  }

  claim is_shortest_between(result.nodes, result.edges, graph, from, to)
  claim never panics
  claim terminates

  // A cuttable edge becomes a loop, which no path uses.
  links = graph.edges.map(edge => Link {
    from: edge.from,
    to: if edge.cost is none { edge.to } else { edge.from },
    capacity: 0,
  })

  found = shortest_paths.find(graph.node_count, links, from)
  prove has_no_shortcut(found.distance, graph)

  // Some of `to` was reached, or else an answer could part the reached nodes from the rest.
  spec sides = found.distance.map(far => Int(far < 0))
  prove spares_uncuttable(sides, graph) and not parts_groups(sides, from, to)

  reached = to.filter(node => found.distance[node] >= 0)
  end = reached.min_by(node => found.distance[node]) else panic("a chain joins the two ends")
  size = found.distance[end]
  prove every node in to { found.distance[node] < 0 or size <= found.distance[node] }
  var nodes = List.filled(size + 1, end), edges = List.filled(size, 0)
  for at in reverse 0..size {
    invariant found.distance.get(nodes[at]) == at and nodes[size] == end
    invariant every step in at..size { leads(links, edges[step], nodes[step], nodes[step + 1]) }

    edges[at] = found.last_link[nodes[at + 1]]
    nodes[at] = links[edges[at]].other_end(nodes[at + 1])
  }

  prove every rival_nodes: List<Int> {
    every rival_edges: List<Int> {
      if is_chain_between(rival_nodes, rival_edges, graph, from, to) { size <= rival_edges.size }
    }
  } by {
    no_chain_is_shorter(found.distance, graph, rival_nodes, rival_edges)
  }

  start = nodes[0]
  chain = Inseparable { nodes, edges }
  if not (from.has(start) and chain.joins(graph, start, end)) {
    panic("a chain's uncuttable edges join its two ends")
  }

  chain
}

spec fn has_no_shortcut(distance: [Int], graph: Graph) -> Bool {
  every edge in graph.edges {
    edge.cost is not none or are_close(distance, edge.from, edge.to)
  }
}

proof fn no_chain_is_shorter(distance: [Int], graph: Graph, nodes: [Int], edges: [Int]) {
  require has_no_shortcut(distance, graph),
    is_chain(nodes, edges, graph),
    distance.get(nodes[0]) == 0
  claim every at in 0..nodes.size { 0 <= (distance.get(nodes[at]) else -1) <= at }
}
