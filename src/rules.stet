// The terms in which the rules of NOTES.md are claimed. Nothing here runs.
//
// Any way of cutting a graph is described by `labels`, which give each node the number of its
// piece. The edges that it cuts are those whose ends have different labels.

import ./goals { Goal }
import ./graphs { Edge, Graph }
import ./groupings { Grouping }

pub spec fn are_apart(labels: [Int], a: Int, b: Int) -> Bool { labels.get(a) != labels.get(b) }

// Stet limits the size of a program's lists, but not of a lemma's. So a lemma has to
// ask for this if it uses the positions of groups as labels, which must fit in an Int.
pub spec fn fits_in_a_list(size: Int) -> Bool { size <= Size.max_items() }

// Whether a program could hold these labels, so that `every rival: List<Int>` covers them.
pub spec fn is_storable(labels: [Int]) -> Bool {
  fits_in_a_list(labels.size)
    and every label in labels { Int.min_value() <= label <= Int.max_value() }
}

pub spec fn cuts(labels: [Int], edge: Edge) -> Bool { are_apart(labels, edge.from, edge.to) }

pub spec fn is_forbidden(goal: Goal, a: Int, b: Int) -> Bool {
  match goal {
    :terminals(terminals) => a != b and terminals.has(a) and terminals.has(b)
    :pairs(pairs) => pairs.has((a, b))
    :groups(grouping) => any i, first in grouping.groups {
      any j, second in grouping.groups {
        must_part(grouping, i, j) and first.has(a) and second.has(b)
      }
    }
  }
}

// Whether there are groups at these two positions, and they must be apart.
pub spec fn must_part(grouping: Grouping, i: Int, j: Int) -> Bool {
  0 <= i < grouping.groups.size
    and 0 <= j < grouping.groups.size
    and if grouping.pairs is some(pairs) { pairs.has((i, j)) } else { i != j }
}

pub spec fn has_only_nodes_below(groups: [List<Int>], count: Int) -> Bool {
  every group in groups {
    every node in group { 0 <= node < count }
  }
}

pub spec fn pairs_only_groups(pairs: [(Int, Int)], group_count: Int) -> Bool {
  every pair in pairs { 0 <= pair.0 < group_count and 0 <= pair.1 < group_count }
}

pub spec fn is_first_unknown_group(position: Int, pairs: [(Int, Int)], group_count: Int) -> Bool {
  not 0 <= position < group_count and any at, pair in pairs {
    pairs_only_groups(pairs[..at], group_count)
      and position == if 0 <= pair.0 < group_count { pair.1 } else { pair.0 }
  }
}

pub spec fn names_only_nodes(goal: Goal, graph: Graph) -> Bool {
  names_only_nodes_below(goal, graph.node_count)
}

pub spec fn names_only_nodes_below(goal: Goal, count: Int) -> Bool {
  match goal {
    :terminals(terminals) => every node in terminals { 0 <= node < count }
    :pairs(pairs) => every pair in pairs { 0 <= pair.0 < count and 0 <= pair.1 < count }
    :groups(grouping) => has_only_nodes_below(grouping.groups, count)
  }
}

pub spec fn names_only_groups(goal: Goal) -> Bool {
  if goal is :groups(grouping) and grouping.pairs is some(pairs) {
    pairs_only_groups(pairs, grouping.groups.size)
  } else {
    true
  }
}

// Whether the goal names this node, though the graph doesn't have it.
pub spec fn is_unknown(node: Int, goal: Goal, graph: Graph) -> Bool {
  is_named = match goal {
    :terminals(terminals) => terminals.has(node)
    :pairs(pairs) => any pair in pairs { pair.0 == node or pair.1 == node }
    :groups(grouping) => any group in grouping.groups { group.has(node) }
  }

  is_named and not 0 <= node < graph.node_count
}

pub spec fn parts_terminals(labels: [Int], terminals: [Int]) -> Bool {
  every a in terminals {
    every b in terminals { a == b or are_apart(labels, a, b) }
  }
}

pub spec fn parts_pairs(labels: [Int], pairs: [(Int, Int)]) -> Bool {
  every pair in pairs { are_apart(labels, pair.0, pair.1) }
}

pub spec fn parts_groups(labels: [Int], first: [Int], second: [Int]) -> Bool {
  every a in first {
    every b in second { are_apart(labels, a, b) }
  }
}

// Whether some node of a group has this label.
pub spec fn lies_in(group: [Int], labels: [Int], label: Int) -> Bool {
  any node in group { labels.get(node) == label }
}

pub spec fn parts_grouping(labels: [Int], grouping: Grouping) -> Bool {
  every i, first in grouping.groups {
    every j, second in grouping.groups {
      if must_part(grouping, i, j) { parts_groups(labels, first, second) }
    }
  }
}

// Whether terminal `a` is listed before `b`, and `labels` parts all of those that are.
pub spec fn parts_terminals_before(labels: [Int], terminals: [Int], a: Int, b: Int) -> Bool {
  any at, terminal in terminals {
    terminal == b and terminals[..at].has(a) and parts_terminals(labels, terminals[..at])
  }
}

// Whether (a, b) is listed, and `labels` parts every pair that's listed before it.
pub spec fn parts_pairs_before(labels: [Int], pairs: [(Int, Int)], a: Int, b: Int) -> Bool {
  any at, pair in pairs { pair == (a, b) and parts_pairs(labels, pairs[..at]) }
}

// Whether `labels` parts every pair of groups that comes before (i, j): in the order listed, or for
// all groups in the order (0, 1), (0, 2), (1, 2), (0, 3) and so on.
pub spec fn parts_groups_before(labels: [Int], grouping: Grouping, i: Int, j: Int) -> Bool {
  groups = grouping.groups
  if grouping.pairs is some(pairs) {
    return any at, pair in pairs {
      pair == (i, j) and every earlier in pairs[..at] {
        must_part(grouping, earlier.0, earlier.1)
          and parts_groups(labels, groups[earlier.0], groups[earlier.1])
      }
    }
  }

  i < j and every a, first in groups {
    every b, second in groups {
      if a < b and (b < j or (b == j and a < i)) { parts_groups(labels, first, second) }
    }
  }
}

pub spec fn meets(labels: [Int], goal: Goal) -> Bool {
  match goal {
    :terminals(terminals) => parts_terminals(labels, terminals)
    :pairs(pairs) => parts_pairs(labels, pairs)
    :groups(grouping) => parts_grouping(labels, grouping)
  }
}

pub spec fn spares_uncuttable(labels: [Int], graph: Graph) -> Bool {
  every edge in graph.edges {
    if edge.cost is none { not cuts(labels, edge) }
  }
}

pub spec fn is_solution(labels: [Int], graph: Graph, goal: Goal) -> Bool {
  labels.size == graph.node_count and meets(labels, goal) and spares_uncuttable(labels, graph)
}

pub spec fn can_be_met(goal: Goal, graph: Graph) -> Bool {
  any labels: List<Int> { is_solution(labels, graph, goal) }
}

pub spec fn cost_of(labels: [Int], edges: [Edge]) -> Int {
  edges.sum(edge => if cuts(labels, edge) { edge.cost else 0 } else { 0 })
}

pub spec fn is_lower_bound(bound: Int, graph: Graph, goal: Goal) -> Bool {
  every rival: List<Int> {
    if is_solution(rival, graph, goal) { bound <= cost_of(rival, graph.edges) }
  }
}

// A claim can't use `Set.of(nodes).size` for this, or it isn't proved in a program that imports
// the package.
pub spec fn distinct_count(nodes: [Int]) -> Int {
  last = nodes.last() else return 0
  earlier = nodes[..nodes.size - 1]
  distinct_count(earlier) + Int(not earlier.has(last))
}

pub spec fn nonempty_count(groups: [List<Int>]) -> Int { groups.count(group => group.size > 0) }

// Whether a cost is at most twice the bound, and for k terminals at most 2 - 2/k times it.
pub spec fn is_within_ratio(cost: Int, bound: Int, terminal_count: Int) -> Bool {
  cost <= 2 * bound and cost * terminal_count <= 2 * (terminal_count - 1) * bound
}

// Whether `rival` cuts no edge that `labels` doesn't.
pub spec fn cuts_within(rival: [Int], labels: [Int], graph: Graph) -> Bool {
  every edge in graph.edges {
    if cuts(rival, edge) { cuts(labels, edge) }
  }
}

// Whether `rival` parts no two nodes that have the same label.
pub spec fn keeps_whole(rival: [Int], labels: [Int]) -> Bool {
  every a in 0..labels.size {
    every b in 0..labels.size {
      if labels[a] == labels[b] { not are_apart(rival, a, b) }
    }
  }
}

// Each piece is connected, since it can't be split without cutting another edge.
pub spec fn has_connected_pieces(labels: [Int], graph: Graph) -> Bool {
  every rival: List<Int> {
    if cuts_within(rival, labels, graph) { keeps_whole(rival, labels) }
  }
}

// No edge can be restored, since cutting only some of these edges never meets the goal.
pub spec fn is_minimal(labels: [Int], graph: Graph, goal: Goal) -> Bool {
  every rival: List<Int> {
    if meets(rival, goal) and cuts_within(rival, labels, graph) {
      cuts_within(labels, rival, graph)
    }
  }
}

// Whether these edges are uncuttable, and lead through these nodes from one of a forbidden pair to
// the other.
pub spec fn is_blocking_chain(nodes: [Int], edges: [Int], graph: Graph, goal: Goal) -> Bool {
  is_chain(nodes, edges, graph) and is_forbidden(goal, nodes[0], nodes[edges.size])
}

spec fn is_shortest_chain(nodes: [Int], edges: [Int], graph: Graph) -> Bool {
  is_chain(nodes, edges, graph)
    and is_shortest_between(nodes, edges, graph, [nodes[0]], [nodes[edges.size]])
}

// Whether this chain leads from a node in `from` to one in `to`, and no shorter chain does.
pub spec fn is_shortest_between(
  nodes: [Int],
  edges: [Int],
  graph: Graph,
  from: [Int],
  to: [Int],
) -> Bool {
  is_chain_between(nodes, edges, graph, from, to) and every rival_nodes: List<Int> {
    every rival_edges: List<Int> {
      if is_chain_between(rival_nodes, rival_edges, graph, from, to) {
        edges.size <= rival_edges.size
      }
    }
  }
}

pub spec fn is_chain_between(
  nodes: [Int],
  edges: [Int],
  graph: Graph,
  from: [Int],
  to: [Int],
) -> Bool {
  is_chain(nodes, edges, graph) and from.has(nodes[0]) and to.has(nodes[edges.size])
}

pub spec fn is_chain(nodes: [Int], edges: [Int], graph: Graph) -> Bool {
  nodes.size == edges.size + 1 and every at, index in edges {
    graph.edges.get(index) is some(edge)
      and edge.cost is none
      and ((edge.from == nodes[at] and edge.to == nodes[at + 1])
        or (edge.to == nodes[at] and edge.from == nodes[at + 1]))
  }
}

// Whether this chain's ends are the first two terminals that can't be parted, and no chain between
// them is shorter.
pub spec fn is_first_terminal_chain(
  nodes: [Int],
  edges: [Int],
  graph: Graph,
  terminals: [Int],
) -> Bool {
  is_shortest_chain(nodes, edges, graph) and any labels: List<Int> {
    spares_uncuttable(labels, graph)
      and parts_terminals_before(labels, terminals, nodes[0], nodes[edges.size])
  }
}

// The same, for the first pair that can't be parted.
pub spec fn is_first_pair_chain(
  nodes: [Int],
  edges: [Int],
  graph: Graph,
  pairs: [(Int, Int)],
) -> Bool {
  is_shortest_chain(nodes, edges, graph) and any labels: List<Int> {
    spares_uncuttable(labels, graph)
      and parts_pairs_before(labels, pairs, nodes[0], nodes[edges.size])
  }
}

// Whether the groups at `i` and `j` are the first that can't be parted, and this is a shortest
// chain from the one to the other.
pub spec fn is_first_group_chain(
  i: Int,
  j: Int,
  nodes: [Int],
  edges: [Int],
  graph: Graph,
  grouping: Grouping,
) -> Bool {
  must_part(grouping, i, j)
    and is_shortest_between(nodes, edges, graph, grouping.groups[i], grouping.groups[j])
    and any labels: List<Int> {
      spares_uncuttable(labels, graph) and parts_groups_before(labels, grouping, i, j)
    }
}

// Whether each node is listed under its own label, and under no other.
pub spec fn lists_members(members: [List<Int>], labels: [Int]) -> Bool {
  (every node, label in labels { 0 <= label < members.size and members[label].has(node) })
    and every label, nodes in members {
      every node in nodes { labels.get(node) == label }
    }
}

pub spec fn is_rising(numbers: [Int]) -> Bool {
  every at in 1..numbers.size { numbers[at - 1] < numbers[at] }
}

// Whether each piece has some nodes, in rising order, and the pieces rise by their lowest nodes.
pub spec fn are_in_order(members: [List<Int>]) -> Bool {
  (every nodes in members { nodes.size > 0 and is_rising(nodes) })
    and every at in 1..members.size { members[at - 1][0] < members[at][0] }
}

// Whether `cut` has the positions of exactly the edges that `labels` cuts, in rising order.
pub spec fn lists_cut(cut: [Int], labels: [Int], edges: [Edge]) -> Bool {
  (every index in cut { 0 <= index < edges.size and cuts(labels, edges[index]) })
    and (every index, edge in edges {
      if cuts(labels, edge) { cut.has(index) }
    })
    and is_rising(cut)
}

pub spec fn names_only_edges(plan: [Int], graph: Graph) -> Bool {
  every position in plan { 0 <= position < graph.edges.size }
}

pub spec fn is_first_unknown_edge(position: Int, plan: [Int], graph: Graph) -> Bool {
  not 0 <= position < graph.edges.size
    and any at, listed in plan { listed == position and names_only_edges(plan[..at], graph) }
}

// Whether `labels` cuts no edge that the plan doesn't list.
pub spec fn keeps_to(labels: [Int], plan: [Int], graph: Graph) -> Bool {
  every index, edge in graph.edges {
    if cuts(labels, edge) { plan.has(index) }
  }
}

// A plan works if some answer keeps to it.
pub spec fn is_working_plan(plan: [Int], graph: Graph, goal: Goal) -> Bool {
  any labels: List<Int> {
    is_solution(labels, graph, goal) and keeps_to(labels, plan, graph)
  }
}

// What the cuttable edges that a plan lists cost together, counting each once.
pub spec fn cost_of_plan(plan: [Int], edges: [Edge]) -> Int {
  last = edges.last() else return 0
  cost_of_plan(plan, edges[..edges.size - 1])
    + if plan.has(edges.size - 1) { last.cost else 0 } else { 0 }
}
