# multicut
Removes a light set of edges from an undirected graph, so that chosen nodes, or whole groups of them,
can no longer reach each other. You get the cut, the pieces that are left, and a cost that no answer
can beat.

Add it to your project with `stet add PATH_TO_THIS_FOLDER graphs/multicut`. Your first `stet prove`
then takes about 25 s longer, since it proves some of the package's claims again.

```stet
import graphs/multicut { Edge, Graph, Inseparable }

fn main() {
  // Nodes are numbered from 0. Edge(a, b, cost) can be cut, at that cost.
  graph = Graph(5, [Edge(0, 3, 4), Edge(1, 3, 6), Edge(2, 3, 5), Edge.uncuttable(2, 4)])

  answer = multicut.separate_terminals(graph, [0, 1, 2])
  Console.print("cut edges {answer.cut} for {answer.cost}")  // cut edges [0, 2] for 9
  Console.print("{answer.pieces}")  // [[0], [1, 3], [2, 4]]
  Console.print("at best {answer.lower_bound}")  // at best 8

  // Here 0 and 1 may stay connected.
  Console.print("{multicut.separate_pairs(graph, [(0, 4), (1, 4)]).cut}")  // [2]

  _ = multicut.separate_pairs(graph, [(2, 4)]) catch Inseparable(chain) {
    Console.print("edges {chain.edges} join {chain.nodes}")  // edges [3] join [2, 4]
    return
  }
}
```

demo/main.stet is a longer program, which splits a monolith into services.

| Call | What it does |
|-|-|
| `Graph(node_count, edges)` | Checks a graph. It fails with `InvalidGraph` if an edge ends at no node, a cost is negative, or the costs add up to 2^62 or more. |
| `separate_terminals(graph, terminals)` | Parts every terminal from every other, by combining the minimum cuts that isolate each. It costs at most twice the best. |
| `separate_pairs(graph, pairs)` | Parts the two nodes of each pair, by cutting the pairs in turn. It may cost more than twice the best, so look at the bound. Another order of the pairs may do better. |
| `separate_groups(graph, groups)` | Parts every group of nodes from every other. It costs at most twice the best. |
| `separate_group_pairs(graph, groups, pairs)` | Parts the two groups of each pair, by cutting the pairs in turn. A pair holds two positions in `groups`. As with pairs of nodes, look at the bound. |

All four then restore every edge that they can, and each has a form that takes [a plan](#plans). They
fail with the first of these that applies:

| Failure | When |
|-|-|
| `UnknownNode` | You name a node that isn't in the graph, even in a group that's in no pair. |
| `UnknownGroup` | A pair names a `position` that has no group. |
| `Inseparable` | Uncuttable edges join two nodes that must be apart. It holds the chain's `nodes` and `edges`. |
| `InseparableGroups` | Two groups that must be apart share a node, or uncuttable edges join them. It holds their positions as `groups`, and the chain. The calls for groups give this in place of `Inseparable`. |
| `UnknownEdge` | A plan names a `position` that has no edge. Only the calls that take a plan give this. |

| In a `Separation` | What it is |
|-|-|
| `cut`, `cost` | The positions in `edges` of those to remove, and their total cost |
| `pieces`, `piece_of` | The nodes of each connected piece, and each node's piece |
| `lower_bound` | No answer costs less. The best may cost more. |
| `max_saving()` | `cost - lower_bound`. If it's 0, this answer is the best. |
| `pieces_of(group)` | The pieces that a group's nodes lie in, in rising order and each once. It fails with `UnknownNode` for a node that isn't in the graph. |

## Groups
A group is a list of nodes, and is known by its position. Its nodes needn't be connected, and may end
in one piece or in several.

```stet
import graphs/multicut { Edge, Graph, InseparableGroups }

fn main() {
  // Nodes 0, 1 and 2 are billing and 3 is search, and all of them use node 4.
  calls: List<Edge> = [Edge(0, 4, 2), Edge(1, 4, 2), Edge(2, 4, 2), Edge(3, 4, 3)]
  graph = Graph(6, calls + [Edge.uncuttable(4, 5)])
  billing: List<Int> = [0, 1, 2]

  answer = multicut.separate_groups(graph, [billing, [3]])
  Console.print("cut edges {answer.cut} for {answer.cost}")  // cut edges [3] for 3
  Console.print("billing is in pieces {answer.pieces_of(billing)}")  // billing is in pieces [0]

  // The same request costs more as pairs of nodes, since each pair is cut by itself.
  Console.print("{multicut.separate_pairs(graph, [(0, 3), (1, 3), (2, 3)]).cost}")  // 6

  // Here only groups 0 and 2 must be apart, so search may stay with node 5.
  groups: List<List<Int>> = [billing, [3], [5], [4]]
  listed = multicut.separate_group_pairs(graph, groups, [(0, 2)])
  Console.print("{listed.pieces}")  // [[0], [1], [2], [3, 4, 5]]
  Console.print("{listed.pieces_of(billing)}")  // [0, 1, 2]

  _ = multicut.separate_groups(graph, groups) catch InseparableGroups(chain) {
    Console.print("{chain.nodes} joins groups {chain.groups}")  // [5, 4] joins groups (2, 3)
    return
  }
}
```

**Use groups whenever all of some nodes must be apart from all of some others.**
- **They serve better than listing the pairs of nodes.** Each group is cut off as a whole, so its nodes
  can share the edges that are cut. Two groups get the best cut, where their pairs of nodes can cost
  many times as much, and take far longer.
- **They serve better than one terminal for each,** which often just cuts that one node loose.
- **They serve better than made-up uncuttable edges,** which give pieces and chains that aren't in your
  graph.

Use `separate_groups` if it fits, since it has the better promise. Use pairs of nodes for rules that
each concern just two nodes.

## Plans
If you already have a cut, such as last month's answer or one drawn by hand, give it as a plan. That's
a list of edges by position, in any order, and an edge that's listed twice counts once. It goes last
in `separate_terminals_with_plan`, `separate_pairs_with_plan`, `separate_groups_with_plan` or
`separate_group_pairs_with_plan`. Each returns a `PlanOutcome`, which holds the `answer` and says
whether the `plan_works`.

```stet
import graphs/multicut { Edge, Graph, UnknownEdge }

fn main() {
  // Nodes 0, 1 and 2 must each be apart from 3, and all of them use node 4.
  graph = Graph(5, [Edge(0, 4, 2), Edge(1, 4, 2), Edge(2, 4, 2), Edge(3, 4, 3)])
  pairs = [(0, 3), (1, 3), (2, 3)]
  Console.print("with no plan, {multicut.separate_pairs(graph, pairs).cost}")  // with no plan, 6

  good = multicut.separate_pairs_with_plan(graph, pairs, [3])
  Console.print("{good.plan_works}: {good.answer.cut} for {good.answer.cost}")  // true: [3] for 3

  // This plan leaves nodes 1 and 2 connected to 3.
  bad = multicut.separate_pairs_with_plan(graph, pairs, [0])
  Console.print("{bad.plan_works}: {bad.answer.cut}")  // false: [0, 1, 2]

  _ = multicut.separate_pairs_with_plan(graph, pairs, [3, 4]) catch UnknownEdge(unknown) {
    Console.print("{unknown}")  // there's no edge 4
    return
  }
}
```

A plan works if removing its edges parts everything that must be apart. An uncuttable edge can't be
removed, so if you list one, the plan's other edges have to be enough.

| If your plan | The answer |
|-|-|
| works, and the answer without it is no cheaper | keeps to your plan, and cuts nothing else |
| works, but costs more | is the cheaper one, with `plan_works` still true |
| doesn't work | is the same as without a plan |

A plan's needless edges are restored before the two are compared, so the answer may cut only some of
your edges. The lower bound is the same as without a plan.

## Speed
It finds one maximum flow for each terminal or group, and two for each pair. Just two terminals or
groups share one flow. These times are from test/large.stet, on one core.

| Graph | 10 terminals | 1,000 terminals | 10 pairs | 100 pairs |
|-|-:|-:|-:|-:|
| Random, 1 million nodes and 3 million edges | 3 s | 1.5 s | 0.4 s | 0.8 s |
| Grid, 1,000 by 1,000 | 0.2 s | 0.1 s | 3.5 s | 50 s |

| With half of its nodes in groups | 10 groups | 1,000 groups | 10 pairs of groups |
|-|-:|-:|-:|
| Random | 2 s | 1.6 s | 45 s |
| Grid | 15 s | 0.1 s | 55 s |

Time and memory don't grow with the number of pairs of nodes that groups imply. Parting all groups
takes about as long as parting terminals that are tied to their groups by hand, plus up to about a
second for each million pieces in the answer.

A plan adds a few passes over the graph, and no flows. That's about 0.1 s or less for these graphs.
A plan that leaves very many pieces takes longer, up to about a second if it lists every edge, or if
there are a million pairs.

| Other graphs | Request | Time |
|-|-|-:|
| A costly tree of 1 million nodes, with as many light edges across it | 2 terminals | 0.5 s |
| The same | 10 terminals | 20 s |
| Two costly grids of 500,000 nodes each, which 5,000 light edges join | 2 terminals | 3 s |
| Grid, 500 by 500 | 2 opposite sides | 3 s |

Two kinds of request take time that grows about as the square of their size:
- **Very many terminals or pairs,** since each flow may cross the whole graph. Parting half of the
  leaves of a star of 40,000 nodes takes 1.5 s. A pair of groups goes over the whole graph even if
  its cut is small, unless its groups of more than one node are the same as the last pair's. So
  list such pairs group by group. A node that's listed twice counts once. In the random graph, 100
  pairs of groups of two nodes take 27 s.
- **Some graphs with very long chains,** or long strips that are a few nodes wide. Parting two costly
  chains of 20,000 nodes each, which light edges join at random places, takes 4 s. With 200,000 nodes
  in all, such graphs can take over a minute.

## What's proved and what's tested
A forbidden pair is two nodes that must be apart: two terminals, a listed pair, or a node from each of
two groups that must be apart.

**Proved,** for every input:
- `Graph` accepts exactly the valid graphs. It refuses any other for the first edge that's at fault.
- `Graph`, the eight `separate_` calls and `pieces_of` always finish, and never panic. But
  `node_count` has to be a `Size`, so passing a negative one panics in your own code.
- `UnknownNode` comes exactly when you name a node that isn't in the graph, and holds such a node.
- Otherwise `UnknownGroup` comes exactly when a pair names a position that has no group, and holds the
  first such position.
- Any other request without a plan is answered if any cut can meet it. If none can, you get
  `Inseparable` or `InseparableGroups`, with a shortest chain of the graph's own uncuttable edges
  between the first two nodes or groups that can't be parted.
- A request with a plan is refused just as it would be without one. Otherwise `UnknownEdge` comes
  exactly when the plan names a position that has no edge, and holds the first such position.

**Proved,** of every answer:
- No forbidden pair remains connected, and no uncuttable edge is cut.
- Restoring any one cut edge would reconnect a forbidden pair.
- No answer costs less than `lower_bound`, or saves more than `max_saving()`. Neither is negative.
- Parting k different terminals, or k groups that aren't empty, costs at most 2 - 2/k times
  `lower_bound`, and so at most twice the best. Parting k pairs, of nodes or of groups, costs at most
  k times `lower_bound`. With two terminals, two groups or one pair, the answer is the best.
- `cut` is exactly the edges between different pieces, in rising order, and `cost` is their total.
- Each piece is connected by the graph's own edges. `pieces` lists each node once, in the piece that
  `piece_of` gives. It's in order, and has no empty piece.
- `pieces_of` lists exactly the pieces that a group's nodes lie in, in rising order and each once.

**Proved,** of every answer to a request with a plan:
- It costs no more than the answer without the plan, and has the same `lower_bound`.
- `plan_works` is true exactly if removing the plan's cuttable edges parts every forbidden pair. If
  it's false, the answer is the one without the plan.
- If the plan works, you pay no more than the plan's cost, which is the total of its cuttable edges,
  counting each once.
- If the plan works, nothing outside it is cut, unless the answer without it is cheaper than the
  plan's cost. Then you may get that answer instead.

The proofs assume that memory doesn't run out, and that Stet's standard library does what it says.
They don't limit how long a call takes. Each call still checks its flows, its cut and any chain as it
runs, and it's proved that those checks pass.

**Only tested:**
- Which needless edges are restored. Neighboring pieces are rejoined in order of what the edges
  between them cost, costliest first.
- That a plan's needless edges are restored before it's compared, so that they needn't make it lose.
- That the order of a plan's edges doesn't matter.
- Which chain is shown, if several are as short.
- That when no pairs compete, the cost and the bound are both the sum of what the pairs cost alone.
  Pairs compete if a cuttable edge lies on paths of two of them, where a path visits no node twice.
- Anything else that's better than the ratios above, such as that listing every pair of some nodes
  costs at most twice the best.
- That listing a group's node twice doesn't change the answer.
- That `Edge(…)` and `Edge.uncuttable(…)` fill in the edge that you asked for, and the wording of the
  failures.

The tests also try the rules on random graphs of up to 80 nodes, against a slow model. For those of
up to 12 nodes, it searches for the best answer too. These are tested to finish within a limit on
steps or time:
- Long, thin graphs of 60,000 nodes, and costly grids and trees of up to 400,000 with light edges
  across them.
- Two groups of 100,000 nodes, 30,000 groups, and 80,000 groups that repeat their node.
- Up to 80,000 pairs of groups that are listed group by group, with any costs.
- Plans for up to 300,000 pairs, of nodes and of groups.

Other speeds, and memory, are only measured.
