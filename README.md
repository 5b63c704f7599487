# multicut
Splitting a tangled system often starts with a few things that must end up apart. Billing and search
may have to move to different services, or guests' machines may have to be cut off from the payroll
server. Each connection that you break costs something, so you want to break as little as you can.

This Stet package chooses what to break. You describe the system as an undirected graph, give each
edge a cost or mark it as uncuttable, and say which nodes must no longer reach each other. You get a
light set of edges to cut, and the pieces that are left. Finding the very cheapest cut is too slow in
general, so you also get a lower bound, which shows how much better any other cut could be.

## Getting started
Run these in your own Stet project. `stet new DIR tool empty` makes one, if you have none.

1. Add the package with `stet add PATH_TO_THIS_FOLDER graphs/multicut`.
2. Put the program below in src/main.stet.
3. Run it with `stet run`. The comment after each `Console.print` shows what it prints.

```stet
import graphs/multicut { Edge, Graph, Inseparable }

fn main() {
  // Modules 0, 1 and 2 must end up in different services, and all of them call module 3.
  // Edge(a, b, cost) can be cut at that cost. Modules 2 and 4 can't be split up.
  graph = Graph(5, [Edge(0, 3, 4), Edge(1, 3, 6), Edge(2, 3, 5), Edge.uncuttable(2, 4)])

  answer = multicut.separate_terminals(graph, [0, 1, 2])
  Console.print("cut edges {answer.cut} for {answer.cost}")  // cut edges [0, 2] for 9
  Console.print("{answer.pieces}")  // [[0], [1, 3], [2, 4]]
  Console.print("no cut is below {answer.lower_bound}")  // no cut is below 8

  // Here 0 and 1 must each be apart from 4, but may stay with each other.
  Console.print("{multicut.separate_pairs(graph, [(0, 4), (1, 4)]).cut}")  // [2]

  // If a request is impossible, you're shown why.
  _ = multicut.separate_pairs(graph, [(2, 4)]) catch Inseparable(chain) {
    Console.print("edges {chain.edges} join {chain.nodes}")  // edges [3] join [2, 4]
    return
  }
}
```

Nodes are numbered from 0, and an edge is known by its position in the graph's list. Costs are whole
numbers, so that the bound is exact, and you have to scale any fractions first. Loops, parallel edges
and edges that cost 0 are all allowed.

For a longer example, which splits a monolith into services, run `stet run demo/main.stet` in this
folder.

## Which call to choose
| If this must be apart | Call | The cost is at most |
|-|-|-|
| Each of some nodes, called terminals, from all the others | `separate_terminals(graph, terminals)` | twice the best |
| Each of some [groups](#groups) of nodes from all the others | `separate_groups(graph, groups)` | twice the best |
| The two nodes of each of k pairs | `separate_pairs(graph, pairs)` | k times the best |
| The two groups of each of k pairs | `separate_group_pairs(graph, groups, pairs)` | k times the best |

Use one of the first two if it fits, since they have the better promise. They combine the cheapest
cuts that isolate each terminal or group. The other two cut the pairs in turn, so look at the bound,
and know that another order of the pairs may do better. All four then restore every edge that they
can. With just two terminals, two groups or one pair, you get the best cut.

**Use groups whenever all of some nodes must be apart from all of some others,** and pairs of nodes
only for rules that each concern two nodes. A group is cut off as a whole, so its nodes can share the
edges that are cut. Listing its pairs of nodes can cost many times as much, and take far longer.
Choosing one terminal for a group often just cuts that node loose, and tying the group together with
made-up uncuttable edges gives pieces and chains that aren't in your graph.

If you already have a cut, each call has a form that takes it as [a plan](#plans).

## Answers and refusals
Each of the four calls returns a `Separation`.

| In a `Separation` | What it is |
|-|-|
| `cut`, `cost` | These are the positions of the edges to remove, and their total cost. |
| `pieces`, `piece_of` | These are the nodes of each connected piece, and each node's piece. The pieces are in the order of their lowest nodes. |
| `lower_bound` | No answer costs less than this. The best may cost more. |
| `max_saving()` | This is `cost - lower_bound`. If it's 0, this answer is the best. |
| `pieces_of(group)` | This lists the pieces that a group's nodes lie in. It fails with `UnknownNode` for a node that isn't in the graph. |

`Graph(node_count, edges)` fails with `InvalidGraph` if an edge ends at no node, a cost is negative, or
the costs add up to 2^62 or more. A request fails with the first of these that applies:

| Failure | When |
|-|-|
| `UnknownNode` | You name a node that isn't in the graph, even in a group that's in no pair. |
| `UnknownGroup` | A pair names a `position` that has no group. |
| `Inseparable` | Uncuttable edges join two nodes that must be apart. It holds the chain's `nodes` and `edges`. |
| `InseparableGroups` | Two groups that must be apart share a node, or uncuttable edges join them. It holds their positions as `groups`, and the chain. The calls for groups give this in place of `Inseparable`. |
| `UnknownEdge` | A plan names a `position` that has no edge. Only the calls that take a plan give this. |

## Groups
A group is a list of nodes, and a pair of groups holds two positions in `groups`. A group's nodes
needn't be connected, and may end in one piece or in several. A node that's listed twice in a group
counts once, as does a terminal.

```stet
import graphs/multicut { Edge, Graph, InseparableGroups }

fn main() {
  // Nodes 0, 1 and 2 are billing and 3 is search, and all of them use node 4.
  calls: List<Edge> = [Edge(0, 4, 2), Edge(1, 4, 2), Edge(2, 4, 2), Edge(3, 4, 3)]
  graph = Graph(6, calls + [Edge.uncuttable(4, 5)])
  billing: List<Int> = [0, 1, 2]

  answer = multicut.separate_groups(graph, [billing, [3]])
  Console.print("cut edges {answer.cut} for {answer.cost}")  // cut edges [3] for 3
  Console.print("billing is in pieces {answer.pieces_of(billing)}")  // billing is in pieces [0]

  // The same request costs more as pairs of nodes, since each pair is cut by itself.
  Console.print("{multicut.separate_pairs(graph, [(0, 3), (1, 3), (2, 3)]).cost}")  // 6

  // Here only groups 0 and 2 must be apart, so search may stay with node 5.
  groups: List<List<Int>> = [billing, [3], [5], [4]]
  listed = multicut.separate_group_pairs(graph, groups, [(0, 2)])
  Console.print("{listed.pieces}")  // [[0], [1], [2], [3, 4, 5]]
  Console.print("{listed.pieces_of(billing)}")  // [0, 1, 2]

  _ = multicut.separate_groups(graph, groups) catch InseparableGroups(chain) {
    Console.print("{chain.nodes} joins groups {chain.groups}")  // [5, 4] joins groups (2, 3)
    return
  }
}
```

## Plans
If you already have a cut, such as last month's answer or one drawn by hand, give it as a plan. That's
a list of edges by position, in any order, and an edge that's listed twice counts once. It goes last
in `separate_terminals_with_plan`, `separate_pairs_with_plan`, `separate_groups_with_plan` or
`separate_group_pairs_with_plan`. Each returns a `PlanOutcome`, which holds the `answer` and says
whether the `plan_works`.

```stet
import graphs/multicut { Edge, Graph, UnknownEdge }

fn main() {
  // Nodes 0, 1 and 2 must each be apart from 3, and all of them use node 4.
  graph = Graph(5, [Edge(0, 4, 2), Edge(1, 4, 2), Edge(2, 4, 2), Edge(3, 4, 3)])
  pairs = [(0, 3), (1, 3), (2, 3)]
  Console.print("with no plan, {multicut.separate_pairs(graph, pairs).cost}")  // with no plan, 6

  good = multicut.separate_pairs_with_plan(graph, pairs, [3])
  Console.print("{good.plan_works}: {good.answer.cut} for {good.answer.cost}")  // true: [3] for 3

  // This plan leaves nodes 1 and 2 connected to 3.
  bad = multicut.separate_pairs_with_plan(graph, pairs, [0])
  Console.print("{bad.plan_works}: {bad.answer.cut}")  // false: [0, 1, 2]

  // This one works, but its edge 3 is the first to be restored.
  padded = multicut.separate_pairs_with_plan(graph, pairs, [0, 1, 2, 3])
  Console.print("{padded.answer.cut} for {padded.answer.cost}")  // [0, 1, 2] for 6

  _ = multicut.separate_pairs_with_plan(graph, pairs, [3, 4]) catch UnknownEdge(unknown) {
    Console.print("{unknown}")  // there's no edge 4
    return
  }
}
```

A plan works if removing its edges parts everything that must be apart. An uncuttable edge can't be
removed, so if you list one, the plan's other edges have to be enough.

A plan that works first has its needless edges restored. What's left of it is your answer, unless the
answer without a plan is cheaper. If the plan doesn't work, you get the answer without it. The lower
bound is the same in every case.

**Adding edges to a good plan can lose its saving.** Needless edges are restored costliest first, so
what's left may not be the plan's cheapest part. In the example, the plan `[3]` costs 3, but the plan
`[0, 1, 2, 3]` loses edge 3 and costs 6. So list only the edges that you mean to cut.

## Speed
The package finds about one maximum flow for each terminal or group, and two for each pair. These times
are from test/large.stet, on one core, for graphs of a million nodes. The random graph has 3 million
edges, and the groups hold half of the nodes.

| Request | Random graph | Square grid |
|-|-:|-:|
| 10 terminals | 3 s | 0.2 s |
| 1,000 terminals | 1.5 s | 0.1 s |
| 10 pairs | 0.4 s | 3.5 s |
| 100 pairs | 0.8 s | 50 s |
| 10 groups | 2 s | 15 s |
| 1,000 groups | 1.6 s | 0.1 s |
| 10 pairs of groups | 45 s | 55 s |

Time and memory don't grow with the number of pairs of nodes that groups imply. A plan needs no flows,
and adds from about 0.1 s to about a second at this size. An answer with very many pieces takes up to
about a second more for each million of them.

These shapes are slow, and the first three take time that can grow as the square of their size:
- **Very many terminals or pairs** are slow because each flow may cross the whole graph. Parting half
  of the leaves of a star takes 1.5 s with 40,000 nodes, and minutes with 400,000.
- **Many pairs of groups** each go over the whole graph even if their cuts are small, unless a pair's
  groups of more than one node are the same as the last pair's. So list such pairs group by group. In
  the random graph, 100 pairs of groups of two nodes take 27 s.
- **Very long chains,** or long strips that are a few nodes wide, are sometimes slow. Parting two costly
  chains of 20,000 nodes each, which light edges join at random places, takes 4 s. With 200,000 nodes
  in all, such graphs can take over a minute.
- **Cuts that cross a large part of the graph** take seconds even for a few terminals. In a costly tree
  of a million nodes, with as many light edges across it, two terminals take 0.5 s and ten take 20 s.
  It takes 3 s to part two costly grids of 500,000 nodes that light edges join, or the opposite sides
  of a 500 by 500 grid.

## What's proved and what's tested
A forbidden pair is two nodes that must be apart: two terminals, a listed pair, or a node from each of
two groups that must be apart.

**Proved,** for every input:
- `Graph` accepts exactly the valid graphs. It refuses any other for the first edge that's at fault.
- `Graph`, the eight `separate_` calls and `pieces_of` always finish, and never panic. But
  `node_count` has to be a `Size`, so passing a negative one panics in your own code.
- `UnknownNode` comes exactly when you name a node that isn't in the graph, and holds such a node.
- Otherwise `UnknownGroup` comes exactly when a pair names a position that has no group, and holds the
  first such position.
- Any other request without a plan is answered if any cut can meet it. If none can, you get
  `Inseparable` or `InseparableGroups`, with a shortest chain of the graph's own uncuttable edges
  between the first two nodes or groups that can't be parted.
- A request with a plan is refused just as it would be without one. Otherwise `UnknownEdge` comes
  exactly when the plan names a position that has no edge, and holds the first such position.

**Proved,** of every answer:
- No forbidden pair remains connected, and no uncuttable edge is cut.
- Restoring any one cut edge would reconnect a forbidden pair.
- No answer costs less than `lower_bound`, or saves more than `max_saving()`. Neither is negative.
- Parting k different terminals, or k groups that aren't empty, costs at most 2 - 2/k times
  `lower_bound`, and so at most twice the best. Parting k pairs, of nodes or of groups, costs at most
  k times `lower_bound`. With two terminals, two groups or one pair, the answer is the best.
- `cut` is exactly the edges between different pieces, in rising order, and `cost` is their total.
- Each piece is connected by the graph's own edges. `pieces` lists each node once, in the piece that
  `piece_of` gives. It's in order, and has no empty piece.
- `pieces_of` lists exactly the pieces that a group's nodes lie in, in rising order and each once.

**Proved,** of every answer to a request with a plan:
- It costs no more than the answer without the plan, and has the same `lower_bound`.
- `plan_works` is true exactly if removing the plan's cuttable edges parts every forbidden pair. If
  it's false, the answer is the one without the plan.
- If the plan works, you pay no more than the plan's cost, which is the total of its cuttable edges,
  counting each once.
- If the plan works, nothing outside it is cut, unless the answer without it is cheaper than the
  plan's cost. Then you may get that answer instead.

The proofs assume that memory doesn't run out, and that Stet's standard library does what it says.
They don't limit how long a call takes. Each call still checks its flows, its cut and any chain as it
runs, and it's proved that those checks pass.

Your project's first `stet prove` can take up to about a minute longer with this package, since it
proves some of these claims again.

**Only tested:**
- Needless edges are restored by rejoining neighboring pieces, in order of what the edges between them
  cost, costliest first.
- A plan's needless edges are restored before it's compared, and the order of its edges doesn't matter.
- Listing a group's node twice doesn't change the answer.
- When no pairs compete, the cost and the bound are both the sum of what the pairs cost alone. Pairs
  compete if a cuttable edge lies on paths of two of them, where a path visits no node twice.
- Some requests do better than the ratios above. For example, listing every pair of some nodes costs at
  most twice the best.
- `Edge(…)` and `Edge.uncuttable(…)` fill in the edge that you asked for.
- The wording of the failures is only tested, and so is the choice between chains that are as short.

The tests also try the rules on random graphs of up to 80 nodes, against a slow model. For those of
up to 12 nodes, it searches for the best answer too. The tests in tests/speed/ check that hard graphs,
groups and plans, with tens or hundreds of thousands of nodes, finish within a limit on steps or time.
Other speeds, and memory, are only measured.

To check all of this yourself, run `stet prove` and then `stet test --scripts` in this folder. That also
runs the examples on this page.
