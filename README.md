# multicut
Removes a light set of edges from an undirected graph, so that chosen nodes can no longer reach each
other. You get the cut, the pieces that are left, and a cost that no answer can beat.

Add it to your project with `stet add PATH_TO_THIS_FOLDER graphs/multicut`. Your first `stet prove`
then takes about 15 s longer, since it proves some of the package's claims again.

```stet
import graphs/multicut { Edge, Graph, Inseparable }

fn main() {
  // Nodes are numbered from 0. Edge(a, b, cost) can be cut, at that cost.
  graph = Graph(5, [Edge(0, 3, 4), Edge(1, 3, 6), Edge(2, 3, 5), Edge.uncuttable(2, 4)])

  answer = multicut.separate_terminals(graph, [0, 1, 2])
  Console.print("cut edges {answer.cut} for {answer.cost}")  // cut edges [0, 2] for 9
  Console.print("{answer.pieces}")  // [[0], [1, 3], [2, 4]]
  Console.print("at best {answer.lower_bound}")  // at best 8

  // Here 0 and 1 may stay connected.
  Console.print("{multicut.separate_pairs(graph, [(0, 4), (1, 4)]).cut}")  // [2]

  _ = multicut.separate_pairs(graph, [(2, 4)]) catch Inseparable(chain) {
    Console.print("edges {chain.edges} join {chain.nodes}")  // edges [3] join [2, 4]
    return
  }
}
```

demo/main.stet is a longer program, which splits a monolith into services.

| Call | What it does |
|-|-|
| `Graph(node_count, edges)` | Checks a graph. It fails with `InvalidGraph` if an edge ends at no node, a cost is negative, or the costs add up to 2^62 or more. |
| `separate_terminals(graph, terminals)` | Parts every terminal from every other, by combining the minimum cuts that isolate each. It costs at most twice the best. |
| `separate_pairs(graph, pairs)` | Parts the two nodes of each pair, by cutting the pairs in turn. It may cost more than twice the best, so look at the bound. Another order of the pairs may do better. |

Both then restore every edge that they can. They fail with `UnknownNode` if you name a node that
isn't in the graph, and with `Inseparable`, which holds the chain, if uncuttable edges join two
nodes that must be apart.

| In a `Separation` | What it is |
|-|-|
| `cut`, `cost` | The positions in `edges` of those to remove, and their total cost |
| `pieces`, `piece_of` | The nodes of each connected piece, and each node's piece |
| `lower_bound` | No answer costs less. The best may cost more. |
| `max_saving()` | `cost - lower_bound`. If it's 0, this answer is the best. |

## Speed
It finds one maximum flow for each terminal, and two for each pair. These times are from
test/large.stet, on one core.

| Graph | 10 terminals | 1,000 terminals | 10 pairs | 100 pairs |
|-|-:|-:|-:|-:|
| Random, 1 million nodes and 3 million edges | 3 s | 1.5 s | 0.4 s | 0.8 s |
| Grid, 1,000 by 1,000 | 0.2 s | 0.1 s | 3.5 s | 50 s |

Parting two opposite sides of a 500 by 500 grid takes 9 s. Two kinds of request take time that grows
about as the square of their size:
- **Very many terminals or pairs,** since each flow may cross the whole graph. Parting half of the
  leaves of a star of 40,000 nodes takes 1.5 s.
- **Some graphs with very long chains.** Parting two costly chains of 20,000 nodes each, which light
  edges join at random places, takes 8 s.

## What's proved and what's tested
**Proved,** for every input:
- `Graph` accepts exactly the valid graphs. It refuses any other for the first edge that's at fault.
- `Graph`, `separate_terminals` and `separate_pairs` always finish, and never panic.
- `UnknownNode` comes exactly when you name a node that isn't in the graph, and holds such a node.
- Any other request gets an answer if it has one. If it has none, it gets `Inseparable`, with a
  shortest chain of uncuttable edges between the first pair that can't be parted.

**Proved,** of every answer:
- No forbidden pair remains connected, and no uncuttable edge is cut.
- Restoring any one cut edge would reconnect a forbidden pair.
- No answer costs less than `lower_bound`, or saves more than `max_saving()`. Neither is negative.
- Parting k different terminals costs at most 2 - 2/k times `lower_bound`, and so at most twice the
  best. Parting k pairs costs at most k times `lower_bound`. With two terminals or one pair, the
  answer is the best.
- `cut` is exactly the edges between different pieces, in rising order, and `cost` is their total.
- Each piece is connected. `pieces` lists each node once, in the piece that `piece_of` gives. It's in
  order, and has no empty piece.

The proofs assume that memory doesn't run out, and that Stet's standard library does what it says.
They don't limit how long a call takes. Each call still checks its flows, its cut and any chain as it
runs, and it's proved that those checks pass.

**Only tested:**
- Borders between pieces are restored costliest first.
- Anything better than the ratios above, such as that pairs which don't compete add up in the bound,
  or that listing every pair of some nodes costs at most twice the best.
- That `Edge(…)` and `Edge.uncuttable(…)` fill in the edge that you asked for, and the wording of the
  failures.

The tests also try the rules on random graphs of up to 80 nodes, against a slow model. For those of
up to 12 nodes, it searches for the best answer too. Long, thin graphs of 60,000 nodes are tested to
finish within a limit on steps. Other speeds are only measured.
