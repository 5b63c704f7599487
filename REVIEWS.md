# Reviews
The four bugs below have been fixed, as has the time that a repeated node took. The owner has settled
both questions about plans as they were built.

## 2027-01-09, at 525d4ea (after plans were added)
One bug was found, and it's about speed. No wrong answer was found.

### What was tried
All of it went through a built caller, which isn't committed. `a-b:c` is an edge that costs c.
- 40,000 random requests of all four kinds, on up to 9 nodes, each without a plan, with a shuffled
  plan that has repeats, and with that plan sorted. They had many ties, free and huge costs, loops,
  parallel and uncuttable edges, and empty or overlapping groups. An independent model checked every
  cut, refusal and plan's outcome, and searched for the best answer where up to 8 edges could be cut.
- The limits: no nodes, costs that total 2^62 - 1 and 2^62, and the least and greatest Int in a plan.
- Times on grids, strips, trees, and dense, random and hub-heavy graphs of up to a million nodes, and
  the same large request with no plan, with its own answer, and with every edge as the plan.

### Bug: a plan can turn a request of under a second into minutes
The ticket says that "a plan should add little to a request's time". The README says that a plan
"adds a few passes over the graph", and about a second if it lists every edge of a million nodes. So
each request below should take a second or two at most. With many pairs, the time that a plan adds
grows as the square of the request's size. The answers are right.

**Pairs of nodes, with a plan that lists every edge.** There are 4s nodes: two services of s modules,
and a client for each module.
- The edges, in order: `0-i:1000000` for i in 1..s, `s-(s+i):1000000` for i in 1..s, `i-(s+i):1` for
  i in 0..s, and `i-(2s+i):1` for i in 0..2s. Each range leaves out its end.
- The pairs: (2s+i, i) for i in 0..2s, and then (s-1, 2s-1).

| s | No plan | Its own answer as the plan | Every edge as the plan |
|-:|-:|-:|-:|
| 25,000 | 0.03 s | 0.04 s | 2.3 s |
| 50,000 | 0.09 s | 0.08 s | 9.5 s |
| 100,000 | 0.25 s | 0.23 s | 42 s |
| 250,000 | 0.6 s | 0.7 s | 457 s |

Each costs 3s. With the edges and pairs shuffled, s = 100,000 took 0.9 s, and 21 s with the plan.

**Pairs of groups, with a plan that has no needless edge.** The nodes are 0, 1, and then four runs of
s nodes each, L, X, Y and Z.
- The edges, in order: `0-1:1`, `0-l:1` for each l in L, `1-y:5` for each y in Y, and `Y[i]-Z[i]:1`
  for each i.
- The groups: all of L, then each node of X, Y and Z by itself, then [1].
- The pairs: L with each node of X, then L with [1], then each Y[i] with Z[i].
- The plan: every `0-l` and every `Y[i]-Z[i]`. It works, and loses to the answer that costs s + 1.

With s = 40,000 it took 0.07 s without the plan and 6.5 s with it. With s = 100,000 it took 0.4 s and
52 s.

### For the owner to decide
These are documented or arguable, so they aren't counted as bugs.
- **A plan that lists an uncuttable edge may be told only that it doesn't work.** With 0-1:5, an
  uncuttable 1-2 and 2-3:5, and terminals 0 and 3, the plan [1] gives `plan_works` false. Removing
  that edge would part them, and nothing says that it was ignored. It's open in NOTES.md.
- **A plan that costs more as listed can displace the answer.** With 0-1:5, 1-2:9, 2-3:5 and
  terminals 0 and 3, the answer is [2]. The plan [0, 1] costs 14, and gives [0], which also costs 5.
  It's open in NOTES.md, and seems harmless.
- **Adding edges to a good plan can lose all of its saving.** In the ticket's case 8, the plan [0]
  gives a cost of 3. The plan of every edge holds edge 0 too, but gives 40,000. NOTES.md allows this,
  and the README doesn't warn of it.
- **A negative number of nodes is a panic, and not `InvalidGraph`.** `Graph` takes a `Size`, so the
  caller's own guard fails. The README said only that `Graph` never panics, and now says this too.
- **Very many pairs are slow even without a plan,** as the README says, and an earlier ticket let the
  documented shapes stay slow. These two may still surprise:
  - Pairs that are already apart aren't free. With four stars of 40,000 nodes, 80,000 pairs between
    stars that no path joins, and one pair that needs a cut, the request took 82 s.
  - The second request above, with node 1 merged into node 0, took 48 s for s = 80,000, with no plan.
    Unmerged, it takes under half a second, and no cut of the merged one needs a long path.

## 2027-01-09, at dd3e37b (a second look, at the same code)
Three more bugs were found: two about speed, and one about the bound. No cut was wrong. The bug above
is still open.

### What was tried
This review looked at larger graphs, mostly without plans. All of it went through a built caller,
which isn't committed. A range leaves out its end. Other runs shared the machine, so times are rough.
- 600 graphs of 24 to 912 nodes, a third of them with costs that total nearly 2^62, with all four
  kinds of request. An independent maximum flow and model agreed with every cost, cut and bound that
  the README's rules fix. Listing every pair of some nodes stayed within twice the best.
- 43,000 requests for two pairs that can't compete, against each pair by itself.
- Times for two terminals, one pair and two groups, on 11 shapes of up to 200,000 nodes, with equal,
  random and widely spread costs. Then the same request with its order, its kind or its costs changed.
- The wording of the five failures that a request can give.

### Bug 1: two terminals take minutes, where the same two as a pair take under two seconds
The graph is a costly tree, with as many light edges at random, like a hierarchy of modules with calls
across it. With Python's `r = random.Random(1)`, the edges are, in order:
- `(v, max(0, v - r.randint(1, 5000)), 10000)` for v in 1..n
- `(r.randrange(n), r.randrange(n), 1)`, n times

| n | The tree's depth | The pair (0, n-1) | The terminals 0 and n-1 |
|-:|-:|-:|-:|
| 100,000 | 50 | 0.03 s | 1.5 s |
| 200,000 | 96 | 0.2 s | 11 s |
| 400,000 | 182 | 0.7 s | 50 s |
| 800,000 | 355 | 1.6 s | 128 s |

Both calls give the same cost and bound, so the terminals should take a few seconds too. The README
warns only of very many terminals and of very long chains, and this has neither. `separate_groups`
with [0] and [n-1] is as slow: 11 s at n = 200,000.

Another shape is slow as a pair too: two square grids whose edges cost 1,000, joined at random places
by one edge of cost 1 for each 100 nodes of a grid. Parting the first node from the last took 0.6 to
1.7 s with 50,000 nodes in all, and 34 to 54 s with 400,000.

### Bug 2: pairs of groups take minutes, even when they're listed group by group
The README says that a pair of groups goes over the whole graph "unless its groups of more than one
node are the same as the last pair's". Here that holds for all but two pairs, so the request should
take under a second. There are 4s nodes.
- The edges: `i-(2s+i)` for i in 0..2s, which costs 1 + i % s.
- The groups: 0..s, then s..2s, then each other node by itself.
- The pairs: (0, 2+i) for i in 0..s, and then (1, 2+i) for i in s..2s.

| s | As given | The same, but edge i costs 1 + i |
|-:|-:|-:|
| 10,000 | 4.7 s | 0.04 s |
| 20,000 | 20 s | 0.04 s |
| 40,000 | 94 s | 0.09 s |
| 80,000 | 396 s | 0.2 s |

The answers are right. Random costs from 1 to a million are slow too: 7.6 s at s = 20,000.

### Bug 3: pairs that don't compete may not add up in the bound
The README lists "pairs which don't compete add up in the bound" as tested. Take a ladder, with a
triangle that hangs from it by one edge. There are 93 nodes.
- The edges, in order: `i-(i+1):100` for i in 0..44 and then in 45..89, `i-(45+i):1` for i in 0..45,
  `2-90:100`, `90-91:10`, `91-92:10` and `92-90:10`.
- The pairs: (0, 45) and (91, 92).

No path between the one pair shares an edge with a path between the other. Alone, their bounds are 45
and 20, so the bound should be 65, and `max_saving()` 0. The package gives cost 65 and **bound 45**,
in either order, and as pairs of groups too. So it says that 20 might be saved on the best answer.
Without the edge `2-90`, the bound is 65. The bound is still a true one, but the second pair adds
nothing to it. It fell short in 2,813 of the 43,000 requests, on graphs as small as 48 nodes.

### For the owner to decide
- **A node that's listed twice in a group counts once in the answer, but not in the time.** With
  10,000 separate edges, and each edge's ends paired as groups of one node, the request takes 0.01 s.
  With each group written as [x, x] it takes 3 s. The README says that only groups of more than one
  node cost a pass over the graph.
