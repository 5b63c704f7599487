# Notes

## Open questions about the spec
None.

## Rules that must always hold
A forbidden pair is two terminals, a listed pair of nodes, or a node from each of two groups that
must be apart.

1. No forbidden pair can still reach each other.
2. Nothing is cut needlessly: putting back any one cut edge would reconnect such a pair.
3. An uncuttable edge is never cut.
4. A valid request gets an answer unless uncuttable edges join such a pair, and then I'm shown that chain.
5. No answer at all costs less than the lower bound.
6. When all terminals or all groups are parted, I pay at most twice the best.
7. The cut, its cost and the pieces describe the same answer.
8. Being in the same group never joins two nodes. Every piece and chain is real.
9. Giving a plan never makes the answer cost more, and never changes the lower bound.
10. I never pay more than for a plan of mine that works.
11. If my plan works, and the answer without it would be no cheaper, nothing outside my plan is cut.
12. If my plan doesn't work, I get the same answer as without one.
13. When no pairs compete, the bound equals the cost, which is the sum of what the pairs cost alone.
    Pairs compete if a cuttable edge lies on paths of two of them. A pair's path runs from one of its
    nodes or groups to the other, and visits no node twice.

## Other rules that a user would notice
- Costs are whole numbers, so that the bound is exact. Scale fractions first.
- Loops, parallel edges and edges that cost 0 are allowed. A needless edge is restored even if it's free.
- A graph with several faults is refused for the first, in the order of its edges.
- A terminal that's listed twice counts once. Fewer than two terminals, or no pairs, give an empty cut.
- A node that's paired with itself is refused as `Inseparable`, with a chain of that one node.
- If several pairs can't be parted, the first to turn up in the list is shown, by its shortest chain.
  Two terminals turn up as a pair with the later of them.
- With p pairs, of nodes or of groups, the cost is at most p times the bound, and can be nearly that
  bad: if 1,000 pairs each have an edge of their own that costs 2, and all share one that costs 3, it
  pays 2,000.
- A node that's listed twice in a group counts once, in the answer and in the time. An empty group
  forbids nothing. Groups that aren't paired may share nodes.
- Pairs of groups that are listed group by group are quick whatever the costs. To keep them so, the
  bound for very many that compete may be a little weaker than it could be.
- A request for groups is refused for the first of these: an unknown node in any group, paired or
  not; a pair's position that has no group; two groups that can't be parted.
- Of several pairs of groups that can't be parted, the first that's listed is shown. For all groups,
  the order is (0, 1), (0, 2), (1, 2), (0, 3) and so on.
- The chain between two groups runs from the pair's first to its second, and no chain between them is
  shorter. If several nodes of the second are as near, it ends at the one that's listed first. A
  shared node is a chain of that one node, so a group that's paired with itself is refused unless it's
  empty.
- Time and memory don't grow with the number of pairs of nodes that groups imply.
- Borders between pieces are restored costliest first. Each is weighed once, before any is restored,
  so with pairs, two light borders that have become one can lose to a border that's cheaper than both
  together.
- The order of a plan's edges doesn't affect the answer, and nor does listing one twice.
- A plan's needless edges are restored as any cut's are, so what's left may not be its cheapest part.
  It's what is left that's compared with the answer without a plan.
- `cut` and each piece are in rising order, and the pieces are in the order of their lowest nodes.
- The same input always gives the same answer.
