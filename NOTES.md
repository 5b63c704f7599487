# Notes

## Open questions about the spec
None.

## Rules that must always hold
A forbidden pair is two terminals, a listed pair of nodes, or a node from each of two groups that
must be apart.

1. No forbidden pair can still reach each other.
2. Nothing is cut needlessly: putting back any one cut edge, even a free one, would reconnect such a
   pair. So a request with no forbidden pair gets an empty cut.
3. An uncuttable edge is never cut. A valid request gets an answer unless such edges join a forbidden
   pair, and then I'm shown that chain.
4. The cut, its cost and the pieces describe the same answer. Every piece and chain is made of the
   graph's own edges, so being in the same group never joins two nodes.
5. No answer at all costs less than the lower bound.
6. When all terminals or all groups are parted, I pay at most twice the best.
7. When no pairs compete, the bound equals the cost, which is the sum of what the pairs cost alone.
   Pairs compete if a cuttable edge lies on paths of two of them. A pair's path runs from one of its
   nodes or groups to the other, and visits no node twice.
8. A plan never makes the answer cost more, and never changes the lower bound. If it doesn't work, I
   get the same answer as without it. If it works, I never pay more than it costs, and nothing outside
   it is cut unless the answer without it is cheaper.

## Other rules that a user would notice
- A group may be empty, and then forbids nothing. Groups that aren't paired may share nodes.
- If several pairs can't be parted, the one that's shown is the first in the list of pairs. For
  terminals and for all groups, the positions go in the order (0, 1), (0, 2), (1, 2), (0, 3) and so on.
- A chain runs from the pair's first node or group to its second. If several nodes of the second group
  are as near, it ends at the one that's listed first.
- A node that must be apart from itself is refused, with a chain of that one node. That's so if it's
  paired with itself, is in two groups that must be apart, or is in a group that's paired with itself.
- With p pairs, the cost can be nearly p times the best: if 1,000 pairs each have an edge of their own
  that costs 2, and all share one that costs 3, it pays 2,000.
- Pairs of groups that are listed group by group are quick whatever the costs. To keep them so, the
  bound for very many that compete may be a little weaker than it could be.
- Each border between pieces is weighed once, before any is restored. So with pairs, two light borders
  that have become one can lose to a border that's cheaper than both together.
- The same input always gives the same answer.
