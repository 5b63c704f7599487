# Notes

## Open questions about the spec
- **How good must the answer for listed pairs be?** SPEC.md promises "at most twice the best" only
  when all terminals are parted. For pairs, the package promises no more than a true lower bound,
  and a cost of at most that bound times the number of pairs. It can be nearly that bad: if 1,000
  pairs each have an edge of their own that costs 2, and all share one that costs 3, it pays 2,000.
  Cutting pairs that share a node together would do better there, but isn't "in turn".
- **How large a request has to be quick?** SPEC.md doesn't say. README.md gives two kinds whose time
  grows about as the square of their size. All of the terminals' cuts could be found in about log k
  flows, and the long chains would need a flow algorithm with dynamic trees.
- **May a cost be a fraction?** SPEC.md doesn't say. Costs are whole numbers, so that the bound is
  exact. Scale fractions first.

## Rules that must always hold
1. No two nodes that I asked to keep apart can still reach each other.
2. Nothing is cut needlessly: putting back any one cut edge would reconnect such a pair.
3. An uncuttable edge is never cut.
4. A valid request gets an answer unless uncuttable edges join such a pair, and then I'm shown that chain.
5. No answer at all costs less than the lower bound.
6. When all terminals are parted, I pay at most twice the best.
7. The cut, its cost and the pieces describe the same answer.

## Other rules that a user would notice
- Loops, parallel edges and edges that cost 0 are allowed. A needless edge is restored even if it's free.
- A graph with several faults is refused for the first, in the order of its edges.
- A terminal that's listed twice counts once. Fewer than two terminals, or no pairs, give an empty cut.
- A node that's paired with itself is refused as `Inseparable`, with a chain of that one node.
- If several pairs can't be parted, the first to turn up in the list is shown, by its shortest chain.
  Two terminals turn up as a pair with the later of them.
- Borders between pieces are restored costliest first. Each is weighed once, before any is restored,
  so with pairs, two light borders that have become one can lose to a border that's cheaper than both
  together.
- `cut` and each piece are in rising order, and the pieces are in the order of their lowest nodes.
- The same input always gives the same answer.
