// What's true of a Search as it fills the shortest paths.

part of searches

// How many links from the source a node would be on a shortest path, or -1 if it can't be on one.
spec fn Search.step_of(self, flow: Flow, node: Int) -> Int {
  size = @from_source.depth + 1 + @from_sink.depth
  if flow.may_end_at(node) { return size }
  if 0 < @rank(:source, node) <= @from_source.depth + 1 { return @rank(:source, node) - 1 }
  if 1 < @rank(:sink, node) <= @from_sink.depth + 1 { return size + 1 - @rank(:sink, node) }
  -1
}

spec fn Search.is_filling(self, flow: Flow) -> Bool {
  @suits(flow)
    and @is_anchored(flow)
    and 0 <= @from_source.depth <= Size.largest()
    and 0 <= @from_sink.depth <= Size.largest()
    and every node, level in @level {
      level == unreached or @arcs.start(node) <= @next_arc[node] <= @arcs.start(node + 1)
    }
}

spec fn Search.has_same_levels(self, other: Search) -> Bool {
  @arcs == other.arcs
    and @level == other.level
    and @from_source == other.from_source
    and @from_sink == other.from_sink
}

// Whether this is the start of a shortest path, and leaves each of its nodes by the next arc.
spec fn Search.is_following(self, flow: Flow, path: [Int], nodes: [Int]) -> Bool {
  nodes.size == path.size + 1
    and (every step, node in nodes { 0 <= node < @next_arc.size and @step_of(flow, node) == step })
    and every step, link in path {
      @next_arc[nodes[step]] < @arcs.start(nodes[step] + 1)
        and @arcs.list.get(@next_arc[nodes[step]]) is some(arc)
        and arc.link == link
        and arc.target == nodes[step + 1]
    }
}

// This falls whenever an arc is given up on.
spec fn arcs_left(next_arc: [Int]) -> Int {
  claim result >= 0

  next_arc.sum(at => max(Int.max_value() - at, 0))
}
