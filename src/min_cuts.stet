// Finds minimum cuts by Dinic's algorithm. One Search serves for many cuts in the same graph, and
// each of them only costs as much as the part of the graph that it looks at.

import ./flows { Flow }

const unreached = -1

// A link, as seen from one of its ends.
data Arc { link: Int, target: Int }

pub type Search {
  // A node's arcs are those from its `first_arc` up to the next node's.
  arcs: List<Arc>,
  first_arc: List<Int>,
  // For each node in `reached`, its distance from the source, and the first of its arcs that may
  // still lead to a sink in this round.
  level: List<Int>,
  next_arc: List<Int>,
  reached: List<Int> = [],
}

pub fn Search.new(flow: Flow) -> Search {
  node_count = flow.is_terminal.size
  var first_arc = List.filled(node_count + 1, 0)
  for link in flow.links {
    if link.from == link.to { continue }
    first_arc[link.from + 1] += 1
    first_arc[link.to + 1] += 1
  }

  for node in 0..node_count { first_arc[node + 1] += first_arc[node] }

  var arcs = List.filled(first_arc[node_count], Arc { link: 0, target: 0 })
  var next_arc = copy first_arc
  for index, link in flow.links {
    if link.from == link.to { continue }
    for node in [link.from, link.to] {
      arcs[next_arc[node]] = Arc { link: index, target: link.other_end(node) }
      next_arc[node] += 1
    }
  }

  Search { arcs, first_arc, level: List.filled(node_count, unreached), next_arc }
}

// Raises the flow to its maximum, and returns the links of a cheapest cut between its source and
// its sinks. Their capacities add up to the flow's total.
pub fn Search.min_cut(edit self, edit flow: Flow) -> List<Int> {
  while @find_levels(flow) is some(sink_level) { @fill_shortest_paths(edit flow, sink_level) }

  var cut = List<Int>()
  for node in @reached {
    for arc in @arcs[@first_arc[node]..@first_arc[node + 1]] {
      if @level[arc.target] == unreached { cut.push(arc.link) }
    }
  }

  cut
}

// Searches breadth first along links that have room, and returns the distance to the nearest sink.
// If it finds none, `reached` is the source's side of a minimum cut.
fn Search.find_levels(edit self, flow: Flow) -> Int? {
  for node in @reached { @level[node] = unreached }
  @reached.clear()
  @reach(flow.source, 0)

  var done = 0
  while @reached.get(done) is some(node) {
    done += 1
    for at in @first_arc[node]..@first_arc[node + 1] {
      arc = @arcs[at]
      if @level[arc.target] != unreached or flow.room(arc.link, node) == 0 { continue }
      if flow.is_sink(arc.target) { return @level[node] + 1 }
      @reach(arc.target, @level[node] + 1)
    }
  }

  none
}

fn Search.reach(edit self, node: Int, level: Int) {
  @level[node] = level
  @next_arc[node] = @first_arc[node]
  @reached.push(node)
}

// Sends flow along paths of `sink_level` links until none of them has room. The search is depth
// first, with a stack of its own, since a path may be as long as the graph is large.
fn Search.fill_shortest_paths(edit self, edit flow: Flow, sink_level: Int) {
  var path = List<Int>(), node = flow.source
  loop {
    if path.size == sink_level {
      flow.send(path, bottleneck(flow, path))
      path.clear()
      node = flow.source
    } else if @onward_arc(flow, node, sink_level) is some(arc) {
      path.push(arc.link)
      node = arc.target
    } else {
      dead_end = path.pop() else return
      node = flow.links[dead_end].other_end(node)
      @next_arc[node] += 1
    }
  }
}

// Returns the node's next arc that has room and goes one level further. The last has to be a sink.
fn Search.onward_arc(edit self, flow: Flow, node: Int, sink_level: Int) -> Arc? {
  level = @level[node] + 1
  while @next_arc[node] < @first_arc[node + 1] {
    arc = @arcs[@next_arc[node]]
    is_onward = if level == sink_level {
      flow.is_sink(arc.target)
    } else {
      @level[arc.target] == level
    }

    if is_onward and flow.room(arc.link, node) > 0 { return arc }
    @next_arc[node] += 1
  }

  none
}

// The most that a path from the source has room for.
fn bottleneck(flow: Flow, path: [Int]) -> Int {
  var least = Int.max_value(), node = flow.source
  for link in path {
    least = min(least, flow.room(link, node))
    node = flow.links[link].other_end(node)
  }

  least
}
