// Finds minimum cuts by Dinic's algorithm. One Search serves for many cuts in the same graph, and
// each of them only costs as much as the part of the graph that it looks at.

import ./arcs { Arc, Arcs }
import ./flows { Flow }

const unreached = 0

// Where a breadth-first search starts.
table Side | sign: Int {
  source   | 1
  sink     | -1
}

// How far the search from one side has got.
data Wave {
  // The nodes that it has reached, nearest first. Its front is those from `front_start` on, which
  // are `depth` links from where it started and have `front_arcs` arcs between them.
  reached: List<Int> = [],
  front_start: Int = 0,
  depth: Int = 0,
  front_arcs: Int = 0,
}

pub type Search {
  arcs: Arcs,
  // A reached node's level is 1, 2, 3 and so on from the source, or -1, -2, -3 from the sink.
  level: List<Int>,
  // The first of a reached node's arcs that may still lead to a sink in this round.
  next_arc: List<Int>,
  from_source: Wave = Wave {},
  from_sink: Wave = Wave {},
}

pub fn Search.new(flow: Flow) -> Search {
  node_count = flow.is_terminal.size
  Search {
    arcs: Arcs(node_count, flow.links),
    level: List.filled(node_count, unreached),
    next_arc: List.filled(node_count, 0),
  }
}

// Raises the flow to its maximum, and returns the links of a cheapest cut between its source and
// its sinks. Their capacities add up to the flow's total.
pub fn Search.min_cut(edit self, edit flow: Flow) -> List<Int> {
  claim flow.has_same_setup(old flow)

  loop {
    match @find_levels(flow) {
      :met => @fill_shortest_paths(edit flow)
      :enclosed(side) => return @border(side)
    }
  }
}

// Either a path has room, or a wave has stopped short, and so holds one side of a minimum cut.
type Outcome = met | enclosed(Side)

// Searches breadth first along links that have room. If there's one sink, it searches from both
// ends, which in a well-connected graph reaches only a small share of the nodes.
fn Search.find_levels(edit self, flow: Flow) -> Outcome {
  for side in Side.all {
    for node in replace(edit @wave(side), Wave {}).reached { @level[node] = unreached }
  }

  @reach(:source, flow.source, 1)
  if flow.sinks is :node(sink) { @reach(:sink, sink, -1) }
  loop {
    is_sink_cheaper = flow.sinks is :node(_) and @from_sink.front_arcs < @from_source.front_arcs
    side: Side = if is_sink_cheaper { :sink } else { :source }
    if @wave(side).front_arcs == 0 { return :enclosed(side) }
    if @advance(flow, side) { return :met }
  }
}

fn Search.wave(self, side: Side) -> edit Wave {
  match side {
    :source => @from_source
    :sink => @from_sink
  }
}

fn Search.reach(edit self, side: Side, node: Int, level: Int) {
  @level[node] = level
  @next_arc[node] = @arcs.first[node]
  arc_count = @arcs.first[node + 1] - @arcs.first[node]
  @wave(side).reached.push(node)
  @wave(side).front_arcs += arc_count
}

// Moves a wave's front one link further. If it meets the other side, it returns true instead.
fn Search.advance(edit self, flow: Flow, side: Side) -> Bool {
  front_end = @wave(side).reached.size
  level = (@wave(side).depth + 2) * side.sign
  @wave(side).front_arcs = 0
  for position in @wave(side).front_start..front_end {
    node = @wave(side).reached[position]
    for at in @arcs.first[node]..@arcs.first[node + 1] {
      arc = @arcs.list[at]
      if @is_on(side, arc.target) { continue }
      if flow.room(arc.link, if side == :source { node } else { arc.target }) == 0 { continue }
      if @level[arc.target] != unreached or flow.is_sink(arc.target) { return true }
      @reach(side, arc.target, level)
    }
  }

  @wave(side).front_start = front_end
  @wave(side).depth += 1
  false
}

fn Search.is_on(self, side: Side, node: Int) -> Bool { @level[node].sign() == side.sign }

// The links that lead out of what a wave has reached.
fn Search.border(self, side: Side) -> List<Int> {
  var links = List<Int>()
  for node in @wave(side).reached {
    for arc in @arcs.list[@arcs.first[node]..@arcs.first[node + 1]] {
      if not @is_on(side, arc.target) { links.push(arc.link) }
    }
  }

  links
}

// The number of links in a shortest path, once the two sides have met.
fn Search.path_size(self) -> Int { @from_source.depth + 1 + @from_sink.depth }

// Sends flow along shortest paths until none of them has room. The search is depth first, with a
// stack of its own, since a path may be as long as the graph is large.
fn Search.fill_shortest_paths(edit self, edit flow: Flow) {
  claim flow.has_same_setup(old flow)

  var path = List<Int>(), node = flow.source
  loop {
    if path.size == @path_size() {
      flow.send(path, bottleneck(flow, path))
      path.clear()
      node = flow.source
    } else if @onward_arc(flow, node, path.size + 1) is some(arc) {
      path.push(arc.link)
      node = arc.target
    } else {
      dead_end = path.pop() else return
      node = flow.links[dead_end].other_end(node)
      @next_arc[node] += 1
    }
  }
}

// Returns the node's next arc that has room and can be step number `step` of a shortest path.
fn Search.onward_arc(edit self, flow: Flow, node: Int, step: Int) -> Arc? {
  steps_left = @path_size() - step
  level = if step <= @from_source.depth { step + 1 } else { -(steps_left + 1) }
  while @next_arc[node] < @arcs.first[node + 1] {
    arc = @arcs.list[@next_arc[node]]
    is_onward = if steps_left == 0 { flow.is_sink(arc.target) } else { @level[arc.target] == level }
    if is_onward and flow.room(arc.link, node) > 0 { return arc }
    @next_arc[node] += 1
  }

  none
}

// The most that a path from the source has room for.
fn bottleneck(flow: Flow, path: [Int]) -> Int {
  var least = Int.max_value(), node = flow.source
  for link in path {
    least = min(least, flow.room(link, node))
    node = flow.links[link].other_end(node)
  }

  least
}
