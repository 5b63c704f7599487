// Finds a maximum flow by the push-relabel method of Goldberg and Tarjan. The source fills all of
// its links, and what each node holds then runs downhill, highest first. Whatever shares a stretch
// of its way moves along it together, and the ways needn't be equally long.
//
// It's only proved that a flood gives a valid flow. A search shows that it's the largest.

import ./arcs { Arcs }
import ./eddies
import ./flows { Flow, leads }
import ./preflows { Preflow }
import ./slopes { Slope, stranded }

// What can't reach a sink goes back the way that it came, so that it takes up no capacity.
type Direction = to_sinks | back_to_source

pub type Flood { preflow: Preflow }

pub spec fn Flood.suits(self, flow: Flow, arcs: Arcs) -> Bool {
  @preflow.suits(flow) and arcs.are_of(@preflow.held.size, @preflow.links)
}

pub fn Flood.new(flow: Flow, arcs: Arcs) -> Flood {
  proved require flow.has_ends() and arcs.are_of(flow.is_terminal.size, flow.links)
  claim result.suits(flow, arcs)
  claim never panics
  claim terminates

  var preflow = Preflow(flow)
  for at in arcs.first[flow.source]..arcs.first[flow.source + 1] {
    arc = arcs.list[at]
    preflow.push(arc.link, flow.source, arc.target, room(preflow, :to_sinks, arc.link, flow.source))
  }

  Flood { preflow }
}

// Carries on for about as long as it takes to go over the graph a few times. Once it's finished, it
// replaces the flow, and returns true.
pub fn Flood.advance(edit self, edit flow: Flow, arcs: Arcs) -> Bool {
  proved require flow.has_ends() and @suits(flow, arcs)
  claim @suits(flow, arcs) and flow.has_same_setup(old flow) and flow.total >= old flow.total
  claim never panics
  claim terminates

  is_finished = drain(edit @preflow, flow, arcs, :to_sinks)
    and drain(edit @preflow, flow, arcs, :back_to_source)
    and eddies.remove(edit @preflow, arcs)
  if is_finished { @preflow.offer(edit flow) }
  is_finished
}

// Returns whether all that can move in this direction has done so. Heights go out of date as links
// fill, so it stops after a while, and the next call measures them again.
fn drain(edit preflow: Preflow, flow: Flow, arcs: Arcs, direction: Direction) -> Bool {
  proved require preflow.suits(flow) and arcs.are_of(preflow.held.size, preflow.links)
  claim preflow.suits(flow)
  claim never panics
  claim terminates

  var slope = measure(preflow, flow, arcs, direction)
  var node = slope.take_highest() else return true

  // For each node, the first arc that may still lead down, and the link that last brought it some.
  var next_arc = copy arcs.first, fed_by = List.filled(preflow.held.size, -1)
  for _ in 0..2 * arcs.sweep() {
    invariant every other, at in next_arc { at >= arcs.first[other] }

    if preflow.held[node] <= 0 or slope.heights[node] == stranded {
      node = slope.take_highest() else return true
    } else if next_arc[node] < arcs.first[node + 1] {
      arc = arcs.list[next_arc[node]]
      is_down = slope.heights[arc.target] < slope.heights[node]
      space = if is_down { room(preflow, direction, arc.link, node) } else { 0 }
      if space == 0 {
        next_arc[node] += 1
        continue
      }

      if preflow.held[arc.target] == 0 { slope.wait(arc.target) }
      preflow.push(arc.link, node, arc.target, min(space, preflow.held[node]))
      fed_by[arc.target] = arc.link
    } else if lowest_arc(preflow, arcs, direction, slope.heights, node, fed_by[node]) is some(at) {
      next_arc[node] = at
      slope.raise_above(node, arcs.list[at].target)
    } else {
      slope.strand(node)
    }
  }

  false
}

fn room(preflow: Preflow, direction: Direction, link: Int, node: Int) -> Int {
  match direction {
    :to_sinks => preflow.room(link, node)
    :back_to_source => max(0, -preflow.sent(link, node))
  }
}

// Of a node's arcs that have room, finds one to the lowest node. In a tie it doesn't turn back
// along `fed_by`, or a flood would go over the same long stretch again for each step forward.
fn lowest_arc(
  preflow: Preflow,
  arcs: Arcs,
  direction: Direction,
  heights: [Int],
  node: Int,
  fed_by: Int,
) -> Int? {
  proved require arcs.are_of(preflow.held.size, preflow.links)
  proved require 0 <= node < heights.size and heights.size == preflow.held.size
  claim if result is some(at) { arcs.start(node) <= at < arcs.start(node + 1) }
  claim never panics
  claim terminates

  var best: Int? = none, least = (stranded, false)
  for at in arcs.first[node]..arcs.first[node + 1] {
    arc = arcs.list[at]
    rank = (heights[arc.target], arc.link == fed_by)
    if rank < least and room(preflow, direction, arc.link, node) > 0 {
      best = at
      least = rank
    }
  }

  best
}

// Gives each node the number of links in its shortest way down, by a breadth-first search.
fn measure(preflow: Preflow, flow: Flow, arcs: Arcs, direction: Direction) -> Slope {
  proved require preflow.suits(flow) and arcs.are_of(preflow.held.size, preflow.links)
  claim result.heights.size == preflow.held.size
  claim never panics
  claim terminates

  var slope = Slope(preflow.held.size), queue = List<Int>()
  for node in 0..preflow.held.size {
    is_bottom = match direction {
      :to_sinks => flow.is_sink(node)
      :back_to_source => node == flow.source
    }

    if not is_bottom { continue }
    slope.place(node, none)
    queue.push(node)
  }

  for position in 0..preflow.held.size {
    invariant every placed in queue { slope.has_way_down(placed) }

    node = queue.get(position) else break
    for at in arcs.first[node]..arcs.first[node + 1] {
      arc = arcs.list[at]
      if slope.heights[arc.target] != stranded or flow.is_end(arc.target) { continue }
      if room(preflow, direction, arc.link, arc.target) == 0 { continue }
      slope.place(arc.target, node)
      queue.push(arc.target)
      if preflow.held[arc.target] > 0 { slope.wait(arc.target) }
    }
  }

  slope
}
