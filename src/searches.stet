// Finds minimum cuts by Dinic's algorithm. One Search serves for many cuts in the same graph, and
// each of them only costs as much as the part of the graph that it looks at.

part proofs/filling, proofs/progress, proofs/waves

import ./arcs { Arc, Arcs }
import ./budgets { Budget }
import ./flows { Flow, Link, Side, leads }
import ./graphs { max_total_cost }
import ./rules { are_apart }

const unreached = 0

// How far the search from one side has got.
data Wave {
  // The nodes that it has reached, nearest first. Its front is those from `front_start` on, which
  // are `depth` links from where it started and have `front_arcs` arcs between them.
  reached: List<Int> = [],
  front_start: Int = 0,
  depth: Int = 0,
  front_arcs: Int = 0,
}

pub type Search {
  pub readonly arcs: Arcs,
  // A reached node's level is 1, 2, 3 and so on from the source, or -1, -2, -3 from the sink.
  level: List<Int>,
  // The first of a reached node's arcs that may still lead to a sink in this round.
  next_arc: List<Int>,
  from_source: Wave = Wave {},
  from_sink: Wave = Wave {},
}

// The links of a cut, and a label for each node that says which side of it the node is on.
pub data Cut { links: List<Int>, sides: ProofOnly<List<Int>> }

// Whether the cut has exactly those of these links that join its two sides.
pub spec fn Cut.is_border(self, links: [Link]) -> Bool { lists_border(@links, @sides, links) }

// Whether the cut parts the flow's ends, and costs just what the flow carries. Then it's a cheapest
// cut, and the flow is at its maximum.
pub spec fn Cut.is_filled_by(self, flow: Flow) -> Bool {
  @sides.size == flow.is_terminal.size and flow.fills(@sides) and @is_border(flow.links)
}

spec fn lists_border(cut: [Int], sides: [Int], links: [Link]) -> Bool {
  (every index in cut {
    0 <= index < links.size and are_apart(sides, links[index].from, links[index].to)
  })
    and every index, link in links {
      if are_apart(sides, link.from, link.to) { cut.has(index) }
    }
}

// Whether this search was made for links with the same ends as this flow's.
pub spec fn Search.suits(self, flow: Flow) -> Bool {
  @level.size == flow.is_terminal.size
    and @next_arc.size == @level.size
    and @arcs.are_of(@level.size, flow.links)
    and @lists_reached(:source)
    and @lists_reached(:sink)
}

pub fn Search.new(flow: Flow) -> Search {
  claim result.suits(flow)
  claim never panics
  claim terminates

  node_count = flow.is_terminal.size
  Search {
    arcs: Arcs(node_count, flow.links),
    level: List.filled(node_count, unreached),
    next_arc: List.filled(node_count, 0),
  }
}

// Raises the flow, and returns a cheapest cut once it's at its maximum. If that takes more than
// about this many steps it returns none, and another call can go on.
pub fn Search.try_min_cut(edit self, edit flow: Flow, steps: Int) -> Cut? {
  proved require @suits(flow) and flow.has_ends() and steps > 0
  claim flow.has_same_setup(old flow) and @suits(flow)
  claim if result is some(cut) { cut.is_filled_by(flow) } else { flow.total > old flow.total }
  claim never panics
  claim terminates

  var budget = Budget { left: steps }
  loop {
    invariant flow.total >= old flow.total
    decreases max_total_cost - flow.total

    match @find_levels(flow, edit budget) {
      :met => @fill_shortest_paths(edit flow, edit budget)
      :enclosed(side) => {
        proof enclosed_wave_is_a_min_cut(self, flow, side)
        return Cut { links: @border(side, proof_only(flow)), sides: proof_only(@sides(side)) }
      }
    }

    if budget.left == 0 { return none }
  }
}

// Either a path has room, or a wave has stopped short, and so holds one side of a minimum cut.
type Outcome = met | enclosed(Side)

// Searches breadth first along links that have room. If there's one sink, it searches from both
// ends, which in a well-connected graph reaches only a small share of the nodes.
fn Search.find_levels(edit self, flow: Flow, edit budget: Budget) -> Outcome {
  proved require @suits(flow) and flow.has_ends()
  claim @is_searching(flow)
  claim @is_filling(flow)
  claim @is_connected(flow, :source) and @is_connected(flow, :sink)
  claim if result is :met { @has_met(flow) }
  claim if result is :enclosed(side) { @is_enclosed(flow, side) }
  claim never panics
  claim terminates

  @start_waves(flow)
  loop {
    invariant @is_searching(flow) and @is_at_rest(flow, :source) and @is_at_rest(flow, :sink)
    decreases 2 * Size.largest() - @from_source.depth - @from_sink.depth

    is_sink_cheaper = flow.sinks is :node(_) and @from_sink.front_arcs < @from_source.front_arcs
    side: Side = if is_sink_cheaper { :sink } else { :source }
    if @wave(side).front_arcs == 0 { return :enclosed(side) }
    budget.spend(@wave(side).front_arcs)
    if @advance(flow, side) { return :met }
  }
}

fn Search.start_waves(edit self, flow: Flow) {
  proved require @suits(flow) and flow.has_ends()
  claim @is_searching(flow) and @is_at_rest(flow, :source) and @is_at_rest(flow, :sink)
  claim @is_connected(flow, :source) and @is_connected(flow, :sink)
  claim never panics
  claim terminates

  unreach(edit @level, @from_source.reached)
  unreach(edit @level, @from_sink.reached)
  prove every level in @level { level == unreached }
  @from_source = Wave {}
  @from_sink = Wave {}

  @reach(:source, flow.source, 1)
  if flow.sinks is :node(sink) { @reach(:sink, sink, -1) }
}

fn unreach(edit level: List<Int>, nodes: [Int]) {
  proved require every node in nodes { 0 <= node < level.size }
  claim level.size == (old level).size
  claim every node, now in level {
    now == if nodes.has(node) { unreached } else { (old level)[node] }
  }

  for node in nodes { level[node] = unreached }
}

fn Search.wave(self, side: Side) -> edit Wave {
  match side {
    :source => @from_source
    :sink => @from_sink
  }
}

fn Search.reach(edit self, side: Side, node: Int, level: Int) {
  proved require @next_arc.size == @level.size and @arcs.first.size == @level.size + 1
  proved require @level.get(node) == unreached and level != unreached
  proved require @wave(side).front_arcs <= reached_arcs(@arcs, @level, @level.size)
  claim @arcs == old @arcs and @level == (old @level).with_item_at(node, level)
  claim @next_arc == (old @next_arc).with_item_at(node, @arcs.start(node))
  claim @wave(side.other()) == (old self).wave(side.other())
  claim @wave(side).reached == (old self).wave(side).reached + [node]
  claim @wave(side).front_arcs == (old self).wave(side).front_arcs + @arcs.count_at(node)
  claim @wave(side).front_start == (old self).wave(side).front_start
  claim @wave(side).depth == (old self).wave(side).depth
  claim reached_arcs(@arcs, @level, @level.size)
    == reached_arcs(@arcs, old @level, @level.size) + @arcs.count_at(node)
  claim never panics
  claim terminates

  @level[node] = level
  @next_arc[node] = @arcs.first[node]
  arc_count = @arcs.first[node + 1] - @arcs.first[node]
  @wave(side).reached.push(node)
  @wave(side).front_arcs += arc_count
}

// Moves a wave's front one link further. If it meets the other side, it returns true instead.
fn Search.advance(edit self, flow: Flow, side: Side) -> Bool {
  proved require @is_searching(flow) and @is_at_rest(flow, side) and @is_at_rest(flow, side.other())
  proved require @wave(side).front_arcs != 0 and (side == :source or flow.sinks is :node(_))
  proved require @is_connected(flow, side) and @is_connected(flow, side.other())
  spec depth = (old self).wave(side).depth

  claim @is_searching(flow) and @wave(side.other()) == (old self).wave(side.other())
  claim @wave(side).depth == depth + Int(not result)
  claim @is_connected(flow, side) and @is_connected(flow, side.other())
  claim if result { @has_met(flow) }
  claim result or (@is_at_rest(flow, side) and @is_at_rest(flow, side.other()))
  claim never panics
  claim terminates

  front_end = @wave(side).reached.size
  level = (@wave(side).depth + 2) * side.sign
  @wave(side).front_arcs = 0
  for position in @wave(side).front_start..front_end {
    invariant @is_searching(flow) and @is_connected(flow, side)
    invariant @has_grown_from(old self, side)
    invariant @is_layered(side, front_end) and @counts_arcs(side, front_end)
    invariant every done in 0..position {
      @has_followed(
        flow,
        side,
        @wave(side).reached[done],
        @arcs.start(@wave(side).reached[done] + 1),
      )
    }

    node = @wave(side).reached[position]
    for at in @arcs.first[node]..@arcs.first[node + 1] {
      invariant @is_searching(flow) and @is_connected(flow, side)
      invariant @has_grown_from(old self, side)
      invariant @is_layered(side, front_end) and @counts_arcs(side, front_end)
      invariant every done in 0..position {
        @has_followed(
          flow,
          side,
          @wave(side).reached[done],
          @arcs.start(@wave(side).reached[done] + 1),
        )
      }

      invariant @has_followed(flow, side, node, at)

      arc = @arcs.list[at]
      if @is_on(side, arc.target) { continue }
      if flow.room(arc.link, if side == :source { node } else { arc.target }) == 0 { continue }
      prove leads(flow.links, arc.link, node, arc.target)
        and leads(flow.links, arc.link, arc.target, node)
      prove can_spread(flow, side, node, arc.target)
      if @level[arc.target] != unreached or flow.is_sink(arc.target) {
        proof spreads_no_further(old self, flow, side.other(), arc.target, node)
        prove if side == :source {
          @is_bridge(flow, node, arc.target)
        } else {
          @is_bridge(flow, arc.target, node)
        }

        return true
      }

      @reach(side, arc.target, level)
    }
  }

  @wave(side).front_start = front_end
  @wave(side).depth += 1
  false
}

fn Search.is_on(self, side: Side, node: Int) -> Bool { @level[node].sign() == side.sign }

// The links that lead out of what a wave has reached.
fn Search.border(self, side: Side, flow: ProofOnly<Flow>) -> List<Int> {
  proved require @suits(flow)
  claim lists_border(result, @sides(side), flow.links)
  claim never panics
  claim terminates

  var links = List<Int>()
  for position, node in @wave(side).reached {
    invariant every link in links { @leaves(flow, side, link) }
    invariant every done in @wave(side).reached[..position] {
      @has_listed(links, side, done, @arcs.start(done + 1))
    }

    for at in @arcs.first[node]..@arcs.first[node + 1] {
      invariant every link in links { @leaves(flow, side, link) }
      invariant every done in @wave(side).reached[..position] {
        @has_listed(links, side, done, @arcs.start(done + 1))
      }

      invariant @has_listed(links, side, node, at)

      arc = @arcs.list[at]
      if not @is_on(side, arc.target) { links.push(arc.link) }
    }
  }

  links
}

// The number of links in a shortest path, once the two sides have met.
fn Search.path_size(self) -> Int { @from_source.depth + 1 + @from_sink.depth }

// Sends flow along shortest paths until none of them has room, or the budget is spent. The search
// is depth first, with a stack of its own, since a path may be as long as the graph is large.
fn Search.fill_shortest_paths(edit self, edit flow: Flow, edit budget: Budget) {
  proved require @is_searching(flow) and @is_filling(flow) and flow.has_ends()
  proved require @is_connected(flow, :source) and @is_connected(flow, :sink) and @has_met(flow)
  claim flow.total > old flow.total
  claim flow.has_same_setup(old flow) and @suits(flow)
  claim never panics
  claim terminates

  var path = List<Int>(), node = flow.source
  spec var nodes: List<Int> = [node]
  loop {
    invariant flow.has_same_setup(old flow) and @has_same_levels(old self) and @is_filling(flow)
    invariant @is_following(flow, path, nodes) and node == nodes[path.size]
    invariant flow.has_room(path, nodes, 1)
    invariant flow.total > old flow.total
      or (identical(flow, old flow) and @skips_only_dead_ends(old flow))
    decreases (max_total_cost - flow.total, arcs_left(@next_arc), Size.largest() - path.size)

    if path.size == @path_size() {
      flow.send(path, proof_only(nodes), bottleneck(flow, path, proof_only(nodes)))
      budget.spend(path.size)
      if budget.left == 0 { return }
      path.clear()
      node = flow.source
      spec nodes = [node]
    } else if @onward_arc(flow, node, path.size + 1) is some(arc) {
      path.push(arc.link)
      node = arc.target
      spec nodes = nodes + [node]
    } else {
      proof if flow.total == old flow.total { source_is_no_dead_end(self, old flow) }
      dead_end = path.pop() else return
      node = flow.links[dead_end].other_end(node)
      spec nodes = nodes[..path.size + 1]
      @next_arc[node] += 1
    }
  }
}

// Returns the node's next arc that has room and can be step number `step` of a shortest path.
fn Search.onward_arc(edit self, flow: Flow, node: Int, step: Int) -> Arc? {
  proved require @is_filling(flow) and @step_of(flow, node) == step - 1
  proved require 1 <= step <= @from_source.depth + 1 + @from_sink.depth
  claim @has_same_levels(old self) and @is_filling(flow)
  claim @next_arc == (old @next_arc).with_item_at(node, @next_arc[node])
  claim @next_arc[node] >= (old @next_arc)[node]
  claim every at in (old @next_arc)[node]..@next_arc[node] { not @goes_onward(flow, node, at) }
  claim arcs_left(@next_arc) <= arcs_left(old @next_arc)
  claim (result is none) == (@next_arc[node] == @arcs.start(node + 1))
  claim if result is some(arc) {
    arc == @arcs.list[@next_arc[node]]
      and leads(flow.links, arc.link, node, arc.target)
      and @step_of(flow, arc.target) == step
      and flow.room_from(arc.link, node) > 0
  }

  claim never panics
  claim terminates

  steps_left = @path_size() - step
  level = if step <= @from_source.depth { step + 1 } else { -(steps_left + 1) }
  while @next_arc[node] < @arcs.first[node + 1] {
    invariant @has_same_levels(old self) and @is_filling(flow)
    invariant @next_arc == (old @next_arc).with_item_at(node, @next_arc[node])
    decreases @arcs.start(node + 1) - @next_arc[node]

    arc = @arcs.list[@next_arc[node]]
    is_onward = if steps_left == 0 { flow.is_sink(arc.target) } else { @level[arc.target] == level }
    if is_onward and flow.room(arc.link, node) > 0 { return arc }
    @next_arc[node] += 1
  }

  none
}

// The most that a path from the source has room for.
fn bottleneck(flow: Flow, path: [Int], nodes: ProofOnly<List<Int>>) -> Int {
  proved require flow.has_room(path, nodes, 1)
  claim result > 0 and flow.has_room(path, nodes, result)
  claim never panics
  claim terminates

  var least = Int.max_value(), node = flow.source
  for step, link in path {
    invariant node == nodes[step] and least > 0
    invariant every done in 0..step { flow.room_from(path[done], nodes[done]) >= least }

    least = min(least, flow.room(link, node))
    node = flow.links[link].other_end(node)
  }

  least
}
