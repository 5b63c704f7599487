// Why each round of the search sends something, so that it can't go on forever. Once the waves have
// met there's a shortest path with room, and the depth-first search can't miss it.

part of searches

// Whether some link has room from one node to another.
spec fn is_open(flow: Flow, from: Int, to: Int) -> Bool {
  any link in 0..flow.links.size {
    leads(flow.links, link, from, to) and flow.room_from(link, from) > 0
  }
}

spec fn can_spread(flow: Flow, side: Side, node: Int, target: Int) -> Bool {
  if side == :source { is_open(flow, node, target) } else { is_open(flow, target, node) }
}

// Whether a wave could get to this node from one that's a link nearer to its start.
spec fn Search.is_fed(self, flow: Flow, side: Side, node: Int) -> Bool {
  any nearer in 0..@level.size {
    @rank(side, nearer) == @rank(side, node) - 1 and can_spread(flow, side, nearer, node)
  }
}

spec fn Search.is_connected(self, flow: Flow, side: Side) -> Bool {
  every node in 0..@level.size { @rank(side, node) <= 1 or @is_fed(flow, side, node) }
}

// Whether a link with room leads from the source's front to the sink's, or to a sink.
spec fn Search.is_bridge(self, flow: Flow, from: Int, to: Int) -> Bool {
  @step_of(flow, from) == @from_source.depth
    and @step_of(flow, to) == @from_source.depth + 1
    and is_open(flow, from, to)
}

spec fn Search.has_met(self, flow: Flow) -> Bool {
  any from in 0..@level.size {
    any to in 0..@level.size { @is_bridge(flow, from, to) }
  }
}

spec fn Search.is_dead_end(self, flow: Flow, node: Int) -> Bool {
  not flow.may_end_at(node) and @next_arc.get(node) == @arcs.start(node + 1)
}

// Whether the arc at `at` has room, and takes a shortest path one step on from its node.
spec fn Search.goes_onward(self, flow: Flow, node: Int, at: Int) -> Bool {
  0 <= at < @arcs.list.size
    and @step_of(flow, @arcs.list[at].target) == @step_of(flow, node) + 1
    and flow.room_from(@arcs.list[at].link, node) > 0
}

spec fn Search.skips_only_dead_ends(self, flow: Flow) -> Bool {
  every node, next in @next_arc {
    every at in @arcs.start(node)..next {
      if @rank(:source, node) != unreached and @goes_onward(flow, node, at) {
        @is_dead_end(flow, @arcs.list[at].target)
      }
    }
  }
}

// A node that a wave has put behind its front has no way left to spread.
proof fn spreads_no_further(search: Search, flow: Flow, side: Side, node: Int, target: Int) {
  require search.suits(flow), search.has_spread(flow, side, search.wave(side).depth)
  claim if 0 < search.rank(side, node) <= search.wave(side).depth
      and can_spread(flow, side, node, target) {
    search.rank(side, target) > 0
  }
}

proof fn dead_ends_lead_to_dead_ends(search: Search, flow: Flow) {
  require search.is_filling(flow), search.skips_only_dead_ends(flow)
  claim every from in 0..search.level.size {
    every to in 0..search.level.size {
      if is_open(flow, from, to)
          and search.is_dead_end(flow, from)
          and 0 < search.step_of(flow, to)
          and search.step_of(flow, to) == search.step_of(flow, from) + 1 {
        search.is_dead_end(flow, to)
      }
    }
  }
}

// If the source were a dead end, so would its whole wave be, and then the far end of the bridge.
// But each node of the sink's wave leads on to the sink.
proof fn source_is_no_dead_end(search: Search, flow: Flow) {
  require search.is_filling(flow), search.skips_only_dead_ends(flow)
  require search.is_connected(flow, :source), search.is_connected(flow, :sink), search.has_met(flow)
  claim not search.is_dead_end(flow, flow.source)

  dead_ends_lead_to_dead_ends(search, flow)
  if search.is_dead_end(flow, flow.source) {
    source_wave_dies(search, flow, search.from_source.depth + 1)
    sink_wave_lives(search, flow, search.from_sink.depth + 1)
  }
}

proof fn source_wave_dies(search: Search, flow: Flow, rank: Int) {
  require search.is_filling(flow), search.skips_only_dead_ends(flow)
  require search.is_connected(flow, :source), search.is_dead_end(flow, flow.source)
  require 1 <= rank <= search.from_source.depth + 1
  claim every node in 0..search.level.size {
    if search.rank(:source, node) == rank { search.is_dead_end(flow, node) }
  }

  dead_ends_lead_to_dead_ends(search, flow)
  if rank > 1 { source_wave_dies(search, flow, rank - 1) }
}

proof fn sink_wave_lives(search: Search, flow: Flow, rank: Int) {
  require search.is_filling(flow), search.skips_only_dead_ends(flow)
  require search.is_connected(flow, :sink), 1 <= rank <= search.from_sink.depth + 1
  claim every node in 0..search.level.size {
    if search.rank(:sink, node) == rank { not search.is_dead_end(flow, node) }
  }

  dead_ends_lead_to_dead_ends(search, flow)
  if rank > 1 { sink_wave_lives(search, flow, rank - 1) }
}
