// What's true of a Search as its waves spread, and why a wave that stops holds a minimum cut.

part of searches

// A node's level as one side counts it. It's positive if that side has reached the node.
spec fn Search.rank(self, side: Side, node: Int) -> Int {
  if not 0 <= node < @level.size { return 0 }
  if side == :source { @level[node] } else { -@level[node] }
}

spec fn Search.lists_reached(self, side: Side) -> Bool {
  (every node in @wave(side).reached { @rank(side, node) > 0 }) and every node in 0..@level.size {
    if @rank(side, node) > 0 { @wave(side).reached.has(node) }
  }
}

// Whether the waves started from the flow's two ends, and the source's has reached no sink.
spec fn Search.is_anchored(self, flow: Flow) -> Bool {
  @rank(:source, flow.source) == 1
    and (every node, level in @level {
      (level <= 0 or not flow.may_end_at(node))
        and (level != 1 or node == flow.source)
        and (level != -1 or flow.may_end_at(node))
    })
    and match flow.sinks {
      :node(sink) => @rank(:sink, sink) == 1
      :other_terminals => @from_sink.depth == 0 and every level in @level { level >= 0 }
    }
}

// Whether a wave lists the nodes behind its front, then its front, and from `front_end` on the
// nodes just past it.
spec fn Search.is_layered(self, side: Side, front_end: Int) -> Bool {
  wave = @wave(side)
  0 <= wave.depth <= wave.front_start <= front_end <= wave.reached.size
    and every position, node in wave.reached {
      if position < wave.front_start {
        @rank(side, node) <= wave.depth
      } else {
        @rank(side, node) == wave.depth + if position < front_end { 1 } else { 2 }
      }
    }
}

// The room that a wave needs to get from `node` to `target`. The sink's goes against the flow.
spec fn room_for(flow: Flow, side: Side, link: Int, node: Int, target: Int) -> Int {
  flow.room_from(link, if side == :source { node } else { target })
}

// Whether a wave has followed those of a node's arcs that have room, up to the one at `end`.
spec fn Search.has_followed(self, flow: Flow, side: Side, node: Int, end: Int) -> Bool {
  every at in @arcs.start(node)..min(end, @arcs.list.size) {
    @rank(side, @arcs.list[at].target) > 0
      or room_for(flow, side, @arcs.list[at].link, node, @arcs.list[at].target) == 0
  }
}

// Whether a wave has followed all of the arcs of its nodes, up to those of this rank.
spec fn Search.has_spread(self, flow: Flow, side: Side, rank: Int) -> Bool {
  every node in 0..@level.size {
    if 0 < @rank(side, node) <= rank { @has_followed(flow, side, node, @arcs.start(node + 1)) }
  }
}

// The number of arcs at the reached nodes that are below `end`.
spec fn reached_arcs(arcs: Arcs, level: [Int], end: Int) -> Int {
  claim if 0 <= end < arcs.first.size { 0 <= result <= arcs.start(end) }

  if end <= 0 { return 0 }
  reached_arcs(arcs, level, end - 1)
    + if level.get(end - 1) == unreached { 0 } else { arcs.count_at(end - 1) }
}

// Whether `front_arcs` is too small to overflow, and is 0 just if the nodes from `start` on have no
// arcs. Its exact value only matters for speed.
spec fn Search.counts_arcs(self, side: Side, start: Int) -> Bool {
  wave = @wave(side)
  0 <= wave.front_arcs <= reached_arcs(@arcs, @level, @level.size)
    and if wave.front_arcs > 0 {
      start < wave.reached.size
    } else {
      every position, node in wave.reached { position < start or @arcs.count_at(node) == 0 }
    }
}

// What's true of a wave between its advances.
spec fn Search.is_at_rest(self, flow: Flow, side: Side) -> Bool {
  @is_layered(side, @wave(side).reached.size)
    and @has_spread(flow, side, @wave(side).depth)
    and @counts_arcs(side, @wave(side).front_start)
}

// Whether all that has changed is that one wave has reached some nodes that neither had.
spec fn Search.has_grown_from(self, before: Search, side: Side) -> Bool {
  @arcs == before.arcs
    and @wave(side.other()) == before.wave(side.other())
    and @wave(side).depth == before.wave(side).depth
    and @wave(side).front_start == before.wave(side).front_start
    and before.wave(side).reached.is_prefix_of(@wave(side).reached)
    and reached_arcs(@arcs, @level, @level.size) >= reached_arcs(@arcs, before.level, @level.size)
    and @level.size == before.level.size
    and every node, level in @level {
      level == before.level[node] or (before.level[node] == unreached and @rank(side, node) > 0)
    }
}

// What's true all through a breadth-first search.
spec fn Search.is_searching(self, flow: Flow) -> Bool {
  @suits(flow)
    and @is_anchored(flow)
    and every node, level in @level { level == unreached or @next_arc[node] == @arcs.start(node) }
}

// Whether a wave has started, and has nowhere left to go.
spec fn Search.is_enclosed(self, flow: Flow, side: Side) -> Bool {
  (side == :source or flow.sinks is :node(_)) and every node in 0..@level.size {
    if @rank(side, node) > 0 { @has_followed(flow, side, node, @arcs.start(node + 1)) }
  }
}

// Labels each node 1 if this wave has reached it, and 0 if not.
spec fn Search.sides(self, side: Side) -> List<Int> {
  claim result.size == @level.size
  claim every node, label in result { label == Int(@rank(side, node) > 0) }

  range_list(0, @level.size).map(node => Int(@rank(side, node) > 0))
}

// Whether a wave has reached just one end of a link.
spec fn Search.leaves(self, flow: Flow, side: Side, link: Int) -> Bool {
  0 <= link < flow.links.size
    and (@rank(side, flow.links[link].from) > 0) != (@rank(side, flow.links[link].to) > 0)
}

// Whether `links` has those of a node's arcs that leave a wave, up to the one at `end`.
spec fn Search.has_listed(self, links: [Int], side: Side, node: Int, end: Int) -> Bool {
  every at in @arcs.start(node)..min(end, @arcs.list.size) {
    @rank(side, @arcs.list[at].target) > 0 or links.has(@arcs.list[at].link)
  }
}

// Every link out of an enclosed wave is full, so that cut costs just what the flow carries.
proof fn enclosed_wave_is_a_min_cut(search: Search, flow: Flow, side: Side) {
  require search.is_searching(flow), search.is_enclosed(flow, side)
  claim flow.fills(search.sides(side))

  prove every index, link in flow.links {
    if search.rank(side, link.from) > 0 and search.rank(side, link.to) <= 0 {
      room_for(flow, side, index, link.from, link.to) == 0
    }
  }

  prove every index, link in flow.links {
    if search.rank(side, link.to) > 0 and search.rank(side, link.from) <= 0 {
      room_for(flow, side, index, link.to, link.from) == 0
    }
  }

  flows.full_cut_is_filled(flow, search.sides(side))
}
