// A flow from one cluster to some others. Whatever flows has to cross every cut that parts them, so
// flows are the evidence for the lower bound.
//
// This module only keeps the books. A search sends flow along a path at a time, while a flood or
// the trees offer a whole flow in its place. It doesn't use the graph library's flows, which have
// 32-bit capacities and visit the whole graph for each terminal.

part proofs/flows

import ./graphs { Edge, Graph, max_total_cost }
import ./pieces { Pieces }
import ./rules { are_apart, cost_of, cuts }

// There's a link for each edge, between the first nodes of the clusters at its ends. So an
// uncuttable edge becomes a loop, which never carries anything.
pub data Link { from: Int, to: Int, capacity: Int }

pub fn Link.other_end(self, node: Int) -> Int {
  if node == @from { @to } else { @from }
}

pub spec fn have_known_ends(links: [Link], node_count: Int) -> Bool {
  every link in links { 0 <= link.from < node_count and 0 <= link.to < node_count }
}

// Whether the link at `index` joins these two different nodes.
pub spec fn leads(links: [Link], index: Int, a: Int, b: Int) -> Bool {
  0 <= index < links.size
    and a != b
    and ((links[index].from == a and links[index].to == b)
      or (links[index].from == b and links[index].to == a))
}

// Where a flow may end.
pub type Sinks = node(Int) | other_terminals

// The end of a flow that a search or a tree starts from. A search counts its levels by the sign.
pub table Side | sign: Int {
  source       | 1
  sink         | -1
}

pub spec fn Side.other(self) -> Side {
  if self == :source { :sink } else { :source }
}

pub type Flow {
  pub readonly links: List<Link>,
  pub readonly is_terminal: List<Bool>,
  pub readonly source: Int = 0,
  pub readonly sinks: Sinks = :other_terminals,
  pub readonly total: Int = 0,
  // What each link carries from its `from` to its `to`. It's negative for the other direction.
  carried: List<Int>,
  // The links that may carry something, so that a small flow is quick to clear.
  used: List<Int> = [],
}
  claim have_known_ends(@links, @is_terminal.size)
  claim every link in @links { 0 <= link.capacity <= max_total_cost }
  claim total_capacity(@links) <= max_total_cost and 0 <= @total <= max_total_cost
  claim fits(@carried, @links)
  claim every link in @used { 0 <= link < @links.size }
  claim every link, amount in @carried { amount == 0 or @used.has(link) }

  // The whole flow leaves any piece that has the source and no sink.
  claim every rival: List<Int> {
    if shuts_out_sinks(rival, @source, @sinks, @is_terminal) {
      outflow(rival, @source, @links, @carried) == @total
    }
  }

// Whether `rival` parts the source from every sink.
pub spec fn shuts_out_sinks(rival: [Int], source: Int, sinks: Sinks, is_terminal: [Bool]) -> Bool {
  match sinks {
    :node(sink) => are_apart(rival, source, sink)
    :other_terminals => every node, flag in is_terminal {
      if flag and node != source { are_apart(rival, source, node) }
    }
  }
}

pub spec fn total_capacity(links: [Link]) -> Int { links.sum(link => link.capacity) }

// Whether these are the same links as before, though they may have less capacity.
pub spec fn are_narrowed(links: [Link], before: [Link]) -> Bool {
  links.size == before.size and every index, link in links {
    link.from == before[index].from
      and link.to == before[index].to
      and link.capacity <= before[index].capacity
  }
}

// Whether each of these links stands for the edge at the same position.
pub spec fn are_links_of(links: [Link], graph: Graph, clusters: Pieces) -> Bool {
  have_ends_of(links, graph, clusters)
    and every index, link in links { link.capacity == (graph.edges[index].cost else 0) }
}

pub spec fn have_ends_of(links: [Link], graph: Graph, clusters: Pieces) -> Bool {
  links.size == graph.edges.size and every index, link in links {
    link.from == clusters.leader_of(graph.edges[index].from)
      and link.to == clusters.leader_of(graph.edges[index].to)
  }
}

// The capacity of the links that `rival` cuts.
pub spec fn cut_capacity(rival: [Int], links: [Link]) -> Int {
  links.sum(link => if are_apart(rival, link.from, link.to) { link.capacity } else { 0 })
}

// The capacity of the links that have one end in the source's piece.
pub spec fn border_capacity(rival: [Int], source: Int, links: [Link]) -> Int {
  links.sum(link => if are_apart(rival, source, link.from) != are_apart(rival, source, link.to) {
    link.capacity
  } else {
    0
  })
}

pub spec fn Flow.has_same_setup(self, other: Flow) -> Bool {
  @links == other.links
    and @is_terminal == other.is_terminal
    and @source == other.source
    and @sinks == other.sinks
}

// A flow is no larger than any cut around its source.
pub proof fn fits_through_borders(flow: Flow) {
  claim every rival: List<Int> {
    if shuts_out_sinks(rival, flow.source, flow.sinks, flow.is_terminal) {
      flow.total <= border_capacity(rival, flow.source, flow.links)
    }
  } by {
    // The total is what leaves the source's piece, and no link carries more than its capacity.
    outflow_fits(rival, flow.source, flow.links, flow.carried)
  }
}

// Whether the source and any one sink are different nodes of the graph.
pub spec fn Flow.has_ends(self) -> Bool {
  0 <= @source < @is_terminal.size
    and if @sinks is :node(sink) { 0 <= sink < @is_terminal.size and sink != @source } else { true }
}

pub spec fn Flow.may_end_at(self, node: Int) -> Bool {
  match @sinks {
    :node(sink) => node == sink
    :other_terminals => @is_terminal.get(node) == true and node != @source
  }
}

pub spec fn Flow.room_from(self, link: Int, node: Int) -> Int {
  if not 0 <= link < min(@links.size, @carried.size) { return 0 }
  @links[link].capacity - if node == @links[link].from { @carried[link] } else { -@carried[link] }
}

// Whether `sides` parts the source from the sinks by a cut that costs just what the flow carries.
// No cut can cost less, and no flow can carry more.
pub spec fn Flow.fills(self, sides: [Int]) -> Bool {
  shuts_out_sinks(sides, @source, @sinks, @is_terminal) and cut_capacity(sides, @links) == @total
}

pub proof fn full_cut_is_filled(flow: Flow, sides: List<Int>) {
  require flow.has_ends()
  require sides.size == flow.is_terminal.size, every label in sides { 0 <= label <= 1 }
  require shuts_out_sinks(sides, flow.source, flow.sinks, flow.is_terminal)
  require every index, link in flow.links {
    if are_apart(sides, link.from, link.to) {
      flow.room_from(
        index,
        if are_apart(sides, flow.source, link.to) { link.from } else { link.to },
      ) == 0
    }
  }

  claim flow.fills(sides)

  full_outflow(sides, flow.source, flow.links, flow.carried)
}

// `terminals` are the leaders of their clusters.
pub fn Flow.new(graph: Graph, clusters: Pieces, terminals: [Int]) -> Flow {
  proved require clusters.piece_of.size == graph.node_count
  proved require every terminal in terminals { 0 <= terminal < graph.node_count }
  claim are_links_of(result.links, graph, clusters) and result.is_terminal.size == graph.node_count
  claim every node, flag in result.is_terminal { flag == terminals.has(node) }
  claim every rival: List<Int> {
    if clusters.stays_with_leaders(rival) {
      cut_capacity(rival, result.links) == cost_of(rival, graph.edges)
    }
  }

  claim never panics
  claim terminates

  links = graph.edges.map(edge => Link {
    from: clusters.leader(edge.from),
    to: clusters.leader(edge.to),
    capacity: edge.cost else 0,
  })

  var is_terminal = List.filled(graph.node_count, false)
  for terminal in terminals { is_terminal[terminal] = true }
  carried = List.filled(graph.edges.size, 0)
  prove every rival: List<Int> {
    if clusters.stays_with_leaders(rival) {
      cut_capacity(rival, links) == cost_of(rival, graph.edges)
    }
  } by {
    // Such an answer cuts a link exactly if it cuts that link's edge.
    links_cost_as_edges(rival, links, rival, graph.edges)
  }

  Flow { links, is_terminal, carried }
}

// Moves the links' ends to the leaders of other clusters, and keeps the capacity that they have
// left.
pub fn Flow.relink(edit self, graph: Graph, clusters: Pieces) {
  proved require @links.size == graph.edges.size and @is_terminal.size == graph.node_count
  proved require clusters.piece_of.size == graph.node_count
  claim have_ends_of(@links, graph, clusters) and @is_terminal == old @is_terminal
  claim every index, link in @links { link.capacity == (old @links)[index].capacity }
  claim never panics
  claim terminates

  @clear()
  for index, edge in graph.edges {
    @links[index].from = clusters.leader(edge.from)
    @links[index].to = clusters.leader(edge.to)
  }
}

// Starts an empty flow between other ends.
pub fn Flow.restart(edit self, source: Int, sinks: Sinks) {
  claim @source == source and @sinks == sinks
  claim @links == old @links and @is_terminal == old @is_terminal
  claim never panics
  claim terminates

  @clear()
  @source = source
  @sinks = sinks
}

fn Flow.clear(edit self) {
  claim @has_same_setup(old self) and @total == 0 and every amount in @carried { amount == 0 }

  for link in @used { @carried[link] = 0 }

  @used.clear()
  @total = 0
}

pub fn Flow.is_sink(self, node: Int) -> Bool { is_sink_of(node, @source, @sinks, @is_terminal) }

pub fn Flow.is_end(self, node: Int) -> Bool { node == @source or @is_sink(node) }

fn is_sink_of(node: Int, source: Int, sinks: Sinks, is_terminal: [Bool]) -> Bool {
  match sinks {
    :node(sink) => node == sink
    :other_terminals => is_terminal[node] and node != source
  }
}

// How much more a link can carry away from one of its ends.
pub fn Flow.room(self, link: Int, node: Int) -> Int {
  leaving = if node == @links[link].from { @carried[link] } else { -@carried[link] }
  @links[link].capacity - leaving
}

// Whether these links lead from the source through these nodes, and each has room for the amount.
pub spec fn Flow.has_room(self, path: [Int], nodes: [Int], amount: Int) -> Bool {
  nodes.size == path.size + 1 and nodes[0] == @source and every step, link in path {
    leads(@links, link, nodes[step], nodes[step + 1]) and @room_from(link, nodes[step]) >= amount
  }
}

// Sends an amount along a path of links, which has to lead from the source to a sink and have room.
pub fn Flow.send(edit self, path: [Int], nodes: ProofOnly<List<Int>>, amount: Int) {
  proved require @has_ends() and amount > 0
  proved require @has_room(path, nodes, amount) and @may_end_at(nodes[path.size])
  proved require every later in 0..nodes.size {
    every step in 0..later { nodes[step] != nodes[later] }
  }

  claim @has_same_setup(old self) and @total == old @total + amount
  claim never panics
  claim terminates

  var node = @source
  for step, index in path {
    invariant node == nodes[step]
    invariant every later in step..path.size {
      @carried[path[later]] == (old @carried)[path[later]]
    }

    // The new amount counts as having left the source's piece while `node` is outside it.
    invariant every rival: List<Int> {
      if shuts_out_sinks(rival, @source, @sinks, @is_terminal) {
        outflow(rival, @source, @links, @carried)
          == @total + if are_apart(rival, @source, node) { amount } else { 0 }
      }
    }

    link = @links[index]
    if node != link.from and node != link.to { panic("each link of a path follows the last") }
    carried = @carried[index] + if node == link.from { amount } else { -amount }
    if carried.abs() > link.capacity { panic("a path has room for what's sent") }
    if @carried[index] == 0 { @used.push(index) }
    prove every rival: List<Int> {
      outflow(rival, @source, @links, @carried.with_item_at(index, carried))
        == outflow(rival, @source, @links, @carried)
          + leaving(rival, @source, link, carried)
          - leaving(rival, @source, link, @carried[index])
    }

    @carried[index] = carried
    node = link.other_end(node)
  }

  if not is_sink_of(node, @source, @sinks, @is_terminal) { panic("a path ends at a sink") }

  // The total can't overflow, since it all crosses the cut that leaves each node by itself.
  spec alone = range_list(0, @is_terminal.size)
  proof outflow_fits(alone, @source, @links, @carried)
  @total += amount
}

// Puts another flow between the same ends in this one's place.
pub fn Flow.replace(edit self, take carried: List<Int>, total: Int) {
  proved require fits(carried, @links) and 0 <= total <= max_total_cost
  proved require every rival: List<Int> {
    if shuts_out_sinks(rival, @source, @sinks, @is_terminal) {
      outflow(rival, @source, @links, carried) == total
    }
  }

  claim @has_same_setup(old self) and @total == total
  claim never panics
  claim terminates

  @carried = carried
  @used = List.filled_by(@links.size, link => link)
  @total = total
}

// Takes what the flow carries out of the links' capacities, so that later flows fit beside it.
pub fn Flow.use_up(edit self) {
  claim every rival: List<Int> {
    if shuts_out_sinks(rival, old @source, old @sinks, old @is_terminal) {
      cut_capacity(rival, @links) + old @total <= cut_capacity(rival, old @links)
    }
  }

  claim are_narrowed(@links, old @links) and @is_terminal == old @is_terminal
  claim never panics
  claim terminates

  for at, link in @used {
    invariant every other, amount in @carried {
      if amount == 0 {
        is_drained(@links[other], (old @links)[other], (old @carried)[other])
      } else {
        @used[at..].has(other)
          and amount == (old @carried)[other]
          and @links[other] == (old @links)[other]
      }
    }

    @links[link].capacity -= @carried[link].abs()
    @carried[link] = 0
  }

  prove every rival: List<Int> {
    cut_capacity(rival, @links) + outflow(rival, @source, old @links, old @carried)
      <= cut_capacity(rival, old @links)
  } by {
    draining_lowers_cut(rival, @source, @links, old @links, old @carried)
  }

  @used.clear()
  @total = 0
}

// Leaves some links out of later flows, as if they'd been cut.
pub fn Flow.close(edit self, links: [Int]) {
  proved require every link in links { 0 <= link < @links.size }
  claim are_narrowed(@links, old @links) and @is_terminal == old @is_terminal
  claim every index, link in @links {
    link.capacity == if links.has(index) { 0 } else { (old @links)[index].capacity }
  }

  claim never panics
  claim terminates

  @clear()
  for link in links { @links[link].capacity = 0 }
}
