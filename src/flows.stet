// A flow from one cluster to some others. Whatever flows has to cross every cut that parts them, so
// flows are the evidence for the lower bound.
//
// This module only keeps the books, and min_cuts chooses the paths. It doesn't use the graph
// library's flows, which have 32-bit capacities and visit the whole graph for each terminal.

import ./graphs { Graph }
import ./pieces { Pieces }

// There's a link for each edge, between the first nodes of the clusters at its ends. So an
// uncuttable edge becomes a loop, which never carries anything.
pub data Link { from: Int, to: Int, capacity: Int }

pub fn Link.other_end(self, node: Int) -> Int {
  if node == @from { @to } else { @from }
}

// Where a flow may end.
pub type Sinks = node(Int) | other_terminals

pub type Flow {
  pub readonly links: List<Link>,
  pub readonly is_terminal: List<Bool>,
  pub readonly source: Int = 0,
  pub readonly sinks: Sinks = :other_terminals,
  pub readonly total: Int = 0,
  // What each link carries from its `from` to its `to`. It's negative for the other direction.
  carried: List<Int>,
  // The links that may carry something, so that a small flow is quick to clear.
  used: List<Int> = [],
}

// `terminals` are the leaders of their clusters.
pub fn Flow.new(graph: Graph, clusters: Pieces, terminals: [Int]) -> Flow {
  links = graph.edges.map(edge => Link {
    from: clusters.leader(edge.from),
    to: clusters.leader(edge.to),
    capacity: edge.cost else 0,
  })

  var is_terminal = List.filled(graph.node_count, false)
  for terminal in terminals { is_terminal[terminal] = true }
  Flow { links, is_terminal, carried: List.filled(graph.edges.size, 0) }
}

// Starts an empty flow between other ends.
pub fn Flow.restart(edit self, source: Int, sinks: Sinks) {
  @clear()
  @source = source
  @sinks = sinks
}

fn Flow.clear(edit self) {
  for link in @used { @carried[link] = 0 }
  @used.clear()
  @total = 0
}

pub fn Flow.is_sink(self, node: Int) -> Bool {
  match @sinks {
    :node(sink) => node == sink
    :other_terminals => @is_terminal[node] and node != @source
  }
}

// How much more a link can carry away from one of its ends.
pub fn Flow.room(self, link: Int, node: Int) -> Int {
  leaving = if node == @links[link].from { @carried[link] } else { -@carried[link] }
  @links[link].capacity - leaving
}

// Sends an amount along a path of links, which has to lead from the source to a sink and have room.
pub fn Flow.send(edit self, path: [Int], amount: Int) {
  var node = @source
  for index in path {
    link = @links[index]
    if node != link.from and node != link.to { panic("each link of a path follows the last") }
    if not 0 < amount <= @room(index, node) { panic("a path has room for what's sent") }
    if @carried[index] == 0 { @used.push(index) }
    @carried[index] += if node == link.from { amount } else { -amount }
    node = link.other_end(node)
  }

  if not @is_sink(node) { panic("a path ends at a sink") }
  @total += amount
}

// Takes what the flow carries out of the links' capacities, so that later flows fit beside it.
pub fn Flow.use_up(edit self) {
  for link in @used {
    @links[link].capacity -= @carried[link].abs()
    @carried[link] = 0
  }

  @clear()
}

// Leaves some links out of later flows, as if they'd been cut.
pub fn Flow.close(edit self, links: [Int]) {
  @clear()
  for link in links { @links[link].capacity = 0 }
}
