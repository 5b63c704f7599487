// A flow in the making, in which a node may hold what it hasn't yet passed on. This module only
// keeps the books, and what moves is chosen by floods, trees and eddies.

part proofs/preflows

import ./flows { Flow, Link, fits, have_known_ends, leads, outflow, total_capacity }
import ./graphs { max_total_cost }
import ./rules { are_apart }

pub type Preflow {
  pub readonly links: List<Link>,
  // What each node has received, less what it has sent.
  pub readonly held: List<Int>,
  // What each link carries from its `from` to its `to`. It's negative for the other direction.
  pub readonly carried: List<Int>,
}
  claim have_known_ends(@links, @held.size) and fits(@carried, @links)
  claim every link in @links { link.capacity <= max_total_cost }
  claim total_capacity(@links) <= max_total_cost
  claim every node, amount in @held { amount == inflow(node, @links, @carried) }

pub spec fn Preflow.suits(self, flow: Flow) -> Bool {
  @links == flow.links and @held.size == flow.is_terminal.size
}

pub fn Preflow.new(flow: Flow) -> Preflow {
  claim result.suits(flow)
  claim never panics
  claim terminates

  Preflow {
    links: flow.links,
    held: List.filled(flow.is_terminal.size, 0),
    carried: List.filled(flow.links.size, 0),
  }
}

// What a link carries away from one of its ends.
pub fn Preflow.sent(self, link: Int, node: Int) -> Int {
  if node == @links[link].from { @carried[link] } else { -@carried[link] }
}

// Moves an amount along a link, which has to have room for it.
pub fn Preflow.push(edit self, link: Int, node: Int, target: Int, amount: Int) {
  proved require leads(@links, link, node, target)
  proved require 0 <= amount <= @links[link].capacity - @sent(link, node)
  claim @links == old @links and @held.size == (old @held).size
  claim never panics
  claim terminates

  @carried[link] += if node == @links[link].from { amount } else { -amount }
  if @carried[link].abs() > @links[link].capacity { panic("a link has room for what's pushed") }
  proof inflows_fit(@links, @carried)
  @held[node] -= amount
  @held[target] += amount
}

// A link, taken in one direction.
pub data Step { link: Int, from: Int, to: Int }

pub spec fn are_steps_of(steps: [Step], links: [Link]) -> Bool {
  every step in steps { leads(links, step.link, step.from, step.to) }
}

// How much more a link can carry away from one of its ends.
pub fn Preflow.room(self, link: Int, node: Int) -> Int { @links[link].capacity - @sent(link, node) }

// Moves the same amount along each step: as much as all of them have room for, up to `most`.
pub fn Preflow.push_along(edit self, steps: [Step], most: Int) {
  proved require are_steps_of(steps, @links) and most >= 0
  claim @links == old @links and @held.size == (old @held).size
  claim never panics
  claim terminates

  var amount = most
  for step in steps { amount = min(amount, @room(step.link, step.from)) }

  // Only a link that's taken twice could run out of room. That would leave something held on the
  // way, and so `offer` would refuse the flow.
  for step in steps {
    @push(step.link, step.from, step.to, min(amount, @room(step.link, step.from)))
  }
}

// Replaces the flow with this one, if it's larger and nothing is held between the two ends.
pub fn Preflow.offer(self, edit flow: Flow) {
  proved require @suits(flow) and flow.has_ends()
  claim flow.has_same_setup(old flow) and flow.total >= old flow.total
  claim never panics
  claim terminates

  for node, amount in @held {
    if amount != 0 and not flow.is_end(node) { return }
  }

  proof inflows_fit(@links, @carried)
  total = -@held[flow.source]
  prove every rival: List<Int> {
    if flows.shuts_out_sinks(rival, flow.source, flow.sinks, flow.is_terminal) {
      outflow(rival, flow.source, @links, @carried) == total
    }
  } by {
    only_the_source_sends(rival, flow.source, @links, @carried, @held.size)
  }

  if total > flow.total { flow.replace(@carried, total) }
}
