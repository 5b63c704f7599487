// Finds a maximum flow by the method of Boykov and Kolmogorov. One tree grows from the source and
// another from the sinks, and wherever they touch, there's a path. The trees are mended after each
// path and not grown again, so the paths needn't be short or equally long.
//
// They grow along the links with the most room first. So they cover a costly part of the graph by
// its own edges, and a light edge that fills up takes little of a tree with it.
//
// As with a flood, it's only proved that this gives a valid flow.

import ./arcs { Arc, Arcs }
import ./budgets { Budget }
import ./eddies
import ./flows { Flow, Side, leads }
import ./preflows { Preflow, Step, are_steps_of }

// Once the trees stop growing, they may use links with this many times less room than the best that
// they passed over.
const narrowing = 8

// This many steps of a path take about as long as looking at one arc.
const path_steps_per_arc = 4

// What a node of a tree hangs from. An orphan has lost the link to its parent.
type Hold = root | parent(Arc) | orphan

data Place {
  // The tree that the node is in, if any.
  side: Side? = none,
  hold: Hold = :orphan,
  // If the node is active, the first of its arcs that it has yet to grow along.
  next_arc: Int? = none,
  // What the source held when the node was last found to hang from a root.
  rooted_at: Int = 0,
}

pub type Trees {
  preflow: Preflow,
  source: Int,
  places: List<Place>,
  active: Deque<Int> = Deque(),
  orphans: Deque<Int> = Deque(),
  // The room that a link needs for the trees to use it, and the most in any that they passed over.
  least_room: Int = Int.max_value(),
  most_passed_over: Int = 0,
}

pub spec fn Trees.suit(self, flow: Flow, arcs: Arcs) -> Bool {
  @preflow.suits(flow) and @grow_along(arcs)
}

spec fn Trees.grow_along(self, arcs: Arcs) -> Bool {
  arcs.are_of(@places.size, @preflow.links)
    and @preflow.held.size == @places.size
    and 0 <= @source < @places.size
    and (every node in @active { 0 <= node < @places.size })
    and (every node in @orphans { 0 <= node < @places.size })
    and (every node, place in @places {
      if place.hold is :parent(arc) { leads(@preflow.links, arc.link, node, arc.target) }
    })
    and every node, place in @places {
      if place.next_arc is some(at) { at >= arcs.start(node) }
    }
}

pub fn Trees.new(flow: Flow, arcs: Arcs) -> Trees {
  proved require flow.has_ends() and arcs.are_of(flow.is_terminal.size, flow.links)
  claim result.suit(flow, arcs)
  claim never panics
  claim terminates

  node_count = flow.is_terminal.size
  var trees = Trees {
    preflow: Preflow(flow),
    source: flow.source,
    places: List.filled(node_count, Place {}),
  }

  for node in 0..node_count {
    invariant trees.suit(flow, arcs)

    if not flow.is_end(node) { continue }
    trees.places[node].side = if node == flow.source { :source } else { :sink }
    trees.places[node].hold = :root
    trees.activate(arcs, node)
  }

  trees
}

// Carries on for about as long as it takes to go over the graph twice. Once it's finished, it
// replaces the flow, and returns true.
pub fn Trees.advance(edit self, edit flow: Flow, arcs: Arcs) -> Bool {
  proved require flow.has_ends() and @suit(flow, arcs)
  claim @suit(flow, arcs) and flow.has_same_setup(old flow) and flow.total >= old flow.total
  claim never panics
  claim terminates

  var budget = Budget { left: 2 * arcs.sweep() }
  while budget.left > 0 {
    invariant @suit(flow, arcs)
    decreases budget.left

    budget.spend(1)
    if @orphans.pop_front() is some(orphan) {
      if not @adopt(arcs, orphan, edit budget) { @release(arcs, orphan, edit budget) }
    } else if @active.pop_front() is some(node) {
      @grow(arcs, node, edit budget)
    } else if @most_passed_over > 0 {
      @narrow(arcs)
    } else {
      if not eddies.remove(edit @preflow, arcs) { return false }
      @preflow.offer(edit flow)
      return true
    }
  }

  false
}

fn Trees.activate(edit self, arcs: Arcs, node: Int) {
  proved require @grow_along(arcs) and 0 <= node < @places.size
  claim @grow_along(arcs) and @preflow == old @preflow

  if @places[node].next_arc is none { @active.push_back(node) }
  @places[node].next_arc = arcs.first[node]
}

fn Trees.narrow(edit self, arcs: Arcs) {
  proved require @grow_along(arcs)
  claim @grow_along(arcs) and @preflow == old @preflow

  @least_room = @most_passed_over.ceil_div(narrowing)
  @most_passed_over = 0
  for node in 0..@places.size {
    if @places[node].side is not none { @activate(arcs, node) }
  }
}

// The way that flow goes along a link of a tree: down the source's, and up the sinks'.
fn step_in(side: Side, link: Int, parent: Int, child: Int) -> Step {
  match side {
    :source => Step { link, from: parent, to: child }
    :sink => Step { link, from: child, to: parent }
  }
}

// Whether the trees may use a step yet. If not, they'll come back to it when they narrow.
fn Trees.admit(edit self, step: Step) -> Bool {
  proved require 0 <= step.link < @preflow.links.size

  room = @preflow.room(step.link, step.from)
  if room < @least_room { @most_passed_over = max(@most_passed_over, room) }
  room >= @least_room
}

// Adds a node's free neighbors to its tree. If it touches the other tree, it sends flow that way,
// and goes on from there once the trees are mended.
fn Trees.grow(edit self, arcs: Arcs, node: Int, edit budget: Budget) {
  proved require @grow_along(arcs) and 0 <= node < @places.size
  claim @grow_along(arcs) and @preflow.links == old @preflow.links
  claim @places.size == (old @places).size and budget.left <= old budget.left
  claim never panics
  claim terminates

  first = @places[node].next_arc.take() else return
  side = @places[node].side else return
  for at in first..arcs.first[node + 1] {
    budget.spend(1)
    arc = arcs.list[at]
    step = step_in(side, arc.link, node, arc.target)
    if @places[arc.target].side == side or not @admit(step) { continue }
    if @places[arc.target].side is not none {
      @places[node].next_arc = at
      @active.push_front(node)
      @send(arcs, step, edit budget)
      return
    }

    @places[arc.target].side = side
    @places[arc.target].hold = :parent(Arc { link: arc.link, target: node })
    @activate(arcs, arc.target)
  }
}

// Fills the path through a step from the source's tree to the sinks'. A node whose link is left
// with too little room becomes an orphan.
fn Trees.send(edit self, arcs: Arcs, bridge: Step, edit budget: Budget) {
  proved require @grow_along(arcs) and leads(@preflow.links, bridge.link, bridge.from, bridge.to)
  claim @grow_along(arcs) and @preflow.links == old @preflow.links
  claim @places.size == (old @places).size and budget.left <= old budget.left
  claim never panics
  claim terminates

  var path: List<Step> = [bridge]
  @climb(arcs, :source, bridge.from, edit path)
  @climb(arcs, :sink, bridge.to, edit path)
  budget.spend(path.size / path_steps_per_arc)
  @preflow.push_along(path, Int.max_value())
  for step in path[1..] {
    if @preflow.room(step.link, step.from) >= @least_room { continue }
    child = if @places[step.from].side == :source { step.to } else { step.from }
    @places[child].hold = :orphan

    // Those nearest the root are mended first, since the others may then hang from them.
    @orphans.push_front(child)
  }
}

// Adds the steps between a node and its root to a path.
fn Trees.climb(self, arcs: Arcs, side: Side, start: Int, edit path: List<Step>) {
  proved require @grow_along(arcs) and 0 <= start < @places.size
  proved require are_steps_of(path, @preflow.links)
  claim are_steps_of(path, @preflow.links) and path.size >= (old path).size
  claim never panics
  claim terminates

  var node = start
  for _ in 0..@places.size {
    :parent(arc) = @places[node].hold else return
    path.push(step_in(side, arc.link, arc.target, node))
    node = arc.target
  }
}

// Hangs an orphan from another node of its tree, and returns false if it finds none.
fn Trees.adopt(edit self, arcs: Arcs, orphan: Int, edit budget: Budget) -> Bool {
  proved require @grow_along(arcs) and 0 <= orphan < @places.size
  claim @grow_along(arcs) and @preflow == old @preflow and budget.left <= old budget.left
  claim never panics
  claim terminates

  side = @places[orphan].side else return false
  for at in arcs.first[orphan]..arcs.first[orphan + 1] {
    budget.spend(1)
    arc = arcs.list[at]
    if @places[arc.target].side == side
        and @admit(step_in(side, arc.link, arc.target, orphan))
        and @is_rooted(arcs, arc.target, edit budget) {
      @places[orphan].hold = :parent(arc)
      return true
    }
  }

  false
}

// Whether a node hangs from a root, and not from an orphan. The nodes on the way are marked, so
// that they aren't climbed again until more is sent. If the budget runs out it returns false, which
// only means that the tree has to grow back.
fn Trees.is_rooted(edit self, arcs: Arcs, start: Int, edit budget: Budget) -> Bool {
  proved require @grow_along(arcs) and 0 <= start < @places.size
  claim @grow_along(arcs) and @preflow == old @preflow and budget.left <= old budget.left
  claim never panics
  claim terminates

  now = @preflow.held[@source]
  var climbed = List<Int>(), node = start
  while @places[node].rooted_at != now and @places[node].hold is not :root {
    decreases budget.left

    :parent(arc) = @places[node].hold else return false
    if budget.left == 0 { return false }
    budget.spend(1)
    climbed.push(node)
    node = arc.target
  }

  for rooted in climbed { @places[rooted].rooted_at = now }
  true
}

// Takes an orphan out of its tree, which makes orphans of its children. Any neighbor that could
// reach it is activated, so that the tree can grow back.
fn Trees.release(edit self, arcs: Arcs, orphan: Int, edit budget: Budget) {
  proved require @grow_along(arcs) and 0 <= orphan < @places.size
  claim @grow_along(arcs) and @preflow == old @preflow and budget.left <= old budget.left
  claim never panics
  claim terminates

  side = @places[orphan].side.take() else return
  for at in arcs.first[orphan]..arcs.first[orphan + 1] {
    invariant @grow_along(arcs) and @preflow == old @preflow

    budget.spend(1)
    arc = arcs.list[at]
    if @places[arc.target].side != side { continue }
    if @admit(step_in(side, arc.link, arc.target, orphan)) { @activate(arcs, arc.target) }
    if @places[arc.target].hold is :parent(up) and up.target == orphan {
      @places[arc.target].hold = :orphan
      @orphans.push_back(arc.target)
    }
  }
}
