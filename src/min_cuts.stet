// Finds a minimum cut, by letting three ways of finding a maximum flow take turns.
//
// A search only costs as much as the part of the graph that it looks at, but is slow where a flow
// needs many long paths. A flood is usually quick if they run side by side, and trees are if they
// cross costly parts of the graph. But both always go over the whole graph, and have slow cases
// too. Whichever finds the flow, it's the search that shows it to be the largest, and finds the
// cut.
//
// Changing a number here changes more than the speed. Another of two tied cuts may be taken, and
// pairs that compete may get another bound.

import ./floods { Flood }
import ./flows { Flow, Sinks }
import ./graphs { max_total_cost }
import ./searches { Cut, Search }
import ./trees { Trees }

// How long the search runs before the others start, in sweeps of the whole graph. It gives way
// sooner if it can only start from the source.
table head_start(sinks: Sinks) -> Int {
  :node(_)         => 16
  :other_terminals => 6
}

// How long each of its later turns is, in sweeps.
const sweeps_per_turn = 4

// How many turns the flood and the trees each get for one of the search's, which takes about as
// long as all of those.
const turns_between = 3

// How many turns a thrifty flow gives the flood and the search, before the trees start.
const thrifty_turns = 8

// Raises the flow to its maximum, and returns a cheapest cut between its source and its sinks. Ask
// for a thrifty flow if others will have to fit beside it.
pub fn find(edit search: Search, edit flow: Flow, is_thrifty: Bool = false) -> Cut {
  proved require search.suits(flow) and flow.has_ends()
  claim flow.has_same_setup(old flow) and search.suits(flow) and result.is_filled_by(flow)
  claim never panics
  claim terminates

  sweep = search.arcs.sweep()
  if search.try_min_cut(edit flow, head_start(flow.sinks) * sweep) is some(cut) { return cut }

  // The trees' paths are the longest, and take up the most capacity. So a thrifty flow first tries
  // to do without them.
  var flood = Flood(flow, search.arcs)
  if is_thrifty {
    for _ in 0..thrifty_turns {
      _ = flood.advance(edit flow, search.arcs)
      if search.try_min_cut(edit flow, sweeps_per_turn * sweep) is some(cut) { return cut }
    }
  }

  var trees = Trees(flow, search.arcs)
  loop {
    decreases max_total_cost - flow.total

    for _ in 0..turns_between {
      if flood.advance(edit flow, search.arcs) or trees.advance(edit flow, search.arcs) { break }
    }

    if search.try_min_cut(edit flow, sweeps_per_turn * sweep) is some(cut) { return cut }
  }
}
