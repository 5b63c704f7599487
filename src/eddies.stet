// An eddy is flow that goes round in a circle. It adds nothing to the total, but takes up capacity,
// even in links that are on no path between the flow's ends.
//
// A flow with no eddies is made of paths that visit no node twice. So it leaves all of the capacity
// that a pair needs, unless the two compete.

import ./arcs { Arcs }
import ./budgets { Budget }
import ./preflows { Preflow, Step, are_steps_of }

// Follows the flow depth first, and takes back each circle that it finds. That's usually done after
// one sweep of the graph. If it isn't after a few, it returns false, and another call can go on.
pub fn remove(edit preflow: Preflow, arcs: Arcs) -> Bool {
  proved require arcs.are_of(preflow.held.size, preflow.links)
  claim preflow.links == old preflow.links and preflow.held.size == (old preflow.held).size
  claim never panics
  claim terminates

  var budget = Budget { left: 4 * arcs.sweep() }

  // For each node, the first arc that may still lead to a circle, and whether the path leaves it.
  var next_arc = copy arcs.first, is_on_path = List.filled(preflow.held.size, false)
  var path = List<Step>()
  for start in 0..preflow.held.size {
    invariant are_steps_of(path, preflow.links)

    var node = start
    loop {
      invariant every other, at in next_arc { at >= arcs.first[other] }
      decreases budget.left

      if budget.left == 0 { return false }
      budget.spend(1)
      if is_on_path[node] {
        take_back_circle(edit preflow, edit path, edit is_on_path, node)
      } else if next_arc[node] < arcs.first[node + 1] {
        arc = arcs.list[next_arc[node]]
        is_dead_end = next_arc[arc.target] == arcs.first[arc.target + 1]
        if is_dead_end or preflow.sent(arc.link, node) <= 0 {
          next_arc[node] += 1
          continue
        }

        path.push(Step { link: arc.link, from: node, to: arc.target })
        is_on_path[node] = true
        node = arc.target
      } else {
        last = path.pop() else break
        node = last.from
        is_on_path[node] = false
      }
    }
  }

  true
}

// The path has come back to `node`. This empties a link of that circle, and drops it from the path.
fn take_back_circle(
  edit preflow: Preflow,
  edit path: List<Step>,
  edit is_on_path: List<Bool>,
  node: Int,
) {
  proved require are_steps_of(path, preflow.links) and is_on_path.size == preflow.held.size
  claim preflow.links == old preflow.links and preflow.held.size == (old preflow.held).size
  claim are_steps_of(path, preflow.links) and is_on_path.size == preflow.held.size
  claim never panics
  claim terminates

  var backward = List<Step>(), least = Int.max_value()
  while path.pop() is some(step) {
    backward.push(Step { link: step.link, from: step.to, to: step.from })
    least = min(least, preflow.carried[step.link].abs())
    is_on_path[step.from] = false
    if step.from == node { break }
  }

  preflow.push_along(backward, least)
}
