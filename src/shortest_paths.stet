// Finds the paths with the fewest links from any of some nodes, by a breadth-first search. The
// graph library's search would do, but it doesn't claim to find a path wherever there is one.

import ./arcs { Arcs }
import ./flows { Link, have_known_ends, leads }

const unreached = -1

// For each node, the number of links in its path, and the last of them. If paths tie, that
// link comes from the lowest node that it can.
pub data ShortestPaths { distance: List<Int>, last_link: List<Int> }

// Whether each reached node's last link comes from a node that's one nearer to a start.
pub spec fn lead_back(distance: [Int], last_link: [Int], links: [Link], starts: [Int]) -> Bool {
  last_link.size == distance.size
    and (every start in starts { distance.get(start) == 0 })
    and every node, far in distance {
      starts.has(node)
        or far == unreached
        or (far > 0 and any nearer in 0..distance.size {
          leads(links, last_link[node], nearer, node) and distance[nearer] == far - 1
        })
    }
}

// Whether a link between these nodes would neither reach a new node nor shorten a path.
pub spec fn are_close(distance: [Int], a: Int, b: Int) -> Bool {
  (to_a, to_b) = (distance.get(a) else unreached, distance.get(b) else unreached)
  (to_a < 0) == (to_b < 0) and (to_a - to_b).abs() <= 1
}

pub fn find(node_count: Size, links: [Link], starts: [Int]) -> ShortestPaths {
  proved require have_known_ends(links, node_count)
  proved require every start in starts { 0 <= start < node_count }
  claim result.distance.size == node_count
    and lead_back(result.distance, result.last_link, links, starts)
  claim every far in result.distance { far <= Size.largest() }
  claim every link in links { are_close(result.distance, link.from, link.to) }
  claim never panics
  claim terminates

  arcs = Arcs(node_count, links)
  var distance = List.filled(node_count, unreached), last_link = List.filled(node_count, 0)
  for start in starts { distance[start] = 0 }
  var queue = Set.of(starts).keys(), position = 0
  while position < queue.size {
    invariant distance.size == node_count and lead_back(distance, last_link, links, starts)
    invariant is_queue(queue, position, distance, arcs)
    decreases distance.count(far => far == unreached) + queue.size - position

    node = queue[position]
    spec left = distance.count(far => far == unreached) + queue.size
    for at in arcs.first[node]..arcs.first[node + 1] {
      invariant distance.size == node_count and lead_back(distance, last_link, links, starts)
      invariant is_queue(queue, position, distance, arcs) and queue.get(position) == node
      invariant has_followed(distance, arcs, node, at)
      invariant distance.count(far => far == unreached) + queue.size == left

      arc = arcs.list[at]
      if distance[arc.target] == unreached {
        distance[arc.target] = distance[node] + 1
        last_link[arc.target] = arc.link
        queue.push(arc.target)
      } else if distance[arc.target] == distance[node] + 1
          and node < links[last_link[arc.target]].other_end(arc.target) {
        last_link[arc.target] = arc.link
      }
    }

    position += 1
  }

  ShortestPaths { distance, last_link }
}

// Whether the queue has the reached nodes, nearest first, and those before `position` are done.
spec fn is_queue(queue: [Int], position: Int, distance: [Int], arcs: Arcs) -> Bool {
  0 <= position <= queue.size
    and (every at, node in queue { 0 <= node < distance.size and 0 <= distance[node] <= at })
    and (every node, far in distance { far == unreached or queue.has(node) })
    and (every at in 0..position {
      has_followed(distance, arcs, queue[at], arcs.start(queue[at] + 1))
    })
    and every later in position..queue.size {
      every at, node in queue { distance[node] <= distance[queue[later]] + Int(at > later) }
    }
}

// Whether a node's arcs have been followed, up to the one at `end`.
spec fn has_followed(distance: [Int], arcs: Arcs, node: Int, end: Int) -> Bool {
  every at in arcs.start(node)..min(end, arcs.list.size) {
    0 <= (distance.get(arcs.list[at].target) else unreached) <= (distance.get(node) else 0) + 1
  }
}
