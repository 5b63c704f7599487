// Pairs compete if a cuttable edge lies on paths of two of them. Here each pair has a part of the
// graph to itself. One edge joins each part to the earlier ones, so no path can leave a part and
// come back to it.

import multicut { Edge, Graph, InseparableGroups, separate_group_pairs, separate_pairs }
import random

import ./samples

data Request { graph: Graph, groups: List<List<Int>>, pairs: List<(Int, Int)> }

fn random_part(edit rng: random.Rng) -> Graph {
  match rng.below(5) {
    0 | 1 => samples.random_ladder(edit rng, 40 + rng.below(60))
    2 => samples.random_fan(edit rng, 60 + rng.below(60))
    else => samples.random_mesh(edit rng, 3 + rng.below(10))
  }
}

// Each group has from one node up to `group_size`. The pairs and the edges are in any order.
fn random_request(edit rng: random.Rng, group_size: Size) -> Request {
  var edges = List<Edge>(), groups = List<List<Int>>(), pairs = List<(Int, Int)>(), first = 0
  for _ in 0..2 + rng.below(8) {
    part = random_part(edit rng)
    size = part.node_count
    edges.append(part.edges.map(edge => Edge {
      ..edge,
      from: first + edge.from,
      to: first + edge.to,
    }))

    if first > 0 {
      cost: Int? = if rng.below(3) == 0 { none } else { rng.below(400) }
      edges.push(Edge { from: rng.below(first), to: first + rng.below(size), cost })
    }

    pairs.push((groups.size, groups.size + 1))
    for half in [first, first + size - size / 2] {
      groups.push(List.filled_by(1 + rng.below(group_size), _ => half + rng.below(size / 2)))
    }

    first += size
  }

  rng.shuffle(edit pairs)
  if rng.below(2) == 0 { rng.shuffle(edit edges) }

  // A mesh's costs may come near the limit by themselves.
  light = edges.map(edge => Edge { ..edge, cost: edge.cost.map(cost => cost % 1000) })
  Request { graph: Graph(Size(first), light), groups, pairs }
}

test "when no pairs compete, the cost and the bound are the sum of what each costs alone" (
  seed: u32,
) {
  var rng = random.new(seed)
  for group_size in [1, 3] {
    Request { graph, groups, pairs } = random_request(edit rng, Size(group_size))
    var possible = List<(Int, Int)>(), total = 0
    for pair in pairs {
      alone = separate_group_pairs(graph, groups, [pair]) catch InseparableGroups(_) { continue }
      possible.push(pair)
      total += alone.cost
    }

    answer = if group_size == 1 {
      separate_pairs(graph, possible.map(((i, j)) => (groups[i][0], groups[j][0])))
    } else {
      separate_group_pairs(graph, groups, possible)
    }

    expect answer.cost == total and answer.lower_bound == total
  }
}
