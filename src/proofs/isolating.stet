// Why no answer costs less than half of the isolating flows.

part of isolating

spec fn are_all_apart(rival: [Int], sources: [Int]) -> Bool {
  every i in 0..sources.size {
    every j in 0..sources.size { i == j or are_apart(rival, sources[i], sources[j]) }
  }
}

spec fn have_different_sources(clusters: Pieces, sources: [Int], a: Int, b: Int) -> Bool {
  (first, second) = (clusters.leader_of(a), clusters.leader_of(b))
  first != second and sources.has(first) and sources.has(second)
}

// Whether cutting the flagged edges parts each source's cluster from every other's.
spec fn parts_sources(is_cut: [Bool], graph: Graph, clusters: Pieces, sources: [Int]) -> Bool {
  every a in 0..graph.node_count {
    every b in 0..graph.node_count {
      if have_different_sources(clusters, sources, a, b) { parts(is_cut, graph, a, b) }
    }
  }
}

spec fn is_with_any(rival: [Int], sources: [Int], node: Int) -> Bool {
  any source in sources { not are_apart(rival, source, node) }
}

// A cut link's capacity, once for each of its ends that's in the piece of one of these sources.
spec fn charge(rival: [Int], sources: [Int], link: Link) -> Int {
  if not are_apart(rival, link.from, link.to) { return 0 }
  (if is_with_any(rival, sources, link.from) { link.capacity } else { 0 })
    + (if is_with_any(rival, sources, link.to) { link.capacity } else { 0 })
}

spec fn borders_capacity(rival: [Int], sources: [Int], links: [Link]) -> Int {
  links.sum(link => charge(rival, sources, link))
}

proof fn one_more_border(rival: [Int], sources: [Int], at: Int, links: [Link]) {
  require 0 <= at < sources.size, are_all_apart(rival, sources)
  claim borders_capacity(rival, sources[..at + 1], links)
    == borders_capacity(rival, sources[..at], links) + border_capacity(rival, sources[at], links)

  if links.size > 0 { one_more_border(rival, sources, at, links[1..]) }
}

proof fn borders_count_twice(rival: [Int], sources: [Int], links: [Link]) {
  require every link in links { link.capacity >= 0 }
  claim borders_capacity(rival, sources, links) <= 2 * cut_capacity(rival, links)

  if links.size > 0 { borders_count_twice(rival, sources, links[1..]) }
}

// Whether a cut parts one of the sources from all the others.
spec fn isolates(cut: Cut, source: Int, sources: [Int], links: [Link]) -> Bool {
  cut.is_border(links)
    and every other in sources { other == source or are_apart(cut.sides, source, other) }
}

spec fn total_without(costs: [Int], left_out: Int?) -> Int {
  costs.sum() - (costs.get(left_out else -1) else 0)
}

// The costliest of k cuts is at least 1/k of their total.
proof fn leaving_out_the_most(costs: [Int], left_out: Int, cost: Int, bound: Int) {
  require 0 <= left_out < costs.size, every other in costs { 0 <= other <= costs[left_out] }
  require cost <= costs.sum() - costs[left_out], costs.sum() <= 2 * bound
  claim is_within_ratio(cost, bound, costs.size)

  prove costs.sum() <= costs[left_out] * costs.size
}

// Whether `chosen` has the positions of the groups that aren't empty, in rising order.
spec fn lists_nonempty(chosen: [Int], groups: [List<Int>]) -> Bool {
  (every at in chosen { 0 <= at < groups.size and groups[at].size > 0 })
    and (every at, group in groups { group.size == 0 or chosen.has(at) })
    and every later in 0..chosen.size {
      every earlier in 0..later { chosen[earlier] < chosen[later] }
    }
}

// Any answer for the groups gives one for their tied leaders, which costs no more.
proof fn gathering_parts_sources(
  graph: Graph,
  clusters: Pieces,
  tied: Pieces,
  groups: List<List<Int>>,
  chosen: [Int],
  sources: [Int],
  rival: List<Int>,
) {
  spec goal = Goal.groups(Grouping { groups, pairs: none })
  spec sides = gathered(rival, groups, chosen)

  require are_clusters(clusters, graph, goal), is_solution(rival, graph, goal)
  require is_storable(rival), groups.size <= 1 << 48
  require lists_nonempty(chosen, groups), tied.is_tied_from(clusters, groups, chosen)
  require sources.size == chosen.size,
    every index, at in chosen { sources[index] == tied.leader_of(groups[at][0]) }

  claim tied.stays_with_leaders(sides)
    and are_all_apart(sides, sources)
    and are_all_apart(tied.piece_of, sources)
  claim is_storable(sides) and cost_of(sides, graph.edges) <= cost_of(rival, graph.edges)

  pieces.gathering_suits_ties(tied, clusters, groups, chosen, chosen, rival)
}
