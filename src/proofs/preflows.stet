// The definitions and lemmas behind the claims on Preflow.

part of preflows

// What a link brings to a node, if it carries this amount.
spec fn arriving(node: Int, link: Link, amount: Int) -> Int {
  (if link.to == node { amount } else { 0 }) - (if link.from == node { amount } else { 0 })
}

spec fn inflow(node: Int, links: [Link], carried: [Int]) -> Int {
  claim if (every amount in carried { amount == 0 }) { result == 0 }

  if links.size == 0 or carried.size == 0 { return 0 }
  inflow(node, links[1..], carried[1..]) + arriving(node, links[0], carried[0])
}

proof fn inflows_fit(links: [Link], carried: [Int]) {
  require fits(carried, links)
  claim every node: Int { inflow(node, links, carried).abs() <= total_capacity(links) }

  if links.size > 0 { inflows_fit(links[1..], carried[1..]) }
}

// What the links bring to those nodes of the source's piece that are below `end`.
spec fn inflow_below(end: Int, rival: [Int], source: Int, links: [Link], carried: [Int]) -> Int {
  if links.size == 0 or carried.size == 0 { return 0 }
  (from, to) = (links[0].from, links[0].to)
  inflow_below(end, rival, source, links[1..], carried[1..])
    + (if to < end and not are_apart(rival, source, to) { carried[0] } else { 0 })
    - (if from < end and not are_apart(rival, source, from) { carried[0] } else { 0 })
}

proof fn inflow_below_adds_up(
  count: Int,
  rival: [Int],
  source: Int,
  links: [Link],
  carried: [Int],
) {
  require have_known_ends(links, count)
  claim inflow_below(0, rival, source, links, carried) == 0
  claim inflow_below(count, rival, source, links, carried)
    == -outflow(rival, source, links, carried)
  claim every node in 0..count {
    inflow_below(node + 1, rival, source, links, carried)
      == inflow_below(node, rival, source, links, carried)
        + if are_apart(rival, source, node) { 0 } else { inflow(node, links, carried) }
  }

  if links.size > 0 and carried.size > 0 {
    inflow_below_adds_up(count, rival, source, links[1..], carried[1..])
  }
}

// If the rest of the source's piece holds nothing, all that the source has sent has left the piece.
proof fn only_the_source_sends(
  rival: [Int],
  source: Int,
  links: [Link],
  carried: [Int],
  count: Int,
) {
  require have_known_ends(links, count), 0 <= source < count
  require every node in 0..count {
    node == source or are_apart(rival, source, node) or inflow(node, links, carried) == 0
  }

  claim outflow(rival, source, links, carried) == -inflow(source, links, carried)

  inflow_below_adds_up(count, rival, source, links, carried)
  prove every end in 0..count + 1 {
    inflow_below(end, rival, source, links, carried)
      == if source < end { inflow(source, links, carried) } else { 0 }
  }
}
