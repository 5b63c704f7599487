// The definitions and lemmas behind the claims on Flow.

part of flows

pub spec fn fits(carried: [Int], links: [Link]) -> Bool {
  carried.size == links.size
    and every index, amount in carried { amount.abs() <= links[index].capacity }
}

// What a link takes out of the source's piece, if it carries this amount.
spec fn leaving(rival: [Int], source: Int, link: Link, amount: Int) -> Int {
  (if are_apart(rival, source, link.to) { amount } else { 0 })
    - (if are_apart(rival, source, link.from) { amount } else { 0 })
}

// What all of the links take out of the source's piece, less what they bring in.
pub spec fn outflow(rival: [Int], source: Int, links: [Link], carried: [Int]) -> Int {
  if links.size == 0 or carried.size == 0 { return 0 }
  outflow(rival, source, links[1..], carried[1..]) + leaving(rival, source, links[0], carried[0])
}

proof fn empty_flow_has_no_outflow(rival: [Int], source: Int, links: [Link], carried: [Int]) {
  about outflow(rival, source, links, carried)
  claim if (every amount in carried { amount == 0 }) { outflow(rival, source, links, carried) == 0 }

  if links.size > 0 and carried.size > 0 {
    empty_flow_has_no_outflow(rival, source, links[1..], carried[1..])
  }
}

proof fn outflow_fits(rival: [Int], source: Int, links: [Link], carried: [Int]) {
  require fits(carried, links)
  claim outflow(rival, source, links, carried) <= border_capacity(rival, source, links)
  claim border_capacity(rival, source, links) <= total_capacity(links)

  if links.size > 0 { outflow_fits(rival, source, links[1..], carried[1..]) }
}

proof fn full_outflow(sides: [Int], source: Int, links: [Link], carried: [Int]) {
  require carried.size == links.size
  require every index, link in links {
    leaving(sides, source, link, carried[index])
      == if are_apart(sides, link.from, link.to) { link.capacity } else { 0 }
  }

  claim outflow(sides, source, links, carried) == cut_capacity(sides, links)

  if links.size > 0 { full_outflow(sides, source, links[1..], carried[1..]) }
}

// Whether a link is as it was before, less the capacity that this amount took.
spec fn is_drained(link: Link, before: Link, amount: Int) -> Bool {
  link.from == before.from
    and link.to == before.to
    and link.capacity == before.capacity - amount.abs()
}

proof fn draining_lowers_cut(
  rival: [Int],
  source: Int,
  links: [Link],
  before: [Link],
  carried: [Int],
) {
  require links.size == before.size, links.size == carried.size
  require every index, link in links { is_drained(link, before[index], carried[index]) }
  claim cut_capacity(rival, links) + outflow(rival, source, before, carried)
    <= cut_capacity(rival, before)

  if links.size > 0 {
    draining_lowers_cut(rival, source, links[1..], before[1..], carried[1..])
  }
}

pub proof fn links_cost_as_edges(sides: [Int], links: [Link], rival: [Int], edges: [Edge]) {
  require links.size == edges.size
  require every index, link in links {
    are_apart(sides, link.from, link.to) == cuts(rival, edges[index])
      and link.capacity == (edges[index].cost else 0)
  }

  claim cut_capacity(sides, links) == cost_of(rival, edges)

  if links.size > 0 { links_cost_as_edges(sides, links[1..], rival, edges[1..]) }
}
