// Lists the links at each node, for the searches. Loops are left out.

import ./flows { Link, have_known_ends, leads }

// A link, as seen from one of its ends.
pub data Arc { link: Int, target: Int }

// A node's arcs are those in `list` from its `first` up to the next node's.
pub type Arcs { pub readonly list: List<Arc>, pub readonly first: List<Int> }
  claim are_offsets(@first, @list.size)

spec fn are_offsets(first: [Int], size: Int) -> Bool {
  (every at in first { 0 <= at <= size }) and every later in 0..first.size {
    every node in 0..later { first[node] <= first[later] }
  }
}

// The number of steps that it takes to go over the whole graph.
pub fn Arcs.sweep(self) -> Int { @first.size + @list.size }

pub spec fn Arcs.start(self, node: Int) -> Int {
  if 0 <= node < @first.size { @first[node] } else { 0 }
}

pub spec fn Arcs.count_at(self, node: Int) -> Int { @start(node + 1) - @start(node) }

// Whether each arc is one of these links, and each link has an arc at both of its ends.
pub spec fn Arcs.are_of(self, node_count: Int, links: [Link]) -> Bool {
  @first.size == node_count + 1
    and (every node in 0..node_count {
      every at in @first[node]..@first[node + 1] {
        leads(links, @list[at].link, node, @list[at].target)
      }
    })
    and every index, link in links {
      link.from == link.to or (@has(link.from, index) and @has(link.to, index))
    }
}

pub spec fn Arcs.has(self, node: Int, link: Int) -> Bool {
  0 <= node < @first.size - 1
    and any at in @first[node]..@first[node + 1] { @list[at].link == link }
}

pub fn Arcs.new(node_count: Size, links: [Link]) -> Arcs {
  proved require have_known_ends(links, node_count)
  claim result.are_of(node_count, links)
  claim never panics
  claim terminates

  first = first_arcs(node_count, links)
  var list = List.filled(first[node_count], Arc { link: 0, target: 0 })
  var next = copy first

  // Where each link's two arcs were put.
  spec var from_at = List<Int>()
  spec var to_at = List<Int>()
  for index, link in links {
    invariant every node in 0..node_count {
      next[node] == first[node] + degree(links[..index], node)
    }

    invariant every node in 0..node_count { first[node] <= next[node] <= first[node + 1] }
    invariant every node in 0..node_count {
      every at in first[node]..next[node] { leads(links, list[at].link, node, list[at].target) }
    }

    invariant from_at.size == index and to_at.size == index
    invariant every done, at in from_at {
      links[done].from == links[done].to
        or (first[links[done].from] <= at < next[links[done].from] and list[at].link == done)
    }

    invariant every done, at in to_at {
      links[done].from == links[done].to
        or (first[links[done].to] <= at < next[links[done].to] and list[at].link == done)
    }

    spec from_at = from_at + [next[link.from]]
    spec to_at = to_at + [next[link.to]]
    proof degree_grows(links, index)
    if link.from == link.to { continue }
    list[next[link.from]] = Arc { link: index, target: link.to }
    list[next[link.to]] = Arc { link: index, target: link.from }
    next[link.from] += 1
    next[link.to] += 1
  }

  Arcs { list, first }
}

fn first_arcs(node_count: Size, links: [Link]) -> List<Int> {
  proved require have_known_ends(links, node_count)
  claim result.size == node_count + 1 and are_offsets(result, result[node_count])
  claim every node in 0..node_count { result[node + 1] == result[node] + degree(links, node) }
  claim never panics
  claim terminates

  var first = List.filled(node_count + 1, 0)
  for index, link in links {
    invariant first.size == node_count + 1 and first.sum() <= 2 * index
    invariant every node in 0..node_count { first[node + 1] == degree(links[..index], node) }

    if link.from == link.to { continue }
    first[link.from + 1] += 1
    first[link.to + 1] += 1
  }

  spec counts = first
  for node in 0..node_count {
    invariant first.size == node_count + 1 and first[node] == counts[..node + 1].sum()
    invariant every later in node + 1..first.size { first[later] == counts[later] }
    invariant every done in 0..node { first[done + 1] == first[done] + counts[done + 1] }
    invariant every later in 0..node + 1 {
      every done in 0..later + 1 { 0 <= first[done] <= first[later] }
    }

    first[node + 1] += first[node]
  }

  first
}

spec fn has_arc_at(link: Link, node: Int) -> Bool {
  link.from != link.to and (link.from == node or link.to == node)
}

spec fn degree(links: [Link], node: Int) -> Int { links.count(link => has_arc_at(link, node)) }

proof fn degree_grows(links: [Link], index: Int) {
  require 0 <= index < links.size
  claim every node: Int {
    degree(links[..index + 1], node)
      == degree(links[..index], node) + Int(has_arc_at(links[index], node))
  }

  claim every node: Int { degree(links[..index + 1], node) <= degree(links, node) }
}
