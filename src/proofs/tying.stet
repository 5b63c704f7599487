// Why tying groups together loses no answer. If an answer keeps some groups apart, all of the
// pieces that one of them lies in can be counted as one, and that cuts no other edge.

part of pieces

pub spec fn parts_each(labels: [Int], groups: [List<Int>], parted: [Int]) -> Bool {
  (every at in parted { 0 <= at < groups.size }) and every i in parted {
    every j in parted { i == j or parts_groups(labels, groups[i], groups[j]) }
  }
}

// The position of the parted group that has a node with this label, or -1 if none has.
spec fn holder(labels: [Int], groups: [List<Int>], parted: [Int], label: Int) -> Int {
  parted.first_where(at => 0 <= at < groups.size and lies_in(groups[at], labels, label)) else -1
}

// Labels each node by the group that its piece holds.
pub spec fn gathered(labels: [Int], groups: [List<Int>], parted: [Int]) -> List<Int> {
  claim result.size == labels.size and every label in result { -1 <= label < groups.size }
  claim every node, label in labels { result[node] == holder(labels, groups, parted, label) }

  labels.map(label => holder(labels, groups, parted, label))
}

proof fn groups_are_gathered(rival: [Int], groups: [List<Int>], parted: [Int]) {
  require has_only_nodes_below(groups, rival.size), parts_each(rival, groups, parted)
  claim every at in parted {
    every node in groups[at] { gathered(rival, groups, parted)[node] == at }
  }
}

pub proof fn gathering_suits_ties(
  tied: Pieces,
  loose: Pieces,
  groups: List<List<Int>>,
  chosen: [Int],
  parted: [Int],
  rival: List<Int>,
) {
  spec sides = gathered(rival, groups, parted)

  require tied.is_tied_from(loose, groups, chosen), every at in chosen { parted.has(at) }
  require fits_in_a_list(groups.size),
    rival.size == loose.piece_of.size,
    loose.stays_with_leaders(rival)
  require has_only_nodes_below(groups, rival.size), parts_each(rival, groups, parted)

  claim is_storable(sides) and tied.stays_with_leaders(sides) and keeps_whole(sides, rival)
  claim every at in parted {
    every node in groups[at] { sides.get(tied.leader_of(node)) == at }
  }

  groups_are_gathered(rival, groups, parted)
  prove loose.stays_with_leaders(sides) and keeps_groups_whole(sides, groups, chosen)
}

// Whether these roots are the lowest nodes of their trees, which only join what has to be tied.
spec fn Pieces.joins_no_more(self, roots: [Int], groups: [List<Int>], chosen: [Int]) -> Bool {
  roots.size == @piece_of.size
    and (every node, root in roots { root <= node })
    and every rival: List<Int> {
      if @stays_with_leaders(rival) and keeps_groups_whole(rival, groups, chosen) {
        stays_with_roots(rival, roots)
      }
    }
}
