// Groups of nodes, and which of them must be apart. Nothing here lists the pairs of nodes that they
// imply, or every pair of groups, since there can be far too many.

import ./rules {
  has_only_nodes_below, is_first_unknown_group, lies_in, must_part, pairs_only_groups,
  parts_grouping, parts_groups, parts_groups_before,
}

// A group is known by its position. If `pairs` is none, every group must be apart from every other.
pub data Grouping { groups: List<List<Int>>, pairs: List<(Int, Int)>? }

// A pair names a position that has no group.
pub data UnknownGroup { position: Int }

UnknownGroup is Shown {
  fn text(self) -> Text { "there's no group {@position}" }
}

pub fn check_pairs(groups: [List<Int>], pairs: [(Int, Int)]) fails UnknownGroup {
  claim succeeds == pairs_only_groups(pairs, groups.size)
  claim if fails UnknownGroup(unknown) {
    is_first_unknown_group(unknown.position, pairs, groups.size)
  }

  claim never panics
  claim terminates

  for (first, second) in pairs {
    if not 0 <= first < groups.size { fail UnknownGroup { position: first } }
    if not 0 <= second < groups.size { fail UnknownGroup { position: second } }
  }
}

// Whether the groups have only nodes below `node_count`, and the pairs name only groups.
pub spec fn Grouping.is_valid(self, node_count: Int) -> Bool {
  has_only_nodes_below(@groups, node_count)
    and if @pairs is some(pairs) { pairs_only_groups(pairs, @groups.size) } else { true }
}

// Returns the positions of the first two groups that must be apart but share a piece, if there are
// any.
pub fn Grouping.joined_groups(self, piece_of: [Int]) -> (Int, Int)? {
  proved require @is_valid(piece_of.size) and every piece in piece_of { 0 <= piece < piece_of.size }
  claim if result is none { parts_grouping(piece_of, self) }
  claim if result is some((i, j)) {
    must_part(self, i, j)
      and not parts_groups(piece_of, @groups[i], @groups[j])
      and parts_groups_before(piece_of, self, i, j)
  }

  claim never panics
  claim terminates

  pairs = @pairs else return joined_of_all(@groups, piece_of)
  held = @groups.map(group => pieces_held(group, piece_of))
  prove every pair in pairs {
    held[pair.0].has_any(held[pair.1])
      == not parts_groups(piece_of, @groups[pair.0], @groups[pair.1])
  }

  pairs.first_where(((i, j)) => held[i].has_any(held[j]))
}

pub fn pieces_held(group: [Int], piece_of: [Int]) -> Set<Int> {
  proved require every node in group { 0 <= node < piece_of.size }
  claim every piece: Int { result.has(piece) == lies_in(group, piece_of, piece) }

  Set.of(group.map(node => piece_of[node]))
}

// Each group in turn is compared with all of the earlier ones, which share no piece.
fn joined_of_all(groups: [List<Int>], piece_of: [Int]) -> (Int, Int)? {
  spec all = Grouping { groups, pairs: none }

  proved require has_only_nodes_below(groups, piece_of.size)
  proved require every piece in piece_of { 0 <= piece < piece_of.size }
  claim if result is none { parts_grouping(piece_of, all) }
  claim if result is some((i, j)) {
    0 <= i < j < groups.size
      and not parts_groups(piece_of, groups[i], groups[j])
      and parts_groups_before(piece_of, all, i, j)
  }

  var group_in = List<Int?>.filled(piece_of.size, none)
  for later, group in groups {
    invariant every piece, holder in group_in {
      if holder is some(at) { 0 <= at < later and lies_in(groups[at], piece_of, piece) }
    }

    invariant every at in 0..later {
      every node in groups[at] { group_in[piece_of[node]] == at }
    }

    met = group.filter_map(node => group_in[piece_of[node]])
    if met.min() is some(earlier) { return (earlier, later) }
    for node in group { group_in[piece_of[node]] = later }
  }

  none
}
