// Says which pieces must stay apart. Each piece gets a mark for each part that its nodes play in
// the goal, and two pieces conflict exactly if a mark of one clashes with a mark of the other.

part proofs/conflicts

import ./goals { Goal, needs_border }
import ./groupings { Grouping, pieces_held }
import ./pieces { Pieces }
import ./rules {
  has_only_nodes_below, lies_in, names_only_groups, names_only_nodes_below, pairs_only_groups,
}

// What a piece holds. Pairs and groups are known by their positions.
//
// Both marks for a listed pair of groups name its larger group. So a group's partners are never
// searched, and a large group needs no mark for each small partner.
pub type Mark =
  | terminal
  // One end of a listed pair of nodes.
  | first_of_pair(Int)
  | second_of_pair(Int)
  // A node of this group, when all groups must be apart.
  | in_group(Int)
  // A node of this group, which is the larger of a listed pair, or a node of a smaller partner.
  | in_larger_group(Int)
  | in_partner_of(Int)

spec fn Mark.clashes_with(self, other: Mark) -> Bool {
  match self {
    :terminal => other is :terminal
    :first_of_pair(pair) => other is :second_of_pair(same) and same == pair
    :second_of_pair(pair) => other is :first_of_pair(same) and same == pair
    :in_group(group) => other is :in_group(another) and another != group
    :in_larger_group(group) => other is :in_partner_of(same) and same == group
    :in_partner_of(group) => other is :in_larger_group(same) and same == group
  }
}

fn Mark.clashes_with_any(self, others: Set<Mark>) -> Bool {
  claim result == any other in others { @clashes_with(other) }

  match self {
    :terminal => others.has(:terminal)
    :first_of_pair(pair) => others.has(:second_of_pair(pair))
    :second_of_pair(pair) => others.has(:first_of_pair(pair))
    :in_group(group) => others.any(other => other is :in_group(another) and another != group)
    :in_larger_group(group) => others.has(:in_partner_of(group))
    :in_partner_of(group) => others.has(:in_larger_group(group))
  }
}

pub spec fn has_clash(first: Set<Mark>, second: Set<Mark>) -> Bool {
  any mark in first {
    any other in second { mark.clashes_with(other) }
  }
}

// For two pieces that were found to conflict, the mark of the first that clashed. It's tried first
// the next time, since two pieces with very many marks may have very many borders.
pub type Clues { marks: Map<(Int, Int), Mark> }

pub fn Clues.new() -> Clues { Clues { marks: Map() } }

// Whether a mark of one piece clashes with a mark of the other.
pub fn clash(marks: [Set<Mark>], p: Int, q: Int, edit clues: Clues) -> Bool {
  proved require 0 <= p < marks.size and 0 <= q < marks.size
  claim result == has_clash(marks[p], marks[q])
  claim never panics
  claim terminates

  (few, many) = if marks[p].size <= marks[q].size { (p, q) } else { (q, p) }
  if clues.marks.get((few, many)) is some(clue)
      and marks[few].has(clue)
      and clue.clashes_with_any(marks[many]) {
    return true
  }

  for mark in marks[few] {
    if not mark.clashes_with_any(marks[many]) { continue }
    if marks[few].size > 1 { clues.marks[(few, many)] = mark }
    return true
  }

  false
}

// Whether two pieces' marks clash exactly if the pieces hold a forbidden pair between them.
pub spec fn show_conflicts(marks: [Set<Mark>], goal: Goal, labels: [Int]) -> Bool {
  every p, first in marks {
    every q, second in marks { has_clash(first, second) == needs_border(goal, labels, p, q) }
  }
}

// Returns each piece's marks.
pub fn marks_for(goal: Goal, start: Pieces) -> List<Set<Mark>> {
  proved require names_only_nodes_below(goal, start.piece_of.size) and names_only_groups(goal)
  claim result.size == start.first_nodes.size and show_conflicts(result, goal, start.piece_of)
  claim never panics
  claim terminates

  match goal {
    :terminals(terminals) => mark_terminals(terminals, start)
    :pairs(pairs) => mark_pairs(pairs, start)
    :groups(grouping) => if grouping.pairs is some(pairs) {
      mark_group_pairs(grouping.groups, pairs, start)
    } else {
      mark_groups(grouping.groups, start)
    }
  }
}

fn mark_terminals(terminals: [Int], start: Pieces) -> List<Set<Mark>> {
  proved require names_only_nodes_below(Goal.terminals(terminals), start.piece_of.size)
  claim result.size == start.first_nodes.size
  claim show_conflicts(result, Goal.terminals(terminals), start.piece_of)

  var marks = List.filled(start.first_nodes.size, Set<Mark>())
  for at, node in terminals {
    invariant every piece, set in marks {
      every mark: Mark {
        set.has(mark) == (mark is :terminal and lies_in(terminals[..at], start.piece_of, piece))
      }
    }

    marks[start.piece_of[node]].add(:terminal)
  }

  marks
}

fn mark_pairs(pairs: [(Int, Int)], start: Pieces) -> List<Set<Mark>> {
  proved require names_only_nodes_below(Goal.pairs(pairs), start.piece_of.size)
  claim result.size == start.first_nodes.size
  claim show_conflicts(result, Goal.pairs(pairs), start.piece_of)

  var marks = List.filled(start.first_nodes.size, Set<Mark>())
  for at, (a, b) in pairs {
    invariant every piece, set in marks {
      every mark in set {
        match mark {
          :first_of_pair(done) => 0 <= done < at and start.piece_of[pairs[done].0] == piece
          :second_of_pair(done) => 0 <= done < at and start.piece_of[pairs[done].1] == piece
          else => false
        }
      }
    }

    invariant every done, pair in pairs[..at] {
      marks[start.piece_of[pair.0]].has(:first_of_pair(done))
        and marks[start.piece_of[pair.1]].has(:second_of_pair(done))
    }

    marks[start.piece_of[a]].add(:first_of_pair(at))
    marks[start.piece_of[b]].add(:second_of_pair(at))
  }

  marks
}

fn mark_groups(groups: [List<Int>], start: Pieces) -> List<Set<Mark>> {
  proved require has_only_nodes_below(groups, start.piece_of.size)
  claim result.size == start.first_nodes.size
  claim show_conflicts(result, Goal.groups(Grouping { groups, pairs: none }), start.piece_of)

  var marks = List.filled(start.first_nodes.size, Set<Mark>())
  for at, group in groups {
    invariant every piece, set in marks {
      every mark in set {
        mark is :in_group(done) and 0 <= done < at and lies_in(groups[done], start.piece_of, piece)
      }
    }

    invariant every done in 0..at {
      every node in groups[done] { marks[start.piece_of[node]].has(:in_group(done)) }
    }

    for node in group { marks[start.piece_of[node]].add(:in_group(at)) }
  }

  marks
}

// Each piece gets all the marks of each group that lies in it.
fn mark_group_pairs(groups: [List<Int>], pairs: [(Int, Int)], start: Pieces) -> List<Set<Mark>> {
  proved require Grouping { groups, pairs }.is_valid(start.piece_of.size)
  claim result.size == start.first_nodes.size
  claim show_conflicts(result, Goal.groups(Grouping { groups, pairs }), start.piece_of)

  by_group = marks_by_group(groups, pairs)
  var marks = List.filled(start.first_nodes.size, Set<Mark>())
  for at, group in groups {
    invariant marks.size == start.first_nodes.size
    invariant are_gathered(marks, by_group, groups, start.piece_of, at)

    if by_group[at].is_empty() { continue }
    add_to_each(edit marks, pieces_held(group, start.piece_of).keys(), by_group[at])
  }

  proof gathered_marks_show_conflicts(marks, by_group, Grouping { groups, pairs }, start.piece_of)
  marks
}

// Returns each group's marks, which clash exactly if the two groups are paired.
fn marks_by_group(groups: [List<Int>], pairs: [(Int, Int)]) -> List<Set<Mark>> {
  proved require pairs_only_groups(pairs, groups.size)
  claim result.size == groups.size and show_pairs(result, pairs)

  sizes = groups.map(group => Set.of(group).size)
  var marks = List.filled(groups.size, Set<Mark>())
  for at, (i, j) in pairs {
    invariant every done in pairs[..at] { has_clash(marks[done.0], marks[done.1]) }
    invariant every group, set in marks {
      every mark in set {
        match mark {
          :in_larger_group(own) => own == group
          :in_partner_of(partner) => are_paired(pairs, group, partner)
          else => false
        }
      }
    }

    (smaller, larger) = if sizes[i] <= sizes[j] { (i, j) } else { (j, i) }
    marks[larger].add(:in_larger_group(larger))
    marks[smaller].add(:in_partner_of(larger))
  }

  marks
}

fn add_to_each(edit marks: List<Set<Mark>>, chosen: [Int], added: Set<Mark>) {
  proved require every piece in chosen { 0 <= piece < marks.size }
  claim marks.size == (old marks).size and every piece, set in marks {
    every mark: Mark {
      set.has(mark) == ((old marks)[piece].has(mark) or (added.has(mark) and chosen.has(piece)))
    }
  }

  for at, piece in chosen {
    invariant marks.size == (old marks).size and every other, set in marks {
      every mark: Mark {
        set.has(mark)
          == ((old marks)[other].has(mark) or (added.has(mark) and chosen[..at].has(other)))
      }
    }

    marks[piece].add_all(added)
  }
}
