// Says which pieces must stay apart. Each piece gets some marks, and two pieces conflict exactly if
// a mark of one clashes with a mark of the other. All terminals have the same mark, and each listed
// pair of nodes has its own. So does each group.

import ./goals { Goal, needs_border }
import ./pieces { Pieces }
import ./rules { lies_in, must_part, names_only_groups, names_only_nodes_below }

// What a mark clashes with: the same mark, any other, or those that are listed for it.
pub type Rivals = same | others | listed(List<Set<Int>>)

pub fn Rivals.new(goal: Goal) -> Rivals {
  proved require names_only_groups(goal)
  claim result.are_of(goal)
  claim never panics
  claim terminates

  :groups(grouping) = goal else return :same
  pairs = grouping.pairs else return :others
  var partners = List.filled(grouping.groups.size, Set<Int>())
  for at, (i, j) in pairs {
    invariant partners.size == grouping.groups.size and every group, set in partners {
      every other: Int {
        set.has(other) == (pairs[..at].has((group, other)) or pairs[..at].has((other, group)))
      }
    }

    partners[i].add(j)
    partners[j].add(i)
  }

  :listed(partners)
}

// Whether a mark in one set clashes with a mark in the other. It's quicker with the smaller set
// first.
pub fn Rivals.clash(self, few: Set<Int>, many: Set<Int>) -> Bool {
  proved require if self is :listed(partners) {
    every mark in few { 0 <= mark < partners.size }
  }

  claim result == @has_clash(few, many)
  claim never panics
  claim terminates

  match self {
    :same => few.any(mark => many.has(mark))
    :others => few.any(mark => many.any(other => other != mark))
    :listed(partners) => few.any(mark => partners[mark].has_any(many))
  }
}

// A group that's in no pair needs no mark.
fn Rivals.has_none_for(self, mark: Int) -> Bool {
  self is :listed(partners) and partners[mark].is_empty()
}

pub fn marks_for(goal: Goal, rivals: Rivals, start: Pieces) -> List<Set<Int>> {
  proved require names_only_nodes_below(goal, start.piece_of.size) and rivals.are_of(goal)
  claim result.size == start.first_nodes.size and are_marks_of(result, goal, start.piece_of)
  claim never panics
  claim terminates

  var marks = List.filled(start.first_nodes.size, Set<Int>())
  match goal {
    :terminals(terminals) => for at, node in terminals {
      invariant are_marks_of(marks, Goal.terminals(terminals[..at]), start.piece_of)

      marks[start.piece_of[node]].add(0)
    }
    :pairs(pairs) => for mark, (a, b) in pairs {
      invariant every piece, set in marks {
        every other: Int {
          set.has(other) == (other < mark and has_mark(goal, start.piece_of, piece, other))
        }
      }

      marks[start.piece_of[a]].add(mark)
      marks[start.piece_of[b]].add(mark)
    }
    :groups(grouping) => for mark, group in grouping.groups {
      invariant every piece, set in marks {
        every other: Int {
          set.has(other) == (other < mark and has_mark(goal, start.piece_of, piece, other))
        }
      }

      prove rivals.has_none_for(mark) == not needs_mark(goal, mark)
      if rivals.has_none_for(mark) { continue }
      spec before = marks
      for at, node in group {
        invariant marks.size == before.size and every piece, set in marks {
          every other: Int {
            set.has(other)
              == (before[piece].has(other)
                or (other == mark and lies_in(group[..at], start.piece_of, piece)))
          }
        }

        marks[start.piece_of[node]].add(mark)
      }
    }
  }

  marks
}

pub spec fn Rivals.are_of(self, goal: Goal) -> Bool {
  :groups(grouping) = goal else return self is :same
  if grouping.pairs is none { return self is :others }
  self is :listed(partners) and partners.size == grouping.groups.size and every i, set in partners {
    every j: Int { set.has(j) == are_rivals(goal, i, j) }
  }
}

pub spec fn are_rivals(goal: Goal, mark: Int, other: Int) -> Bool {
  :groups(grouping) = goal else return mark == other
  must_part(grouping, mark, other) or must_part(grouping, other, mark)
}

spec fn needs_mark(goal: Goal, mark: Int) -> Bool {
  :groups(grouping) = goal else return true
  grouping.pairs is none or any other in 0..grouping.groups.size { are_rivals(goal, mark, other) }
}

pub spec fn has_mark(goal: Goal, labels: [Int], piece: Int, mark: Int) -> Bool {
  match goal {
    :terminals(terminals) => mark == 0 and any node in terminals { labels.get(node) == piece }
    :pairs(pairs) => 0 <= mark < pairs.size
      and (labels.get(pairs[mark].0) == piece or labels.get(pairs[mark].1) == piece)
    :groups(grouping) => 0 <= mark < grouping.groups.size
      and needs_mark(goal, mark)
      and lies_in(grouping.groups[mark], labels, piece)
  }
}

pub spec fn are_marks_of(marks: [Set<Int>], goal: Goal, labels: [Int]) -> Bool {
  every piece, set in marks {
    every mark: Int { set.has(mark) == has_mark(goal, labels, piece, mark) }
  }
}

pub spec fn Rivals.has_clash(self, few: Set<Int>, many: Set<Int>) -> Bool {
  any mark in few {
    any other in many {
      match self {
        :same => other == mark
        :others => other != mark
        :listed(partners) => partners.get(mark) is some(set) and set.has(other)
      }
    }
  }
}

pub proof fn clashes_are_conflicts(
  rivals: Rivals,
  marks: [Set<Int>],
  goal: Goal,
  labels: [Int],
  p: Int,
  q: Int,
) {
  require rivals.are_of(goal),
    are_marks_of(marks, goal, labels),
    0 <= p < marks.size,
    0 <= q < marks.size
  claim p == q or needs_border(goal, labels, p, q) == rivals.has_clash(marks[p], marks[q])
}
