// Says which pieces must stay apart. Each piece gets some marks, and two pieces conflict exactly if
// a mark of one clashes with a mark of the other. All terminals have the same mark, and each listed
// pair of nodes has its own. So does each group, if all of them must be apart.
//
// Of a listed pair of groups, the larger has its own mark, and the smaller has the opposite of
// that. So a group's partners are never searched, and a large group needs no mark for each small
// partner.

import ./goals { Goal, needs_border }
import ./groupings { pieces_held }
import ./pieces { Pieces }
import ./rules { lies_in, must_part, names_only_groups, names_only_nodes_below }

// What a mark clashes with: the same mark, any other, or its opposite. The last case holds the
// marks that each group gives to its pieces.
pub type Rivals = same | others | opposite(List<Set<Int>>)

fn opposite_of(mark: Int) -> Int { -1 - mark }

pub fn Rivals.new(goal: Goal) -> Rivals {
  proved require names_only_groups(goal)
  claim result.are_of(goal)
  claim never panics
  claim terminates

  :groups(grouping) = goal else return :same
  pairs = grouping.pairs else return :others
  sizes = grouping.groups.map(group => Set.of(group).size)
  var given = List.filled(grouping.groups.size, Set<Int>())
  for at, (i, j) in pairs {
    invariant given.size == grouping.groups.size and gives_only_needed(given, goal)
    invariant every done in pairs[..at] { gives_clash(given, done.0, done.1) }

    (smaller, larger) = if sizes[i] <= sizes[j] { (i, j) } else { (j, i) }
    given[larger].add(larger)
    given[smaller].add(opposite_of(larger))
  }

  :opposite(given)
}

// For two pieces that were found to conflict, the mark of the first that clashed. It's tried first
// the next time, since two pieces with very many marks may have very many borders.
pub type Clues { marks: Map<(Int, Int), Int> }

pub fn Clues.new() -> Clues { Clues { marks: Map() } }

// Whether a mark of one piece clashes with a mark of the other.
pub fn Rivals.clash(self, marks: [Set<Int>], p: Int, q: Int, edit clues: Clues) -> Bool {
  proved require 0 <= p < marks.size and 0 <= q < marks.size
  claim result == @has_clash(marks[p], marks[q])
  claim never panics
  claim terminates

  (few, many) = if marks[p].size <= marks[q].size { (p, q) } else { (q, p) }
  if clues.marks.get((few, many)) is some(clue)
      and marks[few].has(clue)
      and @clashes_with(clue, marks[many]) {
    return true
  }

  for mark in marks[few] {
    if not @clashes_with(mark, marks[many]) { continue }
    if marks[few].size > 1 { clues.marks[(few, many)] = mark }
    return true
  }

  false
}

fn Rivals.clashes_with(self, mark: Int, marks: Set<Int>) -> Bool {
  claim result == any other in marks { @is_clash(mark, other) }

  match self {
    :same => marks.has(mark)
    :others => marks.any(other => other != mark)
    :opposite(_) => marks.has(opposite_of(mark))
  }
}

pub fn marks_for(goal: Goal, rivals: Rivals, start: Pieces) -> List<Set<Int>> {
  proved require names_only_nodes_below(goal, start.piece_of.size) and rivals.are_of(goal)
  claim result.size == start.first_nodes.size and are_marks_of(result, goal, rivals, start.piece_of)
  claim never panics
  claim terminates

  var marks = List.filled(start.first_nodes.size, Set<Int>())
  match goal {
    :terminals(terminals) => for at, node in terminals {
      invariant are_marks_of(marks, Goal.terminals(terminals[..at]), rivals, start.piece_of)

      marks[start.piece_of[node]].add(0)
    }
    :pairs(pairs) => for mark, (a, b) in pairs {
      invariant every piece, set in marks {
        every other: Int {
          set.has(other) == (other < mark and has_mark(goal, rivals, start.piece_of, piece, other))
        }
      }

      marks[start.piece_of[a]].add(mark)
      marks[start.piece_of[b]].add(mark)
    }
    :groups(grouping) => for at, group in grouping.groups {
      invariant every piece, set in marks {
        every mark: Int {
          set.has(mark) == any done in 0..at {
            rivals.gives(done, mark) and lies_in(grouping.groups[done], start.piece_of, piece)
          }
        }
      }

      rivals.mark_group(edit marks, at, group, start.piece_of)
    }
  }

  marks
}

// Gives the marks of the group at `at` to each piece that it lies in.
fn Rivals.mark_group(self, edit marks: List<Set<Int>>, at: Int, group: [Int], piece_of: [Int]) {
  proved require every node in group { 0 <= node < piece_of.size }
  proved require every piece in piece_of { 0 <= piece < marks.size }
  proved require if self is :opposite(given) { 0 <= at < given.size }
  claim marks.size == (old marks).size and every piece, set in marks {
    every mark: Int {
      set.has(mark)
        == ((old marks)[piece].has(mark) or (@gives(at, mark) and lies_in(group, piece_of, piece)))
    }
  }

  claim never panics
  claim terminates

  if self is :opposite(given) {
    if given[at].is_empty() { return }
    held = pieces_held(group, piece_of).keys()
    for done, piece in held {
      invariant marks.size == (old marks).size and every other, set in marks {
        every mark: Int {
          set.has(mark)
            == ((old marks)[other].has(mark) or (given[at].has(mark) and held[..done].has(other)))
        }
      }

      marks[piece].add_all(given[at])
    }
  } else {
    for node in group { marks[piece_of[node]].add(at) }
  }
}

spec fn Rivals.gives(self, group: Int, mark: Int) -> Bool {
  :opposite(given) = self else return mark == group
  given.get(group) is some(set) and set.has(mark)
}

pub spec fn Rivals.are_of(self, goal: Goal) -> Bool {
  :groups(grouping) = goal else return self is :same
  pairs = grouping.pairs else return self is :others
  self is :opposite(given)
    and given.size == grouping.groups.size
    and gives_only_needed(given, goal)
    and every pair in pairs { gives_clash(given, pair.0, pair.1) }
}

// Whether each group gives only its own mark, and the opposites of its partners' marks.
spec fn gives_only_needed(given: [Set<Int>], goal: Goal) -> Bool {
  every group, set in given {
    every mark in set { mark == group or are_partners(goal, group, -1 - mark) }
  }
}

// Whether one of two groups gives its own mark, and the other gives the opposite.
spec fn gives_clash(given: [Set<Int>], i: Int, j: Int) -> Bool {
  0 <= i < given.size
    and 0 <= j < given.size
    and ((given[i].has(i) and given[j].has(-1 - i)) or (given[j].has(j) and given[i].has(-1 - j)))
}

spec fn are_partners(goal: Goal, i: Int, j: Int) -> Bool {
  goal is :groups(grouping) and (must_part(grouping, i, j) or must_part(grouping, j, i))
}

pub spec fn has_mark(goal: Goal, rivals: Rivals, labels: [Int], piece: Int, mark: Int) -> Bool {
  match goal {
    :terminals(terminals) => mark == 0 and any node in terminals { labels.get(node) == piece }
    :pairs(pairs) => 0 <= mark < pairs.size
      and (labels.get(pairs[mark].0) == piece or labels.get(pairs[mark].1) == piece)
    :groups(grouping) => any at, group in grouping.groups {
      rivals.gives(at, mark) and lies_in(group, labels, piece)
    }
  }
}

pub spec fn are_marks_of(marks: [Set<Int>], goal: Goal, rivals: Rivals, labels: [Int]) -> Bool {
  every piece, set in marks {
    every mark: Int { set.has(mark) == has_mark(goal, rivals, labels, piece, mark) }
  }
}

spec fn Rivals.is_clash(self, mark: Int, other: Int) -> Bool {
  match self {
    :same => other == mark
    :others => other != mark
    :opposite(_) => other == -1 - mark
  }
}

pub spec fn Rivals.has_clash(self, first: Set<Int>, second: Set<Int>) -> Bool {
  any mark in first {
    any other in second { @is_clash(mark, other) }
  }
}

pub proof fn clashes_are_conflicts(
  rivals: Rivals,
  marks: [Set<Int>],
  goal: Goal,
  labels: [Int],
  p: Int,
  q: Int,
) {
  require rivals.are_of(goal),
    are_marks_of(marks, goal, rivals, labels),
    0 <= p < marks.size,
    0 <= q < marks.size
  claim (p == q and goal is not :groups(_))
    or needs_border(goal, labels, p, q) == rivals.has_clash(marks[p], marks[q])
}
