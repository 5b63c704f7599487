// Why the marks of listed groups show which pieces conflict.

part of conflicts

spec fn are_paired(pairs: [(Int, Int)], i: Int, j: Int) -> Bool {
  pairs.has((i, j)) or pairs.has((j, i))
}

// Whether two groups' marks clash exactly if the groups are paired.
spec fn show_pairs(by_group: [Set<Mark>], pairs: [(Int, Int)]) -> Bool {
  every i, first in by_group {
    every j, second in by_group { has_clash(first, second) == are_paired(pairs, i, j) }
  }
}

// Whether each piece has just the marks of those of the first `count` groups that lie in it.
spec fn are_gathered(
  marks: [Set<Mark>],
  by_group: [Set<Mark>],
  groups: [List<Int>],
  labels: [Int],
  count: Int,
) -> Bool {
  0 <= count <= groups.size and by_group.size == groups.size and every piece, set in marks {
    every mark: Mark {
      set.has(mark) == any at in 0..count {
        by_group[at].has(mark) and lies_in(groups[at], labels, piece)
      }
    }
  }
}

proof fn gathered_marks_show_conflicts(
  marks: [Set<Mark>],
  by_group: [Set<Mark>],
  groups: List<List<Int>>,
  pairs: List<(Int, Int)>,
  labels: [Int],
) {
  require show_pairs(by_group, pairs), are_gathered(marks, by_group, groups, labels, groups.size)
  claim show_conflicts(marks, Goal.groups(Grouping { groups, pairs }), labels)

  prove every p, first in marks {
    every q, second in marks {
      has_clash(first, second) == any i in 0..groups.size {
        any j in 0..groups.size {
          has_clash(by_group[i], by_group[j])
            and lies_in(groups[i], labels, p)
            and lies_in(groups[j], labels, q)
        }
      }
    }
  }
}
