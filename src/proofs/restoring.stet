// Why merging pieces by their marks leaves a cut that meets the goal, and needs every edge.

part of restoring

spec fn are_neighbors(labels: [Int], graph: Graph, p: Int, q: Int) -> Bool {
  any edge in graph.edges {
    (labels.get(edge.from) == p and labels.get(edge.to) == q)
      or (labels.get(edge.from) == q and labels.get(edge.to) == p)
  }
}

spec fn is_border(start: Pieces, graph: Graph, border: (Int, Int)) -> Bool {
  0 <= border.0 < border.1 < start.first_nodes.size
    and are_neighbors(start.piece_of, graph, border.0, border.1)
}

spec fn border_at(start: Pieces, edge: Edge) -> (Int, Int) {
  (a, b) = (start.piece_of.get(edge.from) else 0, start.piece_of.get(edge.to) else 0)
  (min(a, b), max(a, b))
}

// The labels once piece `small` has become part of piece `large`.
spec fn merged_labels(labels: [Int], small: Int, large: Int) -> List<Int> {
  claim result.size == labels.size
  claim every node, label in labels {
    result[node] == if label == small { large } else { label }
  }

  labels.map(label => if label == small { large } else { label })
}

proof fn neighbors_merge_into_one_piece(labels: [Int], graph: Graph, small: Int, large: Int) {
  require labels.size == graph.node_count
  require has_connected_pieces(labels, graph), are_neighbors(labels, graph, small, large)
  claim has_connected_pieces(merged_labels(labels, small, large), graph)
}

proof fn merging_keeps_conflicts(goal: Goal, labels: [Int], small: Int, large: Int) {
  require meets(labels, goal), not needs_border(goal, labels, small, large)
  claim meets(merged_labels(labels, small, large), goal)
  claim every p: Int {
    every q: Int {
      if needs_border(goal, labels, p, q) {
        needs_border(
          goal,
          merged_labels(labels, small, large),
          if p == small { large } else { p },
          if q == small { large } else { q },
        )
      }
    }
  }
}

// A merged piece has the marks of both of its parts, and so the conflicts of both.
proof fn merging_moves_marks(
  marks: [Set<Mark>],
  before: [Set<Mark>],
  goal: Goal,
  labels: [Int],
  small: Int,
  large: Int,
) {
  require marks.size == before.size, 0 <= small < marks.size, 0 <= large < marks.size
  require small != large, show_conflicts(before, goal, labels)
  require every piece, set in marks {
    every mark: Mark {
      set.has(mark)
        == ((piece != small and before[piece].has(mark))
          or (piece == large and before[small].has(mark)))
    }
  }

  claim show_conflicts(marks, goal, merged_labels(labels, small, large))

  prove every p in 0..marks.size {
    every q in 0..marks.size {
      has_clash(marks[p], marks[q]) == needs_border(goal, merged_labels(labels, small, large), p, q)
    }
  } by {
    // The other piece that each of these was made from, or else itself.
    (also_p, also_q) = (if p == large { small } else { p }, if q == large { small } else { q })
    if p != small and q != small {
      clashes_of_union(marks[p], before[p], before[also_p], marks[q])
      clashes_of_union(marks[q], before[q], before[also_q], before[p])
      clashes_of_union(marks[q], before[q], before[also_q], before[also_p])
      borders_of_merged(goal, labels, small, large, p, q)
    }
  }
}

proof fn clashes_of_union(whole: Set<Mark>, first: Set<Mark>, second: Set<Mark>, other: Set<Mark>) {
  require every mark: Mark { whole.has(mark) == (first.has(mark) or second.has(mark)) }
  claim has_clash(whole, other) == (has_clash(first, other) or has_clash(second, other))
  claim has_clash(other, whole) == (has_clash(other, first) or has_clash(other, second))
}

proof fn borders_of_merged(goal: Goal, labels: [Int], small: Int, large: Int, p: Int, q: Int) {
  spec also_p = if p == large { small } else { p }
  spec also_q = if q == large { small } else { q }

  require p != small, q != small

  claim needs_border(goal, merged_labels(labels, small, large), p, q)
    == (needs_border(goal, labels, p, q)
      or needs_border(goal, labels, also_p, q)
      or needs_border(goal, labels, p, also_q)
      or needs_border(goal, labels, also_p, also_q))
}

// A cut's pieces may be numbered in any way.
proof fn numbering_is_ignored(
  labels: List<Int>,
  other: List<Int>,
  graph: Graph,
  goal: Goal,
  is_cut: [Bool],
) {
  require names_only_nodes(goal, graph), labels.size == graph.node_count
  require is_finished(labels, graph, goal, is_cut), has_connected_pieces(labels, graph)
  require are_pieces_of(other, graph, is_cut), is_storable(labels), is_storable(other)
  claim is_finished(other, graph, goal, is_cut)

  prove cuts_only(labels, graph, is_cut) and cuts_within(other, labels, graph)
}
