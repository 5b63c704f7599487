// Why merging pieces by their marks leaves a cut that meets the goal, and needs every edge.

part of restoring

spec fn are_neighbors(labels: [Int], graph: Graph, p: Int, q: Int) -> Bool {
  any edge in graph.edges {
    (labels.get(edge.from) == p and labels.get(edge.to) == q)
      or (labels.get(edge.from) == q and labels.get(edge.to) == p)
  }
}

spec fn is_border(start: Pieces, graph: Graph, border: (Int, Int)) -> Bool {
  0 <= border.0 < border.1 < start.first_nodes.size
    and are_neighbors(start.piece_of, graph, border.0, border.1)
}

spec fn border_at(start: Pieces, edge: Edge) -> (Int, Int) {
  (a, b) = (start.piece_of.get(edge.from) else 0, start.piece_of.get(edge.to) else 0)
  (min(a, b), max(a, b))
}

// The labels once piece `small` has become part of piece `large`.
spec fn merged_labels(labels: [Int], small: Int, large: Int) -> List<Int> {
  claim result.size == labels.size
  claim every node, label in labels {
    result[node] == if label == small { large } else { label }
  }

  labels.map(label => if label == small { large } else { label })
}

proof fn neighbors_merge_into_one_piece(labels: [Int], graph: Graph, small: Int, large: Int) {
  require labels.size == graph.node_count
  require has_connected_pieces(labels, graph), are_neighbors(labels, graph, small, large)
  claim has_connected_pieces(merged_labels(labels, small, large), graph)
}

proof fn merging_keeps_conflicts(goal: Goal, labels: [Int], small: Int, large: Int) {
  require meets(labels, goal), not needs_border(goal, labels, small, large)
  claim meets(merged_labels(labels, small, large), goal)
  claim every p: Int {
    every q: Int {
      if needs_border(goal, labels, p, q) {
        needs_border(
          goal,
          merged_labels(labels, small, large),
          if p == small { large } else { p },
          if q == small { large } else { q },
        )
      }
    }
  }
}

proof fn merging_moves_marks(goal: Goal, rivals: Rivals, labels: [Int], small: Int, large: Int) {
  require small != large
  claim every piece: Int {
    every mark: Int {
      has_mark(goal, rivals, merged_labels(labels, small, large), piece, mark)
        == ((piece != small and has_mark(goal, rivals, labels, piece, mark))
          or (piece == large and has_mark(goal, rivals, labels, small, mark)))
    }
  }
}

// A cut's pieces may be numbered in any way.
proof fn numbering_is_ignored(
  labels: List<Int>,
  other: List<Int>,
  graph: Graph,
  goal: Goal,
  is_cut: [Bool],
) {
  require names_only_nodes(goal, graph), labels.size == graph.node_count
  require is_finished(labels, graph, goal, is_cut), has_connected_pieces(labels, graph)
  require are_pieces_of(other, graph, is_cut), is_storable(labels), is_storable(other)
  claim is_finished(other, graph, goal, is_cut)

  prove cuts_only(labels, graph, is_cut) and cuts_within(other, labels, graph)
}
