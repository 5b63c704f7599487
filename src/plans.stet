// Weighs a cut that the caller already has against the package's own answer.

import ./answers { Separation }
import ./drafts { Draft }
import ./goals { Goal }
import ./graphs { Graph }
import ./pieces
import ./restoring

// A plan names a position that has no edge.
pub data UnknownEdge { position: Int }

UnknownEdge is Shown {
  fn text(self) -> Text { "there's no edge {@position}" }
}

// A plan that works can still lose to a cheaper answer.
pub data PlanOutcome { answer: Separation, plan_works: Bool }

// Returns a flag for each edge, which says whether the plan removes it. No plan can remove an
// uncuttable edge.
pub fn flag_edges(graph: Graph, plan: [Int]) -> List<Bool> fails UnknownEdge {
  var is_cut = List.filled(graph.edges.size, false)
  for position in plan {
    edge = graph.edges.get(position) else fail UnknownEdge { position }
    is_cut[position] = edge.cost is not none
  }

  is_cut
}

// Finishes either the draft or the plan. A plan that works loses its needless edges before the two
// are compared, and wins a tie.
pub fn finish(graph: Graph, goal: Goal, draft: Draft, is_planned: [Bool]) -> PlanOutcome {
  var is_cut = restoring.restore(graph, goal, draft.is_cut)
  left = pieces.find(graph, is_planned)
  plan_works = goal.joined_pair(left.piece_of) is none
  if plan_works {
    is_needed = restoring.restore_between(graph, goal, left)
    if cut_cost(graph, is_needed) <= cut_cost(graph, is_cut) { is_cut = is_needed }
  }

  PlanOutcome { answer: answers.describe(graph, goal, is_cut, draft.lower_bound), plan_works }
}

fn cut_cost(graph: Graph, is_cut: [Bool]) -> Int {
  var total = 0
  for index, edge in graph.edges {
    if is_cut[index] {
      total += (edge.cost else panic("an uncuttable edge is never cut"))
    }
  }

  total
}
