// Weighs a cut that the caller already has against the package's own answer.

import ./answers { Separation }
import ./drafts { Draft }
import ./goals { Goal }
import ./graphs { Graph }
import ./pieces

// A plan names a position that has no edge.
pub data UnknownEdge { position: Int }

UnknownEdge is Shown {
  fn text(self) -> Text { "there's no edge {@position}" }
}

// A plan that works can still lose to a cheaper answer.
pub data PlanOutcome { answer: Separation, plan_works: Bool }

// Returns a flag for each edge, which says whether the plan removes it. No plan can remove an
// uncuttable edge.
pub fn flag_edges(graph: Graph, plan: [Int]) -> List<Bool> fails UnknownEdge {
  var is_cut = List.filled(graph.edges.size, false)
  for position in plan {
    edge = graph.edges.get(position) else fail UnknownEdge { position }
    is_cut[position] = edge.cost is not none
  }

  is_cut
}

// `unplanned` is the answer without a plan. A plan that works loses its needless edges before the
// two are compared, and wins a tie.
pub fn choose(
  graph: Graph,
  goal: Goal,
  take is_cut: List<Bool>,
  take unplanned: Separation,
) -> PlanOutcome {
  if goal.joined_pair(pieces.find(graph, is_cut).piece_of) is not none {
    return PlanOutcome { answer: unplanned, plan_works: false }
  }

  planned = answers.finish(graph, goal, Draft { is_cut, lower_bound: unplanned.lower_bound })
  PlanOutcome {
    answer: if planned.cost <= unplanned.cost { planned } else { unplanned },
    plan_works: true,
  }
}
