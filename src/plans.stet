// Weighs a cut that the caller already has against the package's own answer.

import ./answers { Separation, is_sound }
import ./drafts { Draft, flags_only_cuttable, is_enough }
import ./goals { Goal }
import ./graphs { Graph, total_cost }
import ./pieces { are_pieces_of }
import ./restoring
import ./rules {
  cost_of, cost_of_plan, cuts, is_first_unknown_edge, is_lower_bound, is_storable, is_working_plan,
  meets, names_only_edges, names_only_groups, names_only_nodes,
}

// A plan names a position that has no edge.
pub data UnknownEdge { position: Int }

UnknownEdge is Shown {
  fn text(self) -> Text { "there's no edge {@position}" }
}

// A plan that works can still lose to a cheaper answer.
pub data PlanOutcome { answer: Separation, plan_works: Bool }

// Whether an outcome follows the rules for plans, where `unplanned` is the answer without one.
pub spec fn weighs(
  outcome: PlanOutcome,
  plan: [Int],
  unplanned: Separation,
  graph: Graph,
  goal: Goal,
) -> Bool {
  answer = outcome.answer
  plan_cost = cost_of_plan(plan, graph.edges)
  is_kept = every index in answer.cut { plan.has(index) }
  outcome.plan_works == is_working_plan(plan, graph, goal)
    and answer.lower_bound == unplanned.lower_bound
    and answer.cost <= unplanned.cost
    and if outcome.plan_works {
      answer.cost <= plan_cost and (is_kept or (unplanned.cost < plan_cost and answer == unplanned))
    } else {
      answer == unplanned
    }
}

spec fn are_flags_of(is_cut: [Bool], plan: [Int], graph: Graph) -> Bool {
  is_cut.size == graph.edges.size and every index, edge in graph.edges {
    is_cut[index] == (plan.has(index) and edge.cost is not none)
  }
}

// Returns a flag for each edge, which says whether the plan removes it. No plan can remove an
// uncuttable edge.
pub fn flag_edges(graph: Graph, plan: [Int]) -> List<Bool> fails UnknownEdge {
  claim succeeds == names_only_edges(plan, graph)
  claim if fails UnknownEdge(unknown) { is_first_unknown_edge(unknown.position, plan, graph) }
  claim if succeeds { are_flags_of(result, plan, graph) }
  claim never panics
  claim terminates

  var is_cut = List.filled(graph.edges.size, false)
  for position in plan {
    edge = graph.edges.get(position) else fail UnknownEdge { position }
    is_cut[position] = edge.cost is not none
  }

  is_cut
}

// Finishes either the draft or the plan. A plan that works loses its needless edges before the two
// are compared, and wins a tie.
pub fn finish(graph: Graph, goal: Goal, draft: Draft, is_planned: [Bool]) -> PlanOutcome {
  proved require names_only_nodes(goal, graph) and names_only_groups(goal)
  proved require is_enough(draft.is_cut, graph, goal) and flags_only_cuttable(is_planned, graph)
  proved require draft.lower_bound >= 0 and is_lower_bound(draft.lower_bound, graph, goal)
  claim is_sound(result.answer, graph, goal)
  claim every plan: List<Int> {
    if are_flags_of(is_planned, plan, graph) {
      weighs(result, plan, answers.finish(graph, goal, draft), graph, goal)
    }
  }

  claim never panics
  claim terminates

  var is_cut = restoring.restore(graph, goal, draft.is_cut)
  left = pieces.find(graph, is_planned)
  plan_works = goal.is_met_by(left.piece_of)
  prove every plan: List<Int> {
    if are_flags_of(is_planned, plan, graph) { plan_works == is_working_plan(plan, graph, goal) }
  } by {
    works_if_pieces_meet(left.piece_of, is_planned, plan, graph, goal)
  }

  if plan_works {
    is_needed = restoring.restore_between(graph, goal, left)
    prove every index, flag in is_needed { is_planned[index] or not flag }
    if cut_cost(graph, is_needed) <= cut_cost(graph, is_cut) { is_cut = is_needed }
  }

  answer = answers.describe(graph, goal, is_cut, draft.lower_bound)
  prove answer.cost == cut_cost(graph, is_cut)
  PlanOutcome { answer, plan_works }
}

// No answer that keeps to a plan parts more than the plan's own pieces do.
proof fn works_if_pieces_meet(
  labels: List<Int>,
  is_cut: [Bool],
  plan: [Int],
  graph: Graph,
  goal: Goal,
) {
  require are_flags_of(is_cut, plan, graph), are_pieces_of(labels, graph, is_cut)
  require names_only_nodes(goal, graph), is_storable(labels)
  claim meets(labels, goal) == is_working_plan(plan, graph, goal)
}

fn cut_cost(graph: Graph, is_cut: [Bool]) -> Int {
  proved require flags_only_cuttable(is_cut, graph)
  claim every labels: List<Int> {
    if (every index, edge in graph.edges { is_cut[index] == cuts(labels, edge) }) {
      result == cost_of(labels, graph.edges)
    }
  }

  claim every plan: List<Int> {
    if (every index, flag in is_cut { plan.has(index) or not flag }) {
      result <= cost_of_plan(plan, graph.edges)
    }
  }

  claim never panics
  claim terminates

  var total = 0
  for index, edge in graph.edges {
    invariant 0 <= total <= total_cost(graph.edges[..index])

    if is_cut[index] {
      total += (edge.cost else panic("an uncuttable edge is never cut"))
    }
  }

  total
}
