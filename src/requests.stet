// A request is checked, and then answered with or without a plan. Each kind of request has its own
// checks, since each is refused in its own ways.

import ./answers { Separation, is_sound }
import ./chains { Inseparable, InseparableGroups, are_clusters }
import ./drafts { Draft, flagged_cost, is_enough }
import ./goals { Goal, UnknownNode }
import ./graphs { Graph }
import ./groupings { Grouping, UnknownGroup }
import ./isolating
import ./pairing
import ./pieces { Pieces }
import ./plans { PlanOutcome, UnknownEdge, weighs }
import ./rules {
  distinct_count, is_first_unknown_edge, is_lower_bound, is_within_ratio, names_only_edges,
  nonempty_count,
}

// A goal that can be met, and the clusters that its answer has to keep whole.
pub type Request { goal: Goal, clusters: Pieces }

pub spec fn Request.is_for(self, graph: Graph, goal: Goal) -> Bool {
  @goal == goal and are_clusters(@clusters, graph, goal)
}

pub fn for_terminals(graph: Graph, terminals: [Int]) -> Request fails UnknownNode | Inseparable {
  claim if succeeds { result.is_for(graph, Goal.terminals(terminals)) }

  goal = Goal.terminals(terminals)
  goal.check_nodes(graph)
  Request { goal, clusters: chains.find_terminal_clusters(graph, terminals) }
}

pub fn for_pairs(graph: Graph, pairs: [(Int, Int)]) -> Request fails UnknownNode | Inseparable {
  claim if succeeds { result.is_for(graph, Goal.pairs(pairs)) }

  goal = Goal.pairs(pairs)
  goal.check_nodes(graph)
  Request { goal, clusters: chains.find_pair_clusters(graph, pairs) }
}

pub fn for_groups(graph: Graph, groups: [List<Int>]) -> Request
    fails UnknownNode | InseparableGroups {
  claim if succeeds {
    result.is_for(graph, Goal.groups(Grouping { groups, pairs: none }))
  }

  grouping = Grouping { groups, pairs: none }
  goal = Goal.groups(grouping)
  goal.check_nodes(graph)
  Request { goal, clusters: chains.find_group_clusters(graph, grouping) }
}

pub fn for_group_pairs(graph: Graph, groups: [List<Int>], pairs: [(Int, Int)]) -> Request
    fails UnknownNode | UnknownGroup | InseparableGroups {
  claim if succeeds {
    result.is_for(graph, Goal.groups(Grouping { groups, pairs }))
  }

  grouping = Grouping { groups, pairs }
  goal = Goal.groups(grouping)
  goal.check_nodes(graph)
  groupings.check_pairs(groups, pairs)
  Request { goal, clusters: chains.find_group_clusters(graph, grouping) }
}

pub fn Request.answer(self, graph: Graph) -> Separation {
  proved require are_clusters(@clusters, graph, @goal)
  claim is_sound(result, graph, @goal) and keeps_ratio(result.cost, result.lower_bound, @goal)
  claim never panics
  claim terminates

  answers.finish(graph, @goal, @draft(graph))
}

pub fn Request.answer_with_plan(self, graph: Graph, plan: [Int]) -> PlanOutcome fails UnknownEdge {
  proved require are_clusters(@clusters, graph, @goal)
  claim succeeds == names_only_edges(plan, graph)
  claim if fails UnknownEdge(unknown) { is_first_unknown_edge(unknown.position, plan, graph) }
  claim if succeeds {
    is_sound(result.answer, graph, @goal) and weighs(result, plan, @answer(graph), graph, @goal)
  }

  claim never panics
  claim terminates

  // The plan is checked first, since a draft can take minutes.
  is_planned = plans.flag_edges(graph, plan)
  plans.finish(graph, @goal, @draft(graph), is_planned)
}

fn Request.draft(self, graph: Graph) -> Draft {
  proved require are_clusters(@clusters, graph, @goal)
  claim is_enough(result.is_cut, graph, @goal)
  claim result.lower_bound >= 0 and is_lower_bound(result.lower_bound, graph, @goal)
  claim keeps_ratio(flagged_cost(result.is_cut, graph.edges), result.lower_bound, @goal)
  claim never panics
  claim terminates

  match @goal {
    :terminals(terminals) => isolating.isolate_terminals(graph, @clusters, terminals)
    :pairs(pairs) => pairing.cut_pairs(graph, @clusters, pairs)
    :groups(grouping) => if grouping.pairs is some(pairs) {
      pairing.cut_group_pairs(graph, @clusters, grouping.groups, pairs)
    } else {
      isolating.isolate_groups(graph, @clusters, grouping.groups)
    }
  }
}

// Whether a cost is as near to the bound as is promised for this kind of goal.
pub spec fn keeps_ratio(cost: Int, bound: Int, goal: Goal) -> Bool {
  match goal {
    :terminals(terminals) => is_within_ratio(cost, bound, distinct_count(terminals))
    :pairs(pairs) => cost <= pairs.size * bound
    :groups(grouping) => if grouping.pairs is some(pairs) {
      cost <= pairs.size * bound
    } else {
      is_within_ratio(cost, bound, nonempty_count(grouping.groups))
    }
  }
}
