// Parts all terminals, by the isolation heuristic of Dahlhaus, Johnson, Papadimitriou, Seymour and
// Yannakakis.

import ./answers { Draft }
import ./flows { Flow }
import ./graphs { Graph }
import ./min_cuts { Search }
import ./pieces { Pieces }

// Finds the cheapest cut between each terminal and all the others, and combines them. The costliest
// is left out, since the others already isolate its terminal.
//
// Any answer isolates every terminal, and each edge that it cuts borders at most two of their
// pieces. So it costs at least half of what these cuts add up to.
pub fn isolate_terminals(graph: Graph, clusters: Pieces, terminals: [Int]) -> Draft {
  sources = Set.of(terminals.map(terminal => clusters.leader(terminal))).keys()
  var flow = Flow(graph, clusters, sources)
  var search = Search(flow)
  var cuts = List<List<Int>>(), costs = List<Int>()
  for source in sources {
    flow.restart(source, :other_terminals)
    cuts.push(search.min_cut(edit flow))
    costs.push(flow.total)
  }

  if costs.find_max_by(cost => cost) is some(costliest) { _ = cuts.swap_remove(costliest) }
  var is_cut = List.filled(graph.edges.size, false)
  for cut in cuts {
    for edge in cut { is_cut[edge] = true }
  }

  Draft { is_cut, lower_bound: costs.sum().ceil_div(2) }
}
