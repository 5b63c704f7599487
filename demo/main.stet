// Plans how to split a shop's monolith into services. An edge's cost is the number of calls between
// two modules, and an uncuttable edge is a transaction that they share.

import multicut { Edge, Graph, Inseparable, InseparableGroups, Separation }

// The package knows nodes by number, and a case's number is its position here.
type Module = storefront | cart | orders | billing | invoices | stock | shipping | mail

fn calls(a: Module, b: Module, count: Int) -> Edge { Edge(Int(a), Int(b), count) }

fn transaction(a: Module, b: Module) -> Edge { Edge.uncuttable(Int(a), Int(b)) }

fn monolith() -> Graph {
  Graph(Module.all.size, [
    calls(:storefront, :cart, 40),
    calls(:storefront, :stock, 6),
    calls(:cart, :orders, 9),
    calls(:orders, :shipping, 7),
    calls(:stock, :shipping, 25),
    calls(:mail, :invoices, 5),
    calls(:mail, :shipping, 3),
    calls(:mail, :storefront, 2),
    transaction(:orders, :billing),
    transaction(:billing, :invoices),
  ])
}

fn names(nodes: [Int], separator: Str) -> Text {
  nodes.map(node => Module.all[node].name).join(separator)
}

fn print_answer(graph: Graph, answer: Separation) {
  for index in answer.cut {
    edge = graph.edges[index]
    Console.print("  cut {names([edge.from, edge.to], " - ")}")
  }

  for piece in answer.pieces { Console.print("  service: {names(piece, ", ")}") }
  Console.print("  That cuts {answer.cost} calls. No plan cuts fewer than {answer.lower_bound}.")
}

fn plan_services(graph: Graph, cores: [Module]) {
  terminals = cores.map(core => Int(core))
  Console.print("A service for each of {names(terminals, ", ")}:")
  answer = multicut.separate_terminals(graph, terminals) catch Inseparable(chain) {
    Console.print("  That's impossible, as transactions join {names(chain.nodes, " - ")}.")
    return
  }

  print_answer(graph, answer)
}

// A team's modules needn't call each other, so it may get more than one service.
fn plan_teams(graph: Graph, teams: [List<Module>]) {
  groups = teams.map(team => team.map(member => Int(member)))
  listed = groups.map(group => names(group, " and ")).join("; ")
  Console.print("No service shared by the teams of {listed}:")
  answer = multicut.separate_groups(graph, groups) catch InseparableGroups(chain) {
    (first, second) = chain.groups
    path = names(chain.nodes, " - ")
    Console.print("  That's impossible, as {path} joins team {first} to team {second}.")
    return
  }

  print_answer(graph, answer)
  for team, group in groups {
    count = answer.pieces_of(group).size
    Console.print("  Team {team} gets {count.with_noun("service", "services")}.")
  }
}

fn main() {
  graph = monolith()
  plan_services(graph, [:storefront, :billing, :shipping])
  plan_services(graph, [:orders, :invoices])

  plan_teams(graph, [[:storefront, :cart], [:billing, :stock], [:shipping, :mail]])
  plan_teams(graph, [[:cart, :orders], [:invoices, :mail]])

  Console.print("Billing apart from both storefront and stock:")
  billing = Int(Module.billing)
  pairs = [(billing, Int(Module.storefront)), (billing, Int(Module.stock))]
  print_answer(graph, multicut.separate_pairs(graph, pairs))
}
