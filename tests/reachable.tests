import path_algebra { Graph, Reachable, closure }
import ./support/samples { Link, graph_of, node_count, reached_from }

test "an empty graph has an empty table" {
  expect closure(Graph<Text, Bool>.new(), Reachable {}).nodes().is_empty()
}

test "a node that isn't in the graph is told apart from one that can't be reached" {
  var graph = Graph<Text, Bool>.new()
  graph.add_edge("a", "b", true)
  table = closure(graph, Reachable {})
  expect table.get("a", "b") == true and table.get("b", "a") == false
  expect table.get("a", "z") is none and table.get("z", "a") is none
}

test "it finds what a search along the open edges finds" (links: List<Link<Bool>>) {
  table = closure(graph_of(links), Reachable {})
  for from in 0..node_count {
    reached = reached_from(from, links.filter(link => link.label))
    for to in 0..node_count { expect table.get(from, to) == reached.has(to) }
  }
}
