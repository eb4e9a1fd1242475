// Short ways to write out a graph and an answer.
import path_algebra { BestRoute, Graph, Route }

pub fn graph_from<Label: Copy + Owned>(edges: [(Str, Str, Label)]) -> Graph<Text, Label> {
  var graph = Graph<Text, Label>.new()
  for (from, to, label) in edges { graph.add_edge(from, to, label) }
  graph
}

pub fn found<Value: Owned>(take edges: List<Size>, take value: Value) -> BestRoute<Value> {
  :found(Route { edges, value })
}
