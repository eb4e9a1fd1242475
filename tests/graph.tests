import path_algebra { Edge, Graph }

test "nodes are kept once each, in the order that they were first mentioned" {
  var graph = Graph<Text, Int>.new()
  graph.add_edge("b", "a", 1)
  graph.add_node("c")
  graph.add_node("b")
  graph.add_edge("b", "a", 2)
  expect graph.nodes() == ["b", "a", "c"]
  expect graph.edges.map(edge => edge.label) == [1, 2]
}

test "map changes the labels and nothing else" {
  var graph = Graph<Text, Int>.new()
  graph.add_node("alone")
  graph.add_edge("a", "b", 4)
  mapped = graph.map(label => label > 3)
  expect mapped.nodes() == ["alone", "a", "b"]
  expect mapped.edges == [Edge { from: "a", to: "b", label: true }]
}
