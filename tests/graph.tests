import path_algebra { Capacity, Edge, Graph, NegativeCapacity }
import ./support/samples { Link, Node, node_count }

test "nodes are kept once each, in the order that they were first mentioned" {
  var graph = Graph<Text, Int>.new()
  graph.add_edge("b", "a", 1)
  graph.add_node("c")
  graph.add_node("b")
  graph.add_edge("b", "a", 2)
  expect graph.nodes() == ["b", "a", "c"]
  expect graph.edges.map(edge => edge.label) == [1, 2]
}

test "map changes the labels and nothing else" {
  var graph = Graph<Text, Int>.new()
  graph.add_node("alone")
  graph.add_edge("a", "b", 4)
  mapped = graph.map(label => label > 3)
  expect mapped.nodes() == ["alone", "a", "b"]
  expect mapped.edges == [Edge { from: "a", to: "b", label: true }]
}

test "map stops at a label that's refused" {
  var graph = Graph<Text, Int>.new()
  graph.add_edge("a", "b", 4)
  graph.add_edge("b", "c", -2)
  graph.add_edge("c", "d", -3)
  expect graph.map(amount => Capacity.of(amount)) fails NegativeCapacity { amount: -2 }
}

test "joining keeps the other graph's nodes in its order, even those with no edges" {
  var graph = Graph<Text, Int>.new(), other = Graph<Text, Int>.new()
  graph.add_edge("a", "b", 1)
  other.add_node("alone")
  other.add_node("d")
  other.add_edge("c", "d", 2)
  other.add_edge("a", "b", 1)
  graph.add_graph(other)
  expect graph.nodes() == ["a", "b", "alone", "d", "c"]
  expect graph.edges.map(edge => (edge.from, edge.to, edge.label))
    == [("a", "b", 1), ("c", "d", 2), ("a", "b", 1)]
}

type Step = node(Node) | edge(Link<u8>)

fn built_by(steps: [Step]) -> Graph<Int, u8> {
  var graph = Graph<Int, u8>.new()
  for step in steps {
    match step {
      :node(node) => graph.add_node(node)
      :edge(link) => graph.add_edge(link.from, link.to, link.label)
    }
  }

  graph
}

test "two joined graphs agree with plain lists" (first: List<Step>, second: List<Step>) {
  var nodes = List<Int>(), edges = List<Edge<Int, u8>>()
  for step in first + second {
    match step {
      :node(node) => nodes.push_unique(node)
      :edge(link) => {
        nodes.push_unique(link.from)
        nodes.push_unique(link.to)
        edges.push(Edge<Int, u8> { from: link.from, to: link.to, label: link.label })
      }
    }
  }

  var graph = built_by(first)
  graph.add_graph(built_by(second))
  expect graph.nodes() == nodes and graph.edges == edges
  for node in -1..=node_count { expect graph.has_node(node) == nodes.has(node) }
}
