// The proofs only cover Int and Text nodes, and the package's own values. An optional is the
// likeliest other type to go wrong, since its none could be taken for a missing node or edge.
import path_algebra { Arithmetic, Graph, UnknownNode, check_laws, closure, closure_in_order }
import path_algebra { summarize }

// The fewest minutes that a trip takes, or none if there's no way.
data Quickest {}

Quickest is Arithmetic {
  Value = u32?

  fn no_path(self) -> u32? { none }
  fn empty_path(self) -> u32? { 0 }
  fn extend(self, first: u32?, second: u32?) -> u32? { (try first) + (try second) }

  fn choose(self, one: u32?, other: u32?) -> u32? {
    if (one, other) is (some(a), some(b)) { min(a, b) } else { one else other }
  }

  fn repeat(self, _lap: u32?) -> u32? { 0 }
}

expect check_laws(Quickest {}, [1, 20]).is_empty()

test "a value of none is told apart from a node that isn't in the graph" {
  var graph = Graph<(Int, Int), u32?>.new()
  graph.add_edge((0, 0), (0, 1), 3)
  graph.add_edge((0, 1), (1, 1), 4)
  table = closure(summarize(graph, Quickest {}, [(0, 0), (1, 1)]), Quickest {})
  expect table.get((0, 0), (1, 1)) is some(some(7))
  expect table.get((1, 1), (0, 0)) is some(none)
  expect table.get((0, 0), (0, 1)) is none
}

test "none is a node like any other" {
  var graph = Graph<Int?, u32?>.new()
  graph.add_node(1)
  expect summarize(graph, Quickest {}, [none]) fails UnknownNode { node: none }

  graph.add_edge(1, none, 5)
  expect closure(graph, Quickest {}).get(1, none) is some(some(5))
  expect closure_in_order(graph, Quickest {}, [1]) fails :left_out(none)
}
