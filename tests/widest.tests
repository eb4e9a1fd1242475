import path_algebra { Capacity, Graph, NegativeCapacity, Widest, closure }
import ./support/samples { Link, graph_of, node_count, reached_from }

type Width = Int where it >= 0

test "it's the heaviest load that a search can get through" (links: List<Link<Width>>) {
  table = closure(graph_of(links).map(width => Capacity.of(width)), Widest {})
  for from in 0..node_count {
    for to in 0..node_count {
      loads = links.map(link => link.label).filter(load => {
        reached_from(from, links.filter(link => link.label >= load)).has(to)
      })

      expected = if from == to { Capacity.unlimited() } else { Capacity.of(loads.max() else 0) }
      expect table.get(from, to) == expected
    }
  }
}

test "an unlimited edge is wider than the largest amount" {
  var graph = Graph<Text, Capacity>.new()
  graph.add_edge("a", "b", Capacity.unlimited())
  graph.add_edge("b", "c", Capacity.of(Int.max_value()))
  table = closure(graph, Widest {})
  expect table.get("a", "b") == Capacity.unlimited()
  expect table.get("a", "c")?.limit() == Int.max_value()
}

test "capacities compare by their amounts" (a: Width, b: Width) {
  expect (Capacity.of(a) < Capacity.of(b)) == (a < b)
  expect Capacity.of(a) < Capacity.unlimited()
}

expect Capacity.of(-1) fails NegativeCapacity { amount: -1 }
expect "{NegativeCapacity { amount: -1 }}" == "a capacity can't be negative, but one is -1"
expect "{Capacity.of(7)} {Capacity.unlimited()}" == "7 unlimited"
