// A search never sees a loop help if going around it once changes nothing. `repeat` may still make
// more of it, and then no route has the pair's value.
import path_algebra { Arithmetic, Graph, best_route, best_summary_route, check_laws, closure }
import path_algebra { summarize }
import ./walk_model { found, graph_from }

// The highest peak that a walk can take in. A loop with any height counts as 999.
data Highest {}

Highest is Arithmetic {
  Value = Int

  fn no_path(self) -> Int { -1 }
  fn empty_path(self) -> Int { 0 }

  fn extend(self, first: Int, second: Int) -> Int {
    if min(first, second) == -1 { -1 } else { max(first, second) }
  }

  fn choose(self, one: Int, other: Int) -> Int { max(one, other) }

  fn repeat(self, lap: Int) -> Int {
    if lap > 0 { 999 } else { 0 }
  }
}

expect check_laws(Highest {}, [1, 3, 5, 7]).is_empty()

test "a loop that helps is refused, although one lap of it changes nothing" {
  graph = graph_from([("a", "b", 5), ("b", "b", 3), ("b", "c", 5)])
  expect closure(graph, Highest {}).get("a", "c") == 999
  expect summarize(graph, Highest {}, ["a", "c"]).edges.map(edge => edge.label) == [999]
  expect best_route(graph, Highest {}, "a", each("b", "c")) fails :loop_helps
  expect best_summary_route(graph, Highest {}, ["a", "c"], "a", "c") fails :loop_helps
}

test "a loop that's idle or off the way leaves the route alone" {
  graph = graph_from([("a", "b", 5), ("b", "b", 0), ("b", "c", 5), ("a", "d", 1), ("d", "d", 7)])
  expect closure(graph, Highest {}).get("a", "c") == 5
  expect best_route(graph, Highest {}, "a", "c") == found([0, 2], 5)
}
