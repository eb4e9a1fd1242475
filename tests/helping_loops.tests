// A search never sees a loop help if going around it once changes nothing. `repeat` may still make
// more of it, and then no route has the pair's value.
import path_algebra { Arithmetic, BestRoute, Cheapest, Cost, Graph, Unroutable, best_route }
import path_algebra { best_summary_route, check_laws, closure, summarize }
import ./support/arithmetics { FreeLoopsHelp, Fullest, Longest }
import ./support/samples { Link, graph_of }
import ./support/shorthand { found, graph_from }
import ./support/walk_model { Question, label_between, short_walks, value_of }

// The highest peak that a walk can take in. A loop with any height counts as 999.
data Highest {}

Highest is Arithmetic {
  Value = Int

  fn no_path(self) -> Int { -1 }
  fn empty_path(self) -> Int { 0 }

  fn extend(self, first: Int, second: Int) -> Int {
    if min(first, second) == -1 { -1 } else { max(first, second) }
  }

  fn choose(self, one: Int, other: Int) -> Int { max(one, other) }

  fn repeat(self, lap: Int) -> Int {
    if lap > 0 { 999 } else { 0 }
  }
}

expect check_laws(Highest {}, [1, 3, 5, 7]).is_empty()

test "a loop that helps is refused, although one lap of it changes nothing" {
  graph = graph_from([("a", "b", 5), ("b", "b", 3), ("b", "c", 5)])
  expect closure(graph, Highest {}).get("a", "c") == 999
  expect summarize(graph, Highest {}, ["a", "c"]).edges.map(edge => edge.label) == [999]
  expect best_route(graph, Highest {}, "a", each("b", "c")) fails :loop_helps
  expect best_summary_route(graph, Highest {}, ["a", "c"], "a", "c") fails :loop_helps
}

test "a loop that's idle or off the way leaves the route alone" {
  graph = graph_from([("a", "b", 5), ("b", "b", 0), ("b", "c", 5), ("a", "d", 1), ("d", "d", 7)])
  expect closure(graph, Highest {}).get("a", "c") == 5
  expect best_route(graph, Highest {}, "a", "c") == found([0, 2], 5)
}

test "a route may take a lap, if another walk has the same value" {
  graph = graph_from<Int?>([
    ("b", "c", 1),
    ("a", "b", 2),
    ("b", "b", 2),
    ("x", "b", 1),
    ("a", "x", 4),
    ("y", "c", 1),
    ("b", "y", 4),
  ])

  expect closure(graph, Fullest {}).get("a", "c") is some(some(5))
  expect best_route(graph, Fullest {}, "a", "c") == found<Int?>([1, 2, 0], 5)
}

// A walk is worth its strongest impression, good or bad. So a bad edge can hide a good loop.
data Strongest {}

Strongest is Arithmetic {
  Value = Int?

  fn no_path(self) -> Int? { none }
  fn empty_path(self) -> Int? { 0 }

  fn extend(self, first: Int?, second: Int?) -> Int? {
    [try first, try second].max_by(impression => (impression.abs(), impression))
  }

  fn choose(self, one: Int?, other: Int?) -> Int? { Longest {}.choose(one, other) }
  fn repeat(self, lap: Int?) -> Int? { Highest {}.repeat(lap else 0) }
}

// Two arithmetics side by side. It can combine values, though a search may never see it do so.
data Both<Left, Right> { left: Left, right: Right }

Both<Left: Arithmetic, Right: Arithmetic> is Arithmetic {
  Value = (Left.Value, Right.Value)

  fn no_path(self) -> Self.Value { (@left.no_path(), @right.no_path()) }
  fn empty_path(self) -> Self.Value { (@left.empty_path(), @right.empty_path()) }

  fn extend(self, first: Self.Value, second: Self.Value) -> Self.Value {
    (@left.extend(first.0, second.0), @right.extend(first.1, second.1))
  }

  fn choose(self, one: Self.Value, other: Self.Value) -> Self.Value {
    (@left.choose(one.0, other.0), @right.choose(one.1, other.1))
  }

  fn repeat(self, lap: Self.Value) -> Self.Value { (@left.repeat(lap.0), @right.repeat(lap.1)) }
}

// A route has the pair's value. If it's refused for a loop, then there's one that helps.
fn expect_best_or_refusal<A: Arithmetic, E>(
  graph: Graph<Int, A.Value>,
  arithmetic: A,
  question: Question,
  value: A.Value,
  ask: fn() -> BestRoute<A.Value> fails E | Unroutable,
) {
  answer = ask() catch Unroutable(reason) {
    table = closure(graph, arithmetic)
    expect reason is not :breaks_laws
    expect reason is :combines_values or graph.nodes().any(node => {
      table.get(question.from, node) != some(arithmetic.no_path())
        and table.get(node, node) != some(arithmetic.empty_path())
        and table.get(node, question.to) != some(arithmetic.no_path())
    })

    return
  }

  :found(route) = answer else {
    expect answer is :no_path and value == arithmetic.no_path()
    return
  }

  // Where a lap can gain, the first of the best routes may visit a node twice.
  first = copy short_walks(graph, arithmetic, question, route.edges.size)
    .first_where(walk => value_of(graph, arithmetic, walk) == value)
  expect value != arithmetic.no_path() and route.value == value and route.edges == first
}

fn expect_no_contradiction<A: Arithmetic>(graph: Graph<Int, A.Value>, arithmetic: A) {
  expect check_laws(arithmetic, graph.edges.first_items(4).map(edge => edge.label)).is_empty()

  table = closure(graph, arithmetic)
  for from in graph.nodes() {
    for to in graph.nodes() {
      value = table.get(from, to) else panic("the graph has both")
      expect_best_or_refusal(graph, arithmetic, Question { from, to }, value, () => {
        best_route(graph, arithmetic, from, to)
      })

      boundary: List<Int> = [from, to]
      label = label_between(summarize(graph, arithmetic, boundary), arithmetic, from, to)
      expect_best_or_refusal(graph, arithmetic, Question { from, to, boundary }, label, () => {
        best_summary_route(graph, arithmetic, boundary, from, to)
      })
    }
  }
}

type Level = Int where -4 <= it <= 5

test "no lawful arithmetic gets a route that contradicts its table" (links: List<Link<Level>>) {
  graph = graph_of(links.first_items(12)).map(level => Int(level))
  expect_no_contradiction(graph.map(level => max(level, 0)), Highest {})
  expect_no_contradiction(graph.map(level => some(level)), Strongest {})
  expect_no_contradiction(graph.map(level => some(level.abs())), Fullest {})
  expect_no_contradiction(graph.map(Cost.of), FreeLoopsHelp {})
  expect_no_contradiction(graph.map(peak_or_toll), Both { left: Highest {}, right: Cheapest {} })
}

// Each edge is plainly better or worse than staying put, but a loop with one of each is neither.
fn peak_or_toll(level: Int) -> (Int, Cost) { (max(level, 0), Cost.of(max(-level, 0))) }

test "a loop that helps in one way is refused, although it's worse in another" {
  graph = graph_from([("a", "b", 5), ("b", "x", 3), ("x", "b", -1), ("b", "c", 5)])
  both = Both { left: Highest {}, right: Cheapest {} }
  expect best_route(graph.map(peak_or_toll), both, "a", "c") fails :loop_helps
}
