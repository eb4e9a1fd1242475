// Routes for arithmetics that the package doesn't know.
import path_algebra { Arithmetic, Cheapest, Cost, Count, Counted, Graph, best_route, check_laws }
import path_algebra { Unroutable, best_summary_route, closure }
import ./support/arithmetics { FirstWord, FreeLoopsHelp, Fullest, Longest, Spelling, spellings }
import ./support/samples { Link, graph_of, one_word }
import ./support/shorthand { found, graph_from }
import ./support/walk_model {
  Question, expect_best_routes, expect_summary_routes, expect_walk, value_of,
}

fn house() -> Graph<Text, Int?> {
  graph_from<Int?>([
    ("start", "order", 1),
    ("order", "roof", 5),
    ("start", "walls", 3),
    ("walls", "roof", 4),
    ("roof", "done", 2),
  ])
}

test "a caller's arithmetic gets routes with nothing more to write" {
  expect best_route(house(), Longest {}, "start", "done") == found<Int?>([2, 3, 4], 9)
}

test "a loop that helps is refused, but only if it's between the pair" {
  var graph = house()
  graph.add_edge("done", "roof", -1)
  graph.add_edge("attic", "attic", 1)
  graph.add_edge("attic", "walls", 1)
  expect best_route(graph, Longest {}, "start", "done") fails :loop_helps
  expect best_route(graph, Longest {}, "start", "walls") == found<Int?>([2], 3)
}

test "a loop that doesn't help is no reason to refuse" {
  var graph = house()
  graph.add_edge("done", "roof", each(-2, -3))
  expect best_route(graph, Longest {}, "start", "done") == found<Int?>([2, 3, 4], 9)
}

test "an arithmetic that combines its values is refused" {
  counts = graph_from([("a", "b", 1), ("a", "b", 1)]).map(_ => Count.of(1))
  expect best_route(counts, Counted {}, "a", each("a", "b")) fails :combines_values
  expect best_route(counts.map(_ => Count.infinite()), Counted {}, "a", "b") fails :combines_values

  words = graph_from([("a", "b", one_word(:a)), ("a", "b", one_word(:b))])
  expect best_route(words, Spelling { longest: 2 }, "a", "b") fails :combines_values
}

test "a count is refused a best route only where there's a path" {
  graph = graph_from([("a", "b", Count.of(1))])
  expect best_route(graph, Counted {}, "a", "b") fails :combines_values
  expect best_route(graph, Counted {}, "b", "a") == :no_path
  expect best_summary_route(graph, Counted {}, ["a", "b"], "a", "b") fails :combines_values
  expect best_summary_route(graph, Counted {}, ["a", "b"], "b", "a") == :no_path
}

// Which kinds of vehicle can get through, one to a bit.
data Vehicles {}

Vehicles is Arithmetic {
  Value = u8

  fn no_path(self) -> u8 { 0 }
  fn empty_path(self) -> u8 { 255 }
  fn extend(self, first: u8, second: u8) -> u8 { first & second }
  fn choose(self, one: u8, other: u8) -> u8 { one | other }
  fn repeat(self, _lap: u8) -> u8 { 255 }
}

test "it's refused although the values that it combines are a side road's" {
  graph = graph_from<u8>([("a", "b", 1), ("b", "a", 1), ("a", "x", 2), ("x", "a", 2)])
  expect best_route(graph, Vehicles {}, "a", "b") fails :combines_values
}

// The least toll, where all from `cap` up are the same. If `is_budget`, those can't be paid at all.
data Capped { cap: Int, is_budget: Bool }

Capped is Arithmetic {
  Value = Int

  fn no_path(self) -> Int {
    if @is_budget { @cap } else { @cap + 1 }
  }

  fn empty_path(self) -> Int { 0 }

  fn extend(self, first: Int, second: Int) -> Int {
    if max(first, second) == @no_path() { @no_path() } else { min(first + second, @cap) }
  }

  fn choose(self, one: Int, other: Int) -> Int { min(one, other) }
  fn repeat(self, _lap: Int) -> Int { 0 }
}

type Toll = Int where 0 <= it <= 5

test "capped tolls have the first of their best routes" (links: List<Link<Toll>>, is_budget: Bool) {
  arithmetic = Capped { cap: 5, is_budget }
  expect check_laws(arithmetic, [1, 2, 3, 4, 5]).is_empty()
  expect_best_routes(graph_of(links.first_items(24)).map(toll => Int(toll)), arithmetic)
}

test "edges that are each on a best route needn't make one" {
  graph = graph_from<Int?>([("a", "b", 1), ("a", "b", 4), ("b", "c", 1), ("b", "c", 4)])
  expect best_route(graph, Fullest {}, "a", "c") == found<Int?>([0, 3], 5)
}

test "a full tank has the first of its best routes" (links: List<Link<Toll>>) {
  downhill = links.filter(link => link.from < link.to).first_items(24)
  expect_best_routes(graph_of(downhill).map(amount => some(Int(amount))), Fullest {})
}

test "a route's edges are joined in order" (links: List<Link<Toll>>) {
  graph = graph_of(links.first_items(24)).map(at => spellings[at])
  expect_best_routes(graph, FirstWord {})
  expect_summary_routes(graph, FirstWord {}, [0, 1])
}

// Costs that round.
data Rounded {}

Rounded is Arithmetic {
  Value = F64

  fn no_path(self) -> F64 { F64.infinity() }
  fn empty_path(self) -> F64 { 0.0 }
  fn extend(self, first: F64, second: F64) -> F64 { first + second }

  fn choose(self, one: F64, other: F64) -> F64 {
    if one < other { one } else { other }
  }

  fn repeat(self, _lap: F64) -> F64 { 0.0 }
}

test "rounding doesn't make a loop of no cost help" {
  expect 0.1 + 0.4 - 0.4 < 0.1
  graph = graph_from([("a", "b", 0.1), ("b", "c", 0.4), ("c", "b", -0.4), ("b", "d", 0.0)])
  expect best_route(graph, Rounded {}, "a", "d") == found([0, 3], 0.1)
}

test "a route isn't refused because elimination rounds another way" {
  expect (0.1 + 0.2) + 0.3 != 0.1 + (0.2 + 0.3)
  graph = graph_from([
    ("c", "d", 0.3),
    ("b", "c", 0.2),
    ("a", "b", 0.1),
    ("d", "e", -1.0),
    ("e", "f", 0.5),
    ("f", "e", 0.25),
    ("e", "d", 1.25),
  ])

  expect best_route(graph, Rounded {}, "a", "d") == found([2, 1, 0], (0.1 + 0.2) + 0.3)
}

test "an improvement that's lost to rounding doesn't lose the nodes beyond it" {
  graph = graph_from([
    ("a", "b", 3.0),
    ("a", "x", 1.0),
    ("x", "y", 2.0),
    ("y", "b", -1.0),
    ("b", "c", 1e30),
    ("c", "d", 1e30),
    ("d", "a", 1.0),
  ])

  expect best_route(graph, Rounded {}, "a", "d") == found([0, 4, 5], 2e30)
}

test "a loop that only helps by the arithmetic's repeat is refused too" {
  graph = graph_from([("a", "b", 1), ("b", "b", 2), ("b", "c", 1), ("c", "c", 0)]).map(Cost.of)
  expect best_route(graph, FreeLoopsHelp {}, "a", "b") == found([0], Cost.of(1))
  expect best_route(graph, FreeLoopsHelp {}, "a", "c") fails :loop_helps
}

test "a free two-way chain has routes, unless the arithmetic's repeat makes its loops help" {
  graph = graph_from([("a", "b", 0), ("b", "a", 0), ("b", "c", 0), ("c", "b", 0)]).map(Cost.of)
  expect best_route(graph, Cheapest {}, "a", "c") == found([0, 2], Cost.of(0))
  expect best_route(graph, Cheapest {}, "c", "a") == found([3, 1], Cost.of(0))
  expect closure(graph, FreeLoopsHelp {}).get("a", "c") == Cost.unbounded
  expect best_route(graph, FreeLoopsHelp {}, "a", "c") fails :loop_helps
}

// Chooses the lesser value, but extends by any table at all, so it's seldom lawful. 5 is no path.
data Erratic { sums: [[Toll; 6]; 6] }

Erratic is Arithmetic {
  Value = Toll

  fn no_path(self) -> Toll { 5 }
  fn empty_path(self) -> Toll { 2 }
  fn extend(self, first: Toll, second: Toll) -> Toll { @sums[first][second] }
  fn choose(self, one: Toll, other: Toll) -> Toll { min(one, other) }
  fn repeat(self, _lap: Toll) -> Toll { 2 }
}

test "an unlawful arithmetic gets a real walk or a refusal" (
  links: List<Link<Toll>>,
  arithmetic: Erratic,
) {
  graph = graph_of(links)
  for to in graph.nodes() {
    answer = best_route(graph, arithmetic, 0, to) catch Unroutable(_) { continue }
    :found(route) = answer else continue
    expect_walk(graph, arithmetic, Question { from: 0, to }, route.edges)
    expect route.value == value_of(graph, arithmetic, route.edges)
  }
}

test "a better start that ends worse is refused" {
  // Each label below 4 replaces the value so far, but 4 only leads on from 3.
  var sums: [[Toll; 6]; 6] = [[0, 1, 2, 3, 5, 5]; 6]
  sums[3][4] = 4
  graph = graph_from<Toll>([
    ("a", "b", 3),
    ("b", "c", 4),
    ("c", "a", 3),
    ("a", "x", 3),
    ("x", "y", 3),
    ("y", "b", 1),
  ])

  expect best_route(graph, Erratic { sums }, "a", "c") fails :breaks_laws
}
