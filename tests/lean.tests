import path_algebra { Arithmetic, Capacity, Chance, Cheapest, Cost, Count, Counted, Edge, Graph }
import path_algebra { Likeliest, Reachable, UnknownNode, Widest, closure, summarize }
import path_algebra { summarize_lean }
import random
import ./support/arithmetics { FirstWord, FreeLoopsHelp, Longest, Spelling, spellings }
import ./support/chances { are_near }
import ./support/samples { Letter, Link, Node, graph_of, large_graph, one_word }
import ./support/shorthand { graph_from }

// The edges of the lean summary whose boundary is every node but x.
fn lean_edges<A: Arithmetic>(
  graph: Graph<Text, A.Value>,
  arithmetic: A,
) -> List<(Text, Text, A.Value)> {
  lean = summarize_lean(graph, arithmetic, graph.nodes().filter(node => node != "x"))
  lean.edges.map(edge => (edge.from, edge.to, edge.label))
}

fn junction(x_to_c: Int) -> Graph<Text, Cost> {
  graph_from([("a", "x", 1), ("x", "b", 1), ("b", "c", 1), ("x", "c", x_to_c), ("x", "a", 2)])
    .map(Cost.of)
}

test "a cost goes if a detour is as cheap, and so does a loop that saves nothing" {
  usual = summarize(junction(5), Cheapest {}, ["a", "b", "c"])
  expect usual.edges.map(edge => "{edge.from}{edge.to} {edge.label}")
    == ["aa 3", "ab 2", "ac 6", "bc 1"]
  expect lean_edges(junction(each(5, 2)), Cheapest {})
    == [("a", "b", Cost.of(2)), ("b", "c", Cost.of(1))]
  expect lean_edges(junction(1), Cheapest {})
    == [("a", "b", Cost.of(2)), ("a", "c", Cost.of(2)), ("b", "c", Cost.of(1))]
}

const shortcuts: List<(Str, Str, Int)> = [
  ("a", "b", 1),
  ("b", "c", 2),
  ("c", "d", 3),
  ("a", "c", 3),
  ("b", "d", 5),
  ("a", "d", 6),
]

test "an edge goes although its detours do too" {
  expect lean_edges(graph_from(shortcuts).map(Cost.of), Cheapest {})
    == [("a", "b", Cost.of(1)), ("b", "c", Cost.of(2)), ("c", "d", Cost.of(3))]
}

test "it goes whatever order the graph was built in" (seed: Int) {
  var edges = copy shortcuts, rng = random.new(seed)
  rng.shuffle(edit edges)
  expect lean_edges(graph_from(edges).map(Cost.of), Cheapest {})
      .map(((from, to, _)) => "{from}{to}")
      .sorted()
    == ["ab", "bc", "cd"]
}

test "a capacity goes if a detour is as wide" {
  pipes = graph_from([("a", "x", 9), ("x", "b", 8), ("b", "c", 7), ("a", "c", 5), ("c", "a", 4)])
  expect lean_edges(pipes.map(width => Capacity.of(width)), Widest {})
    == [("a", "b", Capacity.of(8)), ("b", "c", Capacity.of(7)), ("c", "a", Capacity.of(4))]
}

fn gamble(a_to_c: F64) -> Graph<Text, Chance> {
  graph_from([("a", "b", 0.9), ("b", "c", 0.8), ("a", "c", a_to_c), ("b", "b", 1.0)])
    .map(probability => Chance.of(probability))
}

test "a chance goes if a detour is as likely" {
  expect lean_edges(gamble(0.5), Likeliest {})
    == [("a", "b", Chance.of(0.9)), ("b", "c", Chance.of(0.8))]
  expect lean_edges(gamble(0.75), Likeliest {})
    == [("a", "b", Chance.of(0.9)), ("a", "c", Chance.of(0.75)), ("b", "c", Chance.of(0.8))]
}

test "a count stays, unless a detour's is infinite" {
  var counts = graph_from([("a", "b", 1), ("b", "c", 3), ("a", "c", 2)]).map(n => Count.of(u64(n)))
  expect lean_edges(counts, Counted {})
    == [("a", "b", Count.of(1)), ("a", "c", Count.of(2)), ("b", "c", Count.of(3))]

  counts.add_edge("b", "c", Count.infinite())
  expect lean_edges(counts, Counted {}) == [("a", "b", Count.of(1)), ("b", "c", Count.infinite())]
}

fn house(start_to_roof: Int) -> Graph<Text, Int?> {
  graph_from<Int?>([("start", "walls", 3), ("walls", "roof", 4), ("start", "roof", start_to_roof)])
}

test "a caller's arithmetic gets a lean summary with nothing more to write" {
  expect lean_edges(house(6), Longest {}) == [("start", "walls", 3), ("walls", "roof", 4)]
  expect lean_edges(house(8), Longest {})
    == [("start", "walls", 3), ("start", "roof", 8), ("walls", "roof", 4)]
}

test "a lean summary has the usual one's boundary, and its refusal" {
  expect summarize_lean(junction(5), Cheapest {}, ["a", "moon"]) fails UnknownNode { node: "moon" }

  empty = summarize_lean(junction(5), Cheapest {}, [])
  expect empty.nodes().is_empty() and empty.edges.is_empty()

  pair = summarize_lean(junction(5), Cheapest {}, ["c", "b"])
  expect pair.nodes() == ["b", "c"]
  expect pair.edges == [Edge { from: "b", to: "c", label: Cost.of(1) }]
}

test "a loop that saves stays, and is no part of a detour" {
  graph = graph_from([("a", "a", -1), ("a", "b", 1), ("b", "b", -1)]).map(Cost.of)
  expect lean_edges(graph, Cheapest {}).size == 3
}

test "of two edges that are each other's detours, one stays" {
  graph = graph_from([("a", "b", 5), ("a", "c", 5), ("b", "c", 0), ("c", "b", 0)]).map(Cost.of)
  expect lean_edges(graph, Cheapest {})
    == [("a", "b", Cost.of(5)), ("b", "c", Cost.of(0)), ("c", "b", Cost.of(0))]
}

test "an edge may stay if its detour went in a tie" {
  graph = graph_from([
    ("s", "t", 100),
    ("s", "b", 1),
    ("s", "a", 1),
    ("a", "b", 0),
    ("b", "a", 0),
    ("a", "t", 1),
  ])

  expect lean_edges(graph.map(Cost.of), Cheapest {}).map(((from, to, _)) => "{from}{to}")
    == ["st", "sb", "ba", "ab", "at"]
}

// An edge is needless if a detour of two edges, by way of a third node, is at least as good. A loop
// is needless if repeating it is the same as staying put. This slow model tries every two edges.
fn is_needless_among<A: Arithmetic>(
  edges: [Edge<Int, A.Value>],
  edge: Edge<Int, A.Value>,
  arithmetic: A,
) -> Bool {
  if edge.from == edge.to {
    return arithmetic.repeat(edge.label) == arithmetic.empty_path()
  }

  for first in edges {
    if first.from != edge.from or first.to == edge.from or first.to == edge.to { continue }
    for second in edges {
      if second.from != first.to or second.to != edge.to { continue }
      detour = arithmetic.extend(first.label, second.label)
      if arithmetic.choose(detour, edge.label) == detour { return true }
    }
  }

  false
}

// Whether the needless edges can all be left out one at a time. It tries putting them back.
fn can_all_go<A: Arithmetic>(edges: [Edge<Int, A.Value>], arithmetic: A) -> Bool {
  var back = edges.filter(edge => not is_needless_among(edges, edge, arithmetic))
  loop {
    more = edges.filter(edge => back.has(edge) or is_needless_among(back, edge, arithmetic))
    if more.size == back.size { return back.size == edges.size }
    back = more
  }
}

fn expect_lean<A: Arithmetic>(
  graph: Graph<Int, A.Value>,
  arithmetic: A,
  boundary: [Int],
  is_same: fn(A.Value, A.Value) -> Bool,
) {
  usual = summarize(graph, arithmetic, boundary)
  lean = summarize_lean(graph, arithmetic, boundary)
  expect lean.nodes() == usual.nodes()
  expect lean.edges == usual.edges.filter(edge => lean.edges.has(edge))
  expect lean.edges == summarize_lean(graph, arithmetic, boundary).edges
  for edge in usual.edges {
    if lean.edges.has(edge) {
      expect not is_needless_among(lean.edges, edge, arithmetic)
    } else {
      expect is_needless_among(usual.edges, edge, arithmetic)
    }
  }

  if can_all_go(usual.edges, arithmetic) {
    expect lean.edges.all(edge => not is_needless_among(usual.edges, edge, arithmetic))
  }

  before = closure(graph, arithmetic)
  after = closure(lean, arithmetic)
  for from in boundary {
    for to in boundary {
      expect (before.get(from, to), after.get(from, to)) is (some(a), some(b)) and is_same(a, b)
    }
  }
}

fn expect_exactly_lean<A: Arithmetic>(graph: Graph<Int, A.Value>, arithmetic: A, boundary: [Int]) {
  expect_lean(graph, arithmetic, boundary, (a, b) => a == b)
}

// With so few labels, detours often tie.
type Level = Int where 0 <= it <= 5

fn all_but(interior: [Node]) -> List<Int> {
  graph_of(List<Link<Level>>()).nodes().filter(node => not interior.any(other => other == node))
}

test "a lean summary keeps every value, and has nothing needless" (
  links: List<Link<Level>>,
  interior: List<Node>,
) {
  graph = graph_of(links)
  boundary = all_but(interior.first_items(each(0, 1, 4)))
  expect_exactly_lean(graph.map(level => Cost.of(level / 2)), Cheapest {}, boundary)
  expect_exactly_lean(graph.map(level => Cost.of(level - 1)), Cheapest {}, boundary)
  expect_exactly_lean(graph.map(level => Capacity.of(level)), Widest {}, boundary)
  expect_exactly_lean(graph.map(level => level > 0), Reachable {}, boundary)

  counts = graph.map(level => if level == 5 { Count.infinite() } else { Count.of(u64(level)) })
  expect_exactly_lean(counts, Counted {}, boundary)

  chances = graph.map(level => Chance.of(F64(level) / 5.0))
  expect_lean(chances, Likeliest {}, boundary, are_near)
}

test "so does one with a caller's own arithmetic" (links: List<Link<Level>>, interior: List<Node>) {
  graph = graph_of(links)
  boundary = all_but(interior.first_items(1))
  expect_exactly_lean(graph.map(level => spellings[level]), FirstWord {}, boundary)
  expect_exactly_lean(graph.map(level => Cost.of(level)), FreeLoopsHelp {}, boundary)

  words = graph.map(level => one_word(Letter.all[level % 3]))
  expect_exactly_lean(words, Spelling { longest: 2 }, boundary)
}

test "so does one of a larger graph" {
  graph = large_graph(60, each(90, 200), seed: each(1, 2)).map(letter => Int(letter))
  boundary = List.filled_by(20, at => at * 3)
  expect_exactly_lean(graph.map(Cost.of), Cheapest {}, boundary)
  expect_exactly_lean(graph.map(level => Capacity.of(level + 1)), Widest {}, boundary)
}
