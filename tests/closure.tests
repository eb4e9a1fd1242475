import path_algebra { Arithmetic, BadOrder, Capacity, Cheapest, Cost, Count, Counted, Graph }
import path_algebra { Widest, closure, closure_in_order }
import ./support/arithmetics { Spelling, Words }
import ./support/samples { Letter, Link, graph_of, large_graph, one_word, shuffled_nodes }

const longest = 3

fn add_walks(edit found: [Words], at: Int, word: Str, graph: Graph<Int, Letter>) {
  found[at].increment(word)
  if word.size >= longest { return }
  for edge in graph.edges {
    if edge.from == at {
      add_walks(edit found, edge.to, word + edge.label.name, graph)
    }
  }
}

fn expect_every_walk(graph: Graph<Int, Letter>) {
  table = closure(graph.map(one_word), Spelling { longest })
  for from in graph.nodes() {
    var found = List.filled(graph.nodes().size, Words())
    add_walks(edit found, from, "", graph)
    for to, words in found { expect table.get(from, to) == words }
  }
}

test "a value has every walk once, with its edges in order" (links: List<Link<Letter>>) {
  expect_every_walk(graph_of(links))
}

test "no walk is lost or doubled between batches" {
  size = each(31, 32, 33, 64, 75)
  expect_every_walk(large_graph(size, size * 2, seed: size))
}

fn expect_same_table<A: Arithmetic>(graph: Graph<Int, A.Value>, arithmetic: A, order: [Int]) {
  usual = closure(graph, arithmetic)
  other = closure_in_order(graph, arithmetic, order)
  expect other.nodes() == usual.nodes()
  for from in graph.nodes() {
    for to in graph.nodes() { expect other.get(from, to) == usual.get(from, to) }
  }
}

test "the order doesn't change costs, capacities or counts" (links: List<Link<i8>>, seed: Int) {
  graph = graph_of(links)
  order = shuffled_nodes(seed)
  expect_same_table(graph.map(label => Cost.of(label)), Cheapest {}, order)
  expect_same_table(graph.map(label => Capacity.of(Int(label).abs())), Widest {}, order)
  expect_same_table(graph.map(label => Count.of(u64(Int(label).abs()))), Counted {}, order)
}

test "the order doesn't change what walks spell" (links: List<Link<Letter>>, seed: Int) {
  expect_same_table(graph_of(links).map(one_word), Spelling { longest }, shuffled_nodes(seed))
}

// Writes out its calculation, so it obeys few of the laws.
data Formula {}

Formula is Arithmetic {
  Value = Text

  fn no_path(self) -> Text { "0" }
  fn empty_path(self) -> Text { "" }

  fn extend(self, first: Text, second: Text) -> Text {
    if first == "0" or second == "0" { "0" } else { first + second }
  }

  fn choose(self, one: Text, other: Text) -> Text {
    if one == "0" { other } else if other == "0" { one } else { "({one}|{other})" }
  }

  fn repeat(self, lap: Text) -> Text {
    if lap == "0" { "" } else { "({lap})*" }
  }
}

test "the order that's asked for is the one that's used" {
  var graph = Graph<Int, Text>.new()
  graph.add_edge(0, 1, "a")
  graph.add_edge(1, 3, "b")
  graph.add_edge(0, 2, "c")
  graph.add_edge(2, 3, "d")
  expect closure_in_order(graph, Formula {}, [0, 1, 2, 3]).get(0, 3) == "(ab|cd)"
  expect closure_in_order(graph, Formula {}, [0, 2, 1, 3]).get(0, 3) == "(cd|ab)"
}

test "an order has to name each node once" {
  var graph = Graph<Text, Cost>.new()
  graph.add_edge("a", "b", Cost.of(1))
  expect closure_in_order(graph, Cheapest {}, ["a", "b", "z"]) fails :unknown("z")
  expect closure_in_order(graph, Cheapest {}, ["a", "a"]) fails :repeated("a")
  expect closure_in_order(graph, Cheapest {}, ["a"]) fails :left_out("b")
}

test "a refusal names the node that's at fault, wherever it comes" {
  var graph = Graph<Text, Cost>.new()
  for node in ["a", "b", "c"] { graph.add_node(node) }
  expect closure_in_order(graph, Cheapest {}, ["a", "z", "b", "c"]) fails :unknown("z")
  expect closure_in_order(graph, Cheapest {}, ["a", "b", "b", "c"]) fails :repeated("b")
  expect closure_in_order(graph, Cheapest {}, ["c", "a"]) fails :left_out("b")
}

expect "{BadOrder<Text>.unknown("z")}" == "the order has z, which isn't in the graph"
expect "{BadOrder<Text>.repeated("a")}" == "the order has a more than once"
expect "{BadOrder<Text>.left_out("b")}" == "the order leaves out b"
