import path_algebra { Arithmetic, Capacity, Cheapest, Cost, Count, Counted, Edge, Graph }
import path_algebra { UnknownNode, Widest, closure, summarize }
import random
import ./support/arithmetics { Spelling, Words }
import ./support/samples { Letter, Link, Node, graph_of, large_graph, node_count, one_word }

fn expect_same_between<A: Arithmetic>(
  boundary: [Int],
  whole: Graph<Int, A.Value>,
  reduced: Graph<Int, A.Value>,
  arithmetic: A,
) {
  before = closure(whole, arithmetic)
  after = closure(reduced, arithmetic)
  for from in boundary {
    for to in boundary { expect after.get(from, to) == before.get(from, to) }
  }
}

fn expect_faithful<A: Arithmetic>(graph: Graph<Int, A.Value>, arithmetic: A, boundary: [Int]) {
  summary = summarize(graph, arithmetic, boundary)
  expect summary.nodes() == graph.nodes().filter(node => boundary.has(node))
  expect Set.of(summary.edges.map(edge => (edge.from, edge.to))).size == summary.edges.size
  expect summary.edges.all(edge => edge.label != arithmetic.no_path())
  expect_same_between(boundary, graph, summary, arithmetic)
}

test "a summary keeps costs, capacities and counts" (links: List<Link<i8>>, kept: List<Node>) {
  graph = graph_of(links)
  boundary = kept.map(node => Int(node))
  expect_faithful(graph.map(label => Cost.of(label)), Cheapest {}, boundary)
  expect_faithful(graph.map(label => Capacity.of(Int(label).abs())), Widest {}, boundary)
  expect_faithful(graph.map(label => Count.of(u64(Int(label).abs()))), Counted {}, boundary)
}

test "a summary keeps every walk, with its edges in order" (links: List<Link<Letter>>, kept: Node) {
  expect_faithful(graph_of(links).map(one_word), Spelling { longest: 4 }, [kept, 0])
}

// Nodes with no edges make a full table look wasteful, so the padded graph never gets one.
test "sparse and full tables give the same summary" (links: List<Link<Letter>>, kept: Node) {
  graph = graph_of(links).map(one_word)
  var padded = copy graph, padded_boundary: List<Int> = [kept, 0]
  for node in 100..140 {
    padded.add_node(node)
    padded_boundary.push(node)
  }

  sparse = summarize(padded, Spelling { longest: 4 }, padded_boundary).edges
  usual = summarize(graph, Spelling { longest: 4 }, [kept, 0]).edges
  expect sparse.size == usual.size and sparse.all(edge => usual.has(edge))
}

test "a graph that starts sparse and ends dense keeps every walk" {
  graph = large_graph(60, each(70, 120, 200), seed: each(1, 2)).map(one_word)
  expect_faithful(graph, Spelling { longest: 4 }, List.filled_by(12, at => at * 5))
}

// Each region of 45 has an edge from each node to each, so it gets a table of its own. Few of
// those are short enough to be part of a longer word, which keeps the values small.
fn dense_regions(seed: Int) -> Graph<Int, Words> {
  var graph = Graph<Int, Words>.new(), rng = random.new(seed)
  for from in 0..135 {
    first = from - from % 45
    for to in first..first + 45 {
      letter = Letter.all[rng.below(3)]
      graph.add_edge(from, to, if rng.below(12) == 0 { one_word(letter) } else { long_word() })
    }
  }

  for _ in 0..6 { graph.add_edge(rng.below(135), rng.below(135), one_word(:a)) }
  graph
}

fn long_word() -> Words { Map.of_pairs([("cab", 1)]) }

test "regions that get tables of their own keep every walk" {
  set_time_limit(120s)
  graph = dense_regions(each(1, 2, 3))
  expect_faithful(graph, Spelling { longest: 3 }, List.filled_by(9, at => at * 15))
}

test "a boundary that's too large for a table doesn't get one" {
  var graph = Graph<Int, Cost>.new()
  for node in 0..100_000 { graph.add_edge(node, node + 1, Cost.of(1)) }
  summary = summarize(graph, Cheapest {}, List.filled_by(50_001, at => at * 2))
  expect summary.edges.size == 50_000 and summary.edges.all(edge => edge.label == Cost.of(2))
}

test "summaries of two regions can be joined" (west: List<Link<Letter>>, east: List<Link<Letter>>) {
  // The regions share nodes 0 and 1, and the east's other nodes are moved out of the way.
  western = graph_of(west).map(one_word)
  var eastern = graph_of(List<Link<Letter>>()).map(one_word)
  for link in east {
    eastern.add_edge(moved(link.from), moved(link.to), one_word(link.label))
  }

  var whole = copy western
  whole.add_graph(eastern)

  spelling = Spelling { longest: 3 }
  var joined = summarize(western, spelling, [0, 1])
  joined.add_graph(summarize(eastern, spelling, [0, 1]))
  expect_same_between([0, 1], whole, joined, spelling)
}

// The regions share nodes 0 to 2. Their summaries are joined, and then node 2 is eliminated too.
fn expect_same_in_stages<A: Arithmetic>(
  west: Graph<Int, A.Value>,
  east: Graph<Int, A.Value>,
  arithmetic: A,
) {
  var whole = copy west
  whole.add_graph(east)

  var joined = summarize(west, arithmetic, [0, 1, 2])
  joined.add_graph(summarize(east, arithmetic, [0, 1, 2]))
  expect_same_between([0, 1], whole, summarize(joined, arithmetic, [0, 1]), arithmetic)
}

test "joined summaries can be summarized again" (west: List<Link<i8>>, east: List<Link<i8>>) {
  western = graph_of(west)
  var eastern = graph_of(List<Link<i8>>())
  names = [0, 1, 2, 13, 14, 15]
  for link in east {
    eastern.add_edge(names[link.from], names[link.to], link.label)
  }

  expect_same_in_stages(western.map(n => Cost.of(n)), eastern.map(n => Cost.of(n)), Cheapest {})
  expect_same_in_stages(western.map(_ => Count.of(1)), eastern.map(_ => Count.of(1)), Counted {})
}

test "a boundary node with no edges is still there once summaries are joined" {
  var west = Graph<Text, Cost>.new(), east = Graph<Text, Cost>.new()
  west.add_edge("a", "gate", Cost.of(1))
  east.add_node("gate")
  east.add_edge("quay", "dead end", Cost.of(2))

  var joined = summarize(west, Cheapest {}, ["a", "gate"])
  joined.add_graph(summarize(east, Cheapest {}, ["gate", "quay"]))
  table = closure(joined, Cheapest {})
  expect table.get("a", "quay") == Cost.unreachable and table.get("quay", "quay") == Cost.of(0)
}

fn moved(node: Int) -> Int {
  if node < 2 { node } else { node + node_count }
}

test "an edge of a summary stands for the walks that meet no boundary node on the way" {
  var graph = Graph<Text, Int>.new()
  graph.add_edge("a", "x", 1)
  graph.add_edge("x", "b", 2)
  graph.add_edge("b", "c", 4)
  summary = summarize(graph.map(Cost.of), Cheapest {}, ["a", "b", "c"])
  expect summary.edges == [
    Edge { from: "a", to: "b", label: Cost.of(3) },
    Edge { from: "b", to: "c", label: Cost.of(4) },
  ]
}

test "a boundary node has to be in the graph" {
  var graph = Graph<Text, Cost>.new()
  graph.add_node("a")
  expect summarize(graph, Cheapest {}, ["a", "z"]) fails UnknownNode { node: "z" }
  expect summarize(graph, Cheapest {}, ["a", "z", "a"]) fails UnknownNode { node: "z" }
  expect summarize(graph, Cheapest {}, []).nodes().is_empty()
}

// Eliminating the hub first would make 25 million edges.
test "a hub is left until its spokes have gone" {
  var graph = Graph<Int, Cost>.new()
  for spoke in 1..=5000 {
    graph.add_edge(0, spoke, Cost.of(spoke))
    graph.add_edge(spoke, 0, Cost.of(spoke))
  }

  summary = summarize(graph, Cheapest {}, [7, 5000])
  expect closure(summary, Cheapest {}).get(7, 5000) == Cost.of(5007)
}

expect "{UnknownNode<Text> { node: "z" }}" == "the boundary has z, which isn't in the graph"
