import path_algebra { Capacity, Chance, Cheapest, Cost, Graph, Likeliest, Loop, Reachable, Widest }
import path_algebra { best_route, closure }
import random
import ./support/samples { Link, graph_of, large_graph, node_count }
import ./support/shorthand { found, graph_from }
import ./support/walk_model { Question, expect_best_routes, expect_cause, expect_walk, value_of }

test "the cheapest route has the fewest edges, and then the earliest" {
  graph = graph_from([
    ("mine", "mill", 4),
    ("mill", "port", 3),
    ("mine", "port", 9),
    ("mine", "mill", 2),
    ("mine", "pass", 1),
    ("pass", "mill", 1),
    ("mine", "mill", 2),
  ]).map(Cost.of)

  expect best_route(graph, Cheapest {}, "mine", "port") == found([3, 1], Cost.of(5))
  expect best_route(graph, Cheapest {}, "mill", "mill") == found([], Cost.of(0))
  expect best_route(graph, Cheapest {}, "port", "mine") == :no_path
  expect best_route(graph, Cheapest {}, "mine", "moon") fails :unknown("moon")
}

test "a route needn't be the best way to the nodes along it" {
  graph = graph_from([("a", "b", 9), ("b", "c", 9), ("a", "c", 5), ("c", "d", 4), ("a", "d", 0)])
  widths = graph.map(width => Capacity.of(width))
  expect best_route(widths, Widest {}, "a", "c") == found([0, 1], Capacity.of(9))
  expect best_route(widths, Widest {}, "a", "d") == found([2, 3], Capacity.of(4))
  expect best_route(graph.map(width => width > 0), Reachable {}, "a", "d") == found([2, 3], true)
}

test "an unbounded cost is shown by a loop, or by an edge that's labeled so" {
  var graph = graph_from([
    ("a", "b", 1),
    ("b", "c", -3),
    ("c", "b", 2),
    ("b", "d", 1),
    ("a", "e", 5),
    ("e", "e", 0),
  ]).map(Cost.of)
  graph.add_edge("e", "f", :unbounded)

  expect best_route(graph, Cheapest {}, "a", "d")
    == :endless(:looping(Loop { way_in: [0], lap: [1, 2], way_out: [3] }))
  expect best_route(graph, Cheapest {}, "a", "e") == found([4], Cost.of(5))
  expect best_route(graph, Cheapest {}, "a", "f") == :endless(:through_edge([4, 6]))
}

test "an unbounded edge is shown in preference to a loop" {
  graph = graph_from([("a", "b", Cost.of(1)), ("b", "b", Cost.of(-1)), ("b", "c", Cost.unbounded)])
  expect best_route(graph, Cheapest {}, "a", "c") == :endless(:through_edge([0, 2]))
  expect best_route(graph, Cheapest {}, "a", "b")
    == :endless(:looping(Loop { way_in: [0], lap: [1], way_out: [] }))
}

test "a whole walk through an unbounded edge may visit a node twice" {
  graph = graph_from<Cost>([("a", "b", Cost.of(1)), ("b", "b", :unbounded), ("b", "c", :unbounded)])
  expect best_route(graph, Cheapest {}, "a", "c") == :endless(:through_edge([0, 1, 2]))
}

test "the likeliest route leaves out a loop that's certain" {
  graph = graph_from([("a", "c", 0.5), ("a", "b", 0.9), ("b", "c", 0.8), ("b", "b", 1.0)])
    .map(probability => Chance.of(probability))
  :found(route) = best_route(graph, Likeliest {}, "a", "c") else panic("there's a path")
  expect route.edges == [1, 2] and route.value.probability().is_near(0.72, 1e-12)
}

fn agree_to_12_digits(a: F64, b: F64) -> Bool { a.is_near(b, 1e-12 * b.abs()) }

test "a route that's too unlikely for an F64 is still given" {
  var graph = Graph<Int, Chance>.new()
  for node in 0..2000 { graph.add_edge(node, node + 1, Chance.of(0.5)) }

  :found(route) = best_route(graph, Likeliest {}, 0, 2000) else panic("there's a path")
  expect route.edges == List<Size>.filled_by(2000, place => place)
  expect agree_to_12_digits(route.value.ln, 2000.0 * 0.5.ln())
}

// The model tries every walk, and there would be too many with more edges than this.
const most_links = 24

// With so few labels, there are many ties.
type Label = Int where -2 <= it <= 5

fn cost_for(label: Int) -> Cost {
  if label == 5 { :unreachable } else { Cost.of(label) }
}

test "cheapest routes bear out the table" (links: List<Link<Label>>, unbounded: Label?) {
  graph = graph_of(links.first_items(most_links))
    .map(label => if label == unbounded { Cost.unbounded } else { cost_for(label) })
  expect_best_routes(graph, Cheapest {})
}

// Most of the graphs above have a negative loop. Tolls that are repaid downhill make none.
test "negative costs make routes as others do" (
  links: List<Link<Label>>,
  heights: [i8; node_count],
) {
  var graph = graph_of<Cost>([])
  for link in links.first_items(most_links) {
    climb = Int(heights[link.to]) - heights[link.from]
    graph.add_edge(link.from, link.to, Cost.of(link.label.abs() + climb))
  }

  expect_best_routes(graph, Cheapest {})
}

test "costs of any size have routes" (links: List<Link<Int>>) {
  expect_best_routes(graph_of(links.first_items(most_links)).map(Cost.of), Cheapest {})
}

// Six nodes are too few for a value to improve after much has been worked out from it.
test "routes through a larger graph bear out the table" (seed: Int, has_refunds: Bool) {
  var rng = random.new(seed), graph = Graph<Int, Cost>.new()
  heights = List.filled_by(40, _ => rng.below(50))
  for edge in large_graph(40, 110, seed).edges {
    toll = rng.below(30) - if has_refunds { 4 } else { 0 }
    graph.add_edge(edge.from, edge.to, Cost.of(toll + heights[edge.to] - heights[edge.from]))
  }

  table = closure(graph, Cheapest {})
  from = graph.nodes()[0]
  for to in graph.nodes() {
    cost = table.get(from, to) else panic("the graph has both")
    match best_route(graph, Cheapest {}, from, to) {
      :no_path => expect cost == :unreachable
      :endless(cause) => expect_cause(graph, Cheapest {}, Question { from, to }, cause, cost)
      :found(route) => {
        expect_walk(graph, Cheapest {}, Question { from, to }, route.edges)
        expect route.value == cost and value_of(graph, Cheapest {}, route.edges) == cost
      }
    }
  }
}

test "widest and open routes bear out the table" (links: List<Link<Label>>) {
  graph = graph_of(links.first_items(most_links))
  widths =
    graph.map(label => if label < -1 { Capacity.unlimited() } else { Capacity.of(label + 1) })
  expect_best_routes(widths, Widest {})
  expect_best_routes(graph.map(label => label >= 0), Reachable {})
}

// Some of these tie but for rounding, and one is lost when it's added to another.
const probabilities = [0.0, 1e-300, 0.1, 0.3, 0.5, 0.6, 0.9999999999999999, 1.0]

test "likeliest routes bear out the table" (links: List<Link<Label>>) {
  graph = graph_of(links).map(label => Chance.of(probabilities[label + 2]))
  table = closure(graph, Likeliest {})
  for from in 0..node_count {
    for to in 0..node_count {
      chance = table.get(from, to) else panic("the graph has every node")
      answer = best_route(graph, Likeliest {}, from, to)
      expect (answer is :found(_)) == chance.is_possible() and answer is not :endless(_)
      :found(route) = answer else continue
      expect_walk(graph, Likeliest {}, Question { from, to }, route.edges)
      expect route.value == value_of(graph, Likeliest {}, route.edges)
      expect agree_to_12_digits(route.value.ln, chance.ln)
    }
  }
}
