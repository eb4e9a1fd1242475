import path_algebra { BadNode, Capacity, Cheapest, Cost, Count, Graph, Loop, Reachable, Widest }
import path_algebra { best_route, best_summary_route, closure, list_summary_walks, summarize }
import path_algebra { summarize_lean }
import ./support/samples { Link, Node, graph_of }
import ./support/shorthand { found, graph_from }
import ./support/walk_model { expect_summary_routes }

const boundary: List<Text> = ["a", "b", "c"]

fn region() -> Graph<Text, Cost> {
  graph_from([("a", "x", 1), ("x", "b", 1), ("b", "c", 1), ("x", "c", 5), ("x", "a", 2)])
    .map(Cost.of)
}

test "a summary's edge opens to the walks that meet no boundary node on the way" {
  expect best_summary_route(region(), Cheapest {}, boundary, "a", "c") == found([0, 3], Cost.of(6))
  expect best_route(region(), Cheapest {}, "a", "c") == found([0, 1, 2], Cost.of(3))
  expect best_summary_route(region(), Cheapest {}, boundary, "a", "a") == found([0, 4], Cost.of(3))
  expect best_summary_route(region(), Cheapest {}, boundary, "c", "a") == :no_path
  expect best_summary_route(region(), Cheapest {}, boundary, "c", "c") == :no_path
}

test "only a loop that's inside makes a summary's edge unbounded" {
  var graph = region()
  graph.add_edge("x", "a", Cost.of(-4))
  expect best_summary_route(graph, Cheapest {}, boundary, "a", "a") == found([0, 5], Cost.of(-3))
  expect best_summary_route(graph, Cheapest {}, boundary, "a", "c") == found([0, 3], Cost.of(6))

  graph.add_edge("x", "x", Cost.of(-1))
  expect best_summary_route(graph, Cheapest {}, boundary, "a", "a")
    == :endless(:looping(Loop { way_in: [0], lap: [6], way_out: [4] }))
}

test "a refusal names the node that's at fault" {
  expect best_summary_route(region(), Cheapest {}, boundary, "a", "x") fails :not_on_boundary("x")
  expect best_summary_route(region(), Cheapest {}, boundary, "x", "a") fails :not_on_boundary("x")
  expect best_summary_route(region(), Cheapest {}, boundary, "x", "moon") fails :unknown("moon")
  expect best_summary_route(region(), Cheapest {}, ["a", "sun"], "a", "a") fails :unknown("sun")
  expect "{BadNode<Int>.not_on_boundary(7)}" == "7 isn't on the boundary"
  expect "{BadNode<Int>.unknown(7)}" == "7 isn't in the graph"
}

test "of several nodes that are at fault, an unknown end is named first, and then the boundary's" {
  costs = graph_from([("a", "x", 1), ("x", "b", 1)]).map(Cost.of)
  expect best_summary_route(costs, Cheapest {}, ["a", "sun"], "x", "moon") fails :unknown("moon")
  expect best_summary_route(costs, Cheapest {}, ["a", "sun"], "x", "b") fails :unknown("sun")
  expect best_summary_route(costs, Cheapest {}, ["a"], "x", "b") fails :not_on_boundary("x")

  counts = costs.map(_ => Count.of(1))
  expect list_summary_walks(counts, ["a", "sun"], "x", "moon", 1) fails :unknown("moon")
  expect list_summary_walks(counts, ["a", "sun"], "x", "b", 1) fails :unknown("sun")
  expect list_summary_walks(counts, ["a"], "x", "b", 1) fails :not_on_boundary("x")
}

test "an edge that a lean summary leaves out still opens, although its pair is unbounded" {
  graph = graph_from([("a", "x", 1), ("x", "x", -1), ("x", "b", 1), ("b", "c", 2), ("a", "c", 0)])
    .map(Cost.of)
  expect outline(summarize(graph, Cheapest {}, boundary)) == ["ab unbounded", "ac 0", "bc 2"]
  expect outline(summarize_lean(graph, Cheapest {}, boundary)) == ["ab unbounded", "bc 2"]
  expect closure(graph, Cheapest {}).get("a", "c") == Cost.unbounded
  expect best_summary_route(graph, Cheapest {}, boundary, "a", "c") == found([4], Cost.of(0))
}

fn outline(summary: Graph<Text, Cost>) -> List<Text> {
  summary.edges.map(edge => "{edge.from}{edge.to} {edge.label}")
}

type Label = Int where -2 <= it <= 5

test "routes bear out the summary" (links: List<Link<Label>>, unbounded: Label?, kept: List<Node>) {
  graph = graph_of(links.first_items(24))
  ends = kept.first_items(4).map(node => Int(node))
  costs = graph.map(label => if label == unbounded { Cost.unbounded } else { Cost.of(label) })
  expect_summary_routes(costs, Cheapest {}, ends)
  expect_summary_routes(graph.map(label => Capacity.of(label + 2)), Widest {}, ends)
  expect_summary_routes(graph.map(label => label >= 0), Reachable {}, ends)
}
