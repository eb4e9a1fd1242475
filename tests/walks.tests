import big { Nat }
import path_algebra { Count, Counted, Graph, Listing, Loop, Route, Walks, closure, list_walks }
import path_algebra { list_summary_walks, summarize }
import sim
import tasks
import ./support/samples { Link, Node, graph_of, node_count }
import ./support/shorthand { graph_from }
import ./support/walk_model { Question, expect_cause, label_between, simple_walks, value_of }

fn listing(walks: [(List<Size>, u64)], has_more: Bool) -> Walks {
  routes = walks.map(((edges, worth)) => Route { edges, value: Count.of(worth) })
  :found(Listing { walks: routes, has_more })
}

fn forks(way_back: u64) -> Graph<Text, Count> {
  graph_from<u64>([
    ("a", "b", 1),
    ("a", "c", 1),
    ("b", "c", 3),
    ("c", "d", 1),
    ("d", "c", way_back),
  ]).map(Count.of)
}

test "walks are listed up to a limit, each with its worth" {
  graph = forks(way_back: 0)
  expect closure(graph, Counted {}).get("a", "d") == Count.of(4)
  expect list_walks(graph, "a", "d", each(2, 3, Int.max_value()))
    == listing([([0, 2, 3], 3), ([1, 3], 1)], has_more: false)
  expect list_walks(graph, "a", "d", 1) == listing([([0, 2, 3], 3)], has_more: true)
  expect list_walks(graph, "a", "d", 0) == listing([], has_more: true)
}

test "staying put is a walk, which differs from no path" {
  expect list_walks(forks(way_back: 0), "c", "c", 5) == listing([([], 1)], has_more: false)
  expect list_walks(forks(way_back: 0), "d", "c", each(0, 5)) == :no_path
}

test "a loop is shown only for the pairs whose walks can take it in" {
  graph = forks(way_back: 1)
  expect list_walks(graph, "a", "d", each(0, 5))
    == :endless(:looping(Loop { way_in: [1], lap: [3, 4], way_out: [3] }))
  expect list_walks(graph, "a", "b", 5) == listing([([0], 1)], has_more: false)
}

test "an edge that's labeled infinite is shown by a walk through it" {
  graph =
    graph_from([("a", "c", Count.of(1)), ("a", "b", Count.infinite()), ("b", "c", Count.of(1))])
  expect list_walks(graph, "a", "c", 5) == :endless(:through_edge([1, 2]))
}

test "an infinite edge is shown in preference to a loop" {
  graph =
    graph_from([("a", "b", Count.of(1)), ("b", "b", Count.of(1)), ("b", "c", Count.infinite())])
  expect list_walks(graph, "a", "c", 5) == :endless(:through_edge([0, 2]))
  expect list_walks(graph, "a", "b", 5)
    == :endless(:looping(Loop { way_in: [0], lap: [1], way_out: [] }))
}

test "a negative limit panics" {
  graph = graph_from([("a", "b", Count.of(1))])
  limit = each(-1, Int.min_value())
  sim.allow_panics(1)
  expect tasks.isolated(() => list_walks(graph, "a", "b", limit)) fails tasks.StopReport { .. }
}

test "a node that isn't in the graph is named" {
  expect list_walks(forks(way_back: 0), "a", "moon", 1) fails :unknown("moon")
  expect list_walks(forks(way_back: 0), "sun", "moon", 1) fails :unknown("sun")
}

test "the first of a huge number of walks come at once" {
  var graph = Graph<Int, Count>.new()
  for edge in 0..200 { graph.add_edge(edge / 2, edge / 2 + 1, Count.of(1)) }

  evens = List<Size>.filled_by(99, at => 2 * at)
  expect list_walks(graph, 0, 100, 2)
    == listing([(evens + [198], 1), (evens + [199], 1)], has_more: true)
}

test "a huge number of dead ends isn't searched" {
  var graph = Graph<Int, Count>.new()
  for edge in 0..200 { graph.add_edge(edge / 2, edge / 2 + 1, Count.of(1)) }

  graph.add_edge(0, -1, Count.of(1))
  expect list_walks(graph, 0, -1, 2) == listing([([200], 1)], has_more: false)
}

test "a walk's worth has no upper limit" {
  var graph = Graph<Int, Count>.new()
  for node in 0..101 { graph.add_edge(node, node + 1, Count.of(3)) }

  :found(found) = list_walks(graph, 0, 101, 1) else panic("there's a walk")
  expect found.walks.map(walk => walk.value) == [Count.of_nat(Nat.from_u64(3).pow(101))]
}

// Checks an answer against the count that it's meant to bear out, and against every walk.
fn expect_walks(
  graph: Graph<Int, Count>,
  question: Question,
  count: Count,
  limit: Int,
  answer: Walks,
) {
  expect (answer is :no_path) == count.is_zero() and (answer is :endless(_)) == count.is_infinite()
  if answer is :endless(cause) { expect_cause(graph, Counted {}, question, cause, count) }
  :found(found) = answer else return

  all = simple_walks(graph, Counted {}, question)
    .map(edges => Route { edges, value: value_of(graph, Counted {}, edges) })
  expect found.walks == all.first_items(limit) and found.has_more == (all.size > limit)

  var sum = Count.of(0)
  for walk in found.walks { sum = Counted {}.choose(sum, walk.value) }
  expect (sum == count) == not found.has_more
}

type Few = u8 where it <= 7

// Most generated graphs have a loop, so `goes_forward` turns each edge toward the higher node.
fn counts_of(links: [Link<Few>], goes_forward: Bool) -> Graph<Int, Count> {
  turned = links.filter(link => link.from != link.to).map(link => Link<Few> {
    from: min(link.from, link.to),
    to: max(link.from, link.to),
    label: link.label,
  })

  graph_of(if goes_forward { turned } else { links })
    .map(label => if label == 7 { Count.infinite() } else { Count.of(label % 4) })
}

test "the walks bear out the table" (links: List<Link<Few>>, goes_forward: Bool, limit: Few) {
  graph = counts_of(links.first_items(20), goes_forward)
  table = closure(graph, Counted {})
  for from in 0..node_count {
    for to in 0..node_count {
      count = table.get(from, to) else panic("the graph has every node")
      for most in [Int(limit), Int.max_value()] {
        expect_walks(graph, Question { from, to }, count, most, list_walks(graph, from, to, most))
      }
    }
  }
}

test "a summary's edge from a node to itself has the walks that leave and come back" {
  graph = forks(way_back: 2)
  expect list_summary_walks(graph, ["c"], "c", "c", 5) == listing([([3, 4], 2)], has_more: false)
  expect list_summary_walks(graph, ["a"], "a", "a", 5) == :no_path
  expect list_summary_walks(graph, ["a"], "a", "c", 5) fails :not_on_boundary("c")
}

test "the walks bear out the summary" (
  links: List<Link<Few>>,
  goes_forward: Bool,
  kept: List<Node>,
  limit: Few,
) {
  graph = counts_of(links.first_items(20), goes_forward)
  boundary = kept.first_items(4).map(node => Int(node))
  summary = summarize(graph, Counted {}, boundary)
  for from in summary.nodes() {
    for to in summary.nodes() {
      count = label_between(summary, Counted {}, from, to)
      for most in [Int(limit), Int.max_value()] {
        answer = list_summary_walks(graph, boundary, from, to, most)
        expect_walks(graph, Question { from, to, boundary }, count, most, answer)
      }
    }
  }
}
