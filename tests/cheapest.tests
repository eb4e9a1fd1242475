import path_algebra { Cheapest, Cost, Graph, closure, closure_in_order, summarize }
import sim
import tasks
import ./support/samples { Link, graph_of, node_count }

// The least cost of the walks that have at most `steps` edges, by the node that they end at.
fn least_costs(start: Int, links: [Link<Int>], steps: Int) -> Map<Int, i128> {
  var least = Map<Int, i128>()
  least[start] = 0
  for _ in 0..steps {
    for link in links {
      so_far = least.get(link.from) else continue
      total = so_far + link.label
      least[link.to] = min(total, least.get(link.to) else total)
    }
  }

  least
}

// Bellman and Ford's search. An edge that can still lower a cost after n rounds comes after a
// negative loop, and so does all that it leads to.
fn searched_cost(from: Int, to: Int, links: [Link<Int>]) -> Cost {
  least = least_costs(from, links, node_count)
  cost = least.get(to) else return :unreachable
  is_unbounded = links.any(link => {
    least.get(link.from) is some(so_far)
      and so_far + link.label < least[link.to]
      and least_costs(link.to, links, node_count).has(to)
  })

  if is_unbounded { :unbounded } else { :finite(cost) }
}

fn expect_searched_costs(links: [Link<Int>]) {
  table = closure(graph_of(links).map(Cost.of), Cheapest {})
  for from in 0..node_count {
    for to in 0..node_count { expect table.get(from, to) == searched_cost(from, to, links) }
  }
}

type SmallCost = Int where -2 <= it <= 9

test "small costs agree with a search" (links: List<Link<SmallCost>>) {
  expect_searched_costs(links.map(link => Link<Int> {
    from: link.from,
    to: link.to,
    label: link.label,
  }))
}

test "costs of any size agree with a search" (links: List<Link<Int>>) {
  expect_searched_costs(links)
}

test "a negative loop only affects the pairs whose walks can take it in" {
  var graph = Graph<Text, Int>.new()
  graph.add_edge("start", "spa", 5)
  graph.add_edge("spa", "spa", -1)
  graph.add_edge("spa", "end", 5)
  graph.add_edge("start", "side", 2)
  table = closure(graph.map(Cost.of), Cheapest {})
  expect table.get("start", "end") == Cost.unbounded
  expect table.get("start", "side") == Cost.of(2) and table.get("start", "start") == Cost.of(0)
  expect table.get("side", "end") == Cost.unreachable
}

test "a total may be beyond an Int" {
  step = each(Int.max_value(), Int.min_value())
  var graph = Graph<Int, Int>.new()
  for node in 0..4 { graph.add_edge(node, node + 1, step) }
  expect closure(graph.map(Cost.of), Cheapest {}).get(0, 4) == Cost.finite(i128(step) * 4)
}

test "a total that's beyond 128 bits panics, and doesn't wrap" {
  step = each(i128.max_value(), i128.min_value())
  var graph = Graph<Int, Cost>.new()
  for node in 0..2 { graph.add_edge(node, node + 1, Cost.finite(step)) }
  sim.allow_panics(1)
  expect tasks.isolated(
    () => closure(graph, Cheapest {}).get(0, 2) is not none
  ) fails tasks.StopReport { .. }
}

// Returns the cost of two copies of a summary that are joined end to end.
fn doubled(cost: Cost) -> Cost {
  var graph = Graph<Int, Cost>.new()
  for node in 0..2 { graph.add_edge(node, node + 1, cost) }
  summarize(graph, Cheapest {}, [0, 2]).edges[0].label
}

test "summaries are exact for a path of 2^64 edges, and can panic beyond that" {
  step = each(Int.max_value(), Int.min_value())
  var cost = Cost.of(step)
  for _ in 0..64 { cost = doubled(cost) }
  expect cost == Cost.finite(step * (i128(u64.max_value()) + 1))

  sim.allow_panics(1)
  expect tasks.isolated(() => doubled(cost)) fails tasks.StopReport { .. }
}

// A cost has 128 bits. A larger sum may panic in one order of elimination, although another order
// never meets it.
test "a path that's beyond 128 bits panics unless a cheaper one is found first" {
  var graph = Graph<Text, Cost>.new()
  graph.add_edge("start", "gate", Cost.finite(i128.max_value()))
  graph.add_edge("start", "lane", Cost.of(1))
  graph.add_edge("lane", "gate", Cost.of(1))
  graph.add_edge("gate", "end", Cost.of(1))
  table = closure_in_order(graph, Cheapest {}, ["lane", "gate", "start", "end"])
  expect table.get("start", "end") == Cost.of(3)

  sim.allow_panics(1)
  expect tasks.isolated(() => closure_in_order(graph, Cheapest {}, [
    "gate", "lane", "start", "end",
  ])) fails tasks.StopReport { .. }
}

// Floyd and Warshall's plain algorithm overflows here, as its costs grow sixfold with each node.
test "negative loops everywhere don't overflow" {
  var graph = Graph<Int, Int>.new()
  for from in 0..40 {
    for to in 0..40 { graph.add_edge(from, to, Int.min_value()) }
  }

  expect closure(graph.map(Cost.of), Cheapest {}).get(0, 39) == Cost.unbounded
}

expect "{Cost.of(-3)} {Cost.unreachable} {Cost.unbounded}" == "-3 unreachable unbounded"
