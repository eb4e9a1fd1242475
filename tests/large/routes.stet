// Asks for routes on a grid of 90,000 nodes and a chain of a million, in shapes that make a simple
// search take quadratic time. test/large_routes.sh builds and runs it.
import path_algebra { Arithmetic, BestRoute, Capacity, Chance, Cheapest, Cost, Count, Graph }
import path_algebra { Likeliest, Reachable, Walks, Widest, best_route, best_summary_route }
import path_algebra { list_summary_walks, list_walks }
import random
import ./shapes { grid }

const side = 300
const corner = side * side - 1
const last = 999_999

// Where a node comes on a path that winds through the whole grid, and ends at `snake_end`.
fn along_snake(node: Int) -> Int {
  if node / side % 2 == 0 { node } else { node / side * side + side - 1 - node % side }
}

const snake_end = corner - side + 1

fn is_on_snake(from: Int, to: Int) -> Bool { along_snake(to) == along_snake(from) + 1 }

// Each node has an edge for each stride, which `label` is given along with the node.
fn chain(strides: [Int], label: fn(Int, Int) -> Int) -> Graph<Int, Int> {
  var graph = Graph<Int, Int>.new()
  for node in 0..=last {
    for stride in strides {
      if 0 <= node + stride <= last { graph.add_edge(node, node + stride, label(node, stride)) }
    }
  }

  graph
}

// A number from 0 to 999 that looks random.
fn noise(seed: Int) -> Int {
  var rng = random.new(seed)
  rng.below(1000)
}

data WrongAnswer { job: Text, expected: Text, actual: Text }

fn check<E>(job: Str, expected: Str, ask: fn() -> Text fails E) {
  start = Clock.monotonic()
  actual = ask()
  Console.print("{job}: {actual} in {(Clock.monotonic() - start).ms()} ms")
  if actual != expected { fail WrongAnswer { job, expected, actual } }
}

fn outline<Value: Shown>(answer: BestRoute<Value>) -> Text {
  match answer {
    :found(route) => "{route.edges.size} edges at {route.value}"
    :endless(:looping(parts)) => "a loop of {parts.lap.size}"
    :no_path | :endless(:through_edge(_)) => "something else"
  }
}

fn outline_walks(answer: Walks) -> Text {
  match answer {
    :found(listing) => "walks of {listing.walks.map(walk => walk.edges.size)}"
    :endless(:looping(parts)) => "a loop of {parts.lap.size}"
    :no_path | :endless(:through_edge(_)) => "something else"
  }
}

// Asks for the pair's own route, and for that of the summary at just those two nodes.
fn check_route<A: Arithmetic of Shown>(
  job: Str,
  graph: Graph<Int, A.Value>,
  arithmetic: A,
  to: Int,
  expected: Str,
) {
  check(job, expected, () => outline(best_route(graph, arithmetic, 0, to)))
  check(
    "  summarized",
    expected,
    () => outline(best_summary_route(graph, arithmetic, [0, to], 0, to)),
  )
}

fn check_costs(job: Str, graph: Graph<Int, Int>, to: Int, expected: Str) {
  check_route(job, graph.map(Cost.of), Cheapest {}, to, expected)
}

fn check_widths(job: Str, graph: Graph<Int, Int>, to: Int, expected: Str) {
  check_route(job, graph.map(width => Capacity.of(width)), Widest {}, to, expected)
}

fn check_walks(job: Str, graph: Graph<Int, Int>, to: Int, expected: Str) {
  counts = graph.map(number => Count.of(u64(number)))
  check(job, expected, () => outline_walks(list_walks(counts, 0, to, 2)))
  check(
    "  summarized",
    expected,
    () => outline_walks(list_summary_walks(counts, [0, to], 0, to, 2)),
  )
}

fn check_grids() {
  level = grid(side, (_, _) => 1)
  check_costs("a grid of ties", level, corner, "598 edges at 598")
  check_route("an open grid", level.map(_ => true), Reachable {}, corner, "598 edges at true")
  check_walks("a grid's loops", level, corner, "a loop of 2")
  check_walks(
    "a one-way grid",
    grid(side, (from, to) => Int(from < to)),
    corner,
    "walks of [598, 598]",
  )

  // Heights make many costs negative, and add the same to every walk between a pair.
  climb = noise(snake_end) - noise(0)
  winding =
    grid(side, (from, to) => if is_on_snake(from, to) { 1 } else { 1000 + noise(from + to) })
  check_costs("a snake", winding, snake_end, "{corner} edges at {corner}")
  hilly = grid(side, (from, to) => {
    noise(to) - noise(from) + if is_on_snake(from, to) { 1 } else { 1000 + noise(from + to) }
  })

  check_costs("a snake over hills", hilly, snake_end, "{corner} edges at {corner + climb}")

  downhill = grid(side, (from, to) => if is_on_snake(from, to) { -1 } else { 1000 })
  check_costs("a snake downhill", downhill, snake_end, "{corner} edges at {-corner}")

  var ring = winding
  ring.add_edge(snake_end + 1, 1, -corner + 1)
  check_costs("a snake that bites its tail", ring, snake_end, "a loop of {corner - 1}")

  wide = grid(side, (from, to) => if is_on_snake(from, to) { 2000 } else { 1 + noise(from + to) })
  check_widths("a wide snake", wide, snake_end, "{corner} edges at 2000")
}

fn check_chains() {
  check_costs(
    "a chain downhill",
    chain([1, -1], (_, stride) => -stride),
    last,
    "{last} edges at {-last}",
  )
  check_costs("shortcuts", chain([2, 1], (_, _) => -1), last, "{last} edges at {-last}")
  check_costs(
    "two-way shortcuts",
    chain([2, 1, -1], (_, stride) => if stride < 0 { 2 } else { -1 }),
    last,
    "{last} edges at {-last}",
  )

  var ring = chain([1], (_, _) => 1)
  ring.add_edge(last - 1, 1, -last + 1)
  check_costs("a ring", ring, last, "a loop of {last - 1}")
  check_walks("a ring's walks", ring.map(_ => 1), last, "a loop of {last - 1}")
  check_walks("doubled edges", chain([1, 1], (_, _) => 2), last, "walks of [{last}, {last}]")

  // Each node can be reached in many ways, which are wider the more edges they have.
  var narrowing = chain([1, 2], (node, stride) => if stride == 1 { 2 * last } else { node + 1 })
  narrowing.add_edge(last, -1, 1)
  check_widths("a narrow exit", narrowing, -1, "{last / 2 + 2} edges at 1")

  // These differ by less than the last edge's rounding.
  var close = Graph<Int, Chance>.new()
  for node in 0..last {
    close.add_edge(node, node + 1, Chance.of(0.9999999999999999))
    close.add_edge(node, node + 1, Chance.of(1.0))
  }

  close.add_edge(last, -1, Chance.of(1e-300))
  check_route("close chances", close, Likeliest {}, -1, "{last + 1} edges at {Chance.of(1e-300)}")
}

// Each step along a chain finds a cheaper way to a hub, which has as many exits as the chain has
// steps.
fn check_hub() {
  var graph = Graph<Int, Int>.new()
  hub = -1
  depot = -2
  for node in 0..corner {
    graph.add_edge(node, hub, 0)
    graph.add_edge(node, node + 1, -1)
    graph.add_edge(hub, last + node, 1)
    graph.add_edge(last + node, depot, 1)
  }

  graph.add_edge(depot, 1, last)
  check_costs("a hub", graph, depot, "{corner + 2} edges at {3 - corner}")
}

// Cheapest costs, as a caller would write them.
data OwnCosts {}

OwnCosts is Arithmetic {
  Value = Cost

  fn no_path(self) -> Cost { :unreachable }
  fn empty_path(self) -> Cost { Cost.of(0) }
  fn extend(self, first: Cost, second: Cost) -> Cost { Cheapest {}.extend(first, second) }
  fn choose(self, one: Cost, other: Cost) -> Cost { Cheapest {}.choose(one, other) }
  fn repeat(self, lap: Cost) -> Cost { Cheapest {}.repeat(lap) }
}

// This graph is far too tangled for elimination, which a few refunds mustn't call for.
fn check_refunds() {
  var graph = Graph<Int, Int>.new(), rng = random.new(1)
  for node in 0..corner {
    graph.add_edge(node, node + 1, if node % 100 == 0 { -1 } else { 1 })
    for _ in 0..3 { graph.add_edge(node, rng.below(corner), last) }
  }

  check_route("refunds", graph.map(Cost.of), OwnCosts {}, 1000, "1000 edges at 980")
}

fn main() {
  check_grids()
  check_chains()
  check_hub()
  check_refunds()
}
