// Asks for lean summaries with large boundaries, and prints how much longer each took than the
// usual one. test/large_lean.sh builds and runs it.
import path_algebra { Arithmetic, Capacity, Chance, Cheapest, Cost, Count, Counted, Graph }
import path_algebra { Likeliest, Reachable, Widest, closure, summarize, summarize_lean }
import random
import ../../demo/itinerary { Itinerary, Trip }
import ../support/chances { are_near }
import ./shapes { complete, random_grid }
import ./timing { cpu_time, expect_done, patiently }

const size = 200

// Whether a corner is on the edge of a grid of 50 by 50.
fn is_on_rim(corner: Int) -> Bool { corner % 50 is 0 | 49 or corner / 50 is 0 | 49 }

data WrongSummary { job: Text }

fn timed_lean<A: Arithmetic>(
  job: Str,
  graph: Graph<Int, A.Value>,
  arithmetic: A,
  boundary: [Int],
) -> Graph<Int, A.Value> {
  start = Clock.monotonic()
  usual = summarize(graph, arithmetic, boundary)
  between = Clock.monotonic()
  lean = summarize_lean(graph, arithmetic, boundary)
  extra = (Clock.monotonic() - between) - (between - start)
  Console.print("{job}: {lean.edges.size} of {usual.edges.size} edges, {extra.ms()} ms longer")
  lean
}

fn check_values<A: Arithmetic>(
  job: Str,
  graph: Graph<Int, A.Value>,
  arithmetic: A,
  boundary: [Int],
  is_same: fn(A.Value, A.Value) -> Bool,
) {
  before = closure(summarize(graph, arithmetic, boundary), arithmetic)
  after = closure(timed_lean(job, graph, arithmetic, boundary), arithmetic)
  for from in boundary {
    for to in boundary {
      if not ((before.get(from, to), after.get(from, to)) is (some(a), some(b)) and is_same(a, b)) {
        fail WrongSummary { job }
      }
    }
  }
}

fn check_each_arithmetic(name: Str, graph: Graph<Int, Int>, boundary: [Int]) {
  check_values("{name}, cheapest", graph.map(Cost.of), Cheapest {}, boundary, (a, b) => a == b)
  check_values("{name}, reachable", graph.map(_ => true), Reachable {}, boundary, (a, b) => a == b)

  widths = graph.map(label => Capacity.of(label + 1))
  check_values("{name}, widest", widths, Widest {}, boundary, (a, b) => a == b)

  counts = graph.map(label => Count.of(u64(label + 1)))
  check_values("{name}, counted", counts, Counted {}, boundary, (a, b) => a == b)

  chances = graph.map(label => Chance.of(1.0 / F64(label + 1)))
  check_values("{name}, likeliest", chances, Likeliest {}, boundary, are_near)
}

// Only the edges between neighbors on the line are needed.
fn check_line() {
  costs = complete(size, :shuffled, (from, to) => (from - to).abs()).map(Cost.of)
  edges = timed_lean("a line", costs, Cheapest {}, costs.nodes()).edges
  if edges.size != 398 or edges.any(edge => edge.label != Cost.of(1)) {
    fail WrongSummary { job: "a line" }
  }
}

// This boundary is too large for a table, and for trying every two edges that meet at the hub.
fn check_wheel() {
  var wheel = Graph<Int, Cost>.new()
  for spoke in 1..=300_000 {
    wheel.add_edge(0, spoke, Cost.of(1))
    wheel.add_edge(spoke, 0, Cost.of(1))
    wheel.add_edge(spoke, spoke % 300_000 + 1, Cost.of(2))
  }

  edges = timed_lean("a wheel", wheel, Cheapest {}, wheel.nodes()).edges
  if edges.size != 600_000 or edges.any(edge => edge.label != Cost.of(1)) {
    fail WrongSummary { job: "a wheel" }
  }
}

// All walks pass through one chain of doubled edges, so every count has some 6,000 digits.
fn check_huge_counts() {
  var graph = Graph<Int, Count>.new()
  for node in size..20_000 { graph.add_edge(node, node + 1, Count.of(2)) }
  for node in 0..size {
    graph.add_edge(node, size, Count.of(1))
    graph.add_edge(20_000, node, Count.of(1))
  }

  lean = timed_lean("huge counts", graph, Counted {}, List.filled_by(size, node => node))
  if lean.edges.size != size * size { fail WrongSummary { job: "huge counts" } }
}

// A caller's own arithmetic, whose values are lists. It prefers fewer roads, so every edge stays.
fn check_trips() {
  trips = complete(size, :shuffled, (from, to) => (from - to).abs())
    .map(toll => Trip.along("road {toll}", toll))
  lean = timed_lean("trips", trips, Itinerary {}, trips.nodes())
  if lean.edges.size != 39_800 { fail WrongSummary { job: "trips" } }
}

const many = 1000

// A table of costs works out as many sums as there are detours, so it's the measure of the work.
fn check_crowds() {
  line = complete(many, :in_order, (from, to) => (from - to).abs()).map(Cost.of)
  var start = cpu_time()
  _ = closure(line, Cheapest {})
  limit = (cpu_time() - start) * 5

  start = cpu_time()
  edges = summarize_lean(line, Cheapest {}, line.nodes()).edges
  expect_done("a long line", start, limit)
  if edges.size != 1998 or edges.any(edge => edge.label != Cost.of(1)) {
    fail WrongSummary { job: "a long line" }
  }

  // Each of these has its detours somewhere else: anywhere, nearby, in a tie, or nowhere at all.
  var rng = random.new(1)
  check_crowd("random costs", complete(many, :in_order, (_, _) => 1 + rng.below(1000)), limit)
  check_crowd(
    "a shuffled line",
    complete(many, :in_order, (from, to) => (from * 37 % many - to * 37 % many).abs()),
    limit,
  )
  check_crowd("many ties", complete(many, :in_order, (_, _) => rng.below(3)), limit)
  check_crowd("no detours", complete(many, :in_order, (_, _) => 10 + rng.below(10)), limit * 2)
}

fn check_crowd(job: Str, graph: Graph<Int, Int>, limit: Duration) {
  costs = graph.map(Cost.of)
  start = cpu_time()
  lean = summarize_lean(costs, Cheapest {}, costs.nodes())
  expect_done(job, start, limit)

  before = closure(costs, Cheapest {})
  after = closure(lean, Cheapest {})
  if costs.edges.any(edge => before.get(edge.from, edge.to) != after.get(edge.from, edge.to)) {
    fail WrongSummary { job }
  }
}

fn main() {
  patiently(check_crowds)
  check_line()
  check_trips()
  check_huge_counts()
  check_wheel()

  streets = random_grid(50)
  check_each_arithmetic("streets", streets, streets.nodes().filter(is_on_rim))

  everyone = List.filled_by(size, node => node)
  check_each_arithmetic("all free", complete(size, :shuffled, (_, _) => 0), everyone)
  check_each_arithmetic("all equal", complete(size, :shuffled, (_, _) => 1), everyone)
  check_each_arithmetic(
    "mixed",
    complete(size, :shuffled, (from, to) => (from * 7919 + to * to * 31) % 1000),
    everyone,
  )
}
