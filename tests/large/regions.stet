// Summarizes networks of several regions at once, and then region by region. The labels have to be
// the same, and asking once should take no more work. test/large_regions.sh builds and runs it.
import path_algebra { Cheapest, Cost, Graph, summarize }
import random
import ./timing { cpu_time, expect_done, patiently }

// Node v is in region v / region_size.
data Network { costs: Graph<Int, Cost>, region_count: Size, region_size: Size }

fn Network.new(region_count: Size, region_size: Size) -> Network {
  var costs = Graph<Int, Cost>.new()
  for node in 0..region_count * region_size { costs.add_node(node) }
  Network { costs, region_count, region_size }
}

fn Network.join(edit self, one: Int, other: Int) {
  @costs.add_edge(one, other, Cost.of(1))
  @costs.add_edge(other, one, Cost.of(1))
}

fn Network.summarize_by_hand(self, boundary: [Int]) -> Graph<Int, Cost> {
  var regions = List.filled(@region_count, Graph<Int, Cost>.new()), joined = Graph<Int, Cost>.new()
  for node in boundary { joined.add_node(node) }
  for edge in @costs.edges {
    region = edge.from / @region_size
    if edge.to / @region_size == region {
      regions[region].add_edge(edge.from, edge.to, edge.label)
    } else {
      joined.add_edge(edge.from, edge.to, edge.label)
    }
  }

  for region in regions {
    gates = region.nodes().filter(node => joined.has_node(node))
    joined.add_graph(summarize(region, Cheapest {}, gates))
  }

  summarize(joined, Cheapest {}, boundary)
}

fn outline(summary: Graph<Int, Cost>) -> List<Text> {
  summary.edges.map(edge => "{edge.from}→{edge.to} {edge.label}")
}

data WrongSummary { job: Text }

fn check(job: Str, network: Network, boundary: [Int]) -> List<Text> {
  start = cpu_time()
  expected = network.summarize_by_hand(boundary)
  between = cpu_time()
  summary = summarize(network.costs, Cheapest {}, boundary)
  expect_done(job, between, (between - start) * 2)
  if outline(summary).sorted() != outline(expected).sorted() { fail WrongSummary { job } }
  outline(summary)
}

fn check_known_row() {
  var network = Network.new(8, 600)
  for first in 0..4800 by 600 {
    for from in 0..600 {
      for j in 1..=40 {
        cost = Cost.of(1 + (from + 7 * j) % 100)
        network.costs.add_edge(first + from, first + (from * j + j * j) % 600, cost)
      }
    }

    if first > 0 { network.join(first - 1, first) }
  }

  edges = check("a row of 8 regions", network, [0, 4799])
  if edges != ["0→0 17", "0→4799 223", "4799→0 63", "4799→4799 30"] {
    fail WrongSummary { job: "a row of 8 regions" }
  }
}

type Layout = row | ring | star

// Each node has `degree` edges within its region, and neighboring regions meet at `gates` places.
fn drawn(layout: Layout, region_size: Size, degree: Int, gates: Int) -> Network {
  var network = Network.new(10, region_size), rng = random.new(degree)
  for from in 0..10 * region_size {
    for _ in 0..degree {
      to = from - from % region_size + rng.below(region_size)
      network.costs.add_edge(from, to, Cost.of(1 + rng.below(100)))
    }
  }

  for region in (if layout is :ring { 0 } else { 1 })..10 {
    neighbor = if layout is :star { 0 } else { (region + 9) % 10 }
    for _ in 0..gates {
      gate = region * region_size + rng.below(region_size)
      network.join(gate, neighbor * region_size + rng.below(region_size))
    }
  }

  network
}

fn main() {
  patiently(check_known_row)
  for layout in Layout.all {
    for (size, degree, gates) in [(1500, 4, 1), (500, 30, 8), (400, 400, 3)] {
      boundary = List.filled_by(15, at => at * size * 2 / 3)
      job = "a {layout} of regions of {size}, with {degree} edges a node"
      network = drawn(layout, size, degree, gates)
      patiently(() => { _ = check(job, network, boundary) })
    }
  }
}
