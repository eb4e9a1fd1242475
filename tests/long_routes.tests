// The demo's values list their roads, so one for each node of a long route would take gigabytes.
import path_algebra { Graph, best_route, best_summary_route }
import random
import tasks { Limits }
import ../demo/itinerary { Itinerary, Trip }

test "a route along a chain of 8,000 takes tens of megabytes at most" {
  set_time_limit(120s)
  var chain = Graph<Int, Trip>.new()
  for node in 0..7999 {
    chain.add_edge(node, node + 1, Trip.along("road", 1 + node % 100))
  }

  answer = tasks.isolated(limits: Limits { memory: 30 << 20 }, () => {
    best_route(chain, Itinerary {}, 0, 7999)
  })

  :found(route) = answer else panic("there's a path")
  expect route.edges == List<Size>.filled_by(7999, place => place)
  expect "{route.value}" == "road, ".repeat(7999) + "for 403900"
}

data Chain { is_two_way: Bool, seed: Int }

const last = 599

// Each road's label is its toll. They're added in a shuffled order, with some dead ends.
fn Chain.roads(self) -> Graph<Int, Int> {
  var pairs = List.filled_by(last, node => (node, node + 1)), rng = random.new(@seed)
  if @is_two_way { pairs.append(pairs.map(((from, to)) => (to, from))) }
  pairs.append(List.filled_by(20, at => (rng.below(last), -1 - at)))
  rng.shuffle(edit pairs)

  var graph = Graph<Int, Int>.new()
  for (from, to) in pairs { graph.add_edge(from, to, rng.below(100)) }
  graph
}

type Inset = Int where 0 <= it <= 50

test "a route along any chain takes memory in proportion to its length" (
  chain: Chain,
  insets: (Inset, Inset),
  is_summarized: Bool,
) {
  set_time_limit(120s)
  roads = chain.roads()
  trips = roads.map(toll => Trip.along("road", toll))

  // On a two-way chain, a pair's walks can go beyond its ends, and then README.md's limit applies.
  is_whole = chain.is_two_way and not is_summarized
  from = if is_whole { 0 } else { Int(insets.0) }
  to = if is_whole { last } else { last - insets.1 }
  answer = tasks.isolated(limits: Limits { memory: 2000 * last }, () => {
    if is_summarized {
      best_summary_route(trips, Itinerary {}, [from, to], from, to)
    } else {
      best_route(trips, Itinerary {}, from, to)
    }
  })

  :found(route) = answer else panic("there's a path")
  edges = route.edges.map(place => roads.edges[place])
  expect edges.map(edge => edge.to) == List.filled_by(to - from, at => from + 1 + at)
  expect "{route.value}" == "road, ".repeat(to - from) + "for {edges.sum(edge => edge.label)}"
}
