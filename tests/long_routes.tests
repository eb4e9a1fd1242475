// The demo's values list their roads, so one for each node of a long route would take gigabytes.
import path_algebra { Graph, best_route }
import tasks { Limits }
import ../demo/itinerary { Itinerary, Trip }

test "a route along a chain of 8,000 takes tens of megabytes at most" {
  set_time_limit(120s)
  var chain = Graph<Int, Trip>.new()
  for node in 0..7999 {
    chain.add_edge(node, node + 1, Trip.along("road", 1 + node % 100))
  }

  answer = tasks.isolated(limits: Limits { memory: 30 << 20 }, () => {
    best_route(chain, Itinerary {}, 0, 7999)
  })

  :found(route) = answer else panic("there's a path")
  expect route.edges == List<Size>.filled_by(7999, place => place)
  expect "{route.value}" == "road, ".repeat(7999) + "for 403900"
}
