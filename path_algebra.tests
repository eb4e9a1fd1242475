// A summary has the same values whichever table a node is eliminated in, so only a test of the
// package's insides can see a choice that would run a large graph out of memory or time.

// Bypassing a leaf changes its parent's work, and the parent has to be queued again.
test "a tree never needs a large table, whichever way its edges point" {
  var tree = Graph<Int, Bool>.new()
  direction = each("down", "up", "both")
  for child in 2..1024 {
    if direction != "up" { tree.add_edge(child / 2, child, true) }
    if direction != "down" { tree.add_edge(child, child / 2, true) }
  }

  // A node on a two-way path has a work of 4, so a full table is quicker from 11 nodes down.
  expect remove_sparsely(tree, Set.of([1, 1023]), Reachable {}).nodes().size <= 11
}

// Here nothing but its tip's removal will queue the middle of a spoke again.
test "spokes of two edges all go, whichever way they point" {
  var wheel = Graph<Int, Bool>.new()
  is_inward = each(true, false)
  for spoke in 1..=100 {
    for (inner, outer) in [(0, spoke), (spoke, -spoke)] {
      if is_inward {
        wheel.add_edge(outer, inner, true)
      } else {
        wheel.add_edge(inner, outer, true)
      }
    }
  }

  expect remove_sparsely(wheel, Set.of([0]), Reachable {}).nodes() == [0]
}

test "a dense graph is left for the full table" {
  var graph = Graph<Int, Bool>.new()
  for from in 0..40 {
    for to in 0..40 { graph.add_edge(from, to, true) }
  }

  expect remove_sparsely(graph, Set.of([0]), Reachable {}).nodes() == graph.nodes()
}

test "only the last of several dense regions is left for the last table" {
  var graph = Graph<Int, Bool>.new()
  for from in 0..180 {
    for to in 0..45 { graph.add_edge(from, from - from % 45 + to, true) }
    if from % 45 == 0 { graph.add_edge(from, (from + 50) % 180, true) }
  }

  expect remove_sparsely(graph, Set.of([0]), Reachable {}).nodes().size <= 50
}

// Nothing proves that the checks on an answer are strict enough, so these give them wrong ones.
fn triangle() -> Graph<Int, Cost> {
  var graph = Graph<Int, Cost>.new()
  for (from, to, cost) in [(0, 1, 1), (1, 2, 1), (1, 1, -1), (1, 1, 0), (1, 0, -5)] {
    graph.add_edge(from, to, Cost.of(cost))
  }

  graph.add_edge(0, 2, :unreachable)
  graph
}

test "a walk that strays, jumps or takes a closed edge is caught" {
  expect is_open_walk(triangle(), Cheapest {}, [0, 2, 1], 0, 2)
  wrong: List<List<Size>> = [[], [0], [1], [0, 4, 1], [5], [6]]
  for places in wrong {
    expect not is_open_walk(triangle(), Cheapest {}, places, 0, 2)
  }
}

fn looping(take lap: List<Size>) -> BestRoute<Cost> {
  :endless(:looping(Loop { way_in: [0], lap, way_out: [1] }))
}

test "a wrong value, or a cause that isn't one, is caught" {
  expect is_true_route(triangle(), Cheapest {}, looping([2]), 0, 2)
  wrong: List<BestRoute<Cost>> = [
    :found(Route { edges: [0, 1], value: Cost.of(1) }),
    :endless(:through_edge([0, 1])),
    looping([]),
    looping([3]),
    looping([4]),
  ]

  for answer in wrong {
    expect not is_true_route(triangle(), Cheapest {}, answer, 0, 2)
  }
}

test "a proposal is only confirmed if it's true, whether or not a search gave it a value" {
  route: BestRoute<Cost> = :found(Route { edges: [0, 1], value: Cost.of(2) })
  expect confirmed(triangle(), Cheapest {}, :walk([0, 1], each(none, Cost.of(2))), 0, 2) == route
  wrong: List<Proposal<Cost>> = [
    :walk([0, 1], Cost.of(1)),
    :walk([0], Cost.of(1)),
    :walk([0], none),
    :endless(:through_edge([0, 1])),
  ]

  for proposal in wrong {
    expect confirmed(triangle(), Cheapest {}, proposal, 0, 2) is none
  }
}

test "a walk that stays put or meets the boundary is caught" {
  expect stay_inside(triangle(), [0, 2], [[0, 1]])
  expect not stay_inside(triangle(), [0, 2], [[0, 1], [0, 4, 0, 1]])
  expect not stay_inside(triangle(), [0, 2], [[]])
}

// Only the time would show a needless elimination.
test "a gain that's soon outweighed doesn't call for elimination" {
  links: List<Link> = [Link { place: 0, from: 0, to: 1 }, Link { place: 1, from: 1, to: 0 }]
  corridor = Corridor.of(2, links, 0, 1) else panic("there's a walk")
  expect not may_gain_all_round(corridor, [Cost.of(each(1, -2)), Cost.of(2)], Cheapest {})
  expect may_gain_all_round(corridor, [Cost.of(-3), Cost.of(2)], Cheapest {})
}
