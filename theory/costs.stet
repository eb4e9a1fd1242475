// A cost is the least of any walk, and is unbounded exactly when a walk can take in a negative
// loop.
import ./first_edge { is_graph, rest_from, splits_by_first_edge, starting_with }
import ./kinds { Amount, is_below }
import ./routes { EdgeWalk, is_route, routes_join }
import ./semiring { Semiring }
import ./values { Arc, direct, total, via }

// An edge that costs `infinity` can't be walked along.
pub spec fn is_trip<Node: Equal>(
  arcs: [Arc<Node>],
  steps: [Arc<Node>],
  from: Node,
  to: Node,
) -> Bool {
  is_route(arcs, steps, from, to) and every step in steps { step.amount is not :infinity }
}

// This leaves out an unbounded edge, which `has_endless_saving` deals with.
pub spec fn cost_of<Node: Equal>(steps: [Arc<Node>]) -> Int {
  steps.sum(step => finite_part(step.amount))
}

spec fn finite_part(amount: Amount) -> Int {
  if amount is :exactly(n) { n } else { 0 }
}

pub spec fn has_trip<Node: Equal>(arcs: [Arc<Node>], from: Node, to: Node) -> Bool {
  any route: EdgeWalk<Node> { is_trip(arcs, route.steps, from, to) }
}

spec fn has_trip_costing<Node: Equal>(cost: Int, arcs: [Arc<Node>], from: Node, to: Node) -> Bool {
  any route: EdgeWalk<Node> {
    is_trip(arcs, route.steps, from, to) and cost_of(route.steps) == cost
  }
}

pub spec fn is_least_cost<Node: Equal>(cost: Int, arcs: [Arc<Node>], from: Node, to: Node) -> Bool {
  has_trip_costing(cost, arcs, from, to) and every route: EdgeWalk<Node> {
    if is_trip(arcs, route.steps, from, to) { cost <= cost_of(route.steps) }
  }
}

// A stretch of a walk, from `start` to `end`.
pub spec data Stretch<Node> { start: Node, end: Node, steps: List<Arc<Node>> }

// A loop that costs less than nothing, or an edge that's labeled unbounded, as a summary's may be.
spec fn saves_endlessly<Node: Equal>(stretch: Stretch<Node>) -> Bool {
  (stretch.start == stretch.end and cost_of(stretch.steps) < 0)
    or (stretch.steps.size == 1 and stretch.steps[0].amount is :minus_infinity)
}

spec fn is_saving_on_the_way<Node: Equal>(
  arcs: [Arc<Node>],
  stretch: Stretch<Node>,
  from: Node,
  to: Node,
) -> Bool {
  saves_endlessly(stretch)
    and has_trip(arcs, from, stretch.start)
    and is_trip(arcs, stretch.steps, stretch.start, stretch.end)
    and has_trip(arcs, stretch.end, to)
}

pub spec fn has_endless_saving<Node: Equal>(arcs: [Arc<Node>], from: Node, to: Node) -> Bool {
  any stretch: Stretch<Node> { is_saving_on_the_way(arcs, stretch, from, to) }
}

pub proof fn costs_follow_routes<Node: Equal>(
  s: Semiring,
  arcs: [Arc<Node>],
  nodes: [Node],
  from: Node,
  to: Node,
) {
  spec cost = total(s, arcs, nodes, from, to)

  require s.kind is :min_plus, is_graph(arcs, nodes)

  claim (cost is :infinity) == not has_trip(arcs, from, to)
  claim (cost is :minus_infinity) == has_endless_saving(arcs, from, to)
  claim if cost is :exactly(least) { is_least_cost(least, arcs, from, to) }

  if from == to { is_an_example(arcs, [], from, to) }
  cost_is_explained(s, arcs, nodes, from, to)
  prove every route: EdgeWalk<Node> {
    if is_trip(arcs, route.steps, from, to) { is_at_most(cost, :exactly(cost_of(route.steps))) }
  } by {
    trip_is_no_cheaper(s, arcs, nodes, route.steps, from, to, to)
  }

  prove every stretch: Stretch<Node> {
    if is_saving_on_the_way(arcs, stretch, from, to) { cost is :minus_infinity }
  } by {
    saving_is_noticed(s, arcs, nodes, stretch, from, to)
  }
}

proof fn is_an_example<Node: Equal>(arcs: [Arc<Node>], steps: [Arc<Node>], from: Node, to: Node) {
  require is_trip(arcs, steps, from, to)

  claim has_trip(arcs, from, to) and has_trip_costing(cost_of(steps), arcs, from, to)
}

// From a cost to a trip. This says that there's one that the cost came from.
spec fn explains<Node: Equal>(cost: Amount, arcs: [Arc<Node>], from: Node, to: Node) -> Bool {
  match cost {
    :infinity => true
    :exactly(amount) => has_trip(arcs, from, to) and has_trip_costing(amount, arcs, from, to)
    :minus_infinity => has_trip(arcs, from, to) and has_endless_saving(arcs, from, to)
  }
}

proof fn cost_is_explained<Node: Equal>(
  s: Semiring,
  arcs: [Arc<Node>],
  order: [Node],
  from: Node,
  to: Node,
) {
  require s.kind is :min_plus
  decreases order.size

  claim explains(via(s, arcs, order, from, to), arcs, from, to)

  if order.size == 0 {
    cheapest_edge(s, arcs, from, to)
    prove every arc in arcs { explains(arc.amount, arcs, arc.from, arc.to) } by {
      edge_is_explained(arcs, arc)
    }

    return
  }

  node = order[order.size - 1]
  earlier = order[..order.size - 1]
  lap = via(s, arcs, earlier, node, node)
  exit = via(s, arcs, earlier, node, to)
  cost_is_explained(s, arcs, earlier, from, to)
  cost_is_explained(s, arcs, earlier, from, node)
  cost_is_explained(s, arcs, earlier, node, node)
  cost_is_explained(s, arcs, earlier, node, to)
  laps_are_explained(s, arcs, lap, node)
  sum_is_explained(s, arcs, s.star(lap), exit, node, node, to)
  sum_is_explained(
    s,
    arcs,
    via(s, arcs, earlier, from, node),
    s.times(s.star(lap), exit),
    from,
    node,
    to,
  )
}

proof fn cheapest_edge<Node: Equal>(s: Semiring, arcs: [Arc<Node>], from: Node, to: Node) {
  spec cost = direct(s, arcs, from, to)

  require s.kind is :min_plus
  decreases arcs.size

  claim cost is :infinity
    or any arc in arcs { arc.from == from and arc.to == to and arc.amount == cost }

  if arcs.size > 0 { cheapest_edge(s, arcs[..arcs.size - 1], from, to) }
}

proof fn edge_is_explained<Node: Equal>(arcs: [Arc<Node>], arc: Arc<Node>) {
  require arcs.has(arc)

  claim explains(arc.amount, arcs, arc.from, arc.to)

  if arc.amount is :infinity { return }
  is_an_example(arcs, [arc], arc.from, arc.to)
  if arc.amount is :minus_infinity {
    saves_by_itself(arcs, Stretch<Node> { start: arc.from, end: arc.to, steps: [arc] })
  }
}

pub proof fn saves_on_the_way<Node: Equal>(
  arcs: [Arc<Node>],
  way_in: [Arc<Node>],
  stretch: Stretch<Node>,
  way_out: [Arc<Node>],
  from: Node,
  to: Node,
) {
  require saves_endlessly(stretch), is_trip(arcs, stretch.steps, stretch.start, stretch.end)
  require is_trip(arcs, way_in, from, stretch.start), is_trip(arcs, way_out, stretch.end, to)

  claim has_endless_saving(arcs, from, to)
}

proof fn saves_by_itself<Node: Equal>(arcs: [Arc<Node>], stretch: Stretch<Node>) {
  require saves_endlessly(stretch), is_trip(arcs, stretch.steps, stretch.start, stretch.end)

  claim has_endless_saving(arcs, stretch.start, stretch.end)

  is_an_example(arcs, [], stretch.start, stretch.start)
  is_an_example(arcs, [], stretch.end, stretch.end)
}

proof fn laps_are_explained<Node: Equal>(s: Semiring, arcs: [Arc<Node>], lap: Amount, node: Node) {
  require s.kind is :min_plus, explains(lap, arcs, node, node)

  claim explains(s.star(lap), arcs, node, node)

  is_an_example(arcs, [], node, node)

  // This is where a negative loop makes a cost unbounded.
  prove every route: EdgeWalk<Node> {
    if is_trip(arcs, route.steps, node, node) and cost_of(route.steps) < 0 {
      has_endless_saving(arcs, node, node)
    }
  }
}

proof fn sum_is_explained<Node: Equal>(
  s: Semiring,
  arcs: [Arc<Node>],
  first: Amount,
  second: Amount,
  from: Node,
  node: Node,
  to: Node,
) {
  require s.kind is :min_plus, explains(first, arcs, from, node), explains(second, arcs, node, to)

  claim explains(s.times(first, second), arcs, from, to)

  if first is :infinity or second is :infinity { return }
  trips_join(arcs, finite_part(first), finite_part(second), from, node, to)
  prove every stretch: Stretch<Node> {
    if is_saving_on_the_way(arcs, stretch, from, node)
        or is_saving_on_the_way(arcs, stretch, node, to) {
      is_saving_on_the_way(arcs, stretch, from, to)
    }
  } by {
    trips_join(arcs, 0, 0, stretch.end, node, to)
    trips_join(arcs, 0, 0, from, node, stretch.start)
  }
}

proof fn trips_join<Node: Equal>(
  arcs: [Arc<Node>],
  first_cost: Int,
  second_cost: Int,
  from: Node,
  node: Node,
  to: Node,
) {
  claim if has_trip(arcs, from, node) and has_trip(arcs, node, to) { has_trip(arcs, from, to) }
  claim if has_trip_costing(first_cost, arcs, from, node)
      and has_trip_costing(second_cost, arcs, node, to) {
    has_trip_costing(first_cost + second_cost, arcs, from, to)
  }

  prove every first: EdgeWalk<Node> {
    every second: EdgeWalk<Node> {
      if is_trip(arcs, first.steps, from, node) and is_trip(arcs, second.steps, node, to) {
        has_trip(arcs, from, to)
          and has_trip_costing(cost_of(first.steps) + cost_of(second.steps), arcs, from, to)
      }
    }
  } by {
    routes_join(arcs, first.steps, second.steps, from, node, to)
  }
}

// From a trip to a cost.
spec fn is_at_most(a: Amount, b: Amount) -> Bool { not is_below(b, a) }

// Taking a trip to `node`, and going on from there, is no cheaper than the cost that was found.
proof fn trip_is_no_cheaper<Node: Equal>(
  s: Semiring,
  arcs: [Arc<Node>],
  nodes: [Node],
  steps: [Arc<Node>],
  from: Node,
  node: Node,
  to: Node,
) {
  require s.kind is :min_plus, is_graph(arcs, nodes), is_trip(arcs, steps, from, node)
  decreases steps.size

  claim is_at_most(
    total(s, arcs, nodes, from, to),
    s.times(:exactly(cost_of(steps)), total(s, arcs, nodes, node, to)),
  )

  if steps.first() is some(step) {
    trip_is_no_cheaper(s, arcs, nodes, steps[1..], step.to, node, to)
    edge_is_no_cheaper(s, arcs, nodes, step, to)
  }
}

proof fn edge_is_no_cheaper<Node: Equal>(
  s: Semiring,
  arcs: [Arc<Node>],
  nodes: [Node],
  step: Arc<Node>,
  to: Node,
) {
  require s.kind is :min_plus, is_graph(arcs, nodes), arcs.has(step)

  claim is_at_most(
    total(s, arcs, nodes, step.from, to),
    s.times(step.amount, total(s, arcs, nodes, step.to, to)),
  )

  splits_by_first_edge(s, arcs, nodes, step.from, to)
  start_is_no_cheaper(s, arcs, arcs, nodes, step, to)
}

proof fn start_is_no_cheaper<Node: Equal>(
  s: Semiring,
  firsts: [Arc<Node>],
  arcs: [Arc<Node>],
  nodes: [Node],
  step: Arc<Node>,
  to: Node,
) {
  require s.kind is :min_plus, firsts.has(step)
  decreases firsts.size

  claim is_at_most(
    starting_with(s, firsts, arcs, nodes, step.from, to),
    s.times(step.amount, rest_from(s, arcs, nodes, step.to, to)),
  )

  earlier = firsts[..firsts.size - 1]
  if earlier.has(step) { start_is_no_cheaper(s, earlier, arcs, nodes, step, to) }
}

// No finite cost is at most itself plus a negative loop.
proof fn saving_is_noticed<Node: Equal>(
  s: Semiring,
  arcs: [Arc<Node>],
  nodes: [Node],
  stretch: Stretch<Node>,
  from: Node,
  to: Node,
) {
  require s.kind is :min_plus, is_graph(arcs, nodes), is_saving_on_the_way(arcs, stretch, from, to)

  claim total(s, arcs, nodes, from, to) is :minus_infinity

  prove every route: EdgeWalk<Node> {
    if is_trip(arcs, route.steps, stretch.end, to) {
      total(s, arcs, nodes, stretch.end, to) is not :infinity
    }
  } by {
    trip_is_no_cheaper(s, arcs, nodes, route.steps, stretch.end, to, to)
  }

  trip_is_no_cheaper(s, arcs, nodes, stretch.steps, stretch.start, stretch.end, to)
  if stretch.steps.size == 1 { edge_is_no_cheaper(s, arcs, nodes, stretch.steps[0], to) }
  prove total(s, arcs, nodes, stretch.start, to) is :minus_infinity
  prove every route: EdgeWalk<Node> {
    if is_trip(arcs, route.steps, from, stretch.start) {
      total(s, arcs, nodes, from, to) is :minus_infinity
    }
  } by {
    trip_is_no_cheaper(s, arcs, nodes, route.steps, from, stretch.start, to)
  }
}
