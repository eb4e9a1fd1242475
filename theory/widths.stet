// A capacity is at least some load exactly when a walk can carry that load on every edge.
import ./first_edge { is_graph, rest_from, splits_by_first_edge, starting_with }
import ./kinds { Amount, is_below }
import ./routes { EdgeWalk, is_route, routes_join }
import ./semiring { Semiring }
import ./values { Arc, direct, total, via }

pub spec fn carries(capacity: Amount, load: Amount) -> Bool { not is_below(capacity, load) }

spec fn is_route_for<Node: Equal>(
  load: Amount,
  arcs: [Arc<Node>],
  steps: [Arc<Node>],
  from: Node,
  to: Node,
) -> Bool {
  is_route(arcs, steps, from, to) and every step in steps { carries(step.amount, load) }
}

pub spec fn has_route_for<Node: Equal>(
  load: Amount,
  arcs: [Arc<Node>],
  from: Node,
  to: Node,
) -> Bool {
  any route: EdgeWalk<Node> { is_route_for(load, arcs, route.steps, from, to) }
}

// `minus_infinity` is the capacity of no path, so it isn't a load.
pub proof fn widths_follow_routes<Node: Equal>(
  s: Semiring,
  arcs: [Arc<Node>],
  nodes: [Node],
  load: Amount,
  from: Node,
  to: Node,
) {
  require s.kind is :max_min, is_graph(arcs, nodes), load is not :minus_infinity

  claim carries(total(s, arcs, nodes, from, to), load) == has_route_for(load, arcs, from, to)

  // Staying put carries any load.
  if from == to { is_an_example(load, arcs, [], from, to) }
  width_has_a_route(s, arcs, nodes, load, from, to)
  prove every route: EdgeWalk<Node> {
    if is_route_for(load, arcs, route.steps, from, to) {
      carries(total(s, arcs, nodes, from, to), load)
    }
  } by {
    route_is_no_wider(s, arcs, nodes, load, route.steps, from, to)
  }
}

proof fn is_an_example<Node: Equal>(
  load: Amount,
  arcs: [Arc<Node>],
  steps: [Arc<Node>],
  from: Node,
  to: Node,
) {
  require is_route_for(load, arcs, steps, from, to)

  claim has_route_for(load, arcs, from, to)
}

// From a capacity to a route.
proof fn width_has_a_route<Node: Equal>(
  s: Semiring,
  arcs: [Arc<Node>],
  order: [Node],
  load: Amount,
  from: Node,
  to: Node,
) {
  require s.kind is :max_min, load is not :minus_infinity
  decreases order.size

  claim if carries(via(s, arcs, order, from, to), load) { has_route_for(load, arcs, from, to) }

  if order.size == 0 {
    widest_edge(s, arcs, load, from, to)
    prove every arc in arcs {
      if carries(arc.amount, load) { has_route_for(load, arcs, arc.from, arc.to) }
    } by {
      is_an_example(load, arcs, [arc], arc.from, arc.to)
    }

    return
  }

  node = order[order.size - 1]
  earlier = order[..order.size - 1]
  width_has_a_route(s, arcs, earlier, load, from, to)
  width_has_a_route(s, arcs, earlier, load, from, node)
  width_has_a_route(s, arcs, earlier, load, node, to)
  loads_go_on(load, arcs, from, node, to)
}

proof fn widest_edge<Node: Equal>(
  s: Semiring,
  arcs: [Arc<Node>],
  load: Amount,
  from: Node,
  to: Node,
) {
  require s.kind is :max_min, load is not :minus_infinity
  decreases arcs.size

  claim if carries(direct(s, arcs, from, to), load) {
    any arc in arcs {
      arc.from == from and arc.to == to and carries(arc.amount, load)
    }
  }

  if arcs.size > 0 { widest_edge(s, arcs[..arcs.size - 1], load, from, to) }
}

proof fn loads_go_on<Node: Equal>(
  load: Amount,
  arcs: [Arc<Node>],
  from: Node,
  node: Node,
  to: Node,
) {
  claim if has_route_for(load, arcs, from, node) and has_route_for(load, arcs, node, to) {
    has_route_for(load, arcs, from, to)
  }

  prove every first: EdgeWalk<Node> {
    every second: EdgeWalk<Node> {
      if is_route_for(load, arcs, first.steps, from, node)
          and is_route_for(load, arcs, second.steps, node, to) {
        has_route_for(load, arcs, from, to)
      }
    }
  } by {
    routes_join(arcs, first.steps, second.steps, from, node, to)
  }
}

// From a route to a capacity.
proof fn route_is_no_wider<Node: Equal>(
  s: Semiring,
  arcs: [Arc<Node>],
  nodes: [Node],
  load: Amount,
  steps: [Arc<Node>],
  from: Node,
  to: Node,
) {
  require s.kind is :max_min, is_graph(arcs, nodes), is_route_for(load, arcs, steps, from, to)
  decreases steps.size

  claim carries(total(s, arcs, nodes, from, to), load)

  if steps.first() is some(step) {
    route_is_no_wider(s, arcs, nodes, load, steps[1..], step.to, to)
    splits_by_first_edge(s, arcs, nodes, from, to)
    start_is_no_wider(s, arcs, arcs, nodes, load, step, to)
  }
}

proof fn start_is_no_wider<Node: Equal>(
  s: Semiring,
  firsts: [Arc<Node>],
  arcs: [Arc<Node>],
  nodes: [Node],
  load: Amount,
  step: Arc<Node>,
  to: Node,
) {
  require s.kind is :max_min, firsts.has(step)
  require carries(step.amount, load), carries(rest_from(s, arcs, nodes, step.to, to), load)
  decreases firsts.size

  claim carries(starting_with(s, firsts, arcs, nodes, step.from, to), load)

  earlier = firsts[..firsts.size - 1]
  if earlier.has(step) { start_is_no_wider(s, earlier, arcs, nodes, load, step, to) }
}
