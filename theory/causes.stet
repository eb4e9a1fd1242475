// A loop or an edge that's shown as the cause of an endless value does make it endless.
import ./costs { Stretch, cost_of, has_endless_saving, is_trip, saves_on_the_way }
import ./kinds { Amount }
import ./loops { has_endless_walk, is_endless, is_walk }
import ./routes { is_route }
import ./semiring { Semiring }
import ./values { Arc }

// The value of one walk.
pub spec fn amount_of<Node: Equal>(s: Semiring, steps: [Arc<Node>]) -> Amount {
  step = steps.last() else return s.one()
  s.times(amount_of(s, steps[..steps.size - 1]), step.amount)
}

pub proof fn finite_amount_is_cost<Node: Equal>(s: Semiring, steps: [Arc<Node>]) {
  require s.kind is :min_plus
  decreases steps.size

  claim if amount_of(s, steps) is :exactly(total) { total == cost_of(steps) }

  if steps.size > 0 { finite_amount_is_cost(s, steps[..steps.size - 1]) }
}

pub proof fn loop_saves<Node: Equal>(
  arcs: [Arc<Node>],
  way_in: [Arc<Node>],
  lap: [Arc<Node>],
  way_out: [Arc<Node>],
  from: Node,
  node: Node,
  to: Node,
) {
  require is_trip(arcs, way_in, from, node), is_trip(arcs, way_out, node, to)
  require is_trip(arcs, lap, node, node), cost_of(lap) < 0

  claim has_endless_saving(arcs, from, to)
}

pub proof fn edge_saves<Node: Equal>(arcs: [Arc<Node>], steps: [Arc<Node>], from: Node, to: Node) {
  require is_trip(arcs, steps, from, to), any step in steps { step.amount is :minus_infinity }

  claim has_endless_saving(arcs, from, to)

  at = steps.find_where(step => step.amount is :minus_infinity) else return
  stretch = Stretch<Node> { start: steps[at].from, end: steps[at].to, steps: [steps[at]] }
  saves_on_the_way(arcs, steps[..at], stretch, steps[at + 1..], from, to)
}

// An edge that counts as 0 edges can't be walked along.
pub spec fn is_counted<Node: Equal>(
  arcs: [Arc<Node>],
  steps: [Arc<Node>],
  from: Node,
  to: Node,
) -> Bool {
  is_route(arcs, steps, from, to) and every step in steps { step.amount is not :exactly(0) }
}

spec fn stops_of<Node: Equal>(steps: [Arc<Node>], from: Node) -> [Node] {
  [from] + steps.map(step => step.to)
}

proof fn steps_make_a_walk<Node: Equal>(
  arcs: [Arc<Node>],
  steps: [Arc<Node>],
  from: Node,
  to: Node,
) {
  spec stops = stops_of(steps, from)

  require is_counted(arcs, steps, from, to)

  claim is_walk(arcs, stops, from, to)
  claim if is_endless(arcs, stops) { has_endless_walk(arcs, from, to) }
}

pub proof fn loop_is_endless<Node: Equal>(
  arcs: [Arc<Node>],
  way_in: [Arc<Node>],
  lap: [Arc<Node>],
  way_out: [Arc<Node>],
  from: Node,
  node: Node,
  to: Node,
) {
  require is_counted(arcs, way_in, from, node), is_counted(arcs, way_out, node, to)
  require is_counted(arcs, lap, node, node), lap.size > 0

  claim has_endless_walk(arcs, from, to)

  steps_make_a_walk(arcs, way_in + lap + way_out, from, to)

  // This is the node that the walk visits twice.
  stops = stops_of(way_in + lap + way_out, from)
  prove stops[way_in.size] == node and stops[way_in.size + lap.size] == node
}

pub proof fn edge_is_endless<Node: Equal>(
  arcs: [Arc<Node>],
  steps: [Arc<Node>],
  from: Node,
  to: Node,
) {
  require is_counted(arcs, steps, from, to), any step in steps { step.amount is :infinity }

  claim has_endless_walk(arcs, from, to)

  at = steps.find_where(step => step.amount is :infinity) else return
  stops = stops_of(steps, from)
  steps_make_a_walk(arcs, steps, from, to)
  prove steps[at].from == stops[at] and steps[at].to == stops[at + 1] and arcs.has(steps[at])
}
