// Walks, as the edges that they take. The nodes alone don't say which of two parallel edges it was.
import ./values { Arc }

pub spec data EdgeWalk<Node> { steps: List<Arc<Node>> }

// A route with no steps stays where it is.
pub spec fn is_route<Node: Equal>(
  arcs: [Arc<Node>],
  steps: [Arc<Node>],
  from: Node,
  to: Node,
) -> Bool {
  if steps.size == 0 { return from == to }
  (every step in steps { arcs.has(step) })
    and steps[0].from == from
    and steps[steps.size - 1].to == to
    and every i in 1..steps.size { steps[i - 1].to == steps[i].from }
}

pub proof fn routes_join<Node: Equal>(
  arcs: [Arc<Node>],
  first: [Arc<Node>],
  second: [Arc<Node>],
  from: Node,
  node: Node,
  to: Node,
) {
  require is_route(arcs, first, from, node), is_route(arcs, second, node, to)

  claim is_route(arcs, first + second, from, to)
}
