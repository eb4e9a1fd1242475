// `total` is defined by elimination. This shows that it also adds up walks an edge at a time: a
// walk either stays put, or takes a first edge and goes on from there. It holds in any lawful
// arithmetic.
import ./kinds { Amount }
import ./semiring { Semiring, distributes_left, distributes_right, identities, no_path_laws }
import ./semiring { plus_associates, plus_commutes, star_of_times, times_associates }
import ./values { Arc, direct, has_no_repeats, total, via }

// Whether `nodes` lists the nodes of a graph with these edges.
pub spec fn is_graph<Node: Equal>(arcs: [Arc<Node>], nodes: [Node]) -> Bool {
  has_no_repeats(nodes) and every arc in arcs { nodes.has(arc.from) and nodes.has(arc.to) }
}

pub spec fn staying<Node: Equal>(s: Semiring, from: Node, to: Node) -> Amount {
  if from == to { s.one() } else { s.zero() }
}

// The value of the rest of a walk that has come to `node`. It can go on only if that's in `order`.
pub spec fn rest_from<Node: Equal>(
  s: Semiring,
  arcs: [Arc<Node>],
  order: [Node],
  node: Node,
  to: Node,
) -> Amount {
  claim s.has(result)

  if order.has(node) { total(s, arcs, order, node, to) } else { staying(s, node, to) }
}

// The value of the walks from `from` whose first edge is one of `firsts`.
pub spec fn starting_with<Node: Equal>(
  s: Semiring,
  firsts: [Arc<Node>],
  arcs: [Arc<Node>],
  order: [Node],
  from: Node,
  to: Node,
) -> Amount {
  claim s.has(result)

  arc = firsts.last() else return s.zero()
  earlier = starting_with(s, firsts[..firsts.size - 1], arcs, order, from, to)
  if arc.from != from { return earlier }
  s.plus(earlier, s.times(arc.amount, rest_from(s, arcs, order, arc.to, to)))
}

pub proof fn splits_by_first_edge<Node: Equal>(
  s: Semiring,
  arcs: [Arc<Node>],
  order: [Node],
  from: Node,
  to: Node,
) {
  require has_no_repeats(order), every arc in arcs { s.has(arc.amount) }
  decreases order.size

  claim via(s, arcs, order, from, to) == starting_with(s, arcs, arcs, order, from, to)

  if order.last() is some(node) {
    earlier = order[..order.size - 1]
    splits_by_first_edge(s, arcs, earlier, from, to)
    splits_by_first_edge(s, arcs, earlier, from, node)
    starts_gain_detours(s, arcs, arcs, earlier, node, from, to)
  } else {
    starts_are_direct(s, arcs, arcs, order, from, to)
  }
}

proof fn starts_are_direct<Node: Equal>(
  s: Semiring,
  firsts: [Arc<Node>],
  arcs: [Arc<Node>],
  order: [Node],
  from: Node,
  to: Node,
) {
  require order.size == 0, every arc in firsts { s.has(arc.amount) }
  decreases firsts.size

  claim starting_with(s, firsts, arcs, order, from, to) == direct(s, firsts, from, to)

  if firsts.last() is some(arc) {
    starts_are_direct(s, firsts[..firsts.size - 1], arcs, order, from, to)
    identities(s, arc.amount)
    no_path_laws(s)
  }
}

// The value of looping at `node` any number of times, and then leaving for `to`.
spec fn laps_and_exit<Node: Equal>(
  s: Semiring,
  arcs: [Arc<Node>],
  order: [Node],
  node: Node,
  to: Node,
) -> Amount {
  s.times(s.star(via(s, arcs, order, node, node)), via(s, arcs, order, node, to))
}

// Eliminating one more node does to `starting_with` just what it does to `via`.
proof fn starts_gain_detours<Node: Equal>(
  s: Semiring,
  firsts: [Arc<Node>],
  arcs: [Arc<Node>],
  order: [Node],
  node: Node,
  from: Node,
  to: Node,
) {
  spec onward = laps_and_exit(s, arcs, order, node, to)

  require not order.has(node)
  decreases firsts.size

  claim starting_with(s, firsts, arcs, order + [node], from, to) == s.plus(
    starting_with(s, firsts, arcs, order, from, to),
    s.times(starting_with(s, firsts, arcs, order, from, node), onward),
  )

  if firsts.size == 0 {
    no_path_laws(s)
    return
  }

  arc = firsts[firsts.size - 1]
  earlier = firsts[..firsts.size - 1]
  starts_gain_detours(s, earlier, arcs, order, node, from, to)
  rest_gains_detours(s, arcs, order, node, arc.to, to)
  detours_add_up(
    s,
    starting_with(s, earlier, arcs, order, from, to),
    starting_with(s, earlier, arcs, order, from, node),
    arc.amount,
    rest_from(s, arcs, order, arc.to, to),
    rest_from(s, arcs, order, arc.to, node),
    onward,
  )
}

// (a + b·x) + e·(c + d·x) = (a + e·c) + (b + e·d)·x
proof fn detours_add_up(
  s: Semiring,
  a: Amount,
  b: Amount,
  e: Amount,
  c: Amount,
  d: Amount,
  x: Amount,
) {
  claim s.plus(s.plus(a, s.times(b, x)), s.times(e, s.plus(c, s.times(d, x))))
    == s.plus(s.plus(a, s.times(e, c)), s.times(s.plus(b, s.times(e, d)), x))

  bx = s.times(b, x)
  ec = s.times(e, c)
  edx = s.times(s.times(e, d), x)
  distributes_left(s, e, c, s.times(d, x))
  times_associates(s, e, d, x)
  distributes_right(s, b, s.times(e, d), x)

  // What's left is to swap the middle two terms of (a + bx) + (ec + edx).
  plus_associates(s, a, bx, s.plus(ec, edx))
  plus_associates(s, bx, ec, edx)
  plus_commutes(s, bx, ec)
  plus_associates(s, ec, bx, edx)
  plus_associates(s, a, ec, s.plus(bx, edx))
}

proof fn rest_gains_detours<Node: Equal>(
  s: Semiring,
  arcs: [Arc<Node>],
  order: [Node],
  node: Node,
  here: Node,
  to: Node,
) {
  spec onward = laps_and_exit(s, arcs, order, node, to)

  require not order.has(node)

  claim rest_from(s, arcs, order + [node], here, to) == s.plus(
    rest_from(s, arcs, order, here, to),
    s.times(rest_from(s, arcs, order, here, node), onward),
  )

  known = via(s, arcs, order, here, to)
  detour = s.times(via(s, arcs, order, here, node), onward)
  prove via(s, arcs, order + [node], here, to) == s.plus(known, detour)
  no_path_laws(s)
  if here == node {
    identities(s, onward)
    laps_unroll(s, via(s, arcs, order, node, node), known)
  } else {
    plus_associates(s, s.one(), known, detour)
  }
}

// a*·b = b + a·(a*·b)
proof fn laps_unroll(s: Semiring, a: Amount, b: Amount) {
  require s.has(a), s.has(b)

  claim s.times(s.star(a), b) == s.plus(b, s.times(a, s.times(s.star(a), b)))

  identities(s, a)
  identities(s, b)
  identities(s, s.times(a, s.star(a)))
  star_of_times(s, a, s.one())
  distributes_right(s, s.one(), s.times(a, s.star(a)), b)
  times_associates(s, a, s.star(a), b)
}
