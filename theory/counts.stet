// A finite count is the number of walks.
import ./first_edge { is_graph, splits_by_first_edge, starting_with }
import ./kinds { Amount }
import ./loops { Walk, are_counts, counts_follow_walks, has_endless_walk, is_an_example }
import ./loops { is_endless, is_step, is_walk, joining_stays_endless }
import ./semiring { Semiring }
import ./values { Arc, has_no_repeats, total }

// Counts the walks that have fewer than `length` edges, by following every edge from every node.
pub spec fn walks_shorter_than<Node: Equal>(
  length: Int,
  arcs: [Arc<Node>],
  from: Node,
  to: Node,
) -> Int {
  decreases length

  if length <= 0 { return 0 }
  staying = if from == to { 1 } else { 0 }
  staying + arcs.sum(arc => {
    if arc.from == from {
      edges_in(arc) * walks_shorter_than(length - 1, arcs, arc.to, to)
    } else {
      0
    }
  })
}

// An infinite edge is left out, since no walk takes one if the count is finite.
spec fn edges_in<Node: Equal>(arc: Arc<Node>) -> Int {
  if arc.amount is :exactly(n) { n } else { 0 }
}

// With no loop on the way, a walk has fewer edges than the graph has nodes.
pub proof fn counts_are_exact<Node: Equal>(
  s: Semiring,
  arcs: [Arc<Node>],
  nodes: [Node],
  length: Int,
  from: Node,
  to: Node,
) {
  require are_counts(s, arcs), is_graph(arcs, nodes), nodes.has(from), length >= nodes.size

  claim if total(s, arcs, nodes, from, to) is :exactly(count) {
    count == walks_shorter_than(length, arcs, from, to)
  }

  counts_follow_walks(s, arcs, nodes, from, to)
  if total(s, arcs, nodes, from, to) is :exactly(_) {
    rest_is_counted(s, arcs, nodes, [from], length, from, from, to)
  }
}

// A walk has come along `stops` to `here`, and `length` is enough for any way that it can finish.
proof fn rest_is_counted<Node: Equal>(
  s: Semiring,
  arcs: [Arc<Node>],
  nodes: [Node],
  stops: [Node],
  length: Int,
  from: Node,
  here: Node,
  to: Node,
) {
  require are_counts(s, arcs), is_graph(arcs, nodes), not has_endless_walk(arcs, from, to)
  require is_walk(arcs, stops, from, here), every stop in stops { nodes.has(stop) }
  require length >= 0, stops.size + length > nodes.size
  decreases length

  claim total(s, arcs, nodes, here, to)
    == Amount.exactly(walks_shorter_than(length, arcs, here, to))

  if length == 0 {
    long_walk_has_a_loop(stops, nodes)
    endless_walk_leads_nowhere(arcs, stops, from, here, to)
    counts_follow_walks(s, arcs, nodes, here, to)
    return
  }

  prove every arc in arcs {
    if arc.from == here and edges_in(arc) > 0 {
      total(s, arcs, nodes, arc.to, to)
        == Amount.exactly(walks_shorter_than(length - 1, arcs, arc.to, to))
    }
  } by {
    rest_is_counted(s, arcs, nodes, stops + [arc.to], length - 1, from, arc.to, to)
  }

  prove every arc in arcs {
    if arc.from == here and arc.amount is :infinity {
      total(s, arcs, nodes, arc.to, to) is :exactly(0)
    }
  } by {
    endless_walk_leads_nowhere(arcs, stops + [arc.to], from, arc.to, to)
    counts_follow_walks(s, arcs, nodes, arc.to, to)
  }

  splits_by_first_edge(s, arcs, nodes, here, to)
  starts_are_counted(s, arcs, arcs, nodes, length - 1, here, to)
}

proof fn starts_are_counted<Node: Equal>(
  s: Semiring,
  firsts: [Arc<Node>],
  arcs: [Arc<Node>],
  nodes: [Node],
  length: Int,
  from: Node,
  to: Node,
) {
  require are_counts(s, firsts), every arc in firsts { nodes.has(arc.to) }
  require every arc in firsts {
    if arc.from == from and edges_in(arc) > 0 {
      total(s, arcs, nodes, arc.to, to)
        == Amount.exactly(walks_shorter_than(length, arcs, arc.to, to))
    }
  }

  require every arc in firsts {
    if arc.from == from and arc.amount is :infinity {
      total(s, arcs, nodes, arc.to, to) is :exactly(0)
    }
  }

  decreases firsts.size

  claim starting_with(s, firsts, arcs, nodes, from, to) == Amount.exactly(firsts.sum(arc => {
    if arc.from == from { edges_in(arc) * walks_shorter_than(length, arcs, arc.to, to) } else { 0 }
  }))

  if firsts.size > 0 {
    starts_are_counted(s, firsts[..firsts.size - 1], arcs, nodes, length, from, to)
  }
}

proof fn long_walk_has_a_loop<Node: Equal>(stops: [Node], nodes: [Node]) {
  require stops.size > nodes.size, every stop in stops { nodes.has(stop) }
  decreases nodes.size

  claim not has_no_repeats(stops)

  earlier = stops[..stops.size - 1]
  last = stops[stops.size - 1]
  if not earlier.has(last) and nodes.find(last) is some(at) {
    long_walk_has_a_loop(earlier, nodes[..at] + nodes[at + 1..])
  }
}

proof fn endless_walk_leads_nowhere<Node: Equal>(
  arcs: [Arc<Node>],
  stops: [Node],
  from: Node,
  here: Node,
  to: Node,
) {
  require is_walk(arcs, stops, from, here), is_endless(arcs, stops)
  require not has_endless_walk(arcs, from, to)

  claim every walk: Walk<Node> { not is_walk(arcs, walk.stops, here, to) } by {
    if is_walk(arcs, walk.stops, here, to) { joining_stays_endless(arcs, stops, walk.stops) }
  }
}
