// A count is infinite exactly when a loop lies on some walk, and 0 exactly when there's no walk.
// An edge that's labeled infinite counts as a loop, which is what it stands for in a summary.
import ./kinds { Amount }
import ./semiring { Semiring }
import ./values { Arc, can_go_last, direct, has_no_repeats, total, via }

// The nodes that a walk visits, in order.
pub spec data Walk<Node> { stops: List<Node> }

pub spec fn is_walk<Node: Equal>(arcs: [Arc<Node>], stops: [Node], from: Node, to: Node) -> Bool {
  stops.size > 0
    and stops[0] == from
    and stops[stops.size - 1] == to
    and every i in 1..stops.size { is_step(arcs, stops[i - 1], stops[i]) }
}

// An edge that counts as 0 edges can't be walked along.
pub spec fn is_step<Node: Equal>(arcs: [Arc<Node>], from: Node, to: Node) -> Bool {
  opaque
  any arc in arcs { arc.from == from and arc.to == to and is_some(arc.amount) }
}

spec fn is_some(count: Amount) -> Bool { count is not :exactly(0) }

pub spec fn has_walk<Node: Equal>(arcs: [Arc<Node>], from: Node, to: Node) -> Bool {
  any walk: Walk<Node> { is_walk(arcs, walk.stops, from, to) }
}

spec fn is_infinite_step<Node: Equal>(arcs: [Arc<Node>], from: Node, to: Node) -> Bool {
  opaque
  any arc in arcs {
    arc.from == from and arc.to == to and arc.amount is :infinity
  }
}

// Whether a walk visits some node twice, or takes an edge that's labeled infinite.
pub spec fn is_endless<Node: Equal>(arcs: [Arc<Node>], stops: [Node]) -> Bool {
  not has_no_repeats(stops)
    or any i in 1..stops.size { is_infinite_step(arcs, stops[i - 1], stops[i]) }
}

pub spec fn has_endless_walk<Node: Equal>(arcs: [Arc<Node>], from: Node, to: Node) -> Bool {
  any walk: Walk<Node> {
    is_walk(arcs, walk.stops, from, to) and is_endless(arcs, walk.stops)
  }
}

// Each edge stands for some number of edges, which may be infinite.
pub spec fn are_counts<Node: Equal>(s: Semiring, arcs: [Arc<Node>]) -> Bool {
  s.kind is :counting and every arc in arcs {
    arc.amount is :infinity or (arc.amount is :exactly(n) and n >= 0)
  }
}

pub proof fn counts_follow_walks<Node: Equal>(
  s: Semiring,
  arcs: [Arc<Node>],
  nodes: [Node],
  from: Node,
  to: Node,
) {
  require are_counts(s, arcs), every arc in arcs { nodes.has(arc.from) and nodes.has(arc.to) }

  claim (total(s, arcs, nodes, from, to) is :infinity) == has_endless_walk(arcs, from, to)
  claim is_some(total(s, arcs, nodes, from, to)) == has_walk(arcs, from, to)

  moving = via(s, arcs, nodes, from, to)
  count = total(s, arcs, nodes, from, to)

  if from == to { is_an_example(arcs, [from], from, to) }
  if is_some(moving) { example_is_a_walk(s, arcs, nodes, from, to) }

  prove every walk: Walk<Node> {
    if is_walk(arcs, walk.stops, from, to) {
      is_some(count) and (not is_endless(arcs, walk.stops) or moving is :infinity)
    }
  } by {
    walk_is_counted(s, arcs, nodes, walk.stops, from, to)
  }
}

pub proof fn is_an_example<Node: Equal>(arcs: [Arc<Node>], stops: [Node], from: Node, to: Node) {
  require is_walk(arcs, stops, from, to)

  claim has_walk(arcs, from, to)
  claim if is_endless(arcs, stops) { has_endless_walk(arcs, from, to) }
}

proof fn count_after<Node: Equal>(
  s: Semiring,
  arcs: [Arc<Node>],
  order: [Node],
  node: Node,
  from: Node,
  to: Node,
) {
  spec count = via(s, arcs, order + [node], from, to)
  spec known = via(s, arcs, order, from, to)
  spec arrival = via(s, arcs, order, from, node)
  spec lap = via(s, arcs, order, node, node)
  spec exit = via(s, arcs, order, node, to)
  spec is_open = is_some(arrival) and is_some(exit)

  require s.kind is :counting

  claim is_some(count) == (is_some(known) or is_open)
  claim (count is :infinity)
    == (known is :infinity
      or (is_open and (is_some(lap) or arrival is :infinity or exit is :infinity)))
}

proof fn direct_count<Node: Equal>(s: Semiring, arcs: [Arc<Node>], from: Node, to: Node) {
  require are_counts(s, arcs)
  decreases arcs.size

  claim (direct(s, arcs, from, to) is :infinity) == is_infinite_step(arcs, from, to)
  claim is_some(direct(s, arcs, from, to)) == is_step(arcs, from, to)

  if arcs.size > 0 { direct_count(s, arcs[..arcs.size - 1], from, to) }
}

// From a count to a walk. This is one that `via` counts, and it's endless if it can be.
spec fn example<Node: Equal>(
  s: Semiring,
  arcs: [Arc<Node>],
  order: [Node],
  from: Node,
  to: Node,
) -> [Node] {
  claim result.size >= 2

  node = order.last() else return [from, to]
  earlier = order[..order.size - 1]
  is_open = is_some(via(s, arcs, earlier, from, node)) and is_some(via(s, arcs, earlier, node, to))
  if not is_open or via(s, arcs, earlier, from, to) is :infinity {
    return example(s, arcs, earlier, from, to)
  }

  arrival = example(s, arcs, earlier, from, node)
  exit = example(s, arcs, earlier, node, to)
  if not is_some(via(s, arcs, earlier, node, node)) { return joined(arrival, exit) }
  joined(joined(arrival, example(s, arcs, earlier, node, node)), exit)
}

spec fn joined<Node: Equal>(first: [Node], second: [Node]) -> [Node] {
  require second.size > 0

  first + second[1..]
}

pub proof fn joining_stays_endless<Node: Equal>(arcs: [Arc<Node>], first: [Node], second: [Node]) {
  require first.size > 0, second.size > 0, first[first.size - 1] == second[0]

  claim if is_endless(arcs, first) or is_endless(arcs, second) {
    is_endless(arcs, joined(first, second))
  }
}

proof fn example_is_a_walk<Node: Equal>(
  s: Semiring,
  arcs: [Arc<Node>],
  order: [Node],
  from: Node,
  to: Node,
) {
  spec stops = example(s, arcs, order, from, to)
  spec count = via(s, arcs, order, from, to)

  require are_counts(s, arcs)
  decreases order.size

  claim if is_some(count) { is_walk(arcs, stops, from, to) }
  claim if count is :infinity { is_endless(arcs, stops) }

  if order.size == 0 {
    direct_count(s, arcs, from, to)
    return
  }

  node = order[order.size - 1]
  earlier = order[..order.size - 1]
  count_after(s, arcs, earlier, node, from, to)
  example_is_a_walk(s, arcs, earlier, from, to)
  if not is_some(via(s, arcs, earlier, from, node))
      or not is_some(via(s, arcs, earlier, node, to)) {
    return
  }

  example_is_a_walk(s, arcs, earlier, from, node)
  example_is_a_walk(s, arcs, earlier, node, to)
  if is_some(via(s, arcs, earlier, node, node)) { example_is_a_walk(s, arcs, earlier, node, node) }
}

// From a walk to a count.
proof fn walk_is_counted<Node: Equal>(
  s: Semiring,
  arcs: [Arc<Node>],
  nodes: [Node],
  stops: [Node],
  from: Node,
  to: Node,
) {
  require are_counts(s, arcs), every arc in arcs { nodes.has(arc.from) and nodes.has(arc.to) }
  require is_walk(arcs, stops, from, to)

  claim from == to or is_some(via(s, arcs, nodes, from, to))
  claim if is_endless(arcs, stops) { via(s, arcs, nodes, from, to) is :infinity }

  last = stops.size - 1
  if last > 0 { stretch_is_counted(s, arcs, nodes, stops, 0, last) }
  prove every end in 0..stops.size {
    every start in 0..end {
      if stops[start] == stops[end] { via(s, arcs, nodes, from, to) is :infinity }
    }
  } by {
    node = stops[end]
    stretch_is_counted(s, arcs, nodes, stops, start, end)
    if start > 0 { stretch_is_counted(s, arcs, nodes, stops, 0, start) }
    if end < last { stretch_is_counted(s, arcs, nodes, stops, end, last) }
    counts_join(s, arcs, nodes, from, node, to)
  }
}

proof fn stretch_is_counted<Node: Equal>(
  s: Semiring,
  arcs: [Arc<Node>],
  nodes: [Node],
  stops: [Node],
  start: Int,
  end: Int,
) {
  require are_counts(s, arcs), every arc in arcs { nodes.has(arc.from) and nodes.has(arc.to) }
  require 0 <= start < end < stops.size, is_walk(arcs, stops, stops[0], stops[stops.size - 1])
  decreases end - start

  claim is_some(via(s, arcs, nodes, stops[start], stops[end])) and nodes.has(stops[end])
  claim every i in start + 1..end + 1 {
    if is_infinite_step(arcs, stops[i - 1], stops[i]) {
      via(s, arcs, nodes, stops[start], stops[end]) is :infinity
    }
  }

  step_is_counted(s, arcs, nodes, stops[end - 1], stops[end])
  if start < end - 1 {
    stretch_is_counted(s, arcs, nodes, stops, start, end - 1)
    counts_join(s, arcs, nodes, stops[start], stops[end - 1], stops[end])
  }
}

proof fn step_is_counted<Node: Equal>(
  s: Semiring,
  arcs: [Arc<Node>],
  order: [Node],
  from: Node,
  to: Node,
) {
  require are_counts(s, arcs), is_step(arcs, from, to)
  decreases order.size

  claim is_some(via(s, arcs, order, from, to))
  claim if is_infinite_step(arcs, from, to) { via(s, arcs, order, from, to) is :infinity }

  if order.last() is some(node) {
    earlier = order[..order.size - 1]
    step_is_counted(s, arcs, earlier, from, to)
  } else {
    direct_count(s, arcs, from, to)
  }
}

// This is plain to see if `node` is eliminated last, and the order doesn't matter.
proof fn counts_join<Node: Equal>(
  s: Semiring,
  arcs: [Arc<Node>],
  nodes: [Node],
  from: Node,
  node: Node,
  to: Node,
) {
  require s.kind is :counting, nodes.has(node)
  require is_some(via(s, arcs, nodes, from, node)), is_some(via(s, arcs, nodes, node, to))

  claim is_some(via(s, arcs, nodes, from, to))
  claim if is_some(via(s, arcs, nodes, node, node)) { via(s, arcs, nodes, from, to) is :infinity }
  claim if via(s, arcs, nodes, from, node) is :infinity
      or via(s, arcs, nodes, node, to) is :infinity {
    via(s, arcs, nodes, from, to) is :infinity
  }

  if nodes.find(node) is some(at) {
    before = nodes[..at]
    after = nodes[at + 1..]
    can_go_last(s, arcs, before, node, after, from, to)
    can_go_last(s, arcs, before, node, after, from, node)
    can_go_last(s, arcs, before, node, after, node, node)
    can_go_last(s, arcs, before, node, after, node, to)
    count_after(s, arcs, before + after, node, from, to)
    count_after(s, arcs, before + after, node, from, node)
    count_after(s, arcs, before + after, node, node, node)
    count_after(s, arcs, before + after, node, node, to)
  }
}
