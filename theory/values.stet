// What a pair's value is, and why the order of elimination doesn't matter to it.
import ./kinds { Amount }
import ./semiring { Semiring }
import ./swap { Leaving, after_both, either_order, with_detour }

// An edge, with its label's meaning.
pub spec data Arc<Node> { from: Node, to: Node, amount: Amount }

// The value of the edges that go straight from one node to another.
pub spec fn direct<Node: Equal>(s: Semiring, arcs: [Arc<Node>], from: Node, to: Node) -> Amount {
  claim s.has(result)

  arc = arcs.last() else return s.zero()
  earlier = direct(s, arcs[..arcs.size - 1], from, to)
  if arc.from == from and arc.to == to { s.plus(earlier, arc.amount) } else { earlier }
}

// The value of the walks that have an edge, and pass only through the nodes in `order`.
pub spec fn via<Node: Equal>(
  s: Semiring,
  arcs: [Arc<Node>],
  order: [Node],
  from: Node,
  to: Node,
) -> Amount {
  claim s.has(result)

  node = order.last() else return direct(s, arcs, from, to)
  earlier = order[..order.size - 1]
  with_detour(
    s,
    via(s, arcs, earlier, from, to),
    via(s, arcs, earlier, from, node),
    via(s, arcs, earlier, node, node),
    via(s, arcs, earlier, node, to),
  )
}

// The same, along with the walk that stays where it is.
pub spec fn total<Node: Equal>(
  s: Semiring,
  arcs: [Arc<Node>],
  order: [Node],
  from: Node,
  to: Node,
) -> Amount {
  moving = via(s, arcs, order, from, to)
  if from == to { s.plus(s.one(), moving) } else { moving }
}

// Whether two lists have the same nodes, once each.
pub spec fn is_reordering<Node: Equal>(one: [Node], other: [Node]) -> Bool {
  has_no_repeats(one)
    and has_no_repeats(other)
    and (every node in one { other.has(node) })
    and (every node in other { one.has(node) })
}

pub spec fn has_no_repeats<Node: Equal>(nodes: [Node]) -> Bool {
  every i in 0..nodes.size {
    every j in 0..i { nodes[i] != nodes[j] }
  }
}

pub proof fn any_order<Node: Equal>(
  s: Semiring,
  arcs: [Arc<Node>],
  one: [Node],
  other: [Node],
  from: Node,
  to: Node,
) {
  require is_reordering(one, other)
  decreases one.size

  claim via(s, arcs, one, from, to) == via(s, arcs, other, from, to)

  if one.size == 0 { return }

  node = one[one.size - 1]
  earlier = one[..one.size - 1]
  if other.find(node) is some(at) {
    others = other[..at] + other[at + 1..]
    can_go_last(s, arcs, other[..at], node, other[at + 1..], from, to)
    any_order(s, arcs, earlier, others, from, to)
    any_order(s, arcs, earlier, others, from, node)
    any_order(s, arcs, earlier, others, node, node)
    any_order(s, arcs, earlier, others, node, to)
  }
}

pub proof fn can_go_last<Node: Equal>(
  s: Semiring,
  arcs: [Arc<Node>],
  before: [Node],
  node: Node,
  after: [Node],
  from: Node,
  to: Node,
) {
  decreases after.size

  claim via(s, arcs, before + [node] + after, from, to)
    == via(s, arcs, before + after + [node], from, to)

  if after.size == 0 { return }

  last = after[after.size - 1]
  middle = after[..after.size - 1]
  can_go_last(s, arcs, before, node, middle, from, to)
  can_go_last(s, arcs, before, node, middle, from, last)
  can_go_last(s, arcs, before, node, middle, last, last)
  can_go_last(s, arcs, before, node, middle, last, to)
  last_two_swap(s, arcs, before + middle, node, last, from, to)
}

proof fn last_two_swap<Node: Equal>(
  s: Semiring,
  arcs: [Arc<Node>],
  order: [Node],
  p: Node,
  q: Node,
  from: Node,
  to: Node,
) {
  claim via(s, arcs, order + [p] + [q], from, to) == via(s, arcs, order + [q] + [p], from, to)

  either_order(
    s,
    via(s, arcs, order, from, to),
    via(s, arcs, order, from, p),
    via(s, arcs, order, from, q),
    leaving(s, arcs, order, p, q, to),
    leaving(s, arcs, order, q, p, to),
  )
}

spec fn leaving<Node: Equal>(
  s: Semiring,
  arcs: [Arc<Node>],
  order: [Node],
  node: Node,
  other: Node,
  to: Node,
) -> Leaving {
  Leaving {
    lap: via(s, arcs, order, node, node),
    across: via(s, arcs, order, node, other),
    exit: via(s, arcs, order, node, to),
  }
}

// Whether each node of `whole` is in just one of the two parts, once, and they have no others.
pub spec fn is_split<Node: Equal>(whole: [Node], removed: [Node], kept: [Node]) -> Bool {
  has_no_repeats(whole)
    and has_no_repeats(removed)
    and has_no_repeats(kept)
    and (every node in whole { removed.has(node) != kept.has(node) })
    and (every node in removed { whole.has(node) })
    and (every node in kept { whole.has(node) })
}

// Finishing the elimination in a summary is like eliminating the interior first in the whole graph.
pub proof fn removal_keeps_totals<Node: Equal>(
  s: Semiring,
  arcs: [Arc<Node>],
  nodes: [Node],
  removed: [Node],
  summary: [Arc<Node>],
  kept: [Node],
) {
  require is_split(nodes, removed, kept)
  require every from in kept {
    every to in kept {
      direct(s, summary, from, to) == via(s, arcs, removed, from, to)
    }
  }

  claim every from in kept {
    every to in kept {
      total(s, summary, kept, from, to) == total(s, arcs, nodes, from, to)
    }
  } by {
    any_order(s, arcs, removed + kept, nodes, from, to)
    via_resumes(s, arcs, removed, summary, kept, kept.size, from, to)
  }
}

proof fn via_resumes<Node: Equal>(
  s: Semiring,
  arcs: [Arc<Node>],
  removed: [Node],
  summary: [Arc<Node>],
  kept: [Node],
  done: Int,
  from: Node,
  to: Node,
) {
  require 0 <= done <= kept.size, kept.has(from), kept.has(to)
  require every a in kept {
    every b in kept { direct(s, summary, a, b) == via(s, arcs, removed, a, b) }
  }

  decreases done

  claim via(s, summary, kept[..done], from, to) == via(s, arcs, removed + kept[..done], from, to)

  if done == 0 { return }

  node = kept[done - 1]
  via_resumes(s, arcs, removed, summary, kept, done - 1, from, to)
  via_resumes(s, arcs, removed, summary, kept, done - 1, from, node)
  via_resumes(s, arcs, removed, summary, kept, done - 1, node, node)
  via_resumes(s, arcs, removed, summary, kept, done - 1, node, to)
}
