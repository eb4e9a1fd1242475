// Why leaving out a needless edge changes no pair's value.
import ./kinds { Amount }
import ./semiring { Semiring, distributes_left, distributes_right, every_law, identities }
import ./semiring { no_path_laws, plus_associates, plus_commutes }
import ./swap { with_detour }
import ./values { Arc, any_order, direct, has_no_repeats, is_reordering, total, via }

pub spec fn is_kept_at(is_kept: [Bool], place: Int) -> Bool {
  0 <= place < is_kept.size and is_kept[place]
}

// The items that are kept, in order.
pub spec fn kept_of<Item: Exact>(items: [Item], is_kept: [Bool]) -> [Item] {
  claim every at in 0..result.size {
    any place in 0..items.size {
      is_kept_at(is_kept, place) and identical(result[at], items[place])
    }
  }

  claim every place in 0..items.size {
    if is_kept_at(is_kept, place) {
      any at in 0..result.size { identical(result[at], items[place]) }
    }
  }

  claim if every place in 0..items.size { is_kept_at(is_kept, place) } { identical(result, items) }

  last = items.last() else return []
  earlier = kept_of(items[..items.size - 1], is_kept)
  if is_kept_at(is_kept, items.size - 1) { earlier + [last] } else { earlier }
}

// Each pair of `nodes` has the same value with either list of arcs.
pub spec fn has_same_totals<Node: Equal>(
  s: Semiring,
  one: [Arc<Node>],
  other: [Arc<Node>],
  nodes: [Node],
) -> Bool {
  every from in nodes {
    every to in nodes {
      total(s, one, nodes, from, to) == total(s, other, nodes, from, to)
    }
  }
}

// `after` is `before` with nothing left that goes straight from `start` to `end`.
pub spec fn is_cut<Node: Equal>(
  s: Semiring,
  after: [Arc<Node>],
  before: [Arc<Node>],
  start: Node,
  end: Node,
) -> Bool {
  every from: Node {
    every to: Node {
      direct(s, after, from, to)
        == if from == start and to == end { s.zero() } else { direct(s, before, from, to) }
    }
  }
}

// Eliminating the detour's middle node first adds the detour to the edge, which hides the cut.
pub proof fn detour_keeps_totals<Node: Equal>(
  s: Semiring,
  after: [Arc<Node>],
  before: [Arc<Node>],
  nodes: [Node],
  start: Node,
  middle: Node,
  end: Node,
) {
  spec first = direct(s, before, start, middle)
  spec second = direct(s, before, middle, end)

  require has_no_repeats(nodes), nodes.has(middle), middle != start, middle != end
  require is_cut(s, after, before, start, end)
  require s.plus(s.times(first, second), direct(s, before, start, end)) == s.times(first, second)

  claim has_same_totals(s, after, before, nodes)

  detour_absorbs(s, direct(s, before, start, end), first, direct(s, before, middle, middle), second)
  prove every from: Node {
    every to: Node { is_alike(s, after, before, [middle], from, to) }
  }

  alike_keeps_totals(s, after, before, nodes, middle)
}

proof fn detour_absorbs(s: Semiring, label: Amount, first: Amount, lap: Amount, second: Amount) {
  require s.has(label), s.has(lap), s.has(second)
  require s.plus(s.times(first, second), label) == s.times(first, second)
  claim with_detour(s, label, first, lap, second) == with_detour(s, s.zero(), first, lap, second)

  laps = s.times(lap, s.star(lap))
  straight = s.times(first, second)
  looping = s.times(first, s.times(laps, second))
  every_law(s, lap, lap, lap)
  identities(s, second)
  distributes_right(s, s.one(), laps, second)
  distributes_left(s, first, second, s.times(laps, second))
  plus_associates(s, label, straight, looping)
  plus_commutes(s, label, straight)
  identities(s, s.plus(straight, looping))
}

// Eliminating the loop's node first shows that the loop adds nothing but to staying put.
pub proof fn idle_loop_keeps_totals<Node: Equal>(
  s: Semiring,
  after: [Arc<Node>],
  before: [Arc<Node>],
  nodes: [Node],
  node: Node,
) {
  spec lap = direct(s, before, node, node)

  require has_no_repeats(nodes), nodes.has(node)
  require is_cut(s, after, before, node, node), s.star(lap) == s.one()

  claim has_same_totals(s, after, before, nodes)

  no_path_laws(s)
  idle_lap(s, lap, lap)
  prove every from: Node {
    every to: Node { is_alike(s, after, before, [node], from, to) }
  } by {
    via_one_node(s, after, node, from, to)
    via_one_node(s, before, node, from, to)
    idle_lap(s, lap, direct(s, before, from, to))
    identities(s, direct(s, before, node, to))
  }

  alike_keeps_totals(s, after, before, nodes, node)
}

proof fn idle_lap(s: Semiring, lap: Amount, a: Amount) {
  require s.has(lap), s.has(a), s.star(lap) == s.one()
  claim s.star(s.zero()) == s.one() and s.plus(s.one(), lap) == s.one()
  claim s.plus(a, s.times(lap, a)) == a and s.plus(a, s.times(a, lap)) == a

  every_law(s, s.zero(), a, a)
  every_law(s, lap, a, a)
  identities(s, s.star(s.zero()))
  identities(s, s.one())
  identities(s, lap)
  identities(s, a)
  distributes_left(s, a, s.one(), lap)
  distributes_right(s, s.one(), lap, a)
}

proof fn via_one_node<Node: Equal>(
  s: Semiring,
  arcs: [Arc<Node>],
  node: Node,
  from: Node,
  to: Node,
) {
  claim via(s, arcs, [node], from, to) == with_detour(
    s,
    direct(s, arcs, from, to),
    direct(s, arcs, from, node),
    direct(s, arcs, node, node),
    direct(s, arcs, node, to),
  )
}

// Both lists give a pair the same value once `order` is eliminated. From its first node to itself,
// that need only be so along with staying put, since no later step reads that pair.
spec fn is_alike<Node: Equal>(
  s: Semiring,
  one: [Arc<Node>],
  other: [Arc<Node>],
  order: [Node],
  from: Node,
  to: Node,
) -> Bool {
  if from == to and order.size > 0 and order[0] == from {
    total(s, one, order, from, to) == total(s, other, order, from, to)
  } else {
    via(s, one, order, from, to) == via(s, other, order, from, to)
  }
}

proof fn alike_keeps_totals<Node: Equal>(
  s: Semiring,
  one: [Arc<Node>],
  other: [Arc<Node>],
  nodes: [Node],
  node: Node,
) {
  require has_no_repeats(nodes), nodes.has(node)
  require every from: Node {
    every to: Node { is_alike(s, one, other, [node], from, to) }
  }

  claim has_same_totals(s, one, other, nodes)

  if nodes.find(node) is some(at) {
    order = [node] + nodes[..at] + nodes[at + 1..]
    prove every from in nodes {
      every to in nodes {
        total(s, one, nodes, from, to) == total(s, other, nodes, from, to)
      }
    } by {
      stays_alike(s, one, other, order, from, to)
      any_order(s, one, order, nodes, from, to)
      any_order(s, other, order, nodes, from, to)
    }
  }
}

proof fn stays_alike<Node: Equal>(
  s: Semiring,
  one: [Arc<Node>],
  other: [Arc<Node>],
  order: [Node],
  from: Node,
  to: Node,
) {
  require order.size > 0, has_no_repeats(order)
  require every a: Node {
    every b: Node { is_alike(s, one, other, [order[0]], a, b) }
  }

  decreases order.size

  claim is_alike(s, one, other, order, from, to)

  if order.size == 1 { return }

  node = order[order.size - 1]
  earlier = order[..order.size - 1]
  stays_alike(s, one, other, earlier, from, to)
  stays_alike(s, one, other, earlier, from, node)
  stays_alike(s, one, other, earlier, node, node)
  stays_alike(s, one, other, earlier, node, to)
  onward = s.times(s.star(via(s, one, earlier, node, node)), via(s, one, earlier, node, to))
  added = s.times(via(s, one, earlier, from, node), onward)
  plus_associates(s, s.one(), via(s, one, earlier, from, to), added)
  plus_associates(s, s.one(), via(s, other, earlier, from, to), added)
}
