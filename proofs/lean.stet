// What it is to be a lean summary, and why leaving out edges one at a time makes one.

part of path_algebra

// Whether `first` and `second` lead from an edge's start to a third node, and on to its end.
spec fn is_detour<Node: Equal, Label>(
  first: Edge<Node, Label>,
  second: Edge<Node, Label>,
  edge: Edge<Node, Label>,
) -> Bool {
  first.from == edge.from
    and first.to == second.from
    and second.to == edge.to
    and first.to != edge.from
    and first.to != edge.to
}

spec fn detour_makes_needless<Node: Equal, A: Arithmetic>(
  first: Edge<Node, A.Value>,
  second: Edge<Node, A.Value>,
  edge: Edge<Node, A.Value>,
  arithmetic: A,
) -> Bool {
  is_detour(first, second, edge)
    and arithmetic.makes_needless(first.label, second.label, edge.label)
}

spec fn is_needless_among<Node: Equal, A: Arithmetic>(
  edges: [Edge<Node, A.Value>],
  edge: Edge<Node, A.Value>,
  arithmetic: A,
) -> Bool {
  if edge.from == edge.to {
    return arithmetic.repeat(edge.label) == arithmetic.empty_path()
  }

  any first in edges {
    any second in edges { detour_makes_needless(first, second, edge, arithmetic) }
  }
}

// The rules for a lean summary, given the usual one.
internal spec fn is_lean_form<Node: Key + Copy + Owned, A: Arithmetic>(
  lean: Graph<Node, A.Value>,
  usual: Graph<Node, A.Value>,
  arithmetic: A,
) -> Bool {
  identical(lean.nodes(), usual.nodes())
    and (every edge in lean.edges {
      any other in usual.edges { identical(edge, other) }
    })
    and (every edge in usual.edges {
      is_needless_among(usual.edges, edge, arithmetic)
        or any other in lean.edges { identical(other, edge) }
    })
    and (every edge in lean.edges { not is_needless_among(lean.edges, edge, arithmetic) })
}

// The edge at `place` is needless, if a detour can only take edges that are kept.
spec fn is_needless_at<Node: Equal, A: Arithmetic>(
  edges: [Edge<Node, A.Value>],
  is_kept: [Bool],
  place: Int,
  arithmetic: A,
) -> Bool {
  if not (0 <= place < edges.size) { return false }
  edge = edges[place]
  if edge.from == edge.to {
    return arithmetic.repeat(edge.label) == arithmetic.empty_path()
  }

  any first in 0..edges.size {
    any second in 0..edges.size {
      is_kept_at(is_kept, first)
        and is_kept_at(is_kept, second)
        and detour_makes_needless(edges[first], edges[second], edge, arithmetic)
    }
  }
}

// The same, but of the labels' meanings. Unlike a sum of costs, theirs can't overflow.
spec fn adds_nothing<Node: Equal, A: Arithmetic>(
  edges: [Edge<Node, A.Value>],
  is_kept: [Bool],
  place: Int,
  arithmetic: A,
) -> Bool {
  if not (0 <= place < edges.size) { return false }
  edge = edges[place]
  if edge.from == edge.to {
    return arithmetic.semiring().star(arithmetic.meaning(edge.label)) == arithmetic.semiring().one()
  }

  any first in 0..edges.size {
    any second in 0..edges.size {
      is_kept_at(is_kept, first)
        and is_kept_at(is_kept, second)
        and is_detour(edges[first], edges[second], edge)
        and absorbs(arithmetic, edges[first].label, edges[second].label, edge.label)
    }
  }
}

spec fn absorbs<A: Arithmetic>(
  arithmetic: A,
  first: A.Value,
  second: A.Value,
  label: A.Value,
) -> Bool {
  detour = arithmetic.semiring().times(arithmetic.meaning(first), arithmetic.meaning(second))
  arithmetic.semiring().plus(detour, arithmetic.meaning(label)) == detour
}

// These are the graph's edges, with each node's number in its place.
spec fn is_renumbering<Node: Key + Copy + Owned, Value: Copy + Owned>(
  edges: [Edge<Size, Value>],
  graph: Graph<Node, Value>,
) -> Bool {
  edges.size == graph.edges.size and every place in 0..edges.size {
    graph.numbering.numbers.get(graph.edges[place].from) == edges[place].from
      and graph.numbering.numbers.get(graph.edges[place].to) == edges[place].to
      and identical(edges[place].label, graph.edges[place].label)
  }
}

// The maps lead to each edge that isn't a loop from both of its ends, and to nothing else.
spec fn finds_edges<Value>(
  leaving: [Map<Size, Leg<Value>>],
  entering: [Map<Size, Leg<Value>>],
  edges: [Edge<Size, Value>],
) -> Bool {
  (every place, edge in edges {
    edge.from == edge.to
      or (edge.from < leaving.size
        and leaving[edge.from].get(edge.to) is some(exit)
        and exit.place == place
        and edge.to < entering.size
        and entering[edge.to].get(edge.from) is some(entry)
        and entry.place == place)
  })
    and (every from, exits in leaving {
      every to, leg in exits { is_leg(leg, from, to, edges) }
    })
    and (every to, entries in entering {
      every from, leg in entries { is_leg(leg, from, to, edges) }
    })
}

spec fn is_leg<Value>(leg: Leg<Value>, from: Int, to: Int, edges: [Edge<Size, Value>]) -> Bool {
  from != to
    and leg.place < edges.size
    and edges[leg.place].from == from
    and edges[leg.place].to == to
    and identical(edges[leg.place].label, leg.label)
}

// The list has the place of each edge that isn't waiting, and only places of edges.
spec fn is_listing(order: [Size], is_waiting: [Bool]) -> Bool {
  (every place in order { place < is_waiting.size })
    and every place in 0..is_waiting.size { is_waiting[place] or order.has(place) }
}

proof fn kept_edges_are_lean<Node: Key + Copy + Owned, A: Arithmetic>(
  lean: Graph<Node, A.Value>,
  usual: Graph<Node, A.Value>,
  numbered: [Edge<Size, A.Value>],
  all: [Bool],
  is_kept: [Bool],
  arithmetic: A,
) {
  require is_renumbering(numbered, usual), is_kept.size == numbered.size
  require identical(lean.nodes(), usual.nodes()),
    identical(lean.edges, kept_of(usual.edges, is_kept))
  require every place in 0..numbered.size {
    if is_kept[place] {
      not is_needless_at(numbered, is_kept, place, arithmetic)
    } else {
      is_needless_at(numbered, all, place, arithmetic)
    }
  }

  claim is_lean_form(lean, usual, arithmetic)
}

spec fn kept_arcs<Node: Key + Copy + Owned, A: Arithmetic>(
  edges: [Edge<Node, A.Value>],
  is_kept: [Bool],
  arithmetic: A,
) -> [Arc<Node>] {
  arcs_of(kept_of(edges, is_kept), arithmetic)
}

// What goes straight between a pair is its one edge, if it has one that's kept.
proof fn direct_among_kept<Node: Key + Copy + Owned, A: Arithmetic>(
  edges: [Edge<Node, A.Value>],
  is_kept: [Bool],
  arithmetic: A,
  from: Node,
  to: Node,
) {
  spec s = arithmetic.semiring()
  spec value = direct(s, kept_arcs(edges, is_kept, arithmetic), from, to)

  require has_no_parallels(edges)
  decreases edges.size

  claim if has_no_edge(edges, from, to) { value == s.zero() }
  claim every place, edge in edges {
    if edge.from == from and edge.to == to {
      value == if is_kept_at(is_kept, place) { arithmetic.meaning(edge.label) } else { s.zero() }
    }
  }

  if edges.size == 0 { return }

  earlier = edges[..edges.size - 1]
  direct_among_kept(earlier, is_kept, arithmetic, from, to)
  no_path_laws(s)
}

// Leaving out one more edge changes no value, if it's needless among those that are still kept.
proof fn dropping_keeps_totals<Node: Key + Copy + Owned, A: Arithmetic>(
  summary: Graph<Node, A.Value>,
  numbered: [Edge<Size, A.Value>],
  is_kept: [Bool],
  still_kept: [Bool],
  place: Size,
  arithmetic: A,
) {
  spec s = arithmetic.semiring()
  spec edges = summary.edges
  spec before = kept_arcs(edges, is_kept, arithmetic)
  spec after = kept_arcs(edges, still_kept, arithmetic)

  require has_no_parallels(edges), is_renumbering(numbered, summary)
  require adds_nothing(numbered, is_kept, place, arithmetic), is_kept_at(is_kept, place)
  require every other in 0..edges.size {
    is_kept_at(still_kept, other) == (other != place and is_kept_at(is_kept, other))
  }

  claim has_same_totals(s, after, before, summary.nodes())

  edge = edges[place]
  prove every from: Node {
    every to: Node {
      direct(s, after, from, to)
        == if from == edge.from and to == edge.to { s.zero() } else { direct(s, before, from, to) }
    }
  } by {
    direct_among_kept(edges, is_kept, arithmetic, from, to)
    direct_among_kept(edges, still_kept, arithmetic, from, to)
  }

  direct_among_kept(edges, is_kept, arithmetic, edge.from, edge.to)
  if edge.from == edge.to {
    idle_loop_keeps_totals(s, after, before, summary.nodes(), edge.from)
    return
  }

  prove every first in 0..edges.size {
    every second in 0..edges.size {
      if is_kept_at(is_kept, first)
          and is_kept_at(is_kept, second)
          and is_detour(edges[first], edges[second], edge)
          and absorbs(arithmetic, edges[first].label, edges[second].label, edge.label) {
        has_same_totals(s, after, before, summary.nodes())
      }
    }
  } by {
    middle = edges[first].to
    direct_among_kept(edges, is_kept, arithmetic, edge.from, middle)
    direct_among_kept(edges, is_kept, arithmetic, middle, edge.to)
    detour_keeps_totals(s, after, before, summary.nodes(), edge.from, middle, edge.to)
  }
}
