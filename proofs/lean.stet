// What it is to be a lean summary, and why leaving out edges one at a time makes one.

part of path_algebra

// Whether `first` and `second` lead from an edge's start to a third node and on to its end, and are
// at least as good as it.
spec fn is_good_detour<Node: Equal, A: Arithmetic>(
  first: Edge<Node, A.Value>,
  second: Edge<Node, A.Value>,
  edge: Edge<Node, A.Value>,
  arithmetic: A,
) -> Bool {
  first.from == edge.from
    and first.to == second.from
    and second.to == edge.to
    and first.to != edge.from
    and first.to != edge.to
    and arithmetic.is_detour_as_good(first.label, second.label, edge.label)
}

spec fn is_needless_among<Node: Equal, A: Arithmetic>(
  edges: [Edge<Node, A.Value>],
  edge: Edge<Node, A.Value>,
  arithmetic: A,
) -> Bool {
  if edge.from == edge.to {
    return arithmetic.repeat(edge.label) == arithmetic.empty_path()
  }

  any first in edges {
    any second in edges { is_good_detour(first, second, edge, arithmetic) }
  }
}

// The rules for a lean summary, given the usual one.
internal spec fn is_lean_form<Node: Key + Copy + Owned, A: Arithmetic>(
  lean: Graph<Node, A.Value>,
  usual: Graph<Node, A.Value>,
  arithmetic: A,
) -> Bool {
  identical(lean.nodes(), usual.nodes())
    and (every edge in lean.edges {
      any other in usual.edges { identical(edge, other) }
    })
    and (every edge in usual.edges {
      is_needless_among(usual.edges, edge, arithmetic)
        or any other in lean.edges { identical(other, edge) }
    })
    and (every edge in lean.edges { not is_needless_among(lean.edges, edge, arithmetic) })
}

// The edge at `place` is needless, if a detour can only take edges that are kept.
spec fn is_needless_at<Node: Equal, A: Arithmetic>(
  edges: [Edge<Node, A.Value>],
  is_kept: [Bool],
  place: Int,
  arithmetic: A,
) -> Bool {
  if not (0 <= place < edges.size) { return false }
  edge = edges[place]
  if edge.from == edge.to {
    return arithmetic.repeat(edge.label) == arithmetic.empty_path()
  }

  any first in 0..edges.size {
    any second in 0..edges.size {
      is_kept_at(is_kept, first)
        and is_kept_at(is_kept, second)
        and is_good_detour(edges[first], edges[second], edge, arithmetic)
    }
  }
}

// These are the graph's edges, with each node's number in its place.
spec fn is_renumbering<Node: Key + Copy + Owned, Value: Copy + Owned>(
  edges: [Edge<Size, Value>],
  graph: Graph<Node, Value>,
) -> Bool {
  edges.size == graph.edges.size and every place in 0..edges.size {
    graph.numbering.numbers.get(graph.edges[place].from) == edges[place].from
      and graph.numbering.numbers.get(graph.edges[place].to) == edges[place].to
      and identical(edges[place].label, graph.edges[place].label)
  }
}

// The maps lead to each edge that isn't a loop from both of its ends, and to nothing else.
spec fn finds_edges<Value>(
  leaving: [Map<Size, Size>],
  entering: [Map<Size, Size>],
  edges: [Edge<Size, Value>],
) -> Bool {
  (every place, edge in edges {
    edge.from == edge.to
      or (edge.from < leaving.size
        and leaving[edge.from].get(edge.to) == place
        and edge.to < entering.size
        and entering[edge.to].get(edge.from) == place)
  })
    and (every from, exits in leaving {
      every to, place in exits {
        from != to and place < edges.size and edges[place].from == from and edges[place].to == to
      }
    })
    and (every to, entries in entering {
      every from, place in entries {
        from != to and place < edges.size and edges[place].from == from and edges[place].to == to
      }
    })
}

// The list has just the places of the edges that aren't waiting.
spec fn is_listing(order: [Size], stages: [Stage]) -> Bool {
  (every place in order { place < stages.size })
    and every place in 0..stages.size { stages[place] is :waiting or order.has(place) }
}

proof fn kept_edges_are_lean<Node: Key + Copy + Owned, A: Arithmetic>(
  lean: Graph<Node, A.Value>,
  usual: Graph<Node, A.Value>,
  numbered: [Edge<Size, A.Value>],
  all: [Bool],
  is_kept: [Bool],
  arithmetic: A,
) {
  require is_renumbering(numbered, usual), is_kept.size == numbered.size
  require identical(lean.nodes(), usual.nodes()),
    identical(lean.edges, kept_of(usual.edges, is_kept))
  require every place in 0..numbered.size {
    if is_kept[place] {
      not is_needless_at(numbered, is_kept, place, arithmetic)
    } else {
      is_needless_at(numbered, all, place, arithmetic)
    }
  }

  claim is_lean_form(lean, usual, arithmetic)
}
