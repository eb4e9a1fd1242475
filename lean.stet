// Lean summaries, which leave out the edges that add nothing to any pair's value.

part of path_algebra

// Returns what `summarize` does, in the same order, but with needless edges left out.
//
// An edge is needless if a detour of two edges, by way of a third node, is at least as good. One
// from a node to itself is needless if going around it is the same as staying put.
//
// Edges that tie can be each other's detours. Enough of those stay that every pair keeps its value,
// and none of them is needless once the others have gone.
pub fn summarize_lean<Node: Key + Copy + Owned, A: Arithmetic>(
  graph: Graph<Node, A.Value>,
  arithmetic: A,
  boundary: [Node],
) -> Graph<Node, A.Value> fails UnknownNode<Node> {
  claim succeeds == every node in boundary { graph.has_node(node) }
  claim if fails UnknownNode { node } { boundary.has(node) and not graph.has_node(node) }
  claim if succeeds {
    every node: Node { result.has_node(node) == boundary.has(node) }
  }

  claim if succeeds { keeps_values(result, graph, arithmetic) }

  without_needless_edges(summarize(graph, arithmetic, boundary), arithmetic)
}

fn without_needless_edges<Node: Key + Copy + Owned, A: Arithmetic>(
  summary: Graph<Node, A.Value>,
  arithmetic: A,
) -> Graph<Node, A.Value> {
  proved require has_no_parallels(summary.edges)
  claim is_lean_form(result, summary, arithmetic)
  claim keeps_values(result, summary, arithmetic)

  index = index_of(summary)
  var is_kept = List.filled(summary.edges.size, true)

  // Only an edge that was needless in the usual summary may go.
  var was_needless = List.filled(summary.edges.size, false)
  was_needless.parallel_each((place, edit needless) => {
    needless = is_needless(place, index, is_kept, arithmetic)
  })

  prove every place in 0..was_needless.size {
    was_needless[place] == is_needless_at(index.edges, is_kept, place, arithmetic)
  }

  spec all = is_kept

  // Edges go one at a time, so that each leaves a detour behind.
  lineup = detours_first(index, was_needless, arithmetic)
  order = lineup.order
  for turn, place in reverse order {
    invariant is_kept.size == was_needless.size
    invariant every gone in 0..is_kept.size { is_kept[gone] or was_needless[gone] }
    invariant every done in order[turn..] {
      not (is_kept[done] and is_needless_at(index.edges, is_kept, done, arithmetic))
    }

    invariant has_same_totals(
      arithmetic.semiring(),
      kept_arcs(summary.edges, is_kept, arithmetic),
      arcs_of(summary.edges, arithmetic),
      summary.nodes(),
    )

    if not was_needless[place] { continue }

    // The detour that gave an edge its place in the order is still there, which saves a search.
    has_detour = lineup.stops[place] is some(stop)
      and is_needless_by_way_of(stop, place, index, is_kept, arithmetic)
    if has_detour or is_needless(place, index, is_kept, arithmetic) {
      spec before = is_kept
      is_kept[place] = false
      proof if before[place] {
        dropping_keeps_totals(summary, index.edges, before, is_kept, place, arithmetic)
      } else {
        prove identical(is_kept, before)
      }
    }
  }

  lean = Graph { numbering: summary.numbering, edges: kept_items(summary.edges, is_kept) }
  proof kept_edges_are_lean(lean, summary, index.edges, all, is_kept, arithmetic)
  lean
}

fn kept_items<Item: Copy + Owned>(items: [Item], is_kept: [Bool]) -> List<Item> {
  claim identical(result, kept_of(items, is_kept))

  var kept = List<Item>()
  for place, item in items {
    invariant identical(kept, kept_of(items[..place], is_kept))

    if is_kept[place] { kept.push(item) }
  }

  kept
}

// Whether an edge is needless, if a detour can only take edges that are kept.
fn is_needless<A: Arithmetic>(
  place: Size,
  index: EdgeIndex<A.Value>,
  is_kept: [Bool],
  arithmetic: A,
) -> Bool {
  proved require is_kept.size == index.edges.size
  claim result == is_needless_at(index.edges, is_kept, place, arithmetic)
  claim if result { adds_nothing(index.edges, is_kept, place, arithmetic) }

  edge = index.edges[place]
  if edge.from == edge.to {
    return arithmetic.repeat(edge.label) == arithmetic.empty_path()
  }

  // This goes through the smaller map, so that a hub's edges aren't all read for each one of them.
  firsts = index.leaving[edge.from]
  seconds = index.entering[edge.to]
  if firsts.size < seconds.size {
    firsts.any((stop, first) => {
      seconds.get(stop) is some(second)
        and makes_needless_if_kept(first, second, edge.label, is_kept, arithmetic)
    })
  } else {
    seconds.any((stop, second) => {
      firsts.get(stop) is some(first)
        and makes_needless_if_kept(first, second, edge.label, is_kept, arithmetic)
    })
  }
}

// The same, but it only tries the detour by way of `stop`.
fn is_needless_by_way_of<A: Arithmetic>(
  stop: Size,
  place: Size,
  index: EdgeIndex<A.Value>,
  is_kept: [Bool],
  arithmetic: A,
) -> Bool {
  proved require is_kept.size == index.edges.size
  claim if result { is_needless_at(index.edges, is_kept, place, arithmetic) }
  claim if result { adds_nothing(index.edges, is_kept, place, arithmetic) }

  edge = index.edges[place]
  edge.from != edge.to
    and index.leaving[edge.from].get(stop) is some(first)
    and index.entering[edge.to].get(stop) is some(second)
    and makes_needless_if_kept(first, second, edge.label, is_kept, arithmetic)
}

// Whether both legs are kept, and the detour along them makes an edge with `label` needless.
fn makes_needless_if_kept<A: Arithmetic>(
  first: Leg<A.Value>,
  second: Leg<A.Value>,
  label: A.Value,
  is_kept: [Bool],
  arithmetic: A,
) -> Bool {
  is_kept[first.place]
    and is_kept[second.place]
    and arithmetic.makes_needless(first.label, second.label, label)
}
