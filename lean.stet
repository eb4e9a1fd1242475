// Lean summaries, which leave out the edges that add nothing to any pair's value.

part of path_algebra

// Returns what `summarize` does, in the same order, but with needless edges left out.
//
// An edge is needless if a detour of two edges, by way of a third node, is at least as good. One
// from a node to itself is needless if going around it is the same as staying put.
//
// Edges that tie can be each other's detours. Enough of those stay that every pair keeps its value,
// and none of them is needless once the others have gone.
pub fn summarize_lean<Node: Key + Copy + Owned, A: Arithmetic>(
  graph: Graph<Node, A.Value>,
  arithmetic: A,
  boundary: [Node],
) -> Graph<Node, A.Value> fails UnknownNode<Node> {
  claim succeeds == every node in boundary { graph.has_node(node) }
  claim if fails UnknownNode { node } { boundary.has(node) and not graph.has_node(node) }
  claim if succeeds {
    every node: Node { result.has_node(node) == boundary.has(node) }
  }

  claim if succeeds { keeps_values(result, graph, arithmetic) }

  without_needless_edges(summarize(graph, arithmetic, boundary), arithmetic)
}

fn without_needless_edges<Node: Key + Copy + Owned, A: Arithmetic>(
  summary: Graph<Node, A.Value>,
  arithmetic: A,
) -> Graph<Node, A.Value> {
  proved require has_no_parallels(summary.edges)
  claim is_lean_form(result, summary, arithmetic)
  claim keeps_values(result, summary, arithmetic)

  index = index_of(summary)
  var is_kept = List.filled(summary.edges.size, true)

  // An edge is spare if it's needless in the usual summary.
  var is_spare = List.filled(summary.edges.size, false)
  is_spare.parallel_each((place, edit spare) => {
    spare = is_needless(place, index, is_kept, arithmetic)
  })

  prove every place in 0..is_spare.size {
    is_spare[place] == is_needless_at(index.edges, is_kept, place, arithmetic)
  }

  spec all = is_kept

  // Edges go one at a time, so that each leaves a detour behind.
  order = detours_first(index, is_spare, arithmetic)
  for turn, place in reverse order {
    invariant is_kept.size == is_spare.size
    invariant every gone in 0..is_kept.size { is_kept[gone] or is_spare[gone] }
    invariant every done in order[turn..] {
      not (is_kept[done] and is_needless_at(index.edges, is_kept, done, arithmetic))
    }

    invariant has_same_totals(
      arithmetic.semiring(),
      kept_arcs(summary.edges, is_kept, arithmetic),
      arcs_of(summary.edges, arithmetic),
      summary.nodes(),
    )

    if is_spare[place] and is_needless(place, index, is_kept, arithmetic) {
      spec before = is_kept
      is_kept[place] = false
      proof if before[place] {
        dropping_keeps_totals(summary, index.edges, before, is_kept, place, arithmetic)
      } else {
        prove identical(is_kept, before)
      }
    }
  }

  lean = Graph { numbering: summary.numbering, edges: kept_items(summary.edges, is_kept) }
  proof kept_edges_are_lean(lean, summary, index.edges, all, is_kept, arithmetic)
  lean
}

// Lists each edge's place. Those that aren't spare come first, and as far as possible, each of the
// others comes after both edges of a detour that's as good. If they're then left out from last to
// first, none has to stay just because its detours went before it.
fn detours_first<A: Arithmetic>(
  index: EdgeIndex<A.Value>,
  is_spare: [Bool],
  arithmetic: A,
) -> List<Size> {
  claim every place in 0..is_spare.size { result.has(place) }
  claim every place in result { place < is_spare.size }

  var order = List<Size>(), stages = List.filled(is_spare.size, Stage.waiting)
  for place in 0..is_spare.size {
    invariant stages.size == is_spare.size and is_listing(order, stages)

    if not is_spare[place] { enlist(edit order, edit stages, place) }
  }

  var turn = 0
  for next in 0..is_spare.size {
    invariant stages.size == is_spare.size and is_listing(order, stages)
    invariant every place in 0..next { stages[place] is not :waiting }

    while turn < order.size {
      invariant stages.size == is_spare.size and is_listing(order, stages)
      invariant every place in 0..next { stages[place] is not :waiting }

      stages[order[turn]] = :usable
      for place in outdone_through(order[turn], index, stages, arithmetic) {
        invariant stages.size == is_spare.size and is_listing(order, stages)
        invariant every done in 0..next { stages[done] is not :waiting }

        enlist(edit order, edit stages, place)
      }

      turn += 1
    }

    // Any edges that still wait are only needless by way of each other, so one has to go first.
    if stages[next] is :waiting { enlist(edit order, edit stages, next) }
  }

  order
}

// An edge is `usable` in detours once its turn in the list has come.
type Stage = waiting | listed | usable

fn enlist(edit order: List<Size>, edit stages: [Stage], place: Size) {
  stages[place] = :listed
  order.push(place)
}

// Returns the waiting edges that are no better than a detour along `leg` and another usable edge.
fn outdone_through<A: Arithmetic>(
  leg: Size,
  index: EdgeIndex<A.Value>,
  stages: [Stage],
  arithmetic: A,
) -> List<Size> {
  edge = index.edges[leg]
  var outdone = List<Size>()
  for (place, second) in meeting(index.leaving[edge.from], index.leaving[edge.to]) {
    if stages[place] is not :waiting or stages[second] is not :usable { continue }
    if is_outdone(place, leg, second, index, arithmetic) { outdone.push(place) }
  }

  for (place, first) in meeting(index.entering[edge.to], index.entering[edge.from]) {
    if stages[place] is not :waiting or stages[first] is not :usable { continue }
    if is_outdone(place, first, leg, index, arithmetic) { outdone.push(place) }
  }

  outdone
}

fn kept_items<Item: Copy + Owned>(items: [Item], is_kept: [Bool]) -> List<Item> {
  claim identical(result, kept_of(items, is_kept))

  var kept = List<Item>()
  for place, item in items {
    invariant identical(kept, kept_of(items[..place], is_kept))

    if is_kept[place] { kept.push(item) }
  }

  kept
}

// A summary's edges, with their nodes numbered. For each node, `leaving` and `entering` give the
// place of the edge to or from each other node. They leave out loops, which no detour takes.
type EdgeIndex<Value: Copy + Owned> {
  edges: List<Edge<Size, Value>>,
  leaving: List<Map<Size, Size>>,
  entering: List<Map<Size, Size>>,
}
  claim finds_edges(@leaving, @entering, @edges)

fn index_of<Node: Key + Copy + Owned, Value: Copy + Owned>(
  summary: Graph<Node, Value>,
) -> EdgeIndex<Value> {
  proved require has_no_parallels(summary.edges)
  claim is_renumbering(result.edges, summary)

  edges = summary.edges.map(edge => Edge<Size, Value> {
    from: summary.numbering.numbers[edge.from],
    to: summary.numbering.numbers[edge.to],
    label: edge.label,
  })

  var leaving = List.filled(summary.nodes().size, Map<Size, Size>()), entering = copy leaving
  prove has_no_parallels(edges)
  for place, edge in edges {
    invariant leaving.size == summary.nodes().size and entering.size == leaving.size
    invariant finds_edges(leaving, entering, edges[..place])

    if edge.from == edge.to { continue }
    leaving[edge.from][edge.to] = place
    entering[edge.to][edge.from] = place
  }

  EdgeIndex { edges, leaving, entering }
}

// Whether an edge is needless, if a detour can only take edges that are kept.
fn is_needless<A: Arithmetic>(
  place: Size,
  index: EdgeIndex<A.Value>,
  is_kept: [Bool],
  arithmetic: A,
) -> Bool {
  proved require is_kept.size == index.edges.size
  claim result == is_needless_at(index.edges, is_kept, place, arithmetic)
  claim if result { adds_nothing(index.edges, is_kept, place, arithmetic) }

  edge = index.edges[place]
  if edge.from == edge.to {
    return arithmetic.repeat(edge.label) == arithmetic.empty_path()
  }

  meeting(index.leaving[edge.from], index.entering[edge.to]).any(((first, second)) => {
    is_kept[first] and is_kept[second] and is_outdone(place, first, second, index, arithmetic)
  })
}

// Whether the detour along `first` and `second` is at least as good as the edge at `place`.
fn is_outdone<A: Arithmetic>(
  place: Size,
  first: Size,
  second: Size,
  index: EdgeIndex<A.Value>,
  arithmetic: A,
) -> Bool {
  edges = index.edges
  arithmetic.is_detour_as_good(edges[first].label, edges[second].label, edges[place].label)
}

// For each node that both maps have, returns its edge from each. It goes through the smaller map,
// so that a hub's edges aren't all read for each one of them.
fn meeting(ones: Map<Size, Size>, others: Map<Size, Size>) -> List<(Size, Size)> {
  claim every node, one in ones {
    if others.get(node) is some(other) { result.has((one, other)) }
  }

  claim every pair in result {
    any node, one in ones { one == pair.0 and others.get(node) == pair.1 }
  }

  if ones.size <= others.size {
    ones.filter_map((node, one) => (one, try others.get(node)))
  } else {
    others.filter_map((node, other) => (try ones.get(node), other))
  }
}
