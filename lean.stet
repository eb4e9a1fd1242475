// Lean summaries, which leave out the edges that add nothing to any pair's value.

part of path_algebra

// Returns what `summarize` does, in the same order, but with needless edges left out.
//
// An edge is needless if a detour of two edges, by way of a third node, is at least as good. One
// from a node to itself is needless if going around it is the same as staying put.
//
// Edges that tie can be each other's detours. Enough of those stay that every pair keeps its value,
// and none of them is needless once the others have gone.
pub fn summarize_lean<Node: Key + Copy + Owned, A: Arithmetic>(
  graph: Graph<Node, A.Value>,
  arithmetic: A,
  boundary: [Node],
) -> Graph<Node, A.Value> fails UnknownNode<Node> {
  without_needless_edges(summarize(graph, arithmetic, boundary), arithmetic)
}

fn without_needless_edges<Node: Key + Copy + Owned, A: Arithmetic>(
  summary: Graph<Node, A.Value>,
  arithmetic: A,
) -> Graph<Node, A.Value> {
  index = index_of(summary)

  // Edges go one at a time, so that each leaves a detour behind.
  var is_kept = List.filled(summary.edges.size, true)
  for place in reverse 0..summary.edges.size {
    if is_needless(place, index, is_kept, arithmetic) { is_kept[place] = false }
  }

  Graph { numbering: summary.numbering, edges: kept_items(summary.edges, is_kept) }
}

fn kept_items<Item: Copy + Owned>(items: [Item], is_kept: [Bool]) -> List<Item> {
  var kept = List<Item>()
  for place, item in items {
    if is_kept[place] { kept.push(item) }
  }

  kept
}

// A summary's edges, with their nodes numbered. For each node, `leaving` and `entering` give the
// place of the edge to or from each other node. They leave out loops, which no detour takes.
type EdgeIndex<Value: Copy + Owned> {
  edges: List<Edge<Size, Value>>,
  leaving: List<Map<Size, Size>>,
  entering: List<Map<Size, Size>>,
}

fn index_of<Node: Key + Copy + Owned, Value: Copy + Owned>(
  summary: Graph<Node, Value>,
) -> EdgeIndex<Value> {
  edges = summary.edges.map(edge => Edge<Size, Value> {
    from: summary.numbering.numbers[edge.from],
    to: summary.numbering.numbers[edge.to],
    label: edge.label,
  })

  var leaving = List.filled(summary.nodes().size, Map<Size, Size>()), entering = copy leaving
  for place, edge in edges {
    if edge.from == edge.to { continue }
    leaving[edge.from][edge.to] = place
    entering[edge.to][edge.from] = place
  }

  EdgeIndex { edges, leaving, entering }
}

// Whether an edge is needless, if a detour can only take edges that are kept.
fn is_needless<A: Arithmetic>(
  place: Size,
  index: EdgeIndex<A.Value>,
  is_kept: [Bool],
  arithmetic: A,
) -> Bool {
  edge = index.edges[place]
  if edge.from == edge.to {
    return arithmetic.repeat(edge.label) == arithmetic.empty_path()
  }

  meeting(index.leaving[edge.from], index.entering[edge.to]).any(((first, second)) => {
    if not is_kept[first] or not is_kept[second] { return false }
    detour = arithmetic.extend(index.edges[first].label, index.edges[second].label)
    arithmetic.choose(detour, edge.label) == detour
  })
}

// For each node that both maps have, returns its edge from each. It goes through the smaller map,
// so that a hub's edges aren't all read for each one of them.
fn meeting(ones: Map<Size, Size>, others: Map<Size, Size>) -> List<(Size, Size)> {
  if ones.size <= others.size {
    ones.filter_map((node, one) => (one, try others.get(node)))
  } else {
    others.filter_map((node, other) => (try ones.get(node), other))
  }
}
