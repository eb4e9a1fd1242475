// Two ways to hold the edges at each node, for two different jobs.
//
// An `EdgeIndex` has all of a summary's edges and never changes. It finds an edge's place and label
// from its ends, and the proofs rely on it.
//
// An `EdgeSet` only says which edges are in some group, which changes as they're lined up. With no
// places or labels to hold, it can find the neighbors that two nodes share 64 at a time.

part of path_algebra

// A summary's edges, with their nodes numbered. For each node, `leaving` and `entering` give the
// edge to or from each other node. They leave out loops, which no detour takes.
type EdgeIndex<Value: Copy + Owned> {
  edges: List<Edge<Size, Value>>,
  leaving: List<Map<Size, Leg<Value>>>,
  entering: List<Map<Size, Leg<Value>>>,
}
  claim finds_edges(@leaving, @entering, @edges)

// Having the label here keeps a node's side by side in memory, which makes a search five times as
// fast.
data Leg<Value> { place: Size, label: Value }

fn index_of<Node: Key + Copy + Owned, Value: Copy + Owned>(
  summary: Graph<Node, Value>,
) -> EdgeIndex<Value> {
  proved require has_no_parallels(summary.edges)
  claim is_renumbering(result.edges, summary)

  edges = summary.edges.map(edge => Edge<Size, Value> {
    from: summary.numbering.numbers[edge.from],
    to: summary.numbering.numbers[edge.to],
    label: edge.label,
  })

  var leaving = List.filled(summary.nodes().size, Map<Size, Leg<Value>>()), entering = copy leaving
  prove has_no_parallels(edges)
  for place, edge in edges {
    invariant leaving.size == summary.nodes().size and entering.size == leaving.size
    invariant finds_edges(leaving, entering, edges[..place])

    if edge.from == edge.to { continue }
    leaving[edge.from][edge.to] = Leg { place, label: edge.label }
    entering[edge.to][edge.from] = Leg { place, label: edge.label }
  }

  EdgeIndex { edges, leaving, entering }
}

// A set of edges, as the far ends of those at each node. It leaves out loops, as the index does.
data EdgeSet { leaving: List<NodeSet>, entering: List<NodeSet> }

fn EdgeSet.new(node_count: Size) -> EdgeSet {
  empty = List.filled(node_count, NodeSet.new())
  EdgeSet { leaving: empty, entering: empty }
}

fn EdgeSet.add<Value>(edit self, edge: Edge<Size, Value>) {
  if edge.from == edge.to { return }
  @leaving[edge.from].add(edge.to)
  @entering[edge.to].add(edge.from)
}

fn EdgeSet.remove<Value>(edit self, edge: Edge<Size, Value>) {
  @leaving[edge.from].remove(edge.to)
  @entering[edge.to].remove(edge.from)
}
