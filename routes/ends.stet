// Checks the nodes that a caller asks about, and finds the corridor between them.

part of path_algebra

spec fn are_boundary_ends<Node: Key + Copy + Owned, Label: Copy + Owned>(
  graph: Graph<Node, Label>,
  boundary: [Node],
  from: Node,
  to: Node,
) -> Bool {
  boundary.has(from) and boundary.has(to) and every node in boundary { graph.has_node(node) }
}

fn corridor_between<Node: Key + Copy + Owned, A: Arithmetic>(
  graph: Graph<Node, A.Value>,
  arithmetic: A,
  from: Node,
  to: Node,
) -> Corridor? fails BadNode<Node> {
  start = graph.number_of(from)
  end = graph.number_of(to)
  Corridor.of(graph.nodes().size, open_links(graph, arithmetic), start, end)
}

// The walks end at a copy of `to` that has no exits, so that none stays put or goes on from there.
fn corridor_inside<Node: Key + Copy + Owned, A: Arithmetic>(
  graph: Graph<Node, A.Value>,
  arithmetic: A,
  boundary: [Node],
  from: Node,
  to: Node,
) -> Corridor? fails BadNode<Node> {
  claim fails == not are_boundary_ends(graph, boundary, from, to)
  claim if fails :unknown(node) {
    (node == from or node == to or boundary.has(node)) and not graph.has_node(node)
  }

  claim if fails :not_on_boundary(node) { (node == from or node == to) and not boundary.has(node) }

  start = graph.number_of(from)
  end = graph.number_of(to)
  if boundary.first_where(node => not graph.has_node(node)) is some(node) { fail :unknown(node) }
  if not boundary.has(from) { fail :not_on_boundary(from) }
  if not boundary.has(to) { fail :not_on_boundary(to) }

  var is_boundary = List.filled(graph.nodes().size, false)
  for node in boundary { is_boundary[graph.numbering.numbers[node]] = true }

  last_stop = graph.nodes().size
  links = open_links(graph, arithmetic)
    .filter(link => link.to == end or not is_boundary[link.to])
    .map(link => if link.to == end { Link { ..link, to: last_stop } } else { link })
  Corridor.of(last_stop + 1, links, start, last_stop)
}

fn Graph.number_of(self, node: Node) -> Size fails BadNode<Node> {
  @numbering.numbers.get(node) else fail :unknown(node)
}
