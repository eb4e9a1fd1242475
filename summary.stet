// Summaries: a network as it's seen from its boundary.

part of path_algebra

pub data UnknownNode<Node: Owned> { node: Node }

pub UnknownNode<Node: Owned + Shown> is Shown {
  fn text(self) -> Text { "the boundary has {@node}, which isn't in the graph" }
}

// Eliminates every node that isn't in `boundary`, and returns a graph of those that are, in the
// graph's order. Its `closure` has the same value for each pair of them as the whole graph's does.
//
// The summary has at most one edge from each node to each, which stands for the walks that meet no
// boundary node on the way. So it can replace the graph inside a larger network, as long as the
// rest of that network only touches the boundary.
//
// It only makes a full table for a part that's dense, so a graph such as a tree or a grid can be
// very large. One whose edges go anywhere at random turns dense early, and still takes some n³
// steps.
pub fn summarize<Node: Key + Copy + Owned, A: Arithmetic>(
  graph: Graph<Node, A.Value>,
  arithmetic: A,
  boundary: [Node],
) -> Graph<Node, A.Value> fails UnknownNode<Node> {
  claim succeeds == every node in boundary { graph.has_node(node) }
  claim if fails UnknownNode { node } { boundary.has(node) and not graph.has_node(node) }
  claim if succeeds {
    every node: Node { result.has_node(node) == boundary.has(node) }
  }

  claim if succeeds { keeps_values(result, graph, arithmetic) }
  claim if succeeds { has_no_parallels(result.edges) }

  if boundary.first_where(node => not graph.has_node(node)) is some(node) {
    fail UnknownNode { node }
  }

  kept = Set.of(boundary)
  remove_densely(remove_sparsely(graph, kept, arithmetic), kept, arithmetic)
}

// For claims: any two of the summary's nodes have the same value as they do in the whole graph.
internal spec fn keeps_values<Node: Key + Copy + Owned, A: Arithmetic>(
  summary: Graph<Node, A.Value>,
  whole: Graph<Node, A.Value>,
  arithmetic: A,
) -> Bool {
  every from in summary.nodes() {
    every to in summary.nodes() {
      value_between(summary, arithmetic, from, to) == value_between(whole, arithmetic, from, to)
    }
  }
}

// For claims: there's at most one edge from each node to each.
internal spec fn has_no_parallels<Node: Equal, Label>(edges: [Edge<Node, Label>]) -> Bool {
  every i in 0..edges.size {
    every j in 0..i { edges[i].from != edges[j].from or edges[i].to != edges[j].to }
  }
}

spec fn has_no_edge<Node: Equal, Label>(edges: [Edge<Node, Label>], from: Node, to: Node) -> Bool {
  every edge in edges { edge.from != from or edge.to != to }
}

// Removes nodes that aren't to be kept, until a full table would be quicker for the rest of them.
fn remove_sparsely<Node: Key + Copy + Owned, A: Arithmetic>(
  graph: Graph<Node, A.Value>,
  kept: Set<Node>,
  arithmetic: A,
) -> Graph<Node, A.Value> {
  claim every node: Node {
    if result.has_node(node) { graph.has_node(node) }
  }

  claim every node in graph.nodes() {
    if kept.has(node) { result.has_node(node) }
  }

  claim keeps_values(result, graph, arithmetic)
  claim has_no_parallels(result.edges)

  nodes = graph.nodes()
  spec arcs = arcs_of(graph.edges, arithmetic)
  var network = network_of(graph, arithmetic), removed = Set<Node>()
  var schedule = Schedule.new(nodes.map(node => not kept.has(node)))
  spec var order = List<Node>()
  loop {
    invariant schedule.is_pending.size == nodes.size and has_no_repeats(order)
    invariant every node: Node { removed.has(node) == order.has(node) }
    invariant every node in order { graph.has_node(node) and not kept.has(node) }
    invariant every i in 0..nodes.size {
      if schedule.is_pending[i] { not kept.has(nodes[i]) and not removed.has(nodes[i]) }
    }

    invariant is_without(arithmetic, network, arcs, nodes, order)
    decreases schedule.nodes_left

    step = schedule.next(network) else break
    match step {
      :alone(node) => {
        bypass(edit network, node, arithmetic)
        removed.add(nodes[node])
        spec order = order + [nodes[node]]
      }
      :together(region) => {
        spec before = network
        bypass_region(edit network, region, arithmetic)
        gone = region.interior.map(node => nodes[node])
        proof one_more_region(arithmetic, network, before, region, arcs, nodes, order, gone)
        removed.extend(gone)
        spec order = order + gone
      }
    }
  }

  var rest = Graph<Node, A.Value>.of_nodes(nodes.filter(node => not removed.has(node)))
  prove every node: Node {
    rest.has_node(node) == (graph.has_node(node) and not order.has(node))
  }

  add_links(edit rest, network, nodes, arithmetic)
  proof direct_edges_keep_values(rest, graph, order, arithmetic)
  rest
}

// Adds the network's edges to a graph that has their ends, and has no edges yet.
fn add_links<Node: Key + Copy + Owned, A: Arithmetic>(
  edit graph: Graph<Node, A.Value>,
  network: Network<A.Value>,
  nodes: [Node],
  arithmetic: A,
) {
  proved require graph.edges.size == 0 and has_no_repeats(nodes) and nodes.size == network.size()
  proved require every i in 0..nodes.size {
    every j in 0..nodes.size {
      if network.has_link(i, j) { graph.has_node(nodes[i]) and graph.has_node(nodes[j]) }
    }
  }

  claim identical(graph.numbering, old graph.numbering)
  claim has_no_parallels(graph.edges)
  claim every i in 0..nodes.size {
    every j in 0..nodes.size {
      direct_between(graph, arithmetic, nodes[i], nodes[j]) == link(arithmetic, network, i, j)
    }
  }

  spec zero = arithmetic.semiring().zero()
  proof no_path_laws(arithmetic.semiring())
  for from, leaving in network.leaving {
    invariant identical(graph.numbering, old graph.numbering)
    invariant has_no_parallels(graph.edges)
    invariant every i in from..nodes.size {
      every j in 0..nodes.size { has_no_edge(graph.edges, nodes[i], nodes[j]) }
    }

    invariant every i in 0..nodes.size {
      every j in 0..nodes.size {
        direct_between(graph, arithmetic, nodes[i], nodes[j])
          == if i < from { link(arithmetic, network, i, j) } else { zero }
      }
    }

    for to, value in leaving {
      invariant identical(graph.numbering, old graph.numbering)
      invariant has_no_parallels(graph.edges)
      invariant every i in from..nodes.size {
        every j in 0..nodes.size {
          if i > from or _rest.has(j) { has_no_edge(graph.edges, nodes[i], nodes[j]) }
        }
      }

      invariant every i in 0..nodes.size {
        every j in 0..nodes.size {
          direct_between(graph, arithmetic, nodes[i], nodes[j])
            == if i < from or (i == from and not _rest.has(j)) {
              link(arithmetic, network, i, j)
            } else {
              zero
            }
        }
      }

      prove network.has_link(from, to)
      add_path(edit graph, nodes[from], nodes[to], value, arithmetic)
    }
  }
}

// Removes all the nodes that aren't to be kept, by way of a full table.
fn remove_densely<Node: Key + Copy + Owned, A: Arithmetic>(
  take graph: Graph<Node, A.Value>,
  kept: Set<Node>,
  arithmetic: A,
) -> Graph<Node, A.Value> {
  claim every node: Node {
    result.has_node(node) == ((old graph).has_node(node) and kept.has(node))
  }

  claim keeps_values(result, old graph, arithmetic)
  claim if has_no_parallels((old graph).edges) { has_no_parallels(result.edges) }

  // The boundary alone may be too large for a table.
  if graph.nodes().all(node => kept.has(node)) { return graph }

  interior = graph.nodes().filter(node => not kept.has(node))
  rows = rows_after(graph, arithmetic, interior)

  var summary = Graph<Node, A.Value>.of_nodes(graph.nodes().filter(node => kept.has(node)))
  add_cells(edit summary, rows, graph.numbering, arithmetic)
  proof direct_edges_keep_values(summary, graph, interior, arithmetic)
  summary
}

// Gives a graph that has no edges yet the table's value for each pair of its nodes.
fn add_cells<Node: Key + Copy + Owned, A: Arithmetic>(
  edit graph: Graph<Node, A.Value>,
  rows: [List<A.Value>],
  numbering: Numbering<Node>,
  arithmetic: A,
) {
  spec own = (old graph).nodes()

  proved require graph.edges.size == 0 and is_square(rows, numbering.nodes.size)
  proved require every node in graph.nodes() { numbering.numbers.has(node) }
  claim identical(graph.numbering, old graph.numbering)
  claim has_no_parallels(graph.edges)
  claim every from in own {
    every to in own {
      direct_between(graph, arithmetic, from, to)
        == arithmetic.meaning(rows[numbering.numbers[from]][numbering.numbers[to]])
    }
  }

  nodes = copy graph.nodes()
  numbers = nodes.map(node => numbering.numbers[node])
  spec zero = arithmetic.semiring().zero()
  proof no_path_laws(arithmetic.semiring())
  for from in 0..nodes.size {
    invariant identical(graph.numbering, old graph.numbering)

    for to in 0..nodes.size {
      invariant has_no_parallels(graph.edges)
      invariant every i in from..nodes.size {
        every j in 0..nodes.size {
          if i > from or j >= to { has_no_edge(graph.edges, nodes[i], nodes[j]) }
        }
      }

      invariant every i in 0..nodes.size {
        every j in 0..nodes.size {
          direct_between(graph, arithmetic, nodes[i], nodes[j])
            == if i < from or (i == from and j < to) {
              arithmetic.meaning(rows[numbers[i]][numbers[j]])
            } else {
              zero
            }
        }
      }

      add_path(edit graph, nodes[from], nodes[to], rows[numbers[from]][numbers[to]], arithmetic)
    }
  }
}

// Adds an edge between two of the graph's nodes, unless its value is `no_path`.
fn add_path<Node: Key + Copy + Owned, A: Arithmetic>(
  edit graph: Graph<Node, A.Value>,
  from: Node,
  to: Node,
  value: A.Value,
  arithmetic: A,
) {
  proved require graph.has_node(from) and graph.has_node(to)
  claim identical(graph.numbering, old graph.numbering)
  claim identical(graph.edges, old graph.edges)
    or identical(graph.edges, old graph.edges + [Edge { from, to, label: value }])

  claim every a: Node {
    every b: Node {
      direct_between(graph, arithmetic, a, b)
        == if a == from and b == to {
          arithmetic.semiring()
            .plus(direct_between(old graph, arithmetic, a, b), arithmetic.meaning(value))
        } else {
          direct_between(old graph, arithmetic, a, b)
        }
    }
  }

  proof no_path_laws(arithmetic.semiring())
  if value == arithmetic.no_path() { return }
  graph.add_edge(from, to, value)
  prove identical(
    arcs_of(graph.edges, arithmetic)[..graph.edges.size - 1],
    arcs_of((old graph).edges, arithmetic),
  )
}
