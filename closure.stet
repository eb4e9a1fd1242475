// The closure: a table with the value of all the walks between each pair of nodes.

part of path_algebra

pub type Table<Node: Key + Copy + Owned, Value: Copy + Owned> {
  numbering: Numbering<Node>,
  rows: List<List<Value>>,
}
  claim is_square(@rows, @numbering.nodes.size)

// Returns the graph's nodes, in the graph's order.
pub fn Table.nodes(self) -> [Node] { @numbering.nodes }

// Returns the value of all the walks from one node to another. It's none only if the graph didn't
// have one of the nodes. If there's no walk, it's the arithmetic's `no_path`.
pub fn Table.get(self, from: Node, to: Node) -> read Value? {
  claim (result is not none) == (@nodes().has(from) and @nodes().has(to))

  row = try @numbering.numbers.get(from)
  column = try @numbering.numbers.get(to)
  @rows[row][column]
}

// Fills a table for every pair of nodes. With n nodes, it keeps n² values and takes n³ steps.
pub fn closure<Node: Key + Copy + Owned, A: Arithmetic>(
  graph: Graph<Node, A.Value>,
  arithmetic: A,
) -> Table<Node, A.Value> {
  claim is_closure(result, graph, arithmetic)

  if not arithmetic.has_huge_values() { return fill_table(graph, arithmetic, graph.nodes()) }
  fill_table(graph, arithmetic, downstream_first(graph, arithmetic))
}

// Puts each node after those that it leads to, unless they lead back. Eliminating a node that's on
// no loop then changes just one row for each edge into it, however the nodes were added.
fn downstream_first<Node: Key + Copy + Owned, A: Arithmetic>(
  graph: Graph<Node, A.Value>,
  arithmetic: A,
) -> List<Node> {
  claim is_reordering(result, graph.nodes())

  ranks = rank_nodes(graph.nodes().size, open_links(graph, arithmetic))
  graph.nodes().sorted_by(node => -ranks[graph.numbering.numbers[node]])
}

// The same, but it eliminates the nodes in the given order, which has to name each of them once.
// The order changes the result only if the arithmetic rounds or breaks a law.
pub fn closure_in_order<Node: Key + Copy + Owned, A: Arithmetic>(
  graph: Graph<Node, A.Value>,
  arithmetic: A,
  order: [Node],
) -> Table<Node, A.Value> fails BadOrder<Node> {
  claim succeeds == is_reordering(order, graph.nodes())
  claim if succeeds { is_closure(result, graph, arithmetic) }
  claim if fails :unknown(node) { order.has(node) and not graph.has_node(node) }
  claim if fails :repeated(node) { order.count(other => other == node) > 1 }
  claim if fails :left_out(node) { graph.has_node(node) and not order.has(node) }

  graph.numbering.check_order(order)
  fill_table(graph, arithmetic, order)
}

// For claims: the table has just the graph's nodes, and the graph's value for every pair of them.
internal spec fn is_closure<Node: Key + Copy + Owned, A: Arithmetic>(
  table: Table<Node, A.Value>,
  graph: Graph<Node, A.Value>,
  arithmetic: A,
) -> Bool {
  identical(table.nodes(), graph.nodes()) and every from in graph.nodes() {
    every to in graph.nodes() {
      table.get(from, to) is some(value)
        and arithmetic.meaning(value) == value_between(graph, arithmetic, from, to)
    }
  }
}

pub type BadOrder<Node: Owned> = unknown(Node) | repeated(Node) | left_out(Node)

pub BadOrder<Node: Owned + Shown> is Shown {
  fn text(self) -> Text {
    match self {
      :unknown(node) => "the order has {node}, which isn't in the graph"
      :repeated(node) => "the order has {node} more than once"
      :left_out(node) => "the order leaves out {node}"
    }
  }
}

fn Numbering.check_order(self, order: [Node]) fails BadOrder<Node> {
  claim succeeds == is_reordering(order, @nodes)

  var listed = Set<Node>()
  for at, node in order {
    invariant has_no_repeats(order[..at])
    invariant every other: Node { listed.has(other) == order[..at].has(other) }
    invariant every other in order[..at] { @numbers.has(other) }

    if not @numbers.has(node) { fail :unknown(node) }
    if listed.has(node) { fail :repeated(node) }
    listed.add(node)
  }

  if @nodes.first_where(node => not listed.has(node)) is some(node) { fail :left_out(node) }
}

fn fill_table<Node: Key + Copy + Owned, A: Arithmetic>(
  graph: Graph<Node, A.Value>,
  arithmetic: A,
  order: [Node],
) -> Table<Node, A.Value> {
  proved require is_reordering(order, graph.nodes())
  claim is_closure(result, graph, arithmetic)

  spec s = arithmetic.semiring()
  spec arcs = arcs_of(graph.edges, arithmetic)
  spec nodes = graph.nodes()
  var rows = rows_after(graph, arithmetic, order)
  prove every from in nodes {
    every to in nodes {
      via(s, arcs, order, from, to) == via(s, arcs, nodes, from, to)
    }
  } by {
    any_order(s, arcs, order, nodes, from, to)
  }

  // Elimination only finds walks that have an edge.
  for node in 0..rows.size {
    invariant is_square(rows, nodes.size)
    invariant every i in 0..nodes.size {
      every j in 0..nodes.size {
        arithmetic.meaning(rows[i][j])
          == if i < node {
            total(s, arcs, nodes, nodes[i], nodes[j])
          } else {
            via(s, arcs, nodes, nodes[i], nodes[j])
          }
      }
    }

    rows[node][node] = arithmetic.choose(arithmetic.empty_path(), rows[node][node])
  }

  Table { numbering: graph.numbering, rows }
}
