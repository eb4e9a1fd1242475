// The closure: a table with the value of all the walks between each pair of nodes.

part of path_algebra

pub type Table<Node: Key + Copy + Owned, Value: Copy + Owned> {
  numbering: Numbering<Node>,
  rows: List<List<Value>>,
}

// Returns the graph's nodes, in the graph's order.
pub fn Table.nodes(self) -> [Node] { @numbering.nodes }

// Returns the value of all the walks from one node to another. It's none only if the graph didn't
// have one of the nodes. If there's no walk, it's the arithmetic's `no_path`.
pub fn Table.get(self, from: Node, to: Node) -> read Value? {
  row = try @numbering.numbers.get(from)
  column = try @numbering.numbers.get(to)
  @rows[row][column]
}

// Fills a table for every pair of nodes. With n nodes, it keeps n² values and takes n³ steps.
pub fn closure<Node: Key + Copy + Owned, A: Arithmetic>(
  graph: Graph<Node, A.Value>,
  arithmetic: A,
) -> Table<Node, A.Value> {
  fill_table(graph, arithmetic, List.filled_by(graph.nodes().size, node => node))
}

// The same, but it eliminates the nodes in the given order, which has to name each of them once.
// The order changes the result only if the arithmetic rounds or breaks a law.
pub fn closure_in_order<Node: Key + Copy + Owned, A: Arithmetic>(
  graph: Graph<Node, A.Value>,
  arithmetic: A,
  order: [Node],
) -> Table<Node, A.Value> fails BadOrder<Node> {
  fill_table(graph, arithmetic, graph.numbering.number_order(order))
}

pub type BadOrder<Node: Owned> = unknown(Node) | repeated(Node) | left_out(Node)

pub BadOrder<Node: Owned + Shown> is Shown {
  fn text(self) -> Text {
    match self {
      :unknown(node) => "the order has {node}, which isn't in the graph"
      :repeated(node) => "the order has {node} more than once"
      :left_out(node) => "the order leaves out {node}"
    }
  }
}

fn Numbering.number_order(self, order: [Node]) -> List<Size> fails BadOrder<Node> {
  var numbers = List<Size>(), is_listed = List.filled(@nodes.size, false)
  for node in order {
    number = @numbers.get(node) else fail :unknown(node)
    if is_listed[number] { fail :repeated(node) }
    is_listed[number] = true
    numbers.push(number)
  }

  if is_listed.find(false) is some(number) { fail :left_out(@nodes[number]) }
  numbers
}

fn fill_table<Node: Key + Copy + Owned, A: Arithmetic>(
  graph: Graph<Node, A.Value>,
  arithmetic: A,
  order: [Size],
) -> Table<Node, A.Value> {
  var rows = direct_rows(graph, arithmetic)
  eliminate(edit rows, order, arithmetic)

  // Elimination only finds walks that have an edge.
  for node, edit row in rows {
    row[node] = arithmetic.choose(arithmetic.empty_path(), row[node])
  }

  Table { numbering: graph.numbering, rows }
}

// Returns the value of the edges that go straight from each node to each other.
fn direct_rows<Node: Key + Copy + Owned, A: Arithmetic>(
  graph: Graph<Node, A.Value>,
  arithmetic: A,
) -> List<List<A.Value>> {
  size = graph.nodes().size
  var rows = List.filled(size, List.filled(size, arithmetic.no_path()))
  for edge in graph.edges {
    from = graph.numbering.numbers[edge.from]
    to = graph.numbering.numbers[edge.to]
    rows[from][to] = arithmetic.choose(rows[from][to], edge.label)
  }

  rows
}
