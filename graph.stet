// The graph that a caller builds. It knows nothing of arithmetics, so one graph can serve several.

part of path_algebra

pub data Edge<Node, Label> { from: Node, to: Node, label: Label }

// A directed graph. It may have several edges between two nodes, and edges from a node to itself.
pub type Graph<Node: Key + Copy + Owned, Label: Copy + Owned> {
  numbering: Numbering<Node>,
  pub readonly edges: List<Edge<Node, Label>>,
}
  claim every edge in @edges {
    @numbering.numbers.has(edge.from) and @numbering.numbers.has(edge.to)
  }

pub fn Graph.new() -> Graph<Node, Label> {
  claim result.nodes().size == 0 and result.edges.size == 0

  Graph { numbering: Numbering.new(), edges: [] }
}

fn Graph.of_nodes(nodes: [Node]) -> Graph<Node, Label> {
  claim result.edges.size == 0
  claim every node: Node { result.has_node(node) == nodes.has(node) }

  var numbering = Numbering<Node>.new()
  for node in nodes { numbering.add(node) }

  Graph { numbering, edges: [] }
}

pub fn Graph.has_node(self, node: Node) -> Bool {
  claim result == @nodes().has(node)

  @numbering.numbers.has(node)
}

// Returns the nodes in the order that they were first mentioned.
pub fn Graph.nodes(self) -> [Node] { @numbering.nodes }

// Adds a node, unless the graph has it. Only a node with no edges needs this.
pub fn Graph.add_node(edit self, take node: Node) {
  claim identical(@nodes(), with_node((old self).nodes(), old node))
  claim identical(@edges, old @edges)

  @numbering.add(node)
}

// Adds a one-way edge, and any end of it that's new. An earlier edge between them stays.
pub fn Graph.add_edge(edit self, take from: Node, take to: Node, take label: Label) {
  claim identical(@nodes(), with_node(with_node((old self).nodes(), old from), old to))
  claim identical(@edges, old @edges + [Edge { from: old from, to: old to, label: old label }])

  @numbering.add(from)
  @numbering.add(to)
  @edges.push(Edge { from, to, label })
}

// Adds all of another graph's nodes and edges. The two are joined at the nodes that both have.
pub fn Graph.add_graph(edit self, other: Graph<Node, Label>) {
  spec own = (old self).nodes()

  claim identical(@nodes(), own + other.nodes().filter(node => not own.has(node)))
  claim identical(@edges, old @edges + other.edges)

  for at, node in other.nodes() {
    invariant identical(@nodes(), own + other.nodes()[..at].filter(added => not own.has(added)))
    invariant identical(@edges, old @edges)

    @add_node(node)
  }

  spec all = @nodes()
  prove every node in other.nodes() { all.has(node) }
  for at, edge in other.edges {
    invariant identical(@nodes(), all)
    invariant identical(@edges, old @edges + other.edges[..at])

    @add_edge(edge.from, edge.to, edge.label)
  }
}

// Returns the same graph with other labels, such as each road's toll as a Cost.
pub fn Graph.map<Node: Key + Copy + Owned, Label: Copy + Owned, Other: Copy + Owned, E>(
  self,
  relabel: fn(Label) -> Other fails E,
) -> Graph<Node, Other> fails E {
  claim if succeeds {
    identical(result.nodes(), @nodes()) and result.edges.size == @edges.size
  }

  claim if succeeds {
    every at, edge in result.edges {
      edge.from == @edges[at].from
        and edge.to == @edges[at].to
        and identical(edge.label, relabel(@edges[at].label))
    }
  }

  edges = @edges.map(edge => Edge { from: edge.from, to: edge.to, label: relabel(edge.label) })
  Graph { numbering: @numbering, edges }
}

// Returns a link for each edge, but for those that are as good as no edge.
fn open_links<Node: Key + Copy + Owned, A: Arithmetic>(
  graph: Graph<Node, A.Value>,
  arithmetic: A,
) -> List<Link> {
  numbers = graph.numbering.numbers
  var links = List<Link>()
  for place, edge in graph.edges {
    if edge.label == arithmetic.no_path() { continue }
    links.push(Link { place, from: numbers[edge.from], to: numbers[edge.to] })
  }

  links
}

// For claims: a node goes last, unless it's been mentioned before.
spec fn with_node<Node: Equal>(nodes: [Node], node: Node) -> [Node] {
  if nodes.has(node) { nodes } else { nodes + [node] }
}

// For claims: the value of all the walks from one node to another.
internal spec fn value_between<Node: Key + Copy + Owned, A: Arithmetic>(
  graph: Graph<Node, A.Value>,
  arithmetic: A,
  from: Node,
  to: Node,
) -> Amount {
  total(arithmetic.semiring(), arcs_of(graph.edges, arithmetic), graph.nodes(), from, to)
}

internal spec fn arcs_of<Node: Key + Copy + Owned, A: Arithmetic>(
  edges: [Edge<Node, A.Value>],
  arithmetic: A,
) -> [Arc<Node>] {
  edges.map(edge => Arc<Node> {
    from: edge.from,
    to: edge.to,
    amount: arithmetic.meaning(edge.label),
  })
}

// Numbers nodes from 0, so that elimination can index lists and needn't hash the caller's keys.
type Numbering<Node: Key + Copy + Owned> { nodes: List<Node>, numbers: Map<Node, Size> }
  claim every number, node in @nodes { @numbers.get(node) == number }
  claim every node, number in @numbers { number < @nodes.size and @nodes[number] == node }

fn Numbering.new() -> Numbering<Node> { Numbering { nodes: [], numbers: Map() } }

fn Numbering.add(edit self, node: Node) {
  if @numbers.has(node) { return }
  @numbers[node] = @nodes.size
  @nodes.push(node)
}
