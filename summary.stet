// Summaries: a network as it's seen from its boundary.

part of path_algebra

pub data UnknownNode<Node: Owned> { node: Node }

pub UnknownNode<Node: Owned + Shown> is Shown {
  fn text(self) -> Text { "the boundary has {@node}, which isn't in the graph" }
}

// Eliminates every node that isn't in `boundary`, and returns a graph of those that are, in the
// graph's order. Its `closure` has the same value for each pair of them as the whole graph's does.
//
// The summary has at most one edge from each node to each, which stands for the walks that meet no
// boundary node on the way. So it can replace the graph inside a larger network, as long as the
// rest of that network only touches the boundary.
//
// It only makes a full table once what's left is dense, so a sparse graph can be very large.
pub fn summarize<Node: Key + Copy + Owned, A: Arithmetic>(
  graph: Graph<Node, A.Value>,
  arithmetic: A,
  boundary: [Node],
) -> Graph<Node, A.Value> fails UnknownNode<Node> {
  if boundary.first_where(node => not graph.numbering.numbers.has(node)) is some(node) {
    fail UnknownNode { node }
  }

  kept = Set.of(boundary)
  remove_densely(remove_sparsely(graph, kept, arithmetic), kept, arithmetic)
}

// Removes all the nodes that aren't to be kept, by way of a full table.
fn remove_densely<Node: Key + Copy + Owned, A: Arithmetic>(
  graph: Graph<Node, A.Value>,
  kept: Set<Node>,
  arithmetic: A,
) -> Graph<Node, A.Value> {
  nodes = graph.nodes()
  numbers = List.filled_by<Size>(nodes.size, node => node)
  interior = nodes.filter(node => not kept.has(node))
  boundary = numbers.filter(node => kept.has(nodes[node]))

  // The boundary alone may be too large for a table.
  if interior.is_empty() { return graph }

  rows = rows_after(graph, arithmetic, interior)
  var summary = Graph<Node, A.Value>.new()
  for node in boundary { summary.add_node(nodes[node]) }
  for from in boundary {
    for to in boundary {
      value = rows[from][to]
      if value != arithmetic.no_path() { summary.add_edge(nodes[from], nodes[to], value) }
    }
  }

  summary
}

// A step in a full table is about this many times as fast as one in a sparse table.
const dense_speedup = 32

// Removes nodes that aren't to be kept, until a full table would be quicker for those that are
// left.
fn remove_sparsely<Node: Key + Copy + Owned, A: Arithmetic>(
  graph: Graph<Node, A.Value>,
  kept: Set<Node>,
  arithmetic: A,
) -> Graph<Node, A.Value> {
  nodes = graph.nodes()
  var network = network_of(graph, arithmetic), is_removed = List.filled(nodes.size, false)
  var remaining = nodes.size
  is_interior = nodes.map(node => not kept.has(node))

  var queue = Heap<Candidate>()
  for node in 0..nodes.size {
    if is_interior[node] { queue.push(network.candidate(node), is_easier) }
  }

  while queue.pop(is_easier) is some(next) {
    // A node is queued again whenever its edges change, which leaves stale entries behind.
    if is_removed[next.node] or next != network.candidate(next.node) { continue }
    if next.work > remaining * remaining / dense_speedup { break }

    neighbors = network.neighbors(next.node)
    bypass(edit network, next.node, arithmetic)
    is_removed[next.node] = true
    remaining -= 1
    for node in neighbors {
      if is_interior[node] { queue.push(network.candidate(node), is_easier) }
    }
  }

  var rest = Graph<Node, A.Value>.new()
  for number, node in nodes {
    if not is_removed[number] { rest.add_node(node) }
  }

  for from, leaving in network.leaving {
    for to, value in leaving { rest.add_edge(nodes[from], nodes[to], value) }
  }

  rest
}

// Eliminating a node joins each edge into it with each edge out of it, and `work` counts those
// pairs. Taking the easiest node first (Markowitz's rule) keeps a sparse graph sparse for longer.
data Candidate { work: Int, node: Size }

fn is_easier(a: Candidate, b: Candidate) -> Bool { (a.work, a.node) < (b.work, b.node) }

// A sparse table. For each node, it has the edges that leave it, and the nodes with an edge to it.
type Network<Value: Copy + Owned> { leaving: List<Map<Size, Value>>, sources: List<Set<Size>> }

fn Network.candidate(self, node: Size) -> Candidate {
  Candidate { work: @sources[node].size * @leaving[node].size, node }
}

fn Network.neighbors(self, node: Size) -> Set<Size> {
  @sources[node].union(Set.of(@leaving[node].keys()))
}

fn network_of<Node: Key + Copy + Owned, A: Arithmetic>(
  graph: Graph<Node, A.Value>,
  arithmetic: A,
) -> Network<A.Value> {
  size = graph.nodes().size
  var network = Network<A.Value> {
    leaving: List.filled(size, Map()),
    sources: List.filled(size, Set()),
  }

  for edge in graph.edges {
    from = graph.numbering.numbers[edge.from]
    to = graph.numbering.numbers[edge.to]
    connect(edit network, from, to, edge.label, arithmetic)
  }

  network
}

// Adds an edge, or merges it into the one that's there.
fn connect<A: Arithmetic>(
  edit network: Network<A.Value>,
  from: Size,
  to: Size,
  take value: A.Value,
  arithmetic: A,
) {
  if edit network.leaving[from].get(to) is some(known) {
    known = arithmetic.choose(known, value)
  } else if value != arithmetic.no_path() {
    network.leaving[from][to] = value
    network.sources[to].add(from)
  }
}

// Replaces a node's edges with ones that go around it. This is `eliminate` for a sparse table.
fn bypass<A: Arithmetic>(edit network: Network<A.Value>, node: Size, arithmetic: A) {
  var exits = replace(edit network.leaving[node], Map())
  laps = arithmetic.repeat(exits.swap_remove(node) else arithmetic.no_path())
  onward = exits.map((to, value) => (to, arithmetic.extend(laps, value)))
  for to, _ in exits { network.sources[to].swap_remove(node) }

  for from in replace(edit network.sources[node], Set()) {
    if from == node { continue }
    arrival = network.leaving[from].swap_remove(node) else panic("a source has an edge to the node")
    for (to, rest) in onward {
      connect(edit network, from, to, arithmetic.extend(arrival, rest), arithmetic)
    }
  }
}
