// Elimination in a sparse table, which only holds the pairs that have an edge.

part of path_algebra

// For each node, the edges that leave it, and the nodes that have an edge to it.
type Network<Value: Copy + Owned> { leaving: List<Map<Size, Value>>, sources: List<Set<Size>> }
  claim @sources.size == @leaving.size and every from, exits in @leaving {
    every to, _ in exits { to < @sources.size and @sources[to].has(from) }
  }

fn Network.degree(self, node: Size) -> Int { @sources[node].size + @leaving[node].size }

fn Network.neighbors(self, node: Size) -> List<Size> {
  @sources[node].union(Set.of(@leaving[node].keys())).keys()
}

fn network_of<Node: Key + Copy + Owned, A: Arithmetic>(
  graph: Graph<Node, A.Value>,
  arithmetic: A,
) -> Network<A.Value> {
  claim links_edges(arithmetic, result, arcs_of(graph.edges, arithmetic), graph.nodes())

  size = graph.nodes().size
  var network = Network<A.Value> {
    leaving: List.filled(size, Map()),
    sources: List.filled(size, Set()),
  }

  for at, edge in graph.edges {
    invariant links_edges(
      arithmetic,
      network,
      arcs_of(graph.edges, arithmetic)[..at],
      graph.nodes(),
    )

    from = graph.numbering.numbers[edge.from]
    to = graph.numbering.numbers[edge.to]
    connect(edit network, from, to, edge.label, arithmetic)
  }

  network
}

// Adds an edge, or merges it into the one that's there.
fn connect<A: Arithmetic>(
  edit network: Network<A.Value>,
  from: Size,
  to: Size,
  take value: A.Value,
  arithmetic: A,
) {
  spec merged = arithmetic.semiring()
    .plus(link(arithmetic, old network, from, to), arithmetic.meaning(old value))

  proved require from < network.size() and to < network.size()
  claim only_row_changed(network, old network, from)
  claim link(arithmetic, network, from, to) == merged
  claim every j: Size {
    j == to or identical(network.leaving[from].get(j), (old network).leaving[from].get(j))
  }

  if edit network.leaving[from].get(to) is some(known) {
    known = arithmetic.choose(known, value)
  } else if value != arithmetic.no_path() {
    network.leaving[from][to] = value
    network.sources[to].add(from)
  }
}

// Replaces a node's edges with ones that go around it.
fn bypass<A: Arithmetic>(edit network: Network<A.Value>, node: Size, arithmetic: A) {
  proved require node < network.size()
  claim network.size() == (old network).size()
  claim every from in 0..network.size() {
    is_rerouted(arithmetic, network, old network, from, node)
  }

  onward = take_exits(edit network, node, arithmetic)
  spec cut = network
  sources = copy network.sources[node]
  proof no_path_laws(arithmetic.semiring())
  for from in sources {
    invariant network.size() == cut.size()
    invariant every i in 0..cut.size() {
      if i != node and sources.has(i) and not _rest.has(i) {
        is_rerouted(arithmetic, network, old network, i, node)
      } else {
        identical(network.leaving[i], cut.leaving[i])
      }
    }

    reroute(edit network, from, node, onward, arithmetic)
  }

  network.sources[node] = Set()
}

// Removes the edges that leave a node. For each other node, it returns the value of looping at this
// one any number of times, and then going there.
fn take_exits<A: Arithmetic>(
  edit network: Network<A.Value>,
  node: Size,
  arithmetic: A,
) -> Map<Size, A.Value> {
  spec s = arithmetic.semiring()
  spec any_laps = s.star(link(arithmetic, old network, node, node))

  proved require node < network.size()
  claim only_row_changed(network, old network, node) and network.leaving[node].size == 0
  claim every to: Size {
    result.has(to) == (to != node and (old network).has_link(node, to))
  }

  claim every to, value in result {
    arithmetic.meaning(value) == s.times(any_laps, link(arithmetic, old network, node, to))
  }

  exits = replace(edit network.leaving[node], Map())
  for to, _ in exits { network.sources[to].swap_remove(node) }

  laps = arithmetic.repeat(exits.get(node) else arithmetic.no_path())
  var onward = Map<Size, A.Value>()
  for to, value in exits {
    invariant every j: Size {
      onward.has(j) == (j != node and exits.has(j) and not _rest.has(j))
    }

    invariant every j, known in onward {
      arithmetic.meaning(known) == s.times(any_laps, link(arithmetic, old network, node, j))
    }

    if to != node { onward[to] = arithmetic.extend(laps, value) }
  }

  onward
}

// Replaces the edge from `from` to `node` with one to each place that `onward` leads.
fn reroute<A: Arithmetic>(
  edit network: Network<A.Value>,
  from: Size,
  node: Size,
  onward: Map<Size, A.Value>,
  arithmetic: A,
) {
  proved require every to, _ in onward { to != node and to < network.size() }
  claim from < network.size() and (old network).has_link(from, node)
  claim only_row_changed(network, old network, from)
  claim every to: Size {
    has_gone_on(arithmetic, network, old network, from, node, to, onward.get(to))
  }

  arrival = network.leaving[from].swap_remove(node) else panic("a source has an edge to the node")
  for to, rest in onward {
    invariant every j: Size {
      has_gone_on(
        arithmetic,
        network,
        old network,
        from,
        node,
        j,
        if _rest.has(j) { none } else { onward.get(j) },
      )
    }

    connect(edit network, from, to, arithmetic.extend(arrival, rest), arithmetic)
  }
}
