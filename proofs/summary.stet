// Why bypassing nodes in a sparse table works out `via`, and why a summary keeps its values.

part of path_algebra

spec fn Network.size(self) -> Int { @leaving.size }

spec fn Network.has_link(self, from: Size, to: Size) -> Bool {
  from < @leaving.size and @leaving[from].has(to)
}

spec fn link<A: Arithmetic>(
  arithmetic: A,
  network: Network<A.Value>,
  from: Size,
  to: Size,
) -> Amount {
  if network.has_link(from, to) {
    arithmetic.meaning(network.leaving[from][to])
  } else {
    arithmetic.semiring().zero()
  }
}

spec fn only_row_changed<Value: Copy + Owned>(
  after: Network<Value>,
  before: Network<Value>,
  from: Size,
) -> Bool {
  after.size() == before.size()
    and every i in 0..before.size() { i == from or identical(after.leaving[i], before.leaving[i]) }
}

// The network has the value of the edges between each pair.
spec fn links_edges<Node: Equal, A: Arithmetic>(
  arithmetic: A,
  network: Network<A.Value>,
  arcs: [Arc<Node>],
  nodes: [Node],
) -> Bool {
  network.size() == nodes.size and every i in 0..nodes.size {
    every j in 0..nodes.size {
      link(arithmetic, network, i, j) == direct(arithmetic.semiring(), arcs, nodes[i], nodes[j])
    }
  }
}

// One edge of `from`, once the way to `node` has been joined with the `rest` of the way to `to`.
spec fn has_gone_on<A: Arithmetic>(
  arithmetic: A,
  after: Network<A.Value>,
  before: Network<A.Value>,
  from: Size,
  node: Size,
  to: Size,
  rest: A.Value?,
) -> Bool {
  s = arithmetic.semiring()
  known = link(arithmetic, before, from, to)
  if to == node { return not after.has_link(from, to) }
  value = rest
    else return after.has_link(from, to) == before.has_link(from, to)
      and link(arithmetic, after, from, to) == known
  link(arithmetic, after, from, to)
    == s.plus(known, s.times(link(arithmetic, before, from, node), arithmetic.meaning(value)))
}

// All the edges of `from`, once `node` is bypassed. None has an end that had no edge before.
spec fn is_rerouted<A: Arithmetic>(
  arithmetic: A,
  after: Network<A.Value>,
  before: Network<A.Value>,
  from: Size,
  node: Size,
) -> Bool {
  every to in 0..before.size() {
    if from == node or to == node {
      not after.has_link(from, to)
    } else {
      link(arithmetic, after, from, to) == with_detour(
        arithmetic.semiring(),
        link(arithmetic, before, from, to),
        link(arithmetic, before, from, node),
        link(arithmetic, before, node, node),
        link(arithmetic, before, node, to),
      )
        and (not after.has_link(from, to)
          or before.has_link(from, to)
          or (before.has_link(from, node) and before.has_link(node, to)))
    }
  }
}

// The network is what the graph becomes once the `removed` nodes are bypassed.
spec fn is_without<Node: Equal, A: Arithmetic>(
  arithmetic: A,
  network: Network<A.Value>,
  arcs: [Arc<Node>],
  nodes: [Node],
  removed: [Node],
) -> Bool {
  network.size() == nodes.size and every i in 0..nodes.size {
    every j in 0..nodes.size {
      if removed.has(nodes[i]) or removed.has(nodes[j]) {
        not network.has_link(i, j)
      } else {
        link(arithmetic, network, i, j)
          == via(arithmetic.semiring(), arcs, removed, nodes[i], nodes[j])
      }
    }
  }
}

// These nodes were pending and no longer are, and the others are as they were.
spec fn are_done(is_pending: [Bool], was_pending: [Bool], nodes: [Size]) -> Bool {
  is_pending.size == was_pending.size
    and (every node in nodes { node < was_pending.size and was_pending[node] })
    and every node in 0..is_pending.size {
      is_pending[node] == (was_pending[node] and not nodes.has(node))
    }
}

spec fn direct_between<Node: Key + Copy + Owned, A: Arithmetic>(
  graph: Graph<Node, A.Value>,
  arithmetic: A,
  from: Node,
  to: Node,
) -> Amount {
  direct(arithmetic.semiring(), arcs_of(graph.edges, arithmetic), from, to)
}

// It's enough that each edge of a summary has the value of the walks through the removed nodes.
proof fn direct_edges_keep_values<Node: Key + Copy + Owned, A: Arithmetic>(
  summary: Graph<Node, A.Value>,
  whole: Graph<Node, A.Value>,
  removed: [Node],
  arithmetic: A,
) {
  spec s = arithmetic.semiring()
  spec arcs = arcs_of(whole.edges, arithmetic)

  require has_no_repeats(removed), every node in removed { whole.has_node(node) }
  require every node: Node {
    summary.has_node(node) == (whole.has_node(node) and not removed.has(node))
  }

  require every from in summary.nodes() {
    every to in summary.nodes() {
      direct_between(summary, arithmetic, from, to) == via(s, arcs, removed, from, to)
    }
  }

  claim keeps_values(summary, whole, arithmetic)

  removal_keeps_totals(
    s,
    arcs,
    whole.nodes(),
    removed,
    arcs_of(summary.edges, arithmetic),
    summary.nodes(),
  )
}
