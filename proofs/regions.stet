// Why a region's own table does what bypassing its interior nodes one by one would.

part of path_algebra

// No edge joins the `interior` to a node that's neither in it nor on the `rim`.
spec fn is_enclosed<Value: Copy + Owned>(
  network: Network<Value>,
  interior: [Size],
  rim: [Size],
) -> Bool {
  (every node in interior { node < network.size() })
    and (every node in rim { node < network.size() and not interior.has(node) })
    and every node in interior {
      every other: Size {
        if network.are_joined(node, other) { interior.has(other) or rim.has(other) }
      }
    }
}

spec fn Network.are_joined(self, one: Size, other: Size) -> Bool {
  @has_link(one, other) or @has_link(other, one)
}

spec fn is_region_of<Value: Copy + Owned>(region: Region, network: Network<Value>) -> Bool {
  is_enclosed(network, region.interior, region.rim)
    and has_no_repeats(region.interior)
    and every node in region.rim {
      any other in region.interior { network.are_joined(node, other) }
    }
}

// Like `via`, but it starts from a network.
spec fn around<A: Arithmetic>(
  arithmetic: A,
  network: Network<A.Value>,
  order: [Size],
  from: Size,
  to: Size,
) -> Amount {
  node = order.last() else return link(arithmetic, network, from, to)
  earlier = order[..order.size - 1]
  with_detour(
    arithmetic.semiring(),
    around(arithmetic, network, earlier, from, to),
    around(arithmetic, network, earlier, from, node),
    around(arithmetic, network, earlier, node, node),
    around(arithmetic, network, earlier, node, to),
  )
}

// `after` is what `before` becomes once a region's interior is bypassed.
spec fn is_bypassed<A: Arithmetic>(
  arithmetic: A,
  after: Network<A.Value>,
  before: Network<A.Value>,
  region: Region,
) -> Bool {
  after.size() == before.size() and every from: Size {
    every to: Size {
      if region.interior.has(from) or region.interior.has(to) {
        not after.has_link(from, to)
      } else if region.rim.has(from) and region.rim.has(to) {
        link(arithmetic, after, from, to) == around(arithmetic, before, region.interior, from, to)
      } else {
        is_same_link(after, before, from, to)
      }
    }
  }
}

spec fn is_same_link<Value: Copy + Owned>(
  after: Network<Value>,
  before: Network<Value>,
  from: Size,
  to: Size,
) -> Bool {
  after.has_link(from, to) == before.has_link(from, to)
    and if after.has_link(from, to) { identical(after.leaving[from][to], before.leaving[from][to]) }
}

// The `emptied` nodes have lost their exits, and those in `starts` their edges to the `ends`.
spec fn is_cut<Value: Copy + Owned>(
  after: Network<Value>,
  before: Network<Value>,
  emptied: [Size],
  ends: [Size],
  starts: [Size],
) -> Bool {
  after.size() == before.size() and every from: Size {
    every to: Size {
      if emptied.has(from) or (starts.has(from) and ends.has(to)) {
        not after.has_link(from, to)
      } else {
        is_same_link(after, before, from, to)
      }
    }
  }
}

// The pairs of the rim have their new labels, up to the one at `row` and `column`.
spec fn is_relabeled<A: Arithmetic>(
  arithmetic: A,
  after: Network<A.Value>,
  cut: Network<A.Value>,
  before: Network<A.Value>,
  region: Region,
  row: Int,
  column: Int,
) -> Bool {
  rim = region.rim
  after.size() == cut.size()
    and (every i in 0..rim.size {
      every j in 0..rim.size {
        if i < row or (i == row and j < column) {
          link(arithmetic, after, rim[i], rim[j])
            == around(arithmetic, before, region.interior, rim[i], rim[j])
        }
      }
    })
    and every from: Size {
      every to: Size {
        (rim.has(from) and rim.has(to)) or is_same_link(after, cut, from, to)
      }
    }
}

// The table has the network's value for each pair of the `members`.
spec fn holds_links<A: Arithmetic>(
  arithmetic: A,
  rows: [List<A.Value>],
  network: Network<A.Value>,
  members: [Size],
) -> Bool {
  is_square(rows, members.size) and every i in 0..members.size {
    every j in 0..members.size {
      arithmetic.meaning(rows[i][j]) == link(arithmetic, network, members[i], members[j])
    }
  }
}

proof fn through_is_around<A: Arithmetic>(
  arithmetic: A,
  rows: [List<A.Value>],
  numbers: [Size],
  network: Network<A.Value>,
  members: [Size],
  order: [Size],
  from: Int,
  to: Int,
) {
  require holds_links(arithmetic, rows, network, members)
  require 0 <= from < members.size, 0 <= to < members.size, numbers.size == order.size
  require every at, number in numbers { number < members.size and members[number] == order[at] }
  decreases numbers.size

  claim through(arithmetic, rows, numbers, from, to)
    == around(arithmetic, network, order, members[from], members[to])

  if numbers.last() is some(node) {
    last = numbers.size - 1
    through_is_around(arithmetic, rows, numbers[..last], network, members, order[..last], from, to)
    through_is_around(
      arithmetic,
      rows,
      numbers[..last],
      network,
      members,
      order[..last],
      from,
      node,
    )
    through_is_around(
      arithmetic,
      rows,
      numbers[..last],
      network,
      members,
      order[..last],
      node,
      node,
    )
    through_is_around(arithmetic, rows, numbers[..last], network, members, order[..last], node, to)
  }
}

// Bypassing nodes gives nothing to a pair if one of its ends has no edge with any of them.
proof fn far_links_stay<A: Arithmetic>(
  arithmetic: A,
  network: Network<A.Value>,
  order: [Size],
  from: Size,
  to: Size,
) {
  require (every node in order { not network.has_link(from, node) })
    or every node in order { not network.has_link(node, to) }
  decreases order.size

  claim around(arithmetic, network, order, from, to) == link(arithmetic, network, from, to)

  node = order.last() else return
  earlier = order[..order.size - 1]
  no_path_laws(arithmetic.semiring())
  far_links_stay(arithmetic, network, earlier, from, to)
  if every other in order { not network.has_link(from, other) } {
    far_links_stay(arithmetic, network, earlier, from, node)
  } else {
    far_links_stay(arithmetic, network, earlier, node, to)
  }
}

proof fn around_is_via<Node: Equal, A: Arithmetic>(
  arithmetic: A,
  network: Network<A.Value>,
  arcs: [Arc<Node>],
  nodes: [Node],
  removed: [Node],
  order: [Size],
  gone: [Node],
  from: Size,
  to: Size,
) {
  require is_without(arithmetic, network, arcs, nodes, removed), from < nodes.size, to < nodes.size
  require not removed.has(nodes[from]), not removed.has(nodes[to]), gone.size == order.size
  require every at, node in order {
    node < nodes.size and nodes[node] == gone[at] and not removed.has(gone[at])
  }

  decreases order.size

  claim around(arithmetic, network, order, from, to)
    == via(arithmetic.semiring(), arcs, removed + gone, nodes[from], nodes[to])

  node = order.last() else return
  last = order.size - 1
  around_is_via(arithmetic, network, arcs, nodes, removed, order[..last], gone[..last], from, to)
  around_is_via(arithmetic, network, arcs, nodes, removed, order[..last], gone[..last], from, node)
  around_is_via(arithmetic, network, arcs, nodes, removed, order[..last], gone[..last], node, node)
  around_is_via(arithmetic, network, arcs, nodes, removed, order[..last], gone[..last], node, to)
}

// Bypassing a region adds its interior, which is `gone`, to the nodes that have been removed.
proof fn one_more_region<Node: Equal, A: Arithmetic>(
  arithmetic: A,
  after: Network<A.Value>,
  before: Network<A.Value>,
  region: Region,
  arcs: [Arc<Node>],
  nodes: [Node],
  removed: [Node],
  gone: [Node],
) {
  require is_without(arithmetic, before, arcs, nodes, removed), has_no_repeats(nodes)
  require is_region_of(region, before), is_bypassed(arithmetic, after, before, region)
  require gone.size == region.interior.size, has_no_repeats(removed)
  require every at, node in region.interior {
    nodes[node] == gone[at] and not removed.has(gone[at])
  }

  claim is_without(arithmetic, after, arcs, nodes, removed + gone)
  claim has_no_repeats(removed + gone)

  prove every i in 0..nodes.size { gone.has(nodes[i]) == region.interior.has(i) }
  prove every node in region.rim { not removed.has(nodes[node]) }
  prove every i in 0..nodes.size {
    every j in 0..nodes.size {
      if not (removed + gone).has(nodes[i]) and not (removed + gone).has(nodes[j]) {
        link(arithmetic, after, i, j)
          == via(arithmetic.semiring(), arcs, removed + gone, nodes[i], nodes[j])
      }
    }
  } by {
    around_is_via(arithmetic, before, arcs, nodes, removed, region.interior, gone, i, j)
    if not (region.rim.has(i) and region.rim.has(j)) {
      far_links_stay(arithmetic, before, region.interior, i, j)
    }
  }
}
