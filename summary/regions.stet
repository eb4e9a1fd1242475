// Elimination of one dense region in a full table of its own. A network of several such regions is
// still sparse as a whole, and one table for all of it would be mostly waste.

part of path_algebra

// The `interior` nodes are to be bypassed together, and the `rim` has their other neighbors.
type Region { interior: List<Size>, rim: List<Size> }

// Replaces the edges of a region's interior with ones that go around it.
fn bypass_region<A: Arithmetic>(edit network: Network<A.Value>, region: Region, arithmetic: A) {
  proved require is_region_of(region, network)
  claim is_bypassed(arithmetic, network, old network, region)

  rim = region.rim
  rows = rows_around(network, region, arithmetic)
  cut_out(edit network, region.interior, rim)
  spec cut = network
  for i, from in rim {
    invariant is_relabeled(arithmetic, network, cut, old network, region, i, 0)

    for j, to in rim {
      invariant is_relabeled(arithmetic, network, cut, old network, region, i, j)

      relabel(edit network, from, to, rows[i][j], arithmetic)
    }
  }
}

// Returns a table that begins with the rim, and has had the interior eliminated from it.
fn rows_around<A: Arithmetic>(
  network: Network<A.Value>,
  region: Region,
  arithmetic: A,
) -> List<List<A.Value>> {
  spec rim = region.rim

  proved require is_enclosed(network, region.interior, rim)
  claim is_square(result, rim.size + region.interior.size)
  claim every i in 0..rim.size {
    every j in 0..rim.size {
      arithmetic.meaning(result[i][j])
        == around(arithmetic, network, region.interior, rim[i], rim[j])
    }
  }

  members = region.rim + region.interior
  var rows = members.map(from => members.map(to => label_of(network, from, to, arithmetic)))
  numbers = List<Size>.filled_by(region.interior.size, at => region.rim.size + at)
  prove every i in 0..rim.size {
    every j in 0..rim.size {
      through(arithmetic, rows, numbers, i, j)
        == around(arithmetic, network, region.interior, rim[i], rim[j])
    }
  } by {
    through_is_around(arithmetic, rows, numbers, network, members, region.interior, i, j)
  }

  eliminate(edit rows, numbers, arithmetic)
  rows
}

fn label_of<A: Arithmetic>(
  network: Network<A.Value>,
  from: Size,
  to: Size,
  arithmetic: A,
) -> A.Value {
  claim arithmetic.meaning(result) == link(arithmetic, network, from, to)

  network.leaving[from].get(to) else arithmetic.no_path()
}

// Removes each edge of the `interior` nodes.
fn cut_out<Value: Copy + Owned>(edit network: Network<Value>, interior: [Size], rim: [Size]) {
  proved require is_enclosed(network, interior, rim)
  claim is_cut(network, old network, interior, interior, rim)

  for at, node in interior {
    invariant is_cut(network, old network, interior[..at], interior, [])

    network.leaving[node] = Map()
  }

  for at, neighbor in rim {
    invariant is_cut(network, old network, interior, interior, rim[..at])

    spec before = network
    for done, node in interior {
      invariant is_cut(network, before, [], interior[..done], [neighbor])

      disconnect(edit network, neighbor, node)
    }
  }

  for node in interior {
    invariant is_cut(network, old network, interior, interior, rim)

    network.sources[node] = Set()
  }
}

// Removes any edge to a node that has lost its exits, and forgets the one that came from it.
fn disconnect<Value: Copy + Owned>(edit network: Network<Value>, neighbor: Size, node: Size) {
  proved require neighbor < network.size() and node < network.size()
  proved require not network.has_link(node, neighbor)
  claim is_cut(network, old network, [], [node], [neighbor])

  _ = network.leaving[neighbor].swap_remove(node)
  network.sources[neighbor].swap_remove(node)
}

// Adds an edge, or replaces the one that's there.
fn relabel<A: Arithmetic>(
  edit network: Network<A.Value>,
  from: Size,
  to: Size,
  value: A.Value,
  arithmetic: A,
) {
  proved require from < network.size() and to < network.size()
  claim network.size() == (old network).size()
  claim link(arithmetic, network, from, to) == arithmetic.meaning(value)
  claim every i: Size {
    every j: Size {
      (i == from and j == to) or is_same_link(network, old network, i, j)
    }
  }

  if value == arithmetic.no_path() and not network.leaving[from].has(to) { return }
  network.leaving[from][to] = value
  network.sources[to].add(from)
}
