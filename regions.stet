// Elimination of one dense region in a full table of its own. A network of several such regions is
// still sparse as a whole, and one table for all of it would be mostly waste.

part of path_algebra

// The `interior` nodes are to be bypassed together. They and all their neighbors are `members`.
type Region { members: Numbering<Size>, interior: List<Size> }

// With fewer nodes to bypass, filling a region's table and reading it back doesn't pay.
const least_interior = 32

// A search that's in vain says how many edges it read.
type Gathered = members(Numbering<Size>) | in_vain(Int)

// A pending member, and the far end of each of its edges that leads to no member.
data Prospect { strangers: List<Size> }

// Gathers members around `seed`, until over three quarters of the pending ones have no neighbor
// outside. A piece of a strip or a grid seldom gets so far, and is best left sparse.
fn gather_members<Value: Copy + Owned>(
  seed: Size,
  network: Network<Value>,
  is_pending: [Bool],
  most_members: Int,
) -> Gathered {
  var members = Numbering<Size>.new(), prospects = List<Prospect>()
  var listed = 0, enclosed = 0, reads = 0
  members.add(seed)
  while members.nodes.size <= most_members {
    for node in members.nodes[listed..] {
      if is_pending[node] and network.degree(node) <= 2 * most_members {
        strangers = network.sources[node].keys() + network.leaving[node].keys()
        prospects.push(Prospect { strangers })
      }
    }

    listed = members.nodes.size
    for edit prospect in prospects {
      reads += prospect.strangers.size
      prospect.strangers.retain(node => not members.numbers.has(node))
      if prospect.strangers.is_empty() { enclosed += 1 }
    }

    prospects.retain(prospect => not prospect.strangers.is_empty())
    if enclosed >= least_interior + 3 * prospects.size { return :members(members) }

    // A member with many strangers may be the way into another region, so it waits for the rest.
    fewest = prospects.map(prospect => prospect.strangers.size).min() else break
    for prospect in prospects {
      if prospect.strangers.size > max(fewest, listed / 16) { continue }
      for stranger in prospect.strangers { members.add(stranger) }
    }
  }

  :in_vain(reads)
}

fn Network.degree(self, node: Size) -> Int { @sources[node].size + @leaving[node].size }

fn Region.of<Value: Copy + Owned>(
  take members: Numbering<Size>,
  network: Network<Value>,
  is_pending: [Bool],
) -> Region {
  require every node in members.nodes { node < network.leaving.size and node < is_pending.size }

  interior = members.nodes.filter(node => {
    is_pending[node]
      and network.sources[node].all(from => members.numbers.has(from))
      and network.leaving[node].all((to, _) => members.numbers.has(to))
  })

  Region { members, interior }
}

// Replaces the edges of a region's interior with ones that go around it.
fn bypass_region<A: Arithmetic>(edit network: Network<A.Value>, region: Region, arithmetic: A) {
  members = region.members
  var rows = members.nodes.map(from => {
    members.nodes.map(to => copy network.leaving[from].get(to) else arithmetic.no_path())
  })

  eliminate(edit rows, region.interior.map(node => members.numbers[node]), arithmetic)

  interior = Set.of(region.interior)
  rim = members.nodes.filter(node => not interior.has(node))
  cut_out(edit network, region.interior, rim)
  for from in rim {
    for to in rim {
      value = rows[members.numbers[from]][members.numbers[to]]
      relabel(edit network, from, to, value, arithmetic)
    }
  }
}

// Removes each edge of the `interior` nodes, whose other neighbors are all in `rim`.
fn cut_out<Value: Copy + Owned>(edit network: Network<Value>, interior: [Size], rim: [Size]) {
  for node in interior { network.leaving[node] = Map() }
  for neighbor in rim {
    for node in interior {
      _ = network.leaving[neighbor].swap_remove(node)
      network.sources[neighbor].swap_remove(node)
    }
  }

  for node in interior { network.sources[node] = Set() }
}

// Adds an edge, or replaces the one that's there.
fn relabel<A: Arithmetic>(
  edit network: Network<A.Value>,
  from: Size,
  to: Size,
  value: A.Value,
  arithmetic: A,
) {
  if value == arithmetic.no_path() and not network.leaving[from].has(to) { return }
  network.leaving[from][to] = value
  network.sources[to].add(from)
}
