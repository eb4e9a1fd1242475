// A graph's shape without its labels, and the searches of it that closures and routes share.

// An edge between numbered nodes. `place` is where it is in the graph's edges.
pub data Link { place: Size, from: Size, to: Size }

pub fn reversed(link: Link) -> Link { Link { place: link.place, from: link.to, to: link.from } }

pub fn exits_of(node_count: Size, links: [Link]) -> List<List<Link>> {
  var exits = List.filled(node_count, List<Link>())
  for link in links { exits[link.from].push(link) }
  exits
}

// Where a depth-first search stands at a node: it has followed this many of the node's exits.
pub data Visit { node: Size, followed: Size }

// Marks the nodes that `start` leads to, and returns those that are new, in the order that a
// depth-first search finishes with them. It doesn't recurse, since a path may be very long.
pub fn explore(exits: [List<Link>], start: Size, edit is_seen: [Bool]) -> List<Size> {
  var finished = List<Size>(), path: List<Visit> = [Visit { node: start, followed: 0 }]
  is_seen[start] = true
  while path.pop() is some(visit) {
    link = exits[visit.node].get(visit.followed) else {
      finished.push(visit.node)
      continue
    }

    path.push(Visit { ..visit, followed: visit.followed + 1 })
    if is_seen[link.to] { continue }
    is_seen[link.to] = true
    path.push(Visit { node: link.to, followed: 0 })
  }

  finished
}

// Gives nodes the same rank if each leads to the other. No link goes to a lower rank.
pub fn rank_nodes(node_count: Size, links: [Link]) -> List<Size> {
  exits = exits_of(node_count, links)
  var finished = List<Size>(), is_seen = List.filled(node_count, false)
  for node in 0..node_count {
    if not is_seen[node] { finished.append(explore(exits, node, edit is_seen)) }
  }

  ranks_of(exits_of(node_count, links.map(reversed)), finished)
}

// Kosaraju's algorithm for strongly connected components.
pub fn ranks_of(entrances: [List<Link>], finished: [Size]) -> List<Size> {
  var ranks = List<Size>.filled(entrances.size, 0), is_ranked = List.filled(entrances.size, false)
  for rank, node in finished.reversed() {
    if is_ranked[node] { continue }
    for member in explore(entrances, node, edit is_ranked) { ranks[member] = rank }
  }

  ranks
}
