// The walks that a count is made of, or the cause of an infinite one.

part of path_algebra

fn checked_walks<Node: Key + Copy + Owned>(
  graph: Graph<Node, Count>,
  corridor: Corridor,
  from: Node,
  to: Node,
  limit: Int,
) -> Walks {
  claim are_true_walks(graph, result, from, to)

  answer = walks_along(corridor, graph.edges.map(edge => edge.label), limit)
  if not are_true_walks(graph, answer, from, to) { panic("a walk is wrong") }
  answer
}

fn walks_along(corridor: Corridor, labels: [Count], limit: Int) -> Walks {
  if corridor.links.first_where(link => labels[link.place].is_infinite()) is some(link) {
    return :endless(Cause.through(corridor, link))
  }

  if corridor.links.first_where(link => corridor.is_on_loop(link)) is some(link) {
    lap = [link.place] + corridor.shortest_walk(link.to, link.from)
    return :endless(Cause.around(corridor, link.from, lap))
  }

  (walks, has_more) = corridor.first_walks(limit)
  :found(Listing {
    walks: walks.map(edges => Route { edges, value: worth(edges, labels) }),
    has_more,
  })
}

// Multiplying by halves keeps a long walk from working on a huge number at every edge.
fn worth(places: [Size], labels: [Count]) -> Count {
  claim terminates
  decreases places.size

  if places.is_empty() { return Count.of(1) }
  if places is [place] { return labels[place] }
  half = places.size / 2
  Counted {}.extend(worth(places[..half], labels), worth(places[half..], labels))
}
