// Which of the best routes to give: the one with the fewest edges, and then the earliest.
//
// That route needn't be the best way to the nodes along it. The widest route may reach a narrow
// last edge by a short road, although a longer one is wider.

part of path_algebra

// `best` has the best value from the start to each node.
fn first_best_walk<A: Arithmetic>(
  corridor: Corridor,
  labels: [A.Value],
  arithmetic: A,
  best: [A.Value],
) -> List<Size> fails Unroutable {
  if arithmetic.keeps_every_lead() {
    return corridor.shortest_walk_by(corridor.start, corridor.end, link => {
      arithmetic.extend(best[link.from], labels[link.place]) == best[link.to]
    }) else panic("each node's best value came by some link")
  }

  :best(onward) = best_values(corridor.backward(), labels, arithmetic) else fail :loop_helps
  outlook = Outlook { best, onward, goal: best[corridor.end] }

  // Every best route is made of such links, so the first walk along them is the one if it's best.
  first = corridor.shortest_walk_by(corridor.start, corridor.end, link => {
    is_promising(
      outlook,
      link.to,
      arithmetic.extend(best[link.from], labels[link.place]),
      arithmetic,
    )
  })

  if first is some(places) and value_along(places, labels, arithmetic) == outlook.goal {
    return places
  }

  try_walks_in_order(corridor, labels, arithmetic, outlook)
}

// The best values from the start to each node, from each node to the end, and from start to end.
data Outlook<Value> { best: [Value], onward: [Value], goal: Value }

// Whether a walk that has got to `node` with this value may yet be a best route. A node's own best
// always may, since rounding could spoil the other test.
fn is_promising<A: Arithmetic>(
  outlook: Outlook<A.Value>,
  node: Size,
  value: A.Value,
  arithmetic: A,
) -> Bool {
  value == outlook.best[node] or arithmetic.extend(value, outlook.onward[node]) == outlook.goal
}

// A walk from the start, as its last link and the number of the arrival that it went on from.
data Arrival<Value> { value: Value, came_by: (Link, Size)? }

// Tries walks in the order of the rule for ties, until one ends with the best value. A walk is
// dropped if an earlier one got to its node with as good a value, but a node may still have many.
fn try_walks_in_order<A: Arithmetic>(
  corridor: Corridor,
  labels: [A.Value],
  arithmetic: A,
  outlook: Outlook<A.Value>,
) -> List<Size> fails Unroutable {
  var arrivals: List<Arrival<A.Value>> = [Arrival { value: arithmetic.empty_path(), came_by: none }]
  var so_far = List.filled(corridor.exits.size, arithmetic.no_path()), done = 0
  so_far[corridor.start] = arithmetic.empty_path()
  while done < arrivals.size {
    arrival = copy arrivals[done]
    node = if arrival.came_by is some((link, _)) { link.to } else { corridor.start }
    if node == corridor.end and arrival.value == outlook.goal { return places_of(arrivals, done) }

    for link in corridor.exits[node] {
      value = arithmetic.extend(arrival.value, labels[link.place])
      if not is_promising(outlook, link.to, value, arithmetic) { continue }
      if not is_better(arithmetic, value, so_far[link.to]) { continue }

      // Only rounding or a broken law can beat the best, and it would crowd out the real one.
      if is_better(arithmetic, value, outlook.best[link.to]) { continue }
      so_far[link.to] = value
      arrivals.push(Arrival { value, came_by: (link, done) })
    }

    done += 1
  }

  fail :breaks_laws
}

fn places_of<Value>(arrivals: [Arrival<Value>], last: Size) -> List<Size> {
  var places = List<Size>(), at = last
  while arrivals[at].came_by is some((link, earlier)) {
    places.push(link.place)
    at = earlier
  }

  places.reverse()
  places
}
