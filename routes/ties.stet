// Which of the best routes to give: the one with the fewest edges, and then the earliest.
//
// That route needn't be the best way to the nodes along it. The widest route may reach a narrow
// last edge by a short road, although a longer one is wider.

part of path_algebra

// A walk from the start, as its last link and the number of the arrival that it went on from.
data Arrival<Value> { value: Value, came_by: (Link, Size)? }

// Tries walks in the order of the rule for ties, until one ends with the best value. A walk is
// dropped if an earlier one got to its node with as good a value. `best` has each node's best.
fn first_best_walk<A: Arithmetic>(
  corridor: Corridor,
  labels: [A.Value],
  arithmetic: A,
  best: [A.Value],
) -> List<Size> fails Unroutable {
  var arrivals: List<Arrival<A.Value>> = [Arrival { value: arithmetic.empty_path(), came_by: none }]
  var so_far = List.filled(best.size, arithmetic.no_path()), done = 0
  so_far[corridor.start] = arithmetic.empty_path()
  while done < arrivals.size {
    arrival = copy arrivals[done]
    node = if arrival.came_by is some((link, _)) { link.to } else { corridor.start }
    if node == corridor.end and arrival.value == best[node] { return places_of(arrivals, done) }

    for link in corridor.exits[node] {
      value = arithmetic.extend(arrival.value, labels[link.place])
      if not is_better(arithmetic, value, so_far[link.to]) { continue }

      // Only rounding or a broken law can beat the best, and it would crowd out the real one.
      if is_better(arithmetic, value, best[link.to]) { continue }
      so_far[link.to] = value
      arrivals.push(Arrival { value, came_by: (link, done) })
    }

    done += 1
  }

  fail :breaks_laws
}

fn places_of<Value>(arrivals: [Arrival<Value>], last: Size) -> List<Size> {
  var places = List<Size>(), at = last
  while arrivals[at].came_by is some((link, earlier)) {
    places.push(link.place)
    at = earlier
  }

  places.reverse()
  places
}
