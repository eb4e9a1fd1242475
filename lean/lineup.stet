// The order in which a lean summary's edges are looked at.

part of path_algebra

// An edge waits until it's put in the `order`, and is usable in detours once its turn there has
// come. For each edge, `stops` has the third node of the detour that put it there, if one did.
type Lineup {
  order: List<Size>,
  is_waiting: List<Bool>,
  stops: List<Size?>,
  waiting: Neighbors,
  usable: Neighbors,
}
  claim is_listing(@order, @is_waiting)

// Lists each edge's place. Those that weren't needless come first, and as far as possible, each of
// the others comes after both edges of a detour that makes it needless. If they're then left out
// from last to first, none has to stay just because its detours went before it.
fn detours_first<A: Arithmetic>(
  index: EdgeIndex<A.Value>,
  was_needless: [Bool],
  arithmetic: A,
) -> Lineup {
  claim every place in 0..was_needless.size { result.order.has(place) }
  claim every place in result.order { place < was_needless.size }

  var lineup = Lineup.new(index, was_needless), turn = 0
  for next in 0..was_needless.size {
    invariant lineup.is_waiting.size == was_needless.size
    invariant every place in 0..next { not lineup.is_waiting[place] }

    while turn < lineup.order.size {
      invariant lineup.is_waiting.size == was_needless.size
      invariant every place in 0..next { not lineup.is_waiting[place] }

      for (place, stop) in made_needless_by(lineup.order[turn], lineup, index, arithmetic) {
        invariant lineup.is_waiting.size == was_needless.size
        invariant every done in 0..next { not lineup.is_waiting[done] }

        lineup.enlist(place, index.edges[place], stop)
      }

      lineup.usable.add(index.edges[lineup.order[turn]])
      turn += 1
    }

    // Any edges that still wait are only needless by way of each other, so one has to go first.
    if lineup.is_waiting[next] { lineup.enlist(next, index.edges[next], none) }
  }

  lineup
}

fn Lineup.new<Value: Copy + Owned>(index: EdgeIndex<Value>, was_needless: [Bool]) -> Lineup {
  claim result.is_waiting.size == was_needless.size

  var order = List<Size>(), waiting = Neighbors.new(index.leaving.size)
  for place, needless in was_needless {
    invariant is_listing(order, was_needless[..place])

    if needless { waiting.add(index.edges[place]) } else { order.push(place) }
  }

  Lineup {
    order,
    is_waiting: copy was_needless,
    stops: List.filled(was_needless.size, none),
    waiting,
    usable: Neighbors.new(index.leaving.size),
  }
}

fn Lineup.enlist<Value>(edit self, place: Size, edge: Edge<Size, Value>, stop: Size?) {
  @is_waiting[place] = false
  @order.push(place)
  @stops[place] = stop
  @waiting.remove(edge)
}

// Returns the waiting edges that a detour along `leg` and a usable edge makes needless, each with
// that detour's third node.
fn made_needless_by<A: Arithmetic>(
  leg: Size,
  lineup: Lineup,
  index: EdgeIndex<A.Value>,
  arithmetic: A,
) -> List<(Size, Size)> {
  Edge { from, to, label } = index.edges[leg]
  var needless = List<(Size, Size)>()
  for end in lineup.waiting.leaving[from].shared_with(lineup.usable.leaving[to]) {
    direct = index.leaving[from][end]
    if arithmetic.makes_needless(label, index.leaving[to][end].label, direct.label) {
      needless.push((direct.place, to))
    }
  }

  for start in lineup.waiting.entering[to].shared_with(lineup.usable.entering[from]) {
    direct = index.entering[to][start]
    if arithmetic.makes_needless(index.entering[from][start].label, label, direct.label) {
      needless.push((direct.place, from))
    }
  }

  needless
}

// A set of edges, as the far ends of those at each node. It leaves out loops, as the index does.
data Neighbors { leaving: List<NodeSet>, entering: List<NodeSet> }

fn Neighbors.new(node_count: Size) -> Neighbors {
  empty = List.filled(node_count, NodeSet.new())
  Neighbors { leaving: empty, entering: empty }
}

fn Neighbors.add<Value>(edit self, edge: Edge<Size, Value>) {
  if edge.from == edge.to { return }
  @leaving[edge.from].add(edge.to)
  @entering[edge.to].add(edge.from)
}

fn Neighbors.remove<Value>(edit self, edge: Edge<Size, Value>) {
  @leaving[edge.from].remove(edge.to)
  @entering[edge.to].remove(edge.from)
}
