// The order in which a lean summary's edges are looked at.

part of path_algebra

// An edge waits until it's put in the `order`, and is usable in detours once its turn there has
// come. For each edge, `stops` has the third node of the detour that put it there, if one did.
type Lineup {
  order: List<Size>,
  is_waiting: List<Bool>,
  stops: List<Size?>,
  waiting: Neighbors,
  usable: Neighbors,
}
  claim is_listing(@order, @is_waiting)

// Lists each edge's place. Those that aren't spare come first, and as far as possible, each of the
// others comes after both edges of a detour that's as good. If they're then left out from last to
// first, none has to stay just because its detours went before it.
fn detours_first<A: Arithmetic>(
  index: EdgeIndex<A.Value>,
  is_spare: [Bool],
  arithmetic: A,
) -> Lineup {
  claim every place in 0..is_spare.size { result.order.has(place) }
  claim every place in result.order { place < is_spare.size }

  var lineup = Lineup.new(index, is_spare), turn = 0
  for next in 0..is_spare.size {
    invariant lineup.is_waiting.size == is_spare.size
    invariant every place in 0..next { not lineup.is_waiting[place] }

    while turn < lineup.order.size {
      invariant lineup.is_waiting.size == is_spare.size
      invariant every place in 0..next { not lineup.is_waiting[place] }

      for (place, stop) in outdone_through(lineup.order[turn], lineup, index, arithmetic) {
        invariant lineup.is_waiting.size == is_spare.size
        invariant every done in 0..next { not lineup.is_waiting[done] }

        lineup.enlist(place, index.edges[place], stop)
      }

      lineup.usable.add(index.edges[lineup.order[turn]])
      turn += 1
    }

    // Any edges that still wait are only needless by way of each other, so one has to go first.
    if lineup.is_waiting[next] { lineup.enlist(next, index.edges[next], none) }
  }

  lineup
}

fn Lineup.new<Value: Copy + Owned>(index: EdgeIndex<Value>, is_spare: [Bool]) -> Lineup {
  claim result.is_waiting.size == is_spare.size

  var order = List<Size>(), waiting = Neighbors.new(index.leaving.size)
  for place, spare in is_spare {
    invariant is_listing(order, is_spare[..place])

    if spare { waiting.add(index.edges[place]) } else { order.push(place) }
  }

  Lineup {
    order,
    is_waiting: copy is_spare,
    stops: List.filled(is_spare.size, none),
    waiting,
    usable: Neighbors.new(index.leaving.size),
  }
}

fn Lineup.enlist<Value>(edit self, place: Size, edge: Edge<Size, Value>, stop: Size?) {
  @is_waiting[place] = false
  @order.push(place)
  @stops[place] = stop
  @waiting.remove(edge)
}

// Returns the waiting edges that are no better than a detour along `leg` and a usable edge, each
// with that detour's third node.
fn outdone_through<A: Arithmetic>(
  leg: Size,
  lineup: Lineup,
  index: EdgeIndex<A.Value>,
  arithmetic: A,
) -> List<(Size, Size)> {
  Edge { from, to, label } = index.edges[leg]
  var outdone = List<(Size, Size)>()
  for end in lineup.waiting.leaving[from].shared_with(lineup.usable.leaving[to]) {
    direct = index.leaving[from][end]
    if arithmetic.is_detour_as_good(label, index.leaving[to][end].label, direct.label) {
      outdone.push((direct.place, to))
    }
  }

  for start in lineup.waiting.entering[to].shared_with(lineup.usable.entering[from]) {
    direct = index.entering[to][start]
    if arithmetic.is_detour_as_good(index.entering[from][start].label, label, direct.label) {
      outdone.push((direct.place, from))
    }
  }

  outdone
}

// A set of edges, as the far ends of those at each node. It leaves out loops, as the index does.
data Neighbors { leaving: List<NodeSet>, entering: List<NodeSet> }

fn Neighbors.new(node_count: Size) -> Neighbors {
  empty = List.filled(node_count, NodeSet.new())
  Neighbors { leaving: empty, entering: empty }
}

fn Neighbors.add<Value>(edit self, edge: Edge<Size, Value>) {
  if edge.from == edge.to { return }
  @leaving[edge.from].add(edge.to)
  @entering[edge.to].add(edge.from)
}

fn Neighbors.remove<Value>(edit self, edge: Edge<Size, Value>) {
  @leaving[edge.from].remove(edge.to)
  @entering[edge.to].remove(edge.from)
}
