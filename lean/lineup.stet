// The order in which a lean summary's edges are looked at.

part of path_algebra

// `order` has each edge's place. For each place, `stops` has the third node of the detour that put
// the edge where it is in the order, if one did.
data Lineup { order: List<Size>, stops: List<Size?> }

// A lineup that's being made. An edge waits until it's put in the `order`, and is usable in detours
// once its turn there has come.
type Draft {
  order: List<Size>,
  is_waiting: List<Bool>,
  stops: List<Size?>,
  waiting: EdgeSet,
  usable: EdgeSet,
}
  claim is_listing(@order, @is_waiting)

// Lists each edge's place. Those that weren't needless come first, and as far as possible, each of
// the others comes after both edges of a detour that makes it needless. If they're then left out
// from last to first, none has to stay just because its detours went before it.
fn detours_first<A: Arithmetic>(
  index: EdgeIndex<A.Value>,
  was_needless: [Bool],
  arithmetic: A,
) -> Lineup {
  claim every place in 0..was_needless.size { result.order.has(place) }
  claim every place in result.order { place < was_needless.size }

  var draft = Draft.new(index, was_needless), turn = 0
  for next in 0..was_needless.size {
    invariant draft.is_waiting.size == was_needless.size
    invariant every place in 0..next { not draft.is_waiting[place] }

    while turn < draft.order.size {
      invariant draft.is_waiting.size == was_needless.size
      invariant every place in 0..next { not draft.is_waiting[place] }

      for (place, stop) in made_needless_by(draft.order[turn], draft, index, arithmetic) {
        invariant draft.is_waiting.size == was_needless.size
        invariant every done in 0..next { not draft.is_waiting[done] }

        draft.enlist(place, index.edges[place], stop)
      }

      draft.usable.add(index.edges[draft.order[turn]])
      turn += 1
    }

    // Any edges that still wait are only needless by way of each other, so one has to go first.
    if draft.is_waiting[next] { draft.enlist(next, index.edges[next], none) }
  }

  Lineup { order: take draft.order, stops: take draft.stops }
}

fn Draft.new<Value: Copy + Owned>(index: EdgeIndex<Value>, was_needless: [Bool]) -> Draft {
  claim result.is_waiting.size == was_needless.size

  var order = List<Size>(), waiting = EdgeSet.new(index.leaving.size)
  for place, needless in was_needless {
    invariant is_listing(order, was_needless[..place])

    if needless { waiting.add(index.edges[place]) } else { order.push(place) }
  }

  Draft {
    order,
    is_waiting: copy was_needless,
    stops: List.filled(was_needless.size, none),
    waiting,
    usable: EdgeSet.new(index.leaving.size),
  }
}

fn Draft.enlist<Value>(edit self, place: Size, edge: Edge<Size, Value>, stop: Size?) {
  @is_waiting[place] = false
  @order.push(place)
  @stops[place] = stop
  @waiting.remove(edge)
}

// Returns the waiting edges that a detour along `leg` and a usable edge makes needless, each with
// that detour's third node.
fn made_needless_by<A: Arithmetic>(
  leg: Size,
  draft: Draft,
  index: EdgeIndex<A.Value>,
  arithmetic: A,
) -> List<(Size, Size)> {
  Edge { from, to, label } = index.edges[leg]
  var needless = List<(Size, Size)>()
  for end in draft.waiting.leaving[from].shared_with(draft.usable.leaving[to]) {
    direct = index.leaving[from][end]
    if arithmetic.makes_needless(label, index.leaving[to][end].label, direct.label) {
      needless.push((direct.place, to))
    }
  }

  for start in draft.waiting.entering[to].shared_with(draft.usable.entering[from]) {
    direct = index.entering[to][start]
    if arithmetic.makes_needless(index.entering[from][start].label, label, direct.label) {
      needless.push((direct.place, from))
    }
  }

  needless
}
