// The best value from one node to each other, for an arithmetic that chooses one of two values.
//
// It's Bellman and Ford's search with Tarjan's test for loops, on one rank of nodes at a time.
// Where no link of a rank helps, it takes the best node first, which makes it Dijkstra's.

part of path_algebra

type Search<Value: Copy + Owned> {
  values: List<Value>,
  came_by: List<Link?>,  // The tree of the best walks so far.
  states: List<NodeState>,
  queue: Heap<Turn<Value>>,
  turns_given: Size,
  now: Size,  // When the latest turn was due.
}

// A node is `stale` if a node above it in the tree has improved. That will reach it too, so it
// would be wasted work to go on from it.
type NodeState = unreached | waiting(Size) | scanned | stale

// A place in the queue. It has lapsed unless its node is still waiting with this number.
data Turn<Value> { rank: Size, value: Value?, due: Size, number: Size, node: Size }

type Searched<Value> = best(List<Value>) | helping_loop(Lap)

// A loop that begins and ends at `node`, and visits no other twice.
data Lap { node: Size, places: List<Size> }

fn best_values<A: Arithmetic>(
  corridor: Corridor,
  labels: [A.Value],
  arithmetic: A,
) -> Searched<A.Value> fails Unroutable {
  size = corridor.exits.size
  var rank_helps = List.filled(size, false)
  for link in corridor.links {
    if may_make_loop_help(corridor, link, labels, arithmetic) {
      rank_helps[corridor.ranks[link.from]] = true
    }
  }

  var search = Search<A.Value> {
    values: List.filled(size, arithmetic.no_path()),
    came_by: List.filled(size, none),
    states: List.filled(size, :unreached),
    queue: Heap(),
    turns_given: 0,
    now: 0,
  }

  search.values[corridor.start] = arithmetic.empty_path()
  enqueue(edit search, corridor.start, corridor, rank_helps, arithmetic)
  while search.queue.pop((a, b) => goes_first(arithmetic, a, b)) is some(turn) {
    if search.states[turn.node] != :waiting(turn.number) { continue }
    search.states[turn.node] = :scanned
    search.now = turn.due
    for link in corridor.exits[turn.node] {
      value = if corridor.is_backward {
        arithmetic.extend(labels[link.place], search.values[link.from])
      } else {
        arithmetic.extend(search.values[link.from], labels[link.place])
      }

      if not is_news(search, link.to, value, arithmetic) { continue }

      below = search.subtree(corridor, link.to)
      if below.has(link.from) {
        places = trace_back(search.came_by, link.to, link.from) + [link.place]
        if not does_lap_help(corridor, places, labels, arithmetic) { continue }
        return :helping_loop(Lap { node: link.to, places })
      }

      for node in below { search.states[node] = :stale }
      search.values[link.to] = value
      search.came_by[link.to] = link
      enqueue(edit search, link.to, corridor, rank_helps, arithmetic)
    }
  }

  :best(search.values)
}

// An improvement can be lost on the way down, so a stale node also takes the value that it had.
fn is_news<A: Arithmetic>(
  search: Search<A.Value>,
  node: Size,
  value: A.Value,
  arithmetic: A,
) -> Bool fails Unroutable {
  is_better(arithmetic, value, search.values[node])
    or (search.states[node] is :stale and value == search.values[node])
}

// Returns a node, and those whose values were worked out from its own.
fn Search.subtree(self, corridor: Corridor, top: Size) -> List<Size> {
  var nodes: List<Size> = [top], done = 0
  while done < nodes.size {
    node = nodes[done]
    done += 1
    if @states[node] is not :scanned { continue }
    for link in corridor.exits[node] {
      if @came_by[link.to] == link and @states[link.to] is not :stale { nodes.push(link.to) }
    }
  }

  nodes
}

// If links can help, taking the best node first could take exponential time, so those go in turn.
// A node waits longer the more exits it has, or a hub that kept improving would take up every
// round.
fn enqueue<A: Arithmetic>(
  edit search: Search<A.Value>,
  node: Size,
  corridor: Corridor,
  rank_helps: [Bool],
  arithmetic: A,
) fails Unroutable {
  rank = corridor.ranks[node]
  value: A.Value? = if rank_helps[rank] { none } else { some(search.values[node]) }
  due = search.now + corridor.exits[node].size
  turn = Turn { rank, value, due, number: search.turns_given, node }
  search.turns_given += 1
  search.states[node] = :waiting(turn.number)
  search.queue.push(turn, (a, b) => goes_first(arithmetic, a, b))
}

fn goes_first<A: Arithmetic>(arithmetic: A, a: Turn<A.Value>, b: Turn<A.Value>) -> Bool
    fails Unroutable {
  if a.rank != b.rank { return a.rank < b.rank }
  if a.value is some(one) and b.value is some(other) and one != other {
    return is_better(arithmetic, one, other)
  }

  (a.due, a.number) < (b.due, b.number)
}
