// Whether a loop between the pair helps. A best route asks that in up to three stages:
//
// 1. Before the search, `may_make_loop_help` looks at each link. If it finds none, and idle loops
//    don't help either, then no loop does. That lets `unrivaled_walk` skip the search on a chain,
//    and lets `best_values` take the best node first.
// 2. During the search, `best_values` may find that going around a loop once improves a node's
//    value. It stops there, if `does_lap_help` agrees.
// 3. After a search that met no such loop, `is_overrated` asks whether `repeat` makes more of one.
//    A search can't see that, since one lap changes nothing, so this may take elimination.
//
// `best_along` gives a loop from stage 2 as the cause, if the arithmetic has an `endless_value`.
// Otherwise it refuses the route, as it always does for stage 3.

part of path_algebra

// Whether a link is on a loop, and is better than staying put. The comparison comes first, so that
// a label which combines with staying put is refused wherever it is in the corridor.
fn may_make_loop_help<A: Arithmetic>(
  corridor: Corridor,
  link: Link,
  labels: [A.Value],
  arithmetic: A,
) -> Bool fails Unroutable {
  is_better(arithmetic, labels[link.place], arithmetic.empty_path()) and corridor.is_on_loop(link)
}

// Whether going around these places once is better than staying put. Rounding can improve a node's
// value around a loop that isn't.
fn does_lap_help<A: Arithmetic>(
  corridor: Corridor,
  places: [Size],
  labels: [A.Value],
  arithmetic: A,
) -> Bool fails Unroutable {
  lap = value_along(
    if corridor.is_backward { places.reversed() } else { places },
    labels,
    arithmetic,
  )
  is_better(arithmetic, lap, arithmetic.empty_path())
}

// Whether `repeat` gives the pair a better value than `best`, which is that of its best walk.
fn is_overrated<A: Arithmetic>(
  corridor: Corridor,
  labels: [A.Value],
  arithmetic: A,
  best: A.Value,
) -> Bool {
  if not corridor.links.any(link => corridor.is_on_loop(link)) { return false }
  if do_idle_loops_help(arithmetic) {
    return value_by_elimination(corridor, labels, arithmetic) != best
  }

  // If no lead is ever lost, the search has already seen any loop that helps.
  if arithmetic.keeps_every_lead() or not may_gain_all_round(corridor, labels, arithmetic) {
    return false
  }

  // Rounding can also make the two differ, but then it does so without `repeat`.
  value = value_by_elimination(corridor, labels, arithmetic)
  value != best and value != value_by_elimination(corridor, labels, WithoutRepeats { arithmetic })
}

// Whether `repeat` gets something from a loop that's as good as staying put. If not, then the laws
// say that it gets nothing from a worse one.
fn do_idle_loops_help<A: Arithmetic>(arithmetic: A) -> Bool {
  arithmetic.repeat(arithmetic.empty_path()) != arithmetic.empty_path()
}

// Gains that are still spreading after this many steps for each link are left to elimination.
const steps_per_link = 4

// Whether there may be a loop whose links each end some walk that's a gain. Any other loop is no
// gain if it's taken to end at the right link, so by the laws, it adds nothing to its walks. That
// saves a large graph with a few negative costs from elimination.
fn may_gain_all_round<A: Arithmetic>(corridor: Corridor, labels: [A.Value], arithmetic: A) -> Bool {
  var pending = Deque.of(corridor.links.filter(link => {
    corridor.is_on_loop(link) and is_gain(arithmetic, labels[link.place])
  }))

  if pending.is_empty() { return false }

  // For each node, the choice among the walks that end there, wherever they start.
  var gains = List.filled(corridor.exits.size, arithmetic.empty_path()), gaining = List<Link>()
  var steps_left = steps_per_link * corridor.links.size
  while pending.pop_front() is some(link) {
    value = arithmetic.extend(gains[link.from], labels[link.place])
    if not is_gain(arithmetic, value) { continue }
    gaining.push(link)

    gain = arithmetic.choose(gains[link.to], value)
    if gain == gains[link.to] { continue }
    gains[link.to] = gain
    steps_left -= corridor.exits[link.to].size
    if steps_left < 0 { return true }
    for next in corridor.exits[link.to] {
      if corridor.is_on_loop(next) { pending.push_back(next) }
    }
  }

  ranks = rank_nodes(corridor.exits.size, gaining)
  gaining.any(link => ranks[link.from] == ranks[link.to])
}

fn value_by_elimination<A: Arithmetic>(
  corridor: Corridor,
  labels: [A.Value],
  arithmetic: A,
) -> A.Value {
  var graph = Graph<Int, A.Value>.new()
  for link in corridor.links { graph.add_edge(link.from, link.to, labels[link.place]) }
  summary = summarize(graph, arithmetic, [corridor.start, corridor.end]) catch UnknownNode(_) {
    panic("a link has each end")
  }

  closure(summary, arithmetic).get(corridor.start, corridor.end) else panic("it has both ends")
}

// The same arithmetic, but it gets nothing from any loop.
data WithoutRepeats<A> { arithmetic: read A }

WithoutRepeats<A: Arithmetic> is Arithmetic {
  Value = A.Value

  fn no_path(self) -> A.Value { @arithmetic.no_path() }
  fn empty_path(self) -> A.Value { @arithmetic.empty_path() }
  fn extend(self, first: A.Value, second: A.Value) -> A.Value { @arithmetic.extend(first, second) }
  fn choose(self, one: A.Value, other: A.Value) -> A.Value { @arithmetic.choose(one, other) }
  fn repeat(self, _lap: A.Value) -> A.Value { @empty_path() }
}
