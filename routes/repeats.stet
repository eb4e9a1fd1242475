// Loops that only help by the arithmetic's `repeat`. A search can't see those, since going around
// one changes nothing. Only elimination can tell what they're worth.

part of path_algebra

// Whether `repeat` gives the pair a better value than `best`, which is that of its best walk.
fn is_overrated<A: Arithmetic>(
  corridor: Corridor,
  labels: [A.Value],
  arithmetic: A,
  best: A.Value,
) -> Bool {
  if not corridor.links.any(link => corridor.is_on_loop(link)) { return false }
  if do_idle_loops_help(arithmetic) {
    return value_by_elimination(corridor, labels, arithmetic) != best
  }

  // If no lead is ever lost, the search has already seen any loop that helps.
  if arithmetic.keeps_every_lead() or not may_gain_all_round(corridor, labels, arithmetic) {
    return false
  }

  // Rounding can also make the two differ, but then it does so without `repeat`.
  value = value_by_elimination(corridor, labels, arithmetic)
  value != best and value != value_by_elimination(corridor, labels, WithoutRepeats { arithmetic })
}

// Whether `repeat` gets something from a loop that's as good as staying put. If not, then the laws
// say that it gets nothing from a worse one.
fn do_idle_loops_help<A: Arithmetic>(arithmetic: A) -> Bool {
  arithmetic.repeat(arithmetic.empty_path()) != arithmetic.empty_path()
}

// Gains that are still spreading after this many steps for each link are left to elimination.
const steps_per_link = 4

// Whether there may be a loop whose links each end some walk that's a gain. Any other loop is no
// gain if it's taken to end at the right link, so by the laws, it adds nothing to its walks. That
// saves a large graph with a few negative costs from elimination.
fn may_gain_all_round<A: Arithmetic>(corridor: Corridor, labels: [A.Value], arithmetic: A) -> Bool {
  var pending = Deque.of(corridor.links.filter(link => {
    corridor.is_on_loop(link) and is_gain(arithmetic, labels[link.place])
  }))

  if pending.is_empty() { return false }

  // For each node, the choice among the walks that end there, wherever they start.
  var gains = List.filled(corridor.exits.size, arithmetic.empty_path()), gaining = List<Link>()
  var steps_left = steps_per_link * corridor.links.size
  while pending.pop_front() is some(link) {
    value = arithmetic.extend(gains[link.from], labels[link.place])
    if not is_gain(arithmetic, value) { continue }
    gaining.push(link)

    gain = arithmetic.choose(gains[link.to], value)
    if gain == gains[link.to] { continue }
    gains[link.to] = gain
    steps_left -= corridor.exits[link.to].size
    if steps_left < 0 { return true }
    for next in corridor.exits[link.to] {
      if corridor.is_on_loop(next) { pending.push_back(next) }
    }
  }

  ranks = rank_nodes(corridor.exits.size, gaining)
  gaining.any(link => ranks[link.from] == ranks[link.to])
}

// Whether having this alternative is in any way better than just staying put.
fn is_gain<A: Arithmetic>(arithmetic: A, value: A.Value) -> Bool {
  arithmetic.choose(arithmetic.empty_path(), value) != arithmetic.empty_path()
}

fn value_by_elimination<A: Arithmetic>(
  corridor: Corridor,
  labels: [A.Value],
  arithmetic: A,
) -> A.Value {
  var graph = Graph<Int, A.Value>.new()
  for link in corridor.links { graph.add_edge(link.from, link.to, labels[link.place]) }
  ends = Set<Int>.of([corridor.start, corridor.end])
  summary = remove_densely(remove_sparsely(graph, ends, arithmetic), ends, arithmetic)
  closure(summary, arithmetic).get(corridor.start, corridor.end) else panic("a link has each end")
}

// The same arithmetic, but it gets nothing from any loop.
data WithoutRepeats<A> { arithmetic: read A }

WithoutRepeats<A: Arithmetic> is Arithmetic {
  Value = A.Value

  fn no_path(self) -> A.Value { @arithmetic.no_path() }
  fn empty_path(self) -> A.Value { @arithmetic.empty_path() }
  fn extend(self, first: A.Value, second: A.Value) -> A.Value { @arithmetic.extend(first, second) }
  fn choose(self, one: A.Value, other: A.Value) -> A.Value { @arithmetic.choose(one, other) }
  fn repeat(self, _lap: A.Value) -> A.Value { @empty_path() }
}
