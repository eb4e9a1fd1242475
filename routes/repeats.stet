// Loops that only help by the arithmetic's `repeat`. A search can't see those, since going around
// one changes nothing. Only elimination can tell what they're worth.

part of path_algebra

// Whether `repeat` gives the pair a better value than `best`, which is that of its best walk.
fn is_overrated<A: Arithmetic>(
  corridor: Corridor,
  labels: [A.Value],
  arithmetic: A,
  best: A.Value,
) -> Bool {
  if not corridor.links.any(link => corridor.is_on_loop(link)) { return false }
  if arithmetic.repeat(arithmetic.empty_path()) != arithmetic.empty_path() {
    return value_by_elimination(corridor, labels, arithmetic) != best
  }

  // The laws now say that `repeat` gets nothing from a loop that's no better than staying put. If
  // no lead is ever lost, the search has already seen any loop that's better.
  if arithmetic.keeps_every_lead() { return false }
  if not corridor.links.any(link => {
    corridor.is_on_loop(link) and is_gain(arithmetic, labels[link.place])
  }) {
    return false
  }

  // Rounding can also make the two differ, but then it does so without `repeat`.
  value = value_by_elimination(corridor, labels, arithmetic)
  value != best and value != value_by_elimination(corridor, labels, WithoutRepeats { arithmetic })
}

// Whether having this alternative is in any way better than just staying put.
fn is_gain<A: Arithmetic>(arithmetic: A, value: A.Value) -> Bool {
  arithmetic.choose(arithmetic.empty_path(), value) != arithmetic.empty_path()
}

fn value_by_elimination<A: Arithmetic>(
  corridor: Corridor,
  labels: [A.Value],
  arithmetic: A,
) -> A.Value {
  var graph = Graph<Int, A.Value>.new()
  for link in corridor.links { graph.add_edge(link.from, link.to, labels[link.place]) }
  ends = Set<Int>.of([corridor.start, corridor.end])
  summary = remove_densely(remove_sparsely(graph, ends, arithmetic), ends, arithmetic)
  closure(summary, arithmetic).get(corridor.start, corridor.end) else panic("a link has each end")
}

// The same arithmetic, but it gets nothing from any loop.
data WithoutRepeats<A> { arithmetic: read A }

WithoutRepeats<A: Arithmetic> is Arithmetic {
  Value = A.Value

  fn no_path(self) -> A.Value { @arithmetic.no_path() }
  fn empty_path(self) -> A.Value { @arithmetic.empty_path() }
  fn extend(self, first: A.Value, second: A.Value) -> A.Value { @arithmetic.extend(first, second) }
  fn choose(self, one: A.Value, other: A.Value) -> A.Value { @arithmetic.choose(one, other) }
  fn repeat(self, _lap: A.Value) -> A.Value { @empty_path() }
}
