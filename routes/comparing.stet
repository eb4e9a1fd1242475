// The two ways to ask whether a value is better. They differ only if `choose` combines two values,
// and returns neither of them.

part of path_algebra

// Use this to pick between walks. If the two combine, then no one route has their value, so it
// refuses the arithmetic.
fn is_better<A: Arithmetic>(arithmetic: A, one: A.Value, other: A.Value) -> Bool fails Unroutable {
  chosen = arithmetic.choose(other, one)
  if chosen == other { return false }
  if chosen != one { fail :combines_values }
  true
}

// Whether having this alternative is in any way better than just staying put. Use this to ask what
// a loop might be worth. It never refuses, as the value needn't be that of any route, and one that
// combines with staying put counts as a gain.
fn is_gain<A: Arithmetic>(arithmetic: A, value: A.Value) -> Bool {
  arithmetic.choose(arithmetic.empty_path(), value) != arithmetic.empty_path()
}

// Whether two equal values combine into another, as counts do. That rules out a best route even
// where the graph gives the arithmetic nothing to choose between.
fn adds_up_ties<A: Arithmetic>(arithmetic: A) -> Bool {
  arithmetic.choose(arithmetic.empty_path(), arithmetic.empty_path()) != arithmetic.empty_path()
}
