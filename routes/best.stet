// The best route along a corridor, or the cause of its endless value.

part of path_algebra

// An answer that has yet to be checked. A walk comes with the value that the search gave it, if
// there was a search.
type Proposal<Value> = no_path | walk(List<Size>, Value?) | endless(Cause)

fn checked_route<Node: Key + Copy + Owned, A: Arithmetic>(
  graph: Graph<Node, A.Value>,
  arithmetic: A,
  corridor: Corridor,
  from: Node,
  to: Node,
) -> BestRoute<A.Value> fails Unroutable {
  claim if succeeds { is_true_route(graph, arithmetic, result, from, to) }

  proposal = best_along(corridor, graph.edges.map(edge => edge.label), arithmetic)
  confirmed(graph, arithmetic, proposal, from, to) else panic("the route is wrong")
}

fn best_along<A: Arithmetic>(
  corridor: Corridor,
  labels: [A.Value],
  arithmetic: A,
) -> Proposal<A.Value> fails Unroutable {
  if adds_up_ties(arithmetic) { fail :combines_values }

  // A value can be as long as its walk, and a search would keep one for each node.
  if unrivaled_walk(corridor, labels, arithmetic) is some(places) { return :walk(places, none) }

  if arithmetic.endless_value() is some(endless)
      and corridor.links.first_where(link => labels[link.place] == endless) is some(link) {
    return :endless(Cause.through(corridor, link))
  }

  match best_values(corridor, labels, arithmetic) {
    :helping_loop(lap) => {
      if arithmetic.endless_value() is none { fail :loop_helps }
      :endless(Cause.around(corridor, lap.node, lap.places))
    }
    :best(values) => {
      value = values[corridor.end]
      if is_overrated(corridor, labels, arithmetic, value) { fail :loop_helps }

      // Open edges can extend to no path, as they do in an arithmetic that has a budget.
      if value == arithmetic.no_path() { return :no_path }
      :walk(first_best_walk(corridor, labels, arithmetic, values), some(value))
    }
  }
}

// Returns the only way from the start to the end, if nothing can be gained by leaving it, and no
// label on it needs explaining.
fn unrivaled_walk<A: Arithmetic>(
  corridor: Corridor,
  labels: [A.Value],
  arithmetic: A,
) -> List<Size>? fails Unroutable {
  places = try corridor.only_way()
  endless = arithmetic.endless_value()
  for link in corridor.links {
    if endless is some(value) and labels[link.place] == value { return none }
    if may_make_loop_help(corridor, link, labels, arithmetic) { return none }
    if corridor.is_on_loop(link) and do_idle_loops_help(arithmetic) { return none }
  }

  places
}

fn value_along<A: Arithmetic>(places: [Size], labels: [A.Value], arithmetic: A) -> A.Value {
  var value = arithmetic.empty_path()
  for place in places { value = arithmetic.extend(value, labels[place]) }
  value
}
