// Each answer is checked against the caller's own graph before it's given. That takes only as long
// as reading it, and covers the arithmetics that no proof does.

part of path_algebra

// Returns the answer that a proposal stands for, or none if it's wrong. A walk's value is worked
// out just once here, since that can take as long as all the rest of the call.
fn confirmed<Node: Key + Copy + Owned, A: Arithmetic>(
  graph: Graph<Node, A.Value>,
  arithmetic: A,
  take proposal: Proposal<A.Value>,
  from: Node,
  to: Node,
) -> BestRoute<A.Value>? {
  claim if result is some(answer) { is_true_route(graph, arithmetic, answer, from, to) }

  match take proposal {
    :no_path => some(:no_path)
    :endless(cause) => {
      answer: BestRoute<A.Value> = :endless(cause)
      if is_true_route(graph, arithmetic, answer, from, to) { answer } else { none }
    }
    :walk(edges, expected) => {
      if not is_open_walk(graph, arithmetic, edges, from, to) { return none }
      value = value_in(graph, arithmetic, edges)
      if expected is some(searched) and searched != value { return none }
      if value == arithmetic.no_path() { return some(:no_path) }
      some(:found(Route { edges, value: expected else value }))
    }
  }
}

// Whether these edges are in the graph, are open, and lead from one node to the other.
internal fn is_open_walk<Node: Key + Copy + Owned, A: Arithmetic>(
  graph: Graph<Node, A.Value>,
  arithmetic: A,
  places: [Size],
  from: Node,
  to: Node,
) -> Bool {
  claim if result {
    is_route(arcs_of(graph.edges, arithmetic), steps_at(graph, arithmetic, places), from, to)
  }

  claim if result {
    every place in places {
      place < graph.edges.size and graph.edges[place].label != arithmetic.no_path()
    }
  }

  edges = graph.edges
  if places.is_empty() { return from == to }
  places.all(place => place < edges.size and edges[place].label != arithmetic.no_path())
    and edges[places[0]].from == from
    and edges[places[places.size - 1]].to == to
    and every at in 1..places.size { edges[places[at - 1]].to == edges[places[at]].from }
}

// Whether it's a loop on a walk between the pair, or a walk that has an edge labeled `endless`.
internal fn is_true_cause<Node: Key + Copy + Owned, A: Arithmetic>(
  graph: Graph<Node, A.Value>,
  arithmetic: A,
  cause: Cause,
  from: Node,
  to: Node,
  endless: A.Value,
) -> Bool {
  match cause {
    :through_edge(places) => is_open_walk(graph, arithmetic, places, from, to)
      and places.any(place => graph.edges[place].label == endless)
    :looping(parts) => parts.lap.first() is some(place)
      and graph.edges.get(place) is some(edge)
      and is_open_walk(graph, arithmetic, parts.way_in, from, edge.from)
      and is_open_walk(graph, arithmetic, parts.lap, edge.from, edge.from)
      and is_open_walk(graph, arithmetic, parts.way_out, edge.from, to)
  }
}

internal fn is_true_route<Node: Key + Copy + Owned, A: Arithmetic>(
  graph: Graph<Node, A.Value>,
  arithmetic: A,
  answer: BestRoute<A.Value>,
  from: Node,
  to: Node,
) -> Bool {
  match answer {
    :no_path => true
    :found(route) => is_open_walk(graph, arithmetic, route.edges, from, to)
      and value_in(graph, arithmetic, route.edges) == route.value
    :endless(cause) => {
      endless = arithmetic.endless_value() else return false
      if not is_true_cause(graph, arithmetic, cause, from, to, endless) { return false }
      :looping(parts) = cause else return true
      lap = value_in(graph, arithmetic, parts.lap)
      lap != endless and arithmetic.repeat(lap) == endless
    }
  }
}

internal fn are_true_walks<Node: Key + Copy + Owned>(
  graph: Graph<Node, Count>,
  answer: Walks,
  from: Node,
  to: Node,
) -> Bool {
  match answer {
    :no_path => true
    :found(listing) =>
      listing.walks.all(walk => is_open_walk(graph, Counted {}, walk.edges, from, to))
    :endless(cause) => is_true_cause(graph, Counted {}, cause, from, to, Count.infinite())
  }
}

internal fn value_in<Node: Key + Copy + Owned, A: Arithmetic>(
  graph: Graph<Node, A.Value>,
  arithmetic: A,
  places: [Size],
) -> A.Value {
  spec steps = steps_at(graph, arithmetic, places)

  require every place in places { place < graph.edges.size }

  claim arithmetic.meaning(result) == amount_of(arithmetic.semiring(), steps)

  var value = arithmetic.empty_path()
  for at, place in places {
    invariant arithmetic.meaning(value) == amount_of(arithmetic.semiring(), steps[..at])

    value = arithmetic.extend(value, graph.edges[place].label)
  }

  value
}

// For claims: the edges at these places, or no edges if one isn't in the graph.
internal spec fn steps_at<Node: Key + Copy + Owned, A: Arithmetic>(
  graph: Graph<Node, A.Value>,
  arithmetic: A,
  places: [Size],
) -> [Arc<Node>] {
  claim if every place in places { place < graph.edges.size } {
    result.size == places.size and every at, step in result {
      step.amount == arithmetic.meaning(graph.edges[places[at]].label)
        and step.from == graph.edges[places[at]].from
    }
  }

  arcs = arcs_of(graph.edges, arithmetic)
  if every place in places { place < arcs.size } { places.map(place => arcs[place]) } else { [] }
}

// Whether each walk has an edge, and meets no boundary node on the way.
fn stay_inside<Node: Key + Copy + Owned, Label: Copy + Owned>(
  graph: Graph<Node, Label>,
  boundary: [Node],
  walks: [List<Size>],
) -> Bool {
  outside = Set.of(boundary)
  walks.all(walk => {
    not walk.is_empty() and walk[1..].all(place => not outside.has(graph.edges[place].from))
  })
}

fn BestRoute.whole_walks(self) -> List<List<Size>> {
  match self {
    :no_path => []
    :found(route) => [route.edges]
    :endless(cause) => [cause.whole_walk()]
  }
}

fn Walks.whole_walks(self) -> List<List<Size>> {
  match self {
    :no_path => []
    :found(listing) => listing.walks.map(walk => walk.edges)
    :endless(cause) => [cause.whole_walk()]
  }
}

fn Cause.whole_walk(self) -> List<Size> {
  match self {
    :looping(parts) => parts.way_in + parts.lap + parts.way_out
    :through_edge(places) => places
  }
}
