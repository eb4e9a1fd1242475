// The walks that lie behind one pair's value. They're found by searching, and need no table.

part of path_algebra

// A walk and its value. Each edge is given as its place in the graph's `edges`, from 0.
pub data Route<Value> { edges: List<Size>, value: Value }

// Why a cost is unbounded or a count is infinite: a loop, or else a whole walk that takes an edge
// which is itself labeled so.
pub type Cause = looping(Loop) | through_edge(List<Size>)

// `lap` begins and ends where `way_in` ends, and `way_out` goes on from there to the destination.
// Apart from that, none of the three visits a node twice.
pub data Loop { way_in: List<Size>, lap: List<Size>, way_out: List<Size> }

pub type BestRoute<Value> = no_path | found(Route<Value>) | endless(Cause)

pub type Walks = no_path | found(Listing) | endless(Cause)

// Each walk's value is what it adds to the count. `has_more` says that the limit left some out.
pub data Listing { walks: List<Route<Count>>, has_more: Bool }

pub type BadNode<Node: Owned> = unknown(Node) | not_on_boundary(Node)

pub BadNode<Node: Owned + Shown> is Shown {
  fn text(self) -> Text {
    match self {
      :unknown(node) => "{node} isn't in the graph"
      :not_on_boundary(node) => "{node} isn't on the boundary"
    }
  }
}

// Why an arithmetic has no best route to give.
pub type Unroutable = combines_values | loop_helps | breaks_laws

pub Unroutable is Shown {
  fn text(self) -> Text {
    match self {
      :combines_values => "there's no best route, as the arithmetic chose neither of two values"
      :loop_helps => "there's no best route, as a loop between the nodes helps"
      :breaks_laws => "there's no best route, as the arithmetic breaks a law"
    }
  }
}

// Returns a route that has the pair's value, or shows why a cost is unbounded. Of equally good
// routes it gives the one with the fewest edges, and then the earlier-added edge where they differ.
//
// The arithmetic has to choose one of the two values, as all of the package's but `Counted` do.
// Unless it's `Cheapest`, no loop between the pair may help.
pub fn best_route<Node: Key + Copy + Owned, A: Arithmetic>(
  graph: Graph<Node, A.Value>,
  arithmetic: A,
  from: Node,
  to: Node,
) -> BestRoute<A.Value> fails BadNode<Node> | Unroutable {
  claim (fails :unknown(_)) == not (graph.has_node(from) and graph.has_node(to))
  claim if fails :unknown(node) { (node == from or node == to) and not graph.has_node(node) }
  claim if succeeds { is_true_route(graph, arithmetic, result, from, to) }

  corridor = corridor_between(graph, arithmetic, from, to) else return :no_path
  checked_route(graph, arithmetic, corridor, from, to)
}

// Lists up to `limit` of the walks that a pair's count is made of, or shows why it's infinite. They
// are ordered by the earlier-added edge where they first differ.
pub fn list_walks<Node: Key + Copy + Owned>(
  graph: Graph<Node, Count>,
  from: Node,
  to: Node,
  limit: Int,
) -> Walks fails BadNode<Node> {
  require limit >= 0

  claim fails == not (graph.has_node(from) and graph.has_node(to))
  claim if fails :unknown(node) { (node == from or node == to) and not graph.has_node(node) }
  claim if succeeds { are_true_walks(graph, result, from, to) }

  corridor = corridor_between(graph, Counted {}, from, to) else return :no_path
  answer = walks_along(corridor, graph.edges.map(edge => edge.label), limit)
  if not are_true_walks(graph, answer, from, to) { panic("a walk is wrong") }
  answer
}

// Opens the edge that `summarize` would give two boundary nodes, as `best_route` does for a pair.
// It stands for the walks that have an edge, and meet no boundary node on the way. The places are
// those of the whole graph's edges.
pub fn best_summary_route<Node: Key + Copy + Owned, A: Arithmetic>(
  graph: Graph<Node, A.Value>,
  arithmetic: A,
  boundary: [Node],
  from: Node,
  to: Node,
) -> BestRoute<A.Value> fails BadNode<Node> | Unroutable {
  claim (fails :unknown(_) or fails :not_on_boundary(_))
    == not are_boundary_ends(graph, boundary, from, to)
  claim if fails :unknown(node) {
    (node == from or node == to or boundary.has(node)) and not graph.has_node(node)
  }

  claim if fails :not_on_boundary(node) { (node == from or node == to) and not boundary.has(node) }
  claim if succeeds { is_true_route(graph, arithmetic, result, from, to) }
  claim if succeeds and result is not :no_path {
    stay_inside(graph, boundary, result.whole_walks())
  }

  corridor = corridor_inside(graph, arithmetic, boundary, from, to) else return :no_path
  answer = checked_route(graph, arithmetic, corridor, from, to)
  if not stay_inside(graph, boundary, answer.whole_walks()) { panic("the route isn't inside") }
  answer
}

// The same for a summary of counts, as `list_walks` does for a pair.
pub fn list_summary_walks<Node: Key + Copy + Owned>(
  graph: Graph<Node, Count>,
  boundary: [Node],
  from: Node,
  to: Node,
  limit: Int,
) -> Walks fails BadNode<Node> {
  require limit >= 0

  claim fails == not are_boundary_ends(graph, boundary, from, to)
  claim if fails :unknown(node) {
    (node == from or node == to or boundary.has(node)) and not graph.has_node(node)
  }

  claim if fails :not_on_boundary(node) { (node == from or node == to) and not boundary.has(node) }
  claim if succeeds { are_true_walks(graph, result, from, to) }
  claim if succeeds and result is not :no_path {
    stay_inside(graph, boundary, result.whole_walks())
  }

  corridor = corridor_inside(graph, Counted {}, boundary, from, to) else return :no_path
  answer = walks_along(corridor, graph.edges.map(edge => edge.label), limit)
  if not are_true_walks(graph, answer, from, to) { panic("a walk is wrong") }
  if not stay_inside(graph, boundary, answer.whole_walks()) { panic("a walk isn't inside") }
  answer
}

spec fn are_boundary_ends<Node: Key + Copy + Owned, Label: Copy + Owned>(
  graph: Graph<Node, Label>,
  boundary: [Node],
  from: Node,
  to: Node,
) -> Bool {
  boundary.has(from) and boundary.has(to) and every node in boundary { graph.has_node(node) }
}

fn corridor_between<Node: Key + Copy + Owned, A: Arithmetic>(
  graph: Graph<Node, A.Value>,
  arithmetic: A,
  from: Node,
  to: Node,
) -> Corridor? fails BadNode<Node> {
  start = graph.number_of(from)
  end = graph.number_of(to)
  Corridor.of(graph.nodes().size, open_links(graph, arithmetic), start, end)
}

// The walks end at a copy of `to` that has no exits, so that none stays put or goes on from there.
fn corridor_inside<Node: Key + Copy + Owned, A: Arithmetic>(
  graph: Graph<Node, A.Value>,
  arithmetic: A,
  boundary: [Node],
  from: Node,
  to: Node,
) -> Corridor? fails BadNode<Node> {
  claim fails == not are_boundary_ends(graph, boundary, from, to)
  claim if fails :unknown(node) {
    (node == from or node == to or boundary.has(node)) and not graph.has_node(node)
  }

  claim if fails :not_on_boundary(node) { (node == from or node == to) and not boundary.has(node) }

  start = graph.number_of(from)
  end = graph.number_of(to)
  if boundary.first_where(node => not graph.has_node(node)) is some(node) { fail :unknown(node) }
  if not boundary.has(from) { fail :not_on_boundary(from) }
  if not boundary.has(to) { fail :not_on_boundary(to) }

  var is_boundary = List.filled(graph.nodes().size, false)
  for node in boundary { is_boundary[graph.numbering.numbers[node]] = true }

  last_stop = graph.nodes().size
  links = open_links(graph, arithmetic)
    .filter(link => link.to == end or not is_boundary[link.to])
    .map(link => if link.to == end { Link { ..link, to: last_stop } } else { link })
  Corridor.of(last_stop + 1, links, start, last_stop)
}

fn Graph.number_of(self, node: Node) -> Size fails BadNode<Node> {
  @numbering.numbers.get(node) else fail :unknown(node)
}

fn checked_route<Node: Key + Copy + Owned, A: Arithmetic>(
  graph: Graph<Node, A.Value>,
  arithmetic: A,
  corridor: Corridor,
  from: Node,
  to: Node,
) -> BestRoute<A.Value> fails Unroutable {
  claim if succeeds { is_true_route(graph, arithmetic, result, from, to) }

  // This refuses `Counted` even where the graph gives it nothing to choose between.
  _ = is_better(arithmetic, arithmetic.empty_path(), arithmetic.empty_path())

  // A value can be as long as its walk. A search would keep one for each node, and even working
  // one out a second time to check it could double the time.
  labels = graph.edges.map(edge => edge.label)
  if unrivaled_walk(corridor, labels, arithmetic) is some(edges) {
    if not is_open_walk(graph, arithmetic, edges, from, to) { panic("the route is wrong") }
    value = value_in(graph, arithmetic, edges)
    return if value == arithmetic.no_path() { :no_path } else { :found(Route { edges, value }) }
  }

  answer = best_along(corridor, labels, arithmetic)
  if not is_true_route(graph, arithmetic, answer, from, to) { panic("the route is wrong") }
  answer
}

// Returns the only way from the start to the end, if nothing can be gained by leaving it, and no
// label on it needs explaining.
fn unrivaled_walk<A: Arithmetic>(
  corridor: Corridor,
  labels: [A.Value],
  arithmetic: A,
) -> List<Size>? fails Unroutable {
  places = try corridor.only_way()
  endless = arithmetic.endless_value()
  for link in corridor.links {
    if endless is some(value) and labels[link.place] == value { return none }
    helps = is_better(arithmetic, labels[link.place], arithmetic.empty_path())
    if corridor.is_on_loop(link) and (helps or do_idle_loops_help(arithmetic)) { return none }
  }

  places
}

fn best_along<A: Arithmetic>(
  corridor: Corridor,
  labels: [A.Value],
  arithmetic: A,
) -> BestRoute<A.Value> fails Unroutable {
  if arithmetic.endless_value() is some(endless)
      and corridor.links.first_where(link => labels[link.place] == endless) is some(link) {
    return :endless(Cause.through(corridor, link))
  }

  match best_values(corridor, labels, arithmetic) {
    :helping_loop(lap) => {
      if arithmetic.endless_value() is none { fail :loop_helps }
      :endless(Cause.around(corridor, lap.node, lap.places))
    }
    :best(values) => {
      value = values[corridor.end]
      if is_overrated(corridor, labels, arithmetic, value) { fail :loop_helps }

      // Open edges can extend to no path, as they do in an arithmetic that has a budget.
      if value == arithmetic.no_path() { return :no_path }
      :found(Route { edges: first_best_walk(corridor, labels, arithmetic, values), value })
    }
  }
}

fn value_along<A: Arithmetic>(places: [Size], labels: [A.Value], arithmetic: A) -> A.Value {
  var value = arithmetic.empty_path()
  for place in places { value = arithmetic.extend(value, labels[place]) }
  value
}

fn walks_along(corridor: Corridor, labels: [Count], limit: Int) -> Walks {
  if corridor.links.first_where(link => labels[link.place].is_infinite()) is some(link) {
    return :endless(Cause.through(corridor, link))
  }

  if corridor.links.first_where(link => corridor.is_on_loop(link)) is some(link) {
    lap = [link.place] + corridor.shortest_walk(link.to, link.from)
    return :endless(Cause.around(corridor, link.from, lap))
  }

  (walks, has_more) = corridor.first_walks(limit)
  :found(Listing {
    walks: walks.map(edges => Route { edges, value: worth(edges, labels) }),
    has_more,
  })
}

// Multiplying by halves keeps a long walk from working on a huge number at every edge.
fn worth(places: [Size], labels: [Count]) -> Count {
  claim terminates
  decreases places.size

  if places.is_empty() { return Count.of(1) }
  if places is [place] { return labels[place] }
  half = places.size / 2
  Counted {}.extend(worth(places[..half], labels), worth(places[half..], labels))
}

fn Cause.through(corridor: Corridor, link: Link) -> Cause {
  way_in = corridor.shortest_walk(corridor.start, link.from)
  :through_edge(way_in + [link.place] + corridor.shortest_walk(link.to, corridor.end))
}

fn Cause.around(corridor: Corridor, node: Size, take lap: List<Size>) -> Cause {
  :looping(Loop {
    way_in: corridor.shortest_walk(corridor.start, node),
    lap,
    way_out: corridor.shortest_walk(node, corridor.end),
  })
}
