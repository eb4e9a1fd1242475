// The walks that lie behind one pair's value. Each call finds the corridor between the pair,
// searches it, and checks its answer. Only a caller's own arithmetic may also need elimination,
// to see what its `repeat` makes of a loop.

part of path_algebra

// A walk and its value. Each edge is given as its place in the graph's `edges`, from 0.
pub data Route<Value> { edges: List<Size>, value: Value }

// Why a cost is unbounded or a count is infinite: a loop, or else a whole walk that takes an edge
// which is itself labeled so.
pub type Cause = looping(Loop) | through_edge(List<Size>)

// `lap` begins and ends where `way_in` ends, and `way_out` goes on from there to the destination.
// Apart from that, none of the three visits a node twice.
pub data Loop { way_in: List<Size>, lap: List<Size>, way_out: List<Size> }

pub type BestRoute<Value> = no_path | found(Route<Value>) | endless(Cause)

pub type Walks = no_path | found(Listing) | endless(Cause)

// Each walk's value is what it adds to the count. `has_more` says that the limit left some out.
pub data Listing { walks: List<Route<Count>>, has_more: Bool }

pub type BadNode<Node: Owned> = unknown(Node) | not_on_boundary(Node)

pub BadNode<Node: Owned + Shown> is Shown {
  fn text(self) -> Text {
    match self {
      :unknown(node) => "{node} isn't in the graph"
      :not_on_boundary(node) => "{node} isn't on the boundary"
    }
  }
}

// Why an arithmetic has no best route to give.
pub type Unroutable = combines_values | loop_helps | breaks_laws

pub Unroutable is Shown {
  fn text(self) -> Text {
    match self {
      :combines_values => "there's no best route, as the arithmetic chose neither of two values"
      :loop_helps => "there's no best route, as a loop between the nodes helps"
      :breaks_laws => "there's no best route, as the arithmetic breaks a law"
    }
  }
}

// Returns a route that has the pair's value, or shows why a cost is unbounded. Of equally good
// routes it gives the one with the fewest edges, and then the earlier-added edge where they differ.
//
// The arithmetic has to choose one of the two values, as all of the package's but `Counted` do.
// Unless it's `Cheapest`, no loop between the pair may help.
pub fn best_route<Node: Key + Copy + Owned, A: Arithmetic>(
  graph: Graph<Node, A.Value>,
  arithmetic: A,
  from: Node,
  to: Node,
) -> BestRoute<A.Value> fails BadNode<Node> | Unroutable {
  claim (fails :unknown(_)) == not (graph.has_node(from) and graph.has_node(to))
  claim if fails :unknown(node) { (node == from or node == to) and not graph.has_node(node) }
  claim if succeeds { is_true_route(graph, arithmetic, result, from, to) }

  corridor = corridor_between(graph, arithmetic, from, to) else return :no_path
  checked_route(graph, arithmetic, corridor, from, to)
}

// Lists up to `limit` of the walks that a pair's count is made of, or shows why it's infinite. They
// are ordered by the earlier-added edge where they first differ.
pub fn list_walks<Node: Key + Copy + Owned>(
  graph: Graph<Node, Count>,
  from: Node,
  to: Node,
  limit: Int,
) -> Walks fails BadNode<Node> {
  require limit >= 0

  claim fails == not (graph.has_node(from) and graph.has_node(to))
  claim if fails :unknown(node) { (node == from or node == to) and not graph.has_node(node) }
  claim if succeeds { are_true_walks(graph, result, from, to) }

  corridor = corridor_between(graph, Counted {}, from, to) else return :no_path
  checked_walks(graph, corridor, from, to, limit)
}

// Opens the edge that `summarize` would give two boundary nodes, as `best_route` does for a pair.
// It stands for the walks that have an edge, and meet no boundary node on the way. The places are
// those of the whole graph's edges.
pub fn best_summary_route<Node: Key + Copy + Owned, A: Arithmetic>(
  graph: Graph<Node, A.Value>,
  arithmetic: A,
  boundary: [Node],
  from: Node,
  to: Node,
) -> BestRoute<A.Value> fails BadNode<Node> | Unroutable {
  claim (fails :unknown(_) or fails :not_on_boundary(_))
    == not are_boundary_ends(graph, boundary, from, to)
  claim if fails :unknown(node) {
    (node == from or node == to or boundary.has(node)) and not graph.has_node(node)
  }

  claim if fails :not_on_boundary(node) { (node == from or node == to) and not boundary.has(node) }
  claim if succeeds { is_true_route(graph, arithmetic, result, from, to) }
  claim if succeeds and result is not :no_path {
    stay_inside(graph, boundary, result.whole_walks())
  }

  corridor = corridor_inside(graph, arithmetic, boundary, from, to) else return :no_path
  answer = checked_route(graph, arithmetic, corridor, from, to)
  if not stay_inside(graph, boundary, answer.whole_walks()) { panic("the route isn't inside") }
  answer
}

// The same for a summary of counts, as `list_walks` does for a pair.
pub fn list_summary_walks<Node: Key + Copy + Owned>(
  graph: Graph<Node, Count>,
  boundary: [Node],
  from: Node,
  to: Node,
  limit: Int,
) -> Walks fails BadNode<Node> {
  require limit >= 0

  claim fails == not are_boundary_ends(graph, boundary, from, to)
  claim if fails :unknown(node) {
    (node == from or node == to or boundary.has(node)) and not graph.has_node(node)
  }

  claim if fails :not_on_boundary(node) { (node == from or node == to) and not boundary.has(node) }
  claim if succeeds { are_true_walks(graph, result, from, to) }
  claim if succeeds and result is not :no_path {
    stay_inside(graph, boundary, result.whole_walks())
  }

  corridor = corridor_inside(graph, Counted {}, boundary, from, to) else return :no_path
  answer = checked_walks(graph, corridor, from, to, limit)
  if not stay_inside(graph, boundary, answer.whole_walks()) { panic("a walk isn't inside") }
  answer
}
