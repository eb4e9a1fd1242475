// The rules in SPEC.md and NOTES.md, stated of the calls that a user makes. This file has no
// "pub module" line, so the package's users can't import it.
import big { Nat }
import ./path_algebra {
  Arithmetic, Capacity, Chance, Cheapest, Cost, Count, Counted, Graph, Likeliest, Reachable, Widest,
}
import ./path_algebra { arcs_of, check_laws, closure, closure_in_order, counts_have_one_form }
import ./path_algebra { best_route, best_summary_route, list_summary_walks, list_walks, summarize }
import ./path_algebra {
  BestRoute, Walks, cause_is_endless, cause_saves, is_lean_form, summarize_lean,
}
import ./theory/costs { costs_follow_routes, has_endless_saving, has_trip, is_least_cost }
import ./theory/counts { counts_are_exact, walks_shorter_than }
import ./theory/first_edge { splits_by_first_edge, starting_with, staying }
import ./theory/kinds { Amount, Kind, Tables }
import ./theory/loops { counts_follow_walks, has_walk, has_endless_walk }
import ./theory/semiring { no_path_laws }
import ./theory/widths { has_route_for, widths_follow_routes }

// The table is the same in any order of elimination.
fn in_two_orders<Node: Key + Copy + Owned, A: Arithmetic>(
  graph: Graph<Node, A.Value>,
  arithmetic: A,
  order: [Node],
  from: Node,
  to: Node,
) -> (A.Value?, A.Value?) {
  claim if succeeds and graph.has_node(from) and graph.has_node(to) {
    agree(arithmetic, result.0, result.1)
  }

  (
    closure(graph, arithmetic).get(from, to),
    closure_in_order(graph, arithmetic, order).get(from, to),
  )
}

// Removing interior nodes never changes the value between two boundary nodes.
fn whole_and_summarized<Node: Key + Copy + Owned, A: Arithmetic>(
  graph: Graph<Node, A.Value>,
  arithmetic: A,
  boundary: [Node],
  from: Node,
  to: Node,
) -> (A.Value?, A.Value?) {
  claim if succeeds and boundary.has(from) and boundary.has(to) {
    agree(arithmetic, result.0, result.1)
  }

  summary = summarize(graph, arithmetic, boundary)
  (closure(graph, arithmetic).get(from, to), closure(summary, arithmetic).get(from, to))
}

// Nor does leaving out needless edges, even if they tie and are each other's detours.
fn whole_and_lean<Node: Key + Copy + Owned, A: Arithmetic>(
  graph: Graph<Node, A.Value>,
  arithmetic: A,
  boundary: [Node],
  from: Node,
  to: Node,
) -> (A.Value?, A.Value?) {
  claim if succeeds and boundary.has(from) and boundary.has(to) {
    agree(arithmetic, result.0, result.1)
  }

  lean = summarize_lean(graph, arithmetic, boundary)
  (closure(graph, arithmetic).get(from, to), closure(lean, arithmetic).get(from, to))
}

// A lean summary has the usual one's nodes, and only edges of the usual one. Any that it leaves out
// was needless there, and it has no needless edge of its own.
fn usual_and_lean<Node: Key + Copy + Owned, A: Arithmetic>(
  graph: Graph<Node, A.Value>,
  arithmetic: A,
  boundary: [Node],
) -> (Graph<Node, A.Value>, Graph<Node, A.Value>) {
  claim if succeeds { is_lean_form(result.1, result.0, arithmetic) }

  (summarize(graph, arithmetic, boundary), summarize_lean(graph, arithmetic, boundary))
}

spec fn agree<A: Arithmetic>(arithmetic: A, one: A.Value?, other: A.Value?) -> Bool {
  one is some(a) and other is some(b) and arithmetic.meaning(a) == arithmetic.meaning(b)
}

// A pair's value is that of staying put, along with each first edge followed by the value onward.
fn by_first_edge<Node: Key + Copy + Owned, A: Arithmetic>(
  graph: Graph<Node, A.Value>,
  arithmetic: A,
  from: Node,
  to: Node,
) -> A.Value? {
  spec s = arithmetic.semiring()
  spec arcs = arcs_of(graph.edges, arithmetic)
  spec moving = starting_with(s, arcs, arcs, graph.nodes(), from, to)

  claim if graph.has_node(from) and graph.has_node(to) {
    result is some(value) and arithmetic.meaning(value) == s.plus(staying(s, from, to), moving)
  }

  proof splits_by_first_edge(s, arcs, graph.nodes(), from, to)
  proof no_path_laws(s)

  closure(graph, arithmetic).get(from, to)
}

// A count is infinite exactly when a loop lies on some walk between the pair.
//
// An edge that's labeled infinite counts as a loop, which is what it stands for in a summary.
fn count_between<Node: Key + Copy + Owned>(
  graph: Graph<Node, Count>,
  from: Node,
  to: Node,
) -> Count? {
  spec arcs = arcs_of(graph.edges, Counted {})

  claim if graph.has_node(from) and graph.has_node(to) {
    result is some(count)
      and count.is_infinite() == has_endless_walk(arcs, from, to)
      and count.is_zero() == not has_walk(arcs, from, to)
  }

  proof counts_follow_walks(Counted {}.semiring(), arcs, graph.nodes(), from, to)

  closure(graph, Counted {}).get(from, to)
}

// A finite count is the number of walks. Following every edge finds them all once it goes as deep
// as there are nodes, and going deeper finds no more.
fn exact_count_between<Node: Key + Copy + Owned>(
  graph: Graph<Node, Count>,
  from: Node,
  to: Node,
  depth: Int,
) -> Nat? {
  spec arcs = arcs_of(graph.edges, Counted {})
  spec applies = graph.has_node(from) and depth >= graph.nodes().size

  claim if applies and result is some(number) {
    number.value() == walks_shorter_than(depth, arcs, from, to)
  }

  proof if applies {
    counts_are_exact(Counted {}.semiring(), arcs, graph.nodes(), depth, from, to)
  }

  (try closure(graph, Counted {}).get(from, to)).to_nat()
}

// A cost is the least of any walk. It's unreachable exactly when there's no walk, and unbounded
// exactly when one can take in a negative loop, or an edge that's labeled unbounded.
fn cost_between<Node: Key + Copy + Owned>(graph: Graph<Node, Cost>, from: Node, to: Node) -> Cost? {
  spec arcs = arcs_of(graph.edges, Cheapest {})

  claim if graph.has_node(from) and graph.has_node(to) {
    result is some(cost)
      and (cost is :unreachable) == not has_trip(arcs, from, to)
      and (cost is :unbounded) == has_endless_saving(arcs, from, to)
      and if cost is :finite(least) { is_least_cost(least, arcs, from, to) }
  }

  proof costs_follow_routes(Cheapest {}.semiring(), arcs, graph.nodes(), from, to)

  closure(graph, Cheapest {}).get(from, to)
}

// A capacity is at least some load exactly when a walk has at least that much on every edge. So
// it's the greatest of any walk, and it's 0 if there's none.
fn capacity_between<Node: Key + Copy + Owned>(
  graph: Graph<Node, Capacity>,
  from: Node,
  to: Node,
  load: Int,
) -> Capacity? {
  spec arcs = arcs_of(graph.edges, Widest {})

  claim if graph.has_node(from) and graph.has_node(to) {
    result is some(capacity)
      and (capacity.limit() is none) == has_route_for(:infinity, arcs, from, to)
      and if load > 0 {
        ((capacity.limit() else load) >= load) == has_route_for(:exactly(load), arcs, from, to)
      }
  }

  proof widths_follow_routes(Widest {}.semiring(), arcs, graph.nodes(), :infinity, from, to)
  proof widths_follow_routes(Widest {}.semiring(), arcs, graph.nodes(), :exactly(load), from, to)

  closure(graph, Widest {}).get(from, to)
}

// One node is reachable from another exactly when there's a walk along open edges.
fn reaches<Node: Key + Copy + Owned>(graph: Graph<Node, Bool>, from: Node, to: Node) -> Bool? {
  spec arcs = arcs_of(graph.edges, Reachable {})

  claim if graph.has_node(from) and graph.has_node(to) {
    result == has_route_for(:infinity, arcs, from, to)
  }

  proof widths_follow_routes(Reachable {}.semiring(), arcs, graph.nodes(), :infinity, from, to)

  closure(graph, Reachable {}).get(from, to)
}

// A chance is possible exactly when there's a walk whose edges all are, however unlikely it is.
fn chance_between<Node: Key + Copy + Owned>(
  graph: Graph<Node, Chance>,
  from: Node,
  to: Node,
) -> Chance? {
  spec arcs = arcs_of(graph.edges, Likeliest {})

  claim if graph.has_node(from) and graph.has_node(to) {
    result is some(chance) and chance.is_possible() == has_route_for(:infinity, arcs, from, to)
  }

  proof widths_follow_routes(Likeliest {}.semiring(), arcs, graph.nodes(), :infinity, from, to)

  closure(graph, Likeliest {}).get(from, to)
}

// A cause is only shown where the cost is unbounded.
fn cost_and_route<Node: Key + Copy + Owned>(
  graph: Graph<Node, Cost>,
  from: Node,
  to: Node,
) -> (Cost?, BestRoute<Cost>) {
  claim if succeeds and result.1 is :endless(_) { result.0 == Cost.unbounded }

  answer = best_route(graph, Cheapest {}, from, to)
  proof if answer is :endless(cause) { cause_saves(graph, cause, from, to) }

  (cost_between(graph, from, to), answer)
}

// A cause is only shown where the count is infinite.
fn count_and_walks<Node: Key + Copy + Owned>(
  graph: Graph<Node, Count>,
  from: Node,
  to: Node,
  limit: Size,
) -> (Count?, Walks) {
  claim if succeeds and result.1 is :endless(_) { result.0 is some(count) and count.is_infinite() }

  answer = list_walks(graph, from, to, limit)
  proof if answer is :endless(cause) { cause_is_endless(graph, cause, from, to) }

  (count_between(graph, from, to), answer)
}

// The checker never blames one of the exact arithmetics, whatever the samples.
pub fn count_complaints(
  costs: [Cost],
  capacities: [Capacity],
  counts: [Count],
  flags: [Bool],
) -> Int {
  claim result == 0

  proof agreeing_is_equality()

  complaints_about(Cheapest {}, costs)
    + complaints_about(Widest {}, capacities)
    + complaints_about(Counted {}, counts)
    + complaints_about(Reachable {}, flags)
}

fn complaints_about<A: Arithmetic>(arithmetic: A, samples: [A.Value]) -> Int {
  proved require every a: A.Value {
    every b: A.Value { agree(arithmetic, a, b) == (a == b) }
  }

  claim result == 0

  found = check_laws(arithmetic, samples)
  prove found.size == 0 or agree(arithmetic, found[0].left, found[0].right)
  found.size
}

// The claims about walks read a label as an `Amount`, and that's the one that its user sees.
pub proof fn amounts_are_what_labels_show() {
  claim every amount: Int {
    Cheapest {}.meaning(Cost.of(amount)) == Amount.exactly(amount)
  }

  claim every number: u64 {
    Counted {}.meaning(Count.of(number)) == Amount.exactly(number)
  }

  claim every number: Nat {
    Counted {}.meaning(Count.of_nat(number)) == Amount.exactly(number.value())
  }

  claim every capacity: Capacity {
    Widest {}.meaning(capacity) == match capacity.limit() {
      some(0) => Amount.minus_infinity
      some(amount) => Amount.exactly(amount)
      none => Amount.infinity
    }
  }

  claim every is_open: Bool { (Reachable {}.meaning(is_open) is :infinity) == is_open }
  claim every chance: Chance {
    (Likeliest {}.meaning(chance) is :infinity) == chance.is_possible()
  }
}

// Values that agree are `==`, so the claims above hide no difference between two answers.
// Chances are the exception. They agree if both are possible, or neither is.
pub proof fn agreeing_is_equality() {
  claim every a: Cost {
    every b: Cost { agree(Cheapest {}, a, b) == (a == b) }
  }

  claim every a: Capacity {
    every b: Capacity { agree(Widest {}, a, b) == (a == b) }
  }

  claim every a: Bool {
    every b: Bool { agree(Reachable {}, a, b) == (a == b) }
  }

  claim every a: Count {
    every b: Count { agree(Counted {}, a, b) == (a == b) }
  } by {
    counts_have_one_form(a, b)
  }
}

// Generic code is proved for the types that it's used with, so this uses it with each.
pub fn use_int_nodes(node: Int, tabled: Tabled) { use_each_arithmetic(node, tabled) }

pub fn use_text_nodes(node: Text, tabled: Tabled) { use_each_arithmetic(node, tabled) }

fn use_each_arithmetic<Node: Key + Copy + Owned>(node: Node, tabled: Tabled) {
  _ = cost_and_route(use_with(node, Cheapest {}), node, node)
  _ = capacity_between(use_with(node, Widest {}), node, node, 1)
  _ = chance_between(use_with(node, Likeliest {}), node, node)
  _ = reaches(use_with(node, Reachable {}), node, node)
  counts = use_with(node, Counted {})
  _ = exact_count_between(counts, node, node, 1)
  _ = count_and_walks(counts, node, node, 1)
  _ = list_summary_walks(counts, [node], node, node, 1)
  _ = use_with(node, tabled)
}

fn use_with<Node: Key + Copy + Owned, A: Arithmetic>(
  node: Node,
  arithmetic: A,
) -> Graph<Node, A.Value> {
  var graph = Graph<Node, A.Value>.new()
  graph.add_node(node)
  graph.add_graph(graph.map(label => arithmetic.repeat(label)))
  _ = in_two_orders(graph, arithmetic, [node], node, node)
  _ = whole_and_summarized(graph, arithmetic, [node], node, node)
  _ = whole_and_lean(graph, arithmetic, [node], node, node)
  _ = usual_and_lean(graph, arithmetic, [node])
  _ = by_first_edge(graph, arithmetic, node, node)
  _ = best_route(graph, arithmetic, node, node)
  _ = best_summary_route(graph, arithmetic, [node], node, node)
  _ = check_laws(arithmetic, [])
  graph
}

// Runs any arithmetic that has finitely many values.
pub data Tabled { tables: Tables }

pub Tabled is Arithmetic {
  Value = Int

  fn no_path(self) -> Int { 0 }
  fn empty_path(self) -> Int { @tables.one }

  fn extend(self, first: Int, second: Int) -> Int {
    @tables.products.get((@element(first), @element(second))) else 0
  }

  fn choose(self, one: Int, other: Int) -> Int {
    @tables.sums.get((@element(one), @element(other))) else 0
  }

  fn repeat(self, lap: Int) -> Int { @tables.stars.get(@element(lap)) else 0 }

  spec fn kind(self) -> Kind { :tabled(@tables) }

  spec fn meaning(self, value: Int) -> Amount {
    :exactly(if @semiring().kind is :trivial { 0 } else { @tables.element(value) })
  }
}

fn Tabled.element(self, n: Int) -> Int {
  if 0 <= n < @tables.size { n } else { 0 }
}
