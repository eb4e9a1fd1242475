// Generic code is proved for the types that it's used with, so this file uses it with each exact
// arithmetic. It has no "pub module" line, so the package's users can't import it.
import ./path_algebra { Arithmetic, Cheapest, Count, Counted, Graph, Reachable, Widest }
import ./path_algebra { arcs_of, closure, closure_in_order, summarize }
import ./theory/kinds { Amount, Kind, Tables }
import ./theory/loops { counts_follow_walks, has_walk, has_walk_with_loop }

// An edge that's labeled infinite would make a count infinite with no loop, so those are left out.
pub fn count_between(graph: Graph<Int, Count>, from: Int, to: Int) -> Count? {
  spec arcs = arcs_of(graph.edges, Counted {})
  spec has_finite_edges = every edge in graph.edges { not edge.label.is_infinite() }

  claim if has_finite_edges and graph.has_node(from) and graph.has_node(to) {
    result is some(count)
      and count.is_infinite() == has_walk_with_loop(arcs, from, to)
      and count.is_zero() == not has_walk(arcs, from, to)
  }

  proof if has_finite_edges {
    counts_follow_walks(Counted {}.semiring(), arcs, graph.nodes(), from, to)
  }

  closure(graph, Counted {}).get(from, to)
}

// Runs any arithmetic that has finitely many values.
pub data Tabled { tables: Tables }

pub Tabled is Arithmetic {
  Value = Int

  fn no_path(self) -> Int { 0 }
  fn empty_path(self) -> Int { @tables.one }

  fn extend(self, first: Int, second: Int) -> Int {
    @tables.products.get((@element(first), @element(second))) else 0
  }

  fn choose(self, one: Int, other: Int) -> Int {
    @tables.sums.get((@element(one), @element(other))) else 0
  }

  fn repeat(self, lap: Int) -> Int { @tables.stars.get(@element(lap)) else 0 }

  spec fn kind(self) -> Kind { :tabled(@tables) }

  spec fn meaning(self, value: Int) -> Amount {
    :exactly(if @semiring().kind is :trivial { 0 } else { @tables.element(value) })
  }
}

fn Tabled.element(self, n: Int) -> Int {
  if 0 <= n < @tables.size { n } else { 0 }
}

pub fn use_each_arithmetic(tabled: Tabled) {
  use_with(Cheapest {})
  use_with(Widest {})
  use_with(Counted {})
  use_with(Reachable {})
  use_with(tabled)
}

fn use_with<A: Arithmetic>(arithmetic: A) {
  graph = Graph<Int, A.Value>.new()
  _ = closure(graph, arithmetic)
  _ = closure_in_order(graph, arithmetic, [])
  _ = summarize(graph, arithmetic, [])
}
