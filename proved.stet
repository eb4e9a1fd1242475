// Generic code is proved for the types that it's used with, so this file uses it with each exact
// arithmetic. It has no "pub module" line, so the package's users can't import it.
import ./path_algebra { Arithmetic, Cheapest, Counted, Graph, Reachable, Widest }
import ./path_algebra { closure, closure_in_order, summarize }
import ./theory/kinds { Amount, Kind, Tables }

// Runs any arithmetic that has finitely many values.
pub data Tabled { tables: Tables }

pub Tabled is Arithmetic {
  Value = Int

  fn no_path(self) -> Int { 0 }
  fn empty_path(self) -> Int { @tables.one }

  fn extend(self, first: Int, second: Int) -> Int {
    @tables.products.get((@element(first), @element(second))) else 0
  }

  fn choose(self, one: Int, other: Int) -> Int {
    @tables.sums.get((@element(one), @element(other))) else 0
  }

  fn repeat(self, lap: Int) -> Int { @tables.stars.get(@element(lap)) else 0 }

  spec fn kind(self) -> Kind { :tabled(@tables) }

  spec fn meaning(self, value: Int) -> Amount {
    :exactly(if @semiring().kind is :trivial { 0 } else { @tables.element(value) })
  }
}

fn Tabled.element(self, n: Int) -> Int {
  if 0 <= n < @tables.size { n } else { 0 }
}

pub fn use_each_arithmetic(tabled: Tabled) {
  use_with(Cheapest {})
  use_with(Widest {})
  use_with(Counted {})
  use_with(Reachable {})
  use_with(tabled)
}

fn use_with<A: Arithmetic>(arithmetic: A) {
  graph = Graph<Int, A.Value>.new()
  _ = closure(graph, arithmetic)
  _ = closure_in_order(graph, arithmetic, [])
  _ = summarize(graph, arithmetic, [])
}
