// Cheapest, widest, likeliest or counted paths between all pairs of a graph's nodes.
//
// They are all one calculation, `closure`, which is given a different `Arithmetic` for each.

pub module

import big { Nat }
import ./graph/links { Link, rank_nodes }
import ./lean/node_set { NodeSet }
import ./routes/corridor { Corridor, trace_back }
import ./theory/causes { amount_of, edge_is_endless, edge_saves, finite_amount_is_cost, is_counted }
import ./theory/causes { loop_is_endless, loop_saves }
import ./theory/costs { has_endless_saving, is_trip }
import ./theory/detours { detour_keeps_totals, has_same_totals, idle_loop_keeps_totals }
import ./theory/detours { is_kept_at, kept_of }
import ./theory/kinds { Amount, Kind }
import ./theory/loops { has_endless_walk }
import ./theory/routes { is_route }
import ./theory/semiring { Semiring, every_law, no_path_laws }
import ./theory/swap { with_detour }
import ./theory/values { Arc, any_order, direct, has_no_repeats, is_reordering, total, via }
import ./theory/values { removal_keeps_totals }

part graph, laws
part closure, closure/elimination
part summary, summary/network, summary/regions, summary/schedule, summary/region_search
part lean, lean/edges, lean/lineup
part routes, routes/ends, routes/walks, routes/causes, routes/checks
part routes/best, routes/best_values, routes/comparing, routes/loops, routes/ties
part arithmetics/cheapest, arithmetics/widest, arithmetics/likeliest
part arithmetics/counted, arithmetics/reachable
part proofs/causes, proofs/elimination, proofs/lean, proofs/regions, proofs/summary

// Says how the values of paths join and combine. A value stands for a whole set of walks between
// two nodes, such as the least of their costs or how many there are.
//
// The operations have to obey each `Law`. Try a new arithmetic with `check_laws`.
pub trait Arithmetic {
  type Value: Owned + Copy + Equal

  // The value between two nodes that no walk joins.
  no_path(self) -> Self.Value uses nothing
    claim @meaning(result) == @semiring().zero()

  // The value of staying where you are.
  empty_path(self) -> Self.Value uses nothing
    claim @meaning(result) == @semiring().one()

  // The value of going one way and then onward from where it ends.
  extend(self, first: Self.Value, second: Self.Value) -> Self.Value uses nothing
    claim @meaning(result) == @semiring().times(@meaning(first), @meaning(second))

  // The value of having both alternatives.
  choose(self, one: Self.Value, other: Self.Value) -> Self.Value uses nothing
    claim @meaning(result) == @semiring().plus(@meaning(one), @meaning(other))

  // The value of going around a loop any number of times, including none.
  repeat(self, lap: Self.Value) -> Self.Value uses nothing
    claim @meaning(result) == @semiring().star(@meaning(lap))

  // The value that a loop which helps leads to, if `best_route` is to explain it and not refuse.
  internal endless_value(self) -> Self.Value? uses nothing { none }

  // Whether the better of two walks to a node stays better when both go on along the same edges,
  // apart from rounding. That's true of costs. It isn't of capacities, as one narrow edge can make
  // both walks equal. Where it's true, a route's ties and loops take less work to settle.
  internal keeps_every_lead(self) -> Bool uses nothing { false }

  // Whether values can grow so large that it pays `closure` to work out an order of elimination.
  internal has_huge_values(self) -> Bool uses nothing { false }

  // Whether a detour along `first` and then `second` makes an edge with `label` needless. That's
  // when having the edge as an alternative leaves the detour's value as it is.
  internal makes_needless(
    self,
    first: Self.Value,
    second: Self.Value,
    label: Self.Value,
  ) -> Bool uses nothing {
    claim result == (@choose(@extend(first, second), label) == @extend(first, second))
    claim if result { absorbs(self, first, second, label) }

    detour = @extend(first, second)
    @choose(detour, label) == detour
  }

  // The package's proofs see an arithmetic through these two, which a caller's own leaves out. The
  // defaults give every value the same meaning, so no claim says anything about such an arithmetic.
  internal spec kind(self) -> Kind { :trivial }

  internal spec meaning(self, _value: Self.Value) -> Amount {
    claim @semiring().has(result)

    :exactly(0)
  }
}

internal spec fn Arithmetic.semiring(self) -> Semiring { Semiring.of(@kind()) }
