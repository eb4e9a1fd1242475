# Notes

## Open questions about the spec
- **Does staying put count as a path?** Taken as yes. From a node to itself the cheapest cost is at
  most 0, and the count is 1 if no loop passes through it.
- **Is a "path" allowed to visit a node twice?** Taken as yes, since the spec's counts are infinite
  around a loop. So every value is over all walks.
- **What is a summary?** Taken as a smaller graph on the boundary nodes, and not a table, so that
  summaries of neighboring regions can be joined and summarized again.
- **Is 128 bits enough for a cost?** Taken as yes, and a sum beyond that panics. So with labels near
  2^127, one order can panic where another gives the table, which falls short of rule 2. Costs with
  no limit would need a new case in the public `Cost`, and made `Cheapest` two to three times as
  slow on ordinary graphs when they were tried.
- **Should the checker ask more than that every order agrees?** Taken as no. So it passes a `repeat`
  that overrates a loop, such as one that calls a loop of cost 0 unbounded. Another law, "if
  1 + a = 1 then a* = 1", would catch that one, but would blame arithmetics that are lawful today.

## Rules that must always hold
1. The value for a pair takes in every walk between them once, with its edges in order, and nothing
   else.
2. With lawful, exact operations, the table is the same in any elimination order.
3. Removing interior nodes never changes the value between two boundary nodes.
4. A count is infinite exactly when a loop lies on some walk between the pair. A count that is only
   very large is exact. An edge that's labeled infinite counts as a loop.
5. A cost never wraps or saturates, and a path that exists is never reported as missing because its
   value is extreme.
6. The checker never blames a lawful arithmetic, and each complaint comes with samples that show it.

## Other rules
- A graph and its table list the nodes in the order that they were first mentioned, and a summary
  keeps that order.
- A second edge between two nodes is an alternative to the first, and doesn't replace it.
- An edge labeled with `no_path`, such as a capacity or a count of 0, is as good as no edge.
- A boundary may be empty, or name a node twice.
- A summary has at most one edge for each pair, and none labeled `no_path`. An edge stands for the
  walks that meet no boundary node on the way, so take the summary's closure for a pair's value.
- A negative capacity, or a probability that's outside 0 to 1 or NaN, fails where it's made.
- A chance is kept as a logarithm, so its `probability()` may differ in the last digits from the
  number that it was made from. One that's too small for an F64 is still `is_possible()`.
  If even its logarithm is too low for an F64, it stays at the lowest that there is.
- The checker adds `no_path`, `empty_path` and each value's `repeat` to the samples, and reports
  one violation for each broken law.
