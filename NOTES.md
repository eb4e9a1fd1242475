# Notes

## Open questions about the spec
- **Must a chance keep 12 digits on a path of any length?** Taken as no. On a chain of a million
  edges of 0.9, summaries themselves differ in the 11th digit of the logarithm, by the order that
  they add in, and they have to keep their answers. So no one value agrees with them all. A route's
  value is its edges' logarithms added from first to last. That falls short of rule 8 on such paths.

## Rules that must always hold
1. The value for a pair takes in every walk between them once, with its edges in order, and nothing
   else.
2. With lawful, exact operations, the table is the same in any elimination order. 128 bits is enough
   for a cost, so it's no breach that a larger sum panics in one order and isn't met in another.
3. Removing interior nodes never changes the value between two boundary nodes.
4. A count is infinite exactly when a loop lies on some walk between the pair. A count that is only
   very large is exact. An edge that's labeled infinite counts as a loop.
5. A cost never wraps or saturates, and a path that exists is never reported as missing because its
   value is extreme.
6. The checker never blames a lawful arithmetic, and each complaint comes with samples that show it.
7. Whatever is shown behind a value is a real walk between the pair, in the caller's graph. It uses
   no edge that's as good as no edge. Behind a summary's edge, it has at least one edge, and meets
   no boundary node on the way.
8. It bears out the table's value, or the label of the summary's edge: a route has that value, a
   count's full list adds up to it, and a loop makes it endless. The logarithms of chances need only
   agree to 12 digits, but rounding never loses a route.
9. The answer is "no path" or "endless" exactly when the table or the summary says so.

## Other rules
- Staying put is a path, and a walk may visit a node twice.
- A graph and its table list the nodes in the order that they were first mentioned, and a summary
  keeps that order.
- A second edge between two nodes is an alternative to the first, and doesn't replace it.
- An edge labeled with `no_path`, such as a capacity or a count of 0, is as good as no edge.
- A boundary may be empty, or name a node twice.
- A summary has at most one edge for each pair, and none labeled `no_path`. An edge stands for the
  walks that meet no boundary node on the way, so take the summary's closure for a pair's value.
- A negative capacity, or a probability that's outside 0 to 1 or NaN, fails where it's made.
- A chance is kept as a logarithm, so its `probability()` may differ in the last digits from the
  number that it was made from. One that's too small for an F64 is still `is_possible()`.
  If even its logarithm is too low for an F64, it stays at the lowest that there is.
- The checker adds `no_path`, `empty_path` and each value's `repeat` to the samples, and reports
  one violation for each broken law.
- Of equally good routes, the one with the fewest edges is given, and then the one with the
  earlier-added edge where they first differ. Chances that agree to 12 digits may go either way.
- A count's walks are ordered only by the earlier-added edge where they first differ. Each is listed
  once, and is worth the product of its labels.
- No part of an endless value's explanation visits a node twice, except that the loop closes. The
  same question always gets the same explanation. If there's both a loop and an edge that's labeled
  unbounded or infinite, it's a walk through the edge.
- A caller's own arithmetic is refused a route if it's seen to choose neither of two values, or a
  loop between the pair is seen to help. What's off every walk between the pair doesn't matter.
- `Counted` is refused a best route wherever there's a path. Its walks are listed instead.
- A negative limit on walks is the caller's mistake, and panics.
- A refusal names the first of the two ends that isn't in the graph. Failing that, it names a
  boundary node that isn't, and failing that, the first end that isn't on the boundary.
- On a grid of 90,000 nodes or a chain of a million, a route or a loop takes no longer than about a
  summary does. Listing a few walks takes no longer for there being many more.
