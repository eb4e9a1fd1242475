# Notes

## Open questions about the spec
None.

## Rules that must always hold
1. The value for a pair takes in every walk between them once, with its edges in order, and nothing
   else.
2. With lawful, exact operations, no pair's value depends on the order of elimination, or on the
   order in which the nodes were added. 128 bits is enough for a cost, so it's no breach that a
   larger sum panics in one order and isn't met in another.
3. Removing interior nodes never changes the value between two boundary nodes, whether the summary
   is the usual one or lean, and whether it's made all at once or region by region.
4. A count is infinite exactly when a loop lies on some walk between the pair. A count that is only
   very large is exact. An edge that's labeled infinite counts as a loop.
5. A cost never wraps or saturates, and a path that exists is never reported as missing because its
   value is extreme.
6. The checker never blames a lawful arithmetic, and each complaint comes with samples that show it.
7. Whatever is shown behind a value is a real walk between the pair, in the caller's graph. It uses
   no edge that's as good as no edge. Behind a summary's edge, it has at least one edge, and meets
   no boundary node on the way.
8. It bears out the table's value, or the label of the summary's edge: a route has that value, a
   count's full list adds up to it, and a loop makes it endless. The logarithms of chances need only
   agree to 12 digits, or to fewer on a very long path, but rounding never loses a route.
   That holds for any lawful, exact arithmetic, so a route that wouldn't is refused.
9. The answer is "no path" or "endless" exactly when the table or the usual summary says so.
10. Each edge of a lean summary is an edge of the usual one, with the same label.
11. An edge that's left out of a lean summary was needless in the usual one.
12. A lean summary has no needless edge of its own.

## Other rules
- Staying put is a path, and a walk may visit a node twice.
- A graph and its table list the nodes in the order that they were first mentioned, and a summary
  keeps that order.
- Counting the paths of a graph with no loops takes about as long in whatever order its nodes were
  added. `closure` picks its own order of elimination, and `closure_in_order` follows the caller's.
- A second edge between two nodes is an alternative to the first, and doesn't replace it.
- An edge labeled with `no_path`, such as a capacity or a count of 0, is as good as no edge.
- A boundary may be empty, or name a node twice.
- A summary has at most one edge for each pair, and none labeled `no_path`. An edge stands for the
  walks that meet no boundary node on the way, so take the summary's closure for a pair's value.
- Summarizing large regions that meet at a few nodes takes at most about twice as long all at once
  as region by region.
- A negative capacity, or a probability that's outside 0 to 1 or NaN, fails where it's made.
- A chance is kept as a logarithm, so its `probability()` may differ in the last digits from the
  number that it was made from. One that's too small for an F64 is still `is_possible()`.
  If even its logarithm is too low for an F64, it stays at the lowest that there is.
- The checker adds `no_path`, `empty_path` and each value's `repeat` to the samples, and reports
  one violation for each broken law.
- Of equally good routes, the one with the fewest edges is given, and then the one with the
  earlier-added edge where they first differ. Chances that agree to 12 digits may go either way.
- A count's walks are ordered only by the earlier-added edge where they first differ. Each is listed
  once, and is worth the product of its labels.
- A loop's way in, its lap and its way out each visit no node twice, except that the lap closes. A
  whole walk through an edge that's labeled unbounded or infinite may visit one twice, though
  neither the part before that edge nor the part after does.
- The same question always gets the same explanation of an endless value. If there's both a loop and
  an edge that's labeled unbounded or infinite, it's a walk through the edge.
- A caller's own arithmetic is refused a route if it's seen to choose neither of two values, if a
  loop between the pair is seen to help, or if a loop's `repeat` gives the pair a value that no walk
  has. What's off every walk between the pair doesn't matter.
- If a caller's arithmetic rounds, a loop that's idle but for rounding may be taken to help.
- `Counted` is refused a best route wherever there's a path. Its walks are listed instead.
- A negative limit on walks is the caller's mistake, and panics.
- A refusal names the first of the two ends that isn't in the graph. Failing that, it names a
  boundary node that isn't, and failing that, the first end that isn't on the boundary.
- On a grid of 90,000 nodes or a chain of a million, a route or a loop takes no longer than about a
  summary does, but for the cases that README.md lists. Listing a few walks takes no longer for
  there being many more.
- A route along a one-way chain takes memory in proportion to its length, even if its value lists
  its roads. So does one from end to end of a two-way chain.
- An edge between two different nodes is needless if the summary has a detour that's at least as
  good: two edges by way of a third node, whose value is what choosing between it and the label
  gives. Chances that tie but for rounding may go either way.
- An edge from a node to itself is needless if its `repeat` is `empty_path`.
- A lean summary is refused as the usual one is. It has all of that one's nodes, and keeps the order
  of its nodes and edges. The same question always gets the same answer.
- In a lean summary, keeping values comes first. Where edges tie and are needless only by way of
  each other, some stay, and so may an edge whose detour went in such a tie.
- If the needless edges can all be left out one at a time, each while it still has a detour, then
  they all are, whatever order the graph was built in.
- With a boundary of 200 nodes, a lean summary takes at most about a second longer than the usual.
  With 2,000 nodes in a line, it takes at most about half a minute. A caller's arithmetic with slow
  operations can take longer, as millions of detours are tried.
- A detour whose cost is beyond 128 bits may make a lean summary panic, as any such sum does.
