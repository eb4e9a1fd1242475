# Notes

## Open questions about the spec
None.

## Rules that must always hold
1. The value for a pair takes in every walk between them once, with its edges in order, and nothing
   else. Staying put is a walk, and a walk may visit a node twice.
2. With lawful, exact operations, no pair's value depends on the order of elimination, or on the
   order in which the nodes were added. It's no breach that a sum beyond 128 bits panics in one
   order and isn't met in another.
3. Removing interior nodes never changes the value between two boundary nodes, whether the summary
   is the usual one or lean, and whether it's made all at once or region by region. That comes
   before leaving out needless edges.
4. A count is infinite exactly when a loop lies on some walk between the pair. A count that is only
   very large is exact. An edge that's labeled infinite counts as a loop.
5. A cost never wraps or saturates, and a path that exists is never reported as missing because its
   value is extreme.
6. The checker never blames a lawful arithmetic, and each complaint comes with samples that show it.
7. Whatever is shown behind a value is a real walk between the pair, along open edges of the
   caller's graph. Behind a summary's edge, it has at least one edge, and meets no boundary node on
   the way.
8. What's shown bears out the table's value, or the label of the usual summary's edge. A route has
   that value, a count's full list adds up to it, and a loop makes it endless. The answer is "no
   path" or "endless" exactly when the value is. That holds for any lawful, exact arithmetic, so a
   route that wouldn't is refused. The logarithms of chances need only agree to 12 digits, or to
   fewer on a very long path, but rounding never loses a route.
9. A lean summary has only edges of the usual one, with the same labels. Each one that it leaves out
   was needless there, and it has no needless edge of its own.

## Other rules
These are the ones that neither SPEC.md nor README.md gives.

### Graphs and values
- A graph's order of nodes is that in which they were first mentioned.
- A second edge between two nodes is an alternative to the first, and doesn't replace it.
- A boundary may be empty, or name a node twice.
- A chance is kept as a logarithm, so its `probability()` may differ in the last digits from the
  number that it was made from. If even its logarithm is too low for an F64, it stays at the lowest
  that there is. NaN is refused as a probability.
- The checker reports one violation for each broken law.
- The same question always gets the same lean summary, and the same cause of an endless value.

### Summaries
- A detour is at least as good as an edge if `choose(detour, label)` is the detour's value.
- Summarizing large regions that meet at a few nodes takes at most about twice as long all at once
  as region by region.
- With a boundary of 200 nodes, a lean summary takes at most about a second longer than the usual.
  With 2,000 nodes in a line, it takes at most about half a minute. A caller's arithmetic with slow
  operations can take longer.

### Routes
- Chances that agree to 12 digits count as a tie that may go either way.
- A count's walks are ordered only by the earlier-added edge where they first differ. Each is listed
  once, and is worth the product of its labels. Listing a few takes no longer for there being many
  more. A negative limit is the caller's mistake, and panics.
- The cause of an endless value is a whole walk through an edge that's labeled unbounded or
  infinite, if the pair has one, and otherwise a loop. A loop's parts are its way in, its lap and
  its way out, and a walk's are those before and after the edge. No part visits a node twice, except
  that a lap closes, but the whole may.
- A caller's own arithmetic is refused a route if it's seen to choose neither of two values, if a
  loop between the pair is seen to help, or if a loop's `repeat` gives the pair a value that no walk
  has. What's off every walk between the pair doesn't matter. `Counted` is refused wherever there's
  a path.
- A refusal names the first of the two ends that isn't in the graph. Failing that, it names a
  boundary node that isn't, and failing that, the first end that isn't on the boundary.
- On a grid of 90,000 nodes or a chain of a million, a route or a loop takes no longer than about a
  summary does, but for the cases that README.md lists. Along a one-way chain, or from end to end of
  a two-way one, a route takes memory in proportion to its length.
