# Reviews

## 2027-01-06, after lean summaries
I found no wrong value within the documented limits, and two cases that take minutes where seconds
would do. Times are from `stet build` on four cores, in a project that imports the package.

### What I tried
- 49,260 random graphs of up to 90 nodes, with many ties, negative loops, closed edges and extreme
  labels. They used the five arithmetics and six of my own, with bytes, optionals, text and floats as
  values. Tables in two orders, lean summaries, routes, their ties and listed walks all agreed with
  each other, and with a separate model of the rules for ties and for needless edges.
- Lean summaries at about 200 boundary nodes, which took at most 0.3 s longer than the usual ones.
- Routes with a negative cost on grids of 90,000 nodes, and on strips and chains of a million. Each
  took under a second.
- A release from another project, with records as nodes and its own arithmetics. It passed.

### Bugs, worst first
**1. A summary of several regions takes ten times as long as the regions do one by one.**
- Input: `Cheapest`, with 8 regions of 2,000 nodes, numbered in a row. Each node has 40 edges to
  random nodes of its own region, at 1 to 100. Each region's last node has an edge each way to the
  next one's first, at 1. The boundary is the first node and the last.
- Right: about 43 s. That's what it took to summarize each region, join the results with `add_graph`
  and summarize those, which gave the same four edges. README.md says that a summary stays sparse
  only "for as long as that pays".
- Seen: one `summarize` of the whole took 442 s. With 20 regions of 5,000 nodes and 4 edges for each,
  it took 715 s against 65 s. Those two runs shared the machine. Alone, the first graph's `Reachable`
  summary took 91 s, though its whole `closure` took 22 s and one region's summary took 0.6 s.

**2. A lean summary with a boundary in the thousands takes minutes.**
- Input: `Cheapest`, with nodes 0 to 1,999 all on the boundary, and an edge from each to each other
  that costs the distance between their numbers.
- Right: seconds. The usual summary took 0.7 s, and its `closure`, which does as many sums, 5.6 s.
  A plain loop over every detour, on one core, counted the 3,998 edges to keep in 28 s. The ticket
  only sets a time for 200 nodes, but nothing limits the boundary, and README.md gives no warning.
- Seen: 339 s, with 3,998 edges left. On the 1,196 rim nodes of a grid of 90,000, it took 97 s against
  the usual summary's 19 s.

### For the owner to decide
README.md or NOTES.md names or allows each of these, but they could hurt a user.

1. **A route with negative costs can take 500 times as long as a summary.** Take a line of nodes 0 to
   200,000, at -1 forward and 2 back. Every 64th has an edge at 10 to the root of a binary tree of
   200,000 nodes, whose edges cost 1 each way. The root has an edge to node 0, at 400,000. From node
   0 to the tree's last leaf, `best_route` took 140 s, and `summarize` gave the same cost in 0.3 s.
2. **A caller's lawful arithmetic can get a route that contradicts its table, with no refusal.** Let
   `extend` and `choose` both take the greater number, with -1 as no path and 0 as staying put. Let
   `repeat` give 999 for a lap above 0, and otherwise 0. `check_laws` passes it. With a→b 5, b→b 3 and
   b→c 5, the table has 999 from a to c, but `best_route` gives [0, 2] at 5, against rule 8. The loop
   helps, but isn't "seen" to. Without the last edge, a to b is refused with `:loop_helps`.
3. **A tie can keep an edge in a lean summary that ties with nothing.** With s→t 100, s→b 1, s→a 1,
   a→b 0, b→a 0 and a→t 1, and every node on the boundary, s→t 100 stays, though s→a→t costs 2. Added
   in the reverse order, it goes. The must-holds are met, but the open question in NOTES.md only
   speaks of edges that are needless by way of each other.
4. **A walk through an unbounded edge can visit a node twice when it needn't.** With a→b 1, b→b
   unbounded and b→c unbounded, a to c gets `:through_edge([0, 1, 2])`, where [0, 2] would do.
   NOTES.md says that no part of an explanation visits a node twice, but for a loop's closing.

I also saw the known panic of a lean summary on a detour beyond 128 bits. It takes a label near that
limit, which the owner has already accepted.
