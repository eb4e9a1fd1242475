# Reviews

## 2027-01-06, after lean summaries
I found no wrong value within the documented limits, and two cases that take minutes where seconds
would do. Times are from `stet build` on four cores, in a project that imports the package.

### What I tried
- 49,260 random graphs of up to 90 nodes, with many ties, negative loops, closed edges and extreme
  labels. They used the five arithmetics and six of my own, with bytes, optionals, text and floats as
  values. Tables in two orders, lean summaries, routes, their ties and listed walks all agreed with
  each other, and with a separate model of the rules for ties and for needless edges.
- Lean summaries at about 200 boundary nodes, which took at most 0.3 s longer than the usual ones.
- Routes with a negative cost on grids of 90,000 nodes, and on strips and chains of a million. Each
  took under a second.
- A release from another project, with records as nodes and its own arithmetics. It passed.

### Bugs, worst first
**1. A summary of several regions takes ten times as long as the regions do one by one.**
- Input: `Cheapest`, with 8 regions of 2,000 nodes, numbered in a row. Each node has 40 edges to
  random nodes of its own region, at 1 to 100. Each region's last node has an edge each way to the
  next one's first, at 1. The boundary is the first node and the last.
- Right: about 43 s. That's what it took to summarize each region, join the results with `add_graph`
  and summarize those, which gave the same four edges. README.md says that a summary stays sparse
  only "for as long as that pays".
- Seen: one `summarize` of the whole took 442 s. With 20 regions of 5,000 nodes and 4 edges for each,
  it took 715 s against 65 s. Those two runs shared the machine. Alone, the first graph's `Reachable`
  summary took 91 s, though its whole `closure` took 22 s and one region's summary took 0.6 s.

**2. A lean summary with a boundary in the thousands takes minutes.**
- Input: `Cheapest`, with nodes 0 to 1,999 all on the boundary, and an edge from each to each other
  that costs the distance between their numbers.
- Right: seconds. The usual summary took 0.7 s, and its `closure`, which does as many sums, 5.6 s.
  A plain loop over every detour, on one core, counted the 3,998 edges to keep in 28 s. The ticket
  only sets a time for 200 nodes, but nothing limits the boundary, and README.md gives no warning.
- Seen: 339 s, with 3,998 edges left. On the 1,196 rim nodes of a grid of 90,000, it took 97 s against
  the usual summary's 19 s.

### For the owner to decide
README.md or NOTES.md names or allows each of these, but they could hurt a user.

1. **A route with negative costs can take 500 times as long as a summary.** Take a line of nodes 0 to
   200,000, at -1 forward and 2 back. Every 64th has an edge at 10 to the root of a binary tree of
   200,000 nodes, whose edges cost 1 each way. The root has an edge to node 0, at 400,000. From node
   0 to the tree's last leaf, `best_route` took 140 s, and `summarize` gave the same cost in 0.3 s.
2. **A caller's lawful arithmetic can get a route that contradicts its table, with no refusal.** Let
   `extend` and `choose` both take the greater number, with -1 as no path and 0 as staying put. Let
   `repeat` give 999 for a lap above 0, and otherwise 0. `check_laws` passes it. With a→b 5, b→b 3 and
   b→c 5, the table has 999 from a to c, but `best_route` gives [0, 2] at 5, against rule 8. The loop
   helps, but isn't "seen" to. Without the last edge, a to b is refused with `:loop_helps`.
3. **A tie can keep an edge in a lean summary that ties with nothing.** With s→t 100, s→b 1, s→a 1,
   a→b 0, b→a 0 and a→t 1, and every node on the boundary, s→t 100 stays, though s→a→t costs 2. Added
   in the reverse order, it goes. The must-holds are met, but the open question in NOTES.md only
   speaks of edges that are needless by way of each other.
4. **A walk through an unbounded edge can visit a node twice when it needn't.** With a→b 1, b→b
   unbounded and b→c unbounded, a to c gets `:through_edge([0, 1, 2])`, where [0, 2] would do.
   NOTES.md says that no part of an explanation visits a node twice, but for a loop's closing.

I also saw the known panic of a lean summary on a detour beyond 128 bits. It takes a label near that
limit, which the owner has already accepted.

## 2027-01-06, a second look
I looked where the review above didn't, and didn't try its findings again. I found no wrong value,
and two more bugs, in time and memory. Times are from `stet build` on four cores, one run at a time,
in a project that imports the package.

### What I tried
- 21,000 random networks of three regions, each of up to 126 nodes. With the four exact arithmetics,
  each edge of one region's summary opened to a route, walks or a cause that bore out its label. The
  regions' lean summaries, joined and summarized again, agreed with the whole network's table.
- Known answers: tables of Fibonacci counts on up to 4,000 nodes in three orders, and a gambler's
  ruin, with an arithmetic that sums probabilities.
- The checker, with no samples and with a million that repeat, with sets as values, and with the
  unlawful "widest, then shortest", which it caught.
- Four closures in tasks past their deadline, with shared values. Also one stopped by a CPU limit
  and one by an overflow. Each of those ended only its own task.
- Graphs of a million nodes with two hubs, or with tuples, text or multiples of 2^40 as nodes. Also
  two million parallel edges, chances down to 5e-324, and routes on grids with floats as costs.

### Bugs, worst first
**1. Counting the paths of a graph with no loops takes minutes if its nodes come in order.**
- Input: `closure` with `Counted`, on nodes 0 to 3,999, added in that order. Each has an edge labeled
  1 to the next node, and another to the one after that.
- Right: seconds. `closure_in_order` with the nodes reversed gave the same table in 6.4 s, and a plain
  loop over the edges, on one core, in 4 s. Counts are only finite where there's no loop, and this is
  the natural order to build such a graph in. README.md's one time for counts is 8 s, on 2,000 nodes.
- Seen: 224 s. On 2,000 nodes it took 35 s, against the plain loop's 0.8 s.

**2. A route with the demo's own arithmetic takes 10 GB on a chain of 16,000 nodes.**
- Input: demo/itinerary.stet's `Itinerary`, on a one-way chain of nodes 0 to 15,999. Each edge is
  `Trip.along("Road {toll}", toll)`, with a toll from 1 to 100. Ask `best_route` from end to end.
- Right: about what `summarize` takes at the two ends, which was 3 s and 13 MB. There's only one walk.
  NOTES.md says that a route on a chain of a million takes no longer than about a summary does, and
  this is none of README.md's three exceptions.
- Seen: 26 s and 10 GB. With 4,000 nodes it took 0.6 GB, and with 8,000 it took 2.5 GB. At that rate
  25,000 would fill this machine's 24 GB, which I didn't try.

### For the owner to decide
1. **A stored summary of chances can lose a path.** A chain of 2,000 edges at 0.5 summarizes to one
   at e^-1386. A caller can read its `ln`, but can't make a `Chance` from that, and a `Chance` is
   neither `Json` nor `Bytes`. Put back by `Chance.of(chance.probability())`, the edge is no path,
   with no warning. NOTES.md allows that, but the ticket speaks of users who store or send summaries.
2. **A tie in an arithmetic that levels off can take 10 GB.** Let `extend` add up to a cap of 15,000,
   and `choose` take the greater. Give each of nodes 0 to 29,999 two edges to the next, at 0 and then
   at 1. From 0 to 30,000, `best_route` took 7 s and 10 GB, and a summary took 0.03 s. A third of the
   size took 1.2 GB. README.md says that such a tie can take longer, but nothing of memory, and the
   rule in NOTES.md has no exception for it.
3. **A summary of a huge count can also take minutes if its nodes come in order.** On a chain of a
   million nodes, with each edge labeled `Count.of(1000)`, the summary at the two ends took 176 s.
   With the nodes first added in a random order it took 5 s, and `list_walks` gave the same count in
   0.6 s. I didn't call it a bug, as few users need a count with three million digits.
4. **A `Violation` can't be printed if the values are optionals,** as with `Int?` for longest paths.
   `"{violation}"`, as the demo writes it, doesn't compile. Its law and samples can still be printed.
