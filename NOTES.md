# Notes

## Open questions about the spec
- **Does staying put count as a path?** Taken as yes. From a node to itself the cheapest cost is at
  most 0, and the count is 1 if no loop passes through it.
- **Is a "path" allowed to visit a node twice?** Taken as yes, since the spec's counts are infinite
  around a loop. So every value is over all walks.
- **What is a summary?** Taken as a smaller graph on the boundary nodes, and not a table, so that
  summaries of neighboring regions can be joined and summarized again.

## Rules that must always hold
1. The value for a pair takes in every walk between them once, with its edges in order, and nothing
   else.
2. With lawful, exact operations, the table is the same in any elimination order.
3. Removing interior nodes never changes the value between two boundary nodes.
4. A count is infinite exactly when a loop lies on some walk between the pair. A count that is only
   very large is exact.
5. A cost never wraps or saturates, and a path that exists is never reported as missing because its
   value is extreme.
6. The checker never blames a lawful arithmetic, and each complaint comes with samples that show it.
