// Elimination in a full table. Eliminating node k adds, to each pair (i, j), the walks that arrive
// at k, loop there any number of times, and go on:
//
//     rows[i][j] = rows[i][j] + rows[i][k]·(rows[k][k]*·rows[k][j])

part of path_algebra

// A row has a whole batch of nodes applied to it while it's in the cache, so the table is read from
// memory once for each batch. The operations are just those of taking the nodes one by one.
const batch_size = 32

// A node that's being eliminated. `onward` has the part in parentheses above, for each j.
data Pivot<Value> { node: Size, onward: List<Value> }

fn eliminate<A: Arithmetic>(edit rows: [List<A.Value>], order: [Size], arithmetic: A) {
  for start in 0..order.size by batch_size {
    pivots = pivots_for(rows, order[start..min(start + batch_size, order.size)], arithmetic)
    rows.parallel_each((_, edit row) => apply_pivots(edit row, pivots, arithmetic))
  }
}

fn pivots_for<A: Arithmetic>(
  rows: [List<A.Value>],
  batch: [Size],
  arithmetic: A,
) -> List<Pivot<A.Value>> {
  var pivots = List<Pivot<A.Value>>()
  for node in batch {
    // The node's row has to be as it will be once the batch's earlier nodes are eliminated.
    var row = copy rows[node]
    apply_pivots(edit row, pivots, arithmetic)
    laps = arithmetic.repeat(row[node])
    pivots.push(Pivot { node, onward: row.map(value => arithmetic.extend(laps, value)) })
  }

  pivots
}

fn apply_pivots<A: Arithmetic>(edit row: [A.Value], pivots: [Pivot<A.Value>], arithmetic: A) {
  for pivot in pivots {
    arrival = copy row[pivot.node]
    if arrival != arithmetic.no_path() { add_detours(edit row, arrival, pivot.onward, arithmetic) }
  }
}

simd fn add_detours<A: Arithmetic>(
  edit row: [A.Value],
  arrival: A.Value,
  onward: [A.Value],
  arithmetic: A,
) {
  require onward.size == row.size

  for to in 0..row.size {
    row[to] = arithmetic.choose(row[to], arithmetic.extend(arrival, onward[to]))
  }
}
