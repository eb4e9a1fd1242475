// Elimination in a full table. Eliminating node k adds, to each pair (i, j), the walks that arrive
// at k, loop there any number of times, and go on:
//
//     rows[i][j] = rows[i][j] + rows[i][k]·(rows[k][k]*·rows[k][j])

part of path_algebra

// A row has a whole batch of nodes applied to it while it's in the cache, so the table is read from
// memory once for each batch. The operations are just those of taking the nodes one by one.
const batch_size = 32

// A node that's being eliminated. `onward` has the part in parentheses above, for a run of j
// from `first` on. There's no path to the rest, and adding none would still copy their values.
data Pivot<Value> { node: Size, first: Size, onward: List<Value> }

// A run is made of whole blocks of this many columns, so that vector instructions stay aligned.
const block_size = 32

// Returns the value, for each pair, of the walks that have an edge and pass only through `order`.
fn rows_after<Node: Key + Copy + Owned, A: Arithmetic>(
  graph: Graph<Node, A.Value>,
  arithmetic: A,
  order: [Node],
) -> List<List<A.Value>> {
  spec nodes = graph.nodes()
  spec arcs = arcs_of(graph.edges, arithmetic)

  claim is_square(result, nodes.size)
  claim every i in 0..nodes.size {
    every j in 0..nodes.size {
      arithmetic.meaning(result[i][j])
        == via(arithmetic.semiring(), arcs, order, nodes[i], nodes[j])
    }
  }

  var rows = direct_rows(graph, arithmetic)
  numbers = order.map(node => graph.numbering.numbers[node])
  prove every i in 0..nodes.size {
    every j in 0..nodes.size {
      through(arithmetic, rows, numbers, i, j)
        == via(arithmetic.semiring(), arcs, order, nodes[i], nodes[j])
    }
  } by {
    through_is_via(arithmetic, rows, numbers, arcs, nodes, order, i, j)
  }

  eliminate(edit rows, numbers, arithmetic)
  rows
}

// Returns the value of the edges that go straight from each node to each other.
fn direct_rows<Node: Key + Copy + Owned, A: Arithmetic>(
  graph: Graph<Node, A.Value>,
  arithmetic: A,
) -> List<List<A.Value>> {
  claim holds_edges(arithmetic, result, arcs_of(graph.edges, arithmetic), graph.nodes())

  size = graph.nodes().size
  var rows = List.filled(size, List.filled(size, arithmetic.no_path()))
  for at, edge in graph.edges {
    invariant holds_edges(arithmetic, rows, arcs_of(graph.edges, arithmetic)[..at], graph.nodes())

    from = graph.numbering.numbers[edge.from]
    to = graph.numbering.numbers[edge.to]
    rows[from][to] = arithmetic.choose(rows[from][to], edge.label)
  }

  rows
}

fn eliminate<A: Arithmetic>(edit rows: [List<A.Value>], order: [Size], arithmetic: A) {
  proved require is_square(rows, rows.size) and every node in order { node < rows.size }
  claim is_after(arithmetic, rows, old rows, order)

  var done = 0
  while done < order.size {
    // Between batches, the table is just as it would be had the nodes gone one by one.
    invariant is_after(arithmetic, rows, old rows, order[..done])

    batch = order[done..].first_items(batch_size)
    spec before = rows
    eliminate_batch(edit rows, batch, arithmetic)
    proof batches_add_up(arithmetic, old rows, order[..done], before, batch, rows)
    done += batch.size
  }
}

fn eliminate_batch<A: Arithmetic>(edit rows: [List<A.Value>], batch: [Size], arithmetic: A) {
  proved require is_square(rows, rows.size) and every node in batch { node < rows.size }
  claim is_after(arithmetic, rows, old rows, batch)

  pivots = pivots_for(rows, batch, arithmetic)
  rows.parallel_each((_, edit row) => apply_pivots(edit row, pivots, arithmetic))
}

fn pivots_for<A: Arithmetic>(
  rows: [List<A.Value>],
  batch: [Size],
  arithmetic: A,
) -> List<Pivot<A.Value>> {
  proved require is_square(rows, rows.size) and every node in batch { node < rows.size }
  claim are_pivots(arithmetic, result, rows, batch)

  var pivots = List<Pivot<A.Value>>()
  for at, node in batch {
    invariant are_pivots(arithmetic, pivots, rows, batch[..at])

    // The node's row has to be as it will be once the batch's earlier nodes are eliminated.
    var row = copy rows[node]
    apply_pivots(edit row, pivots, arithmetic)
    pivot = pivot_of(node, row, arithmetic)
    proof one_more_pivot(arithmetic, pivots, pivot, rows, batch[..at])
    pivots.push(pivot)
  }

  pivots
}

fn pivot_of<A: Arithmetic>(node: Size, row: [A.Value], arithmetic: A) -> Pivot<A.Value> {
  spec s = arithmetic.semiring()

  proved require node < row.size
  claim result.node == node
  claim every to in 0..row.size {
    cell(arithmetic, result.onward, to - result.first)
      == s.times(s.star(cell(arithmetic, row, node)), cell(arithmetic, row, to))
  }

  proof no_path_laws(s)
  laps = arithmetic.repeat(row[node])
  lowest = row.find_where(value => value != arithmetic.no_path())
    else return Pivot { node, first: 0, onward: [] }
  highest = row.find_last_where(value => value != arithmetic.no_path()) else panic("it has one")
  first = lowest - lowest % block_size
  end = min((highest + 1).round_up(block_size), row.size)
  Pivot { node, first, onward: row[first..end].map(value => arithmetic.extend(laps, value)) }
}

fn apply_pivots<A: Arithmetic>(edit row: [A.Value], pivots: [Pivot<A.Value>], arithmetic: A) {
  claim every to in 0..row.size {
    arithmetic.meaning(row[to]) == applied(arithmetic, old row, pivots, to)
  }

  for at, pivot in pivots {
    invariant every to in 0..row.size {
      arithmetic.meaning(row[to]) == applied(arithmetic, old row, pivots[..at], to)
    }

    arrival = copy row[pivot.node]
    proof no_path_laws(arithmetic.semiring())
    if arrival == arithmetic.no_path() { continue }
    end = pivot.first + pivot.onward.size
    add_detours(edit row[pivot.first..end], arrival, pivot.onward, arithmetic)
  }
}

simd fn add_detours<A: Arithmetic>(
  edit row: [A.Value],
  arrival: A.Value,
  onward: [A.Value],
  arithmetic: A,
) {
  require onward.size == row.size

  spec s = arithmetic.semiring()

  claim every to in 0..row.size {
    cell(arithmetic, row, to) == s.plus(
      cell(arithmetic, old row, to),
      s.times(arithmetic.meaning(arrival), cell(arithmetic, onward, to)),
    )
  }

  for to in 0..row.size {
    row[to] = arithmetic.choose(row[to], arithmetic.extend(arrival, onward[to]))
  }
}
