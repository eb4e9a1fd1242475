// Why closure/elimination.stet's batches and pivots work out `via`.

part of path_algebra

spec fn is_square<Value>(rows: [List<Value>], size: Int) -> Bool {
  rows.size == size and every row in rows { row.size == size }
}

spec fn cell<A: Arithmetic>(arithmetic: A, row: [A.Value], to: Int) -> Amount {
  if 0 <= to < row.size { arithmetic.meaning(row[to]) } else { arithmetic.semiring().zero() }
}

// The table has the value of the edges between each pair.
spec fn holds_edges<Node: Equal, A: Arithmetic>(
  arithmetic: A,
  rows: [List<A.Value>],
  arcs: [Arc<Node>],
  nodes: [Node],
) -> Bool {
  is_square(rows, nodes.size) and every i in 0..nodes.size {
    every j in 0..nodes.size {
      arithmetic.meaning(rows[i][j]) == direct(arithmetic.semiring(), arcs, nodes[i], nodes[j])
    }
  }
}

// Like `via`, but it starts from a table, whose nodes are numbers.
spec fn through<A: Arithmetic>(
  arithmetic: A,
  rows: [List<A.Value>],
  order: [Size],
  from: Int,
  to: Int,
) -> Amount {
  node = order.last() else {
    return if 0 <= from < rows.size {
      cell(arithmetic, rows[from], to)
    } else {
      arithmetic.semiring().zero()
    }
  }

  earlier = order[..order.size - 1]
  with_detour(
    arithmetic.semiring(),
    through(arithmetic, rows, earlier, from, to),
    through(arithmetic, rows, earlier, from, node),
    through(arithmetic, rows, earlier, node, node),
    through(arithmetic, rows, earlier, node, to),
  )
}

// `rows` is what `start` becomes once the nodes in `order` are eliminated.
spec fn is_after<A: Arithmetic>(
  arithmetic: A,
  rows: [List<A.Value>],
  start: [List<A.Value>],
  order: [Size],
) -> Bool {
  is_square(rows, start.size) and every i in 0..start.size {
    every j in 0..start.size {
      arithmetic.meaning(rows[i][j]) == through(arithmetic, start, order, i, j)
    }
  }
}

// What one value of a row becomes once the pivots are applied to it.
spec fn applied<A: Arithmetic>(
  arithmetic: A,
  row: [A.Value],
  pivots: [Pivot<A.Value>],
  to: Int,
) -> Amount {
  pivot = pivots.last() else return cell(arithmetic, row, to)
  earlier = pivots[..pivots.size - 1]
  s = arithmetic.semiring()
  detour = s.times(
    applied(arithmetic, row, earlier, pivot.node),
    cell(arithmetic, pivot.onward, to - pivot.first),
  )
  s.plus(applied(arithmetic, row, earlier, to), detour)
}

// Applying the pivots to any row of the table eliminates the batch from it.
spec fn are_pivots<A: Arithmetic>(
  arithmetic: A,
  pivots: [Pivot<A.Value>],
  rows: [List<A.Value>],
  batch: [Size],
) -> Bool {
  every i in 0..rows.size {
    every j in 0..rows.size {
      applied(arithmetic, rows[i], pivots, j) == through(arithmetic, rows, batch, i, j)
    }
  }
}

proof fn one_more_pivot<A: Arithmetic>(
  arithmetic: A,
  pivots: [Pivot<A.Value>],
  pivot: Pivot<A.Value>,
  rows: [List<A.Value>],
  batch: [Size],
) {
  spec s = arithmetic.semiring()
  spec laps = s.star(through(arithmetic, rows, batch, pivot.node, pivot.node))

  require are_pivots(arithmetic, pivots, rows, batch), pivot.node < rows.size
  require every j in 0..rows.size {
    cell(arithmetic, pivot.onward, j - pivot.first)
      == s.times(laps, through(arithmetic, rows, batch, pivot.node, j))
  }

  claim are_pivots(arithmetic, pivots + [pivot], rows, batch + [pivot.node])
}

proof fn batches_add_up<A: Arithmetic>(
  arithmetic: A,
  start: [List<A.Value>],
  first: [Size],
  middle: [List<A.Value>],
  second: [Size],
  end: [List<A.Value>],
) {
  require is_after(arithmetic, middle, start, first), is_after(arithmetic, end, middle, second)
  require every node in second { node < start.size }

  claim is_after(arithmetic, end, start, first + second)

  prove every i in 0..start.size {
    every j in 0..start.size {
      through(arithmetic, middle, second, i, j) == through(arithmetic, start, first + second, i, j)
    }
  } by {
    through_resumes(arithmetic, start, first, middle, second, i, j)
  }
}

proof fn through_resumes<A: Arithmetic>(
  arithmetic: A,
  start: [List<A.Value>],
  first: [Size],
  middle: [List<A.Value>],
  second: [Size],
  from: Int,
  to: Int,
) {
  require is_after(arithmetic, middle, start, first), 0 <= from < start.size, 0 <= to < start.size
  require every node in second { node < start.size }
  decreases second.size

  claim through(arithmetic, middle, second, from, to)
    == through(arithmetic, start, first + second, from, to)

  if second.last() is some(node) {
    earlier = second[..second.size - 1]
    through_resumes(arithmetic, start, first, middle, earlier, from, to)
    through_resumes(arithmetic, start, first, middle, earlier, from, node)
    through_resumes(arithmetic, start, first, middle, earlier, node, node)
    through_resumes(arithmetic, start, first, middle, earlier, node, to)
  }
}

proof fn through_is_via<Node: Equal, A: Arithmetic>(
  arithmetic: A,
  rows: [List<A.Value>],
  numbers: [Size],
  arcs: [Arc<Node>],
  nodes: [Node],
  order: [Node],
  from: Int,
  to: Int,
) {
  require holds_edges(arithmetic, rows, arcs, nodes), 0 <= from < nodes.size, 0 <= to < nodes.size
  require numbers.size == order.size
  require every at, number in numbers { number < nodes.size and nodes[number] == order[at] }
  decreases numbers.size

  claim through(arithmetic, rows, numbers, from, to)
    == via(arithmetic.semiring(), arcs, order, nodes[from], nodes[to])

  if numbers.last() is some(node) {
    last = numbers.size - 1
    through_is_via(arithmetic, rows, numbers[..last], arcs, nodes, order[..last], from, to)
    through_is_via(arithmetic, rows, numbers[..last], arcs, nodes, order[..last], from, node)
    through_is_via(arithmetic, rows, numbers[..last], arcs, nodes, order[..last], node, node)
    through_is_via(arithmetic, rows, numbers[..last], arcs, nodes, order[..last], node, to)
  }
}
