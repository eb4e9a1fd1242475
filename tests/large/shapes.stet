// Large graphs of a regular shape. `label` is given each edge's ends, in the order that the edges
// are added.
import path_algebra { Graph }
import random

// Two-way streets on a square grid, whose nodes are numbered row by row.
pub fn grid(side: Int, label: fn(Int, Int) -> Int) -> Graph<Int, Int> {
  var graph = Graph<Int, Int>.new()
  for node in 0..side * side {
    for (next, exists) in [
      (node + 1, node % side < side - 1),
      (node + side, node / side < side - 1),
    ] {
      if not exists { continue }
      graph.add_edge(node, next, label(node, next))
      graph.add_edge(next, node, label(next, node))
    }
  }

  graph
}

// The same, with random labels from 1 to 100.
pub fn random_grid(side: Int) -> Graph<Int, Int> {
  var rng = random.new(1)
  grid(side, (_, _) => 1 + rng.below(100))
}

pub type EdgeOrder = in_order | shuffled

// An edge from each node to each other.
pub fn complete(size: Size, order: EdgeOrder, label: fn(Int, Int) -> Int) -> Graph<Int, Int> {
  var pairs = List.filled_by(size * size, at => (at / size, at % size)), rng = random.new(1)
  if order is :shuffled { rng.shuffle(edit pairs) }

  var graph = Graph<Int, Int>.new()
  for (from, to) in pairs {
    if from != to { graph.add_edge(from, to, label(from, to)) }
  }

  graph
}
