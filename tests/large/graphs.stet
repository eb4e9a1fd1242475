// Compares tables and summaries of large graphs with a search that shares no code with elimination.
// test/large_graphs.sh builds and runs it.
import path_algebra { Arithmetic, Capacity, Chance, Cheapest, Cost, Count, Counted, Graph }
import path_algebra { Likeliest, Reachable, Widest, closure, summarize }
import random
import ../support/chances { are_near }

// This fills neither a whole number of batches nor a whole number of vectors.
const size = 1003

// Each node has edges to three that are picked at random, with labels from 1 to 100.
fn tangle(has_loops: Bool) -> Graph<Int, Int> {
  var graph = Graph<Int, Int>.new(), rng = random.new(1)
  for node in 0..size { graph.add_node(node) }
  for from in 0..size {
    for _ in 0..3 {
      to = if has_loops { rng.below(size) } else { from + 1 + rng.below(20) }
      if to < size { graph.add_edge(from, to, 1 + rng.below(100)) }
    }
  }

  graph
}

// Takes in longer and longer walks until nothing changes, so no loop may improve a value.
fn searched<A: Arithmetic>(graph: Graph<Int, A.Value>, arithmetic: A, from: Int) -> List<A.Value> {
  var values = List.filled(size, arithmetic.no_path())
  loop {
    var longer = List.filled(size, arithmetic.no_path())
    longer[from] = arithmetic.empty_path()
    for edge in graph.edges {
      onward = arithmetic.extend(values[edge.from], edge.label)
      longer[edge.to] = arithmetic.choose(longer[edge.to], onward)
    }

    if longer == values { return values }
    values = longer
  }
}

data WrongValue { job: Text, from: Int, to: Int }

fn compare<A: Arithmetic>(
  name: Str,
  graph: Graph<Int, A.Value>,
  arithmetic: A,
  is_same: fn(A.Value, A.Value) -> Bool,
) {
  boundary = List.filled_by(11, at => at * (size - 1) / 10)
  whole = closure(graph, arithmetic)
  summarized = closure(summarize(graph, arithmetic, boundary), arithmetic)
  for from in boundary {
    for to, expected in searched(graph, arithmetic, from) {
      if not (whole.get(from, to) is some(value) and is_same(value, expected)) {
        fail WrongValue { job: "{name} table", from, to }
      }

      if not boundary.has(to) { continue }
      if not (summarized.get(from, to) is some(value) and is_same(value, expected)) {
        fail WrongValue { job: "{name} summary", from, to }
      }
    }
  }
}

fn main() {
  looping = tangle(has_loops: true)
  compare("cheapest", looping.map(Cost.of), Cheapest {}, (a, b) => a == b)
  compare("widest", looping.map(label => Capacity.of(label)), Widest {}, (a, b) => a == b)
  compare("reachable", looping.map(label => label > 50), Reachable {}, (a, b) => a == b)

  chances = looping.map(label => Chance.of(F64(label - 1) / 99.0))
  compare("likeliest", chances, Likeliest {}, are_near)

  forward = tangle(has_loops: false)
  compare("negative", forward.map(label => Cost.of(label - 50)), Cheapest {}, (a, b) => a == b)
  compare("counted", forward.map(_ => Count.of(1)), Counted {}, (a, b) => a == b)
}
