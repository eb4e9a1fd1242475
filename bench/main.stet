// Times the package on large graphs. Build it with optimizations, and run it with no arguments.
import path_algebra { Arithmetic, Capacity, Chance, Cheapest, Cost, Count, Counted, Graph }
import path_algebra { Likeliest, Reachable, Widest, closure, summarize }
import random
import ../tests/large/shapes { random_grid }

// Each node has four edges to nodes that are picked at random, with labels from 1 to 100.
fn tangle(size: Int) -> Graph<Int, Int> {
  var graph = Graph<Int, Int>.new(), rng = random.new(1)
  for from in 0..size {
    for _ in 0..4 { graph.add_edge(from, rng.below(size), 1 + rng.below(100)) }
  }

  graph
}

fn report(outcome: Str, start: MonotonicTime) {
  Console.print("{outcome} in {(Clock.monotonic() - start).ms()} ms")
}

fn time_closure<A: Arithmetic of Shown>(name: Str, graph: Graph<Int, A.Value>, arithmetic: A) {
  start = Clock.monotonic()
  table = closure(graph, arithmetic)
  value = table.get(0, 1) else panic("the graph has both nodes")
  report("{name}, {graph.nodes().size} nodes: {value}", start)
}

fn time_summary(name: Str, graph: Graph<Int, Int>) {
  start = Clock.monotonic()
  size = graph.nodes().size
  summary = summarize(graph.map(Cost.of), Cheapest {}, List.filled_by(20, at => at * size / 20))
  cost = closure(summary, Cheapest {}).get(0, size / 2) else panic("both are on the boundary")
  report("summary of {name}, {size} nodes: {cost}", start)
}

fn main() {
  graph = tangle(2000)
  time_closure("cheapest", graph.map(Cost.of), Cheapest {})
  time_closure("widest", graph.map(label => Capacity.of(label)), Widest {})
  time_closure("likeliest", graph.map(label => Chance.of(F64(label) / 100.0)), Likeliest {})
  time_closure("counted", graph.map(_ => Count.of(1)), Counted {})
  time_closure("reachable", graph.map(_ => true), Reachable {})
  time_summary("a grid", random_grid(300))
  time_summary("a tangle", tangle(5000))
}
