// Counts paths in graphs whose nodes were added in different orders, which should make no
// difference to the counts, and little to the time. test/large_counts.sh builds and runs it.
import path_algebra { Count, Counted, Graph, Table, closure, closure_in_order }
import random
import ./timing { cpu_time, expect_done, patiently }

const size = 2000

// Each node has an edge to the next two, so the counts are Fibonacci's numbers.
fn stairs(order: [Int]) -> Graph<Int, Count> {
  var graph = Graph<Int, Count>.new()
  for node in order { graph.add_node(node) }
  for from in 0..size {
    for to in from + 1..min(from + 3, size) { graph.add_edge(from, to, Count.of(1)) }
  }

  graph
}

data WrongTable { job: Text }

fn has_known_counts(table: Table<Int, Count>) -> Bool {
  longest = "{table.get(0, size - 1) else panic("the graph has both")}"
  table.get(0, 10) == Count.of(89)
    and table.get(10, 0) == Count.of(0)
    and longest.size == 418
    and longest.starts_with("4224696333")
    and longest.ends_with("2516817125")
}

fn check_order(job: Str, order: [Int], expected: Table<Int, Count>, limit: Duration) {
  graph = stairs(order)
  start = cpu_time()
  table = closure(graph, Counted {})
  expect_done(job, start, limit)
  is_same = order.all(from => order.all(to => table.get(from, to) == expected.get(from, to)))
  if table.nodes() != order or not is_same { fail WrongTable { job } }
}

// Deals the nodes into piles, and stacks those up. With a pile for each node, it's a shuffle.
fn dealt(pile_count: Size) -> List<Int> {
  var piles = List.filled_by(pile_count, pile => pile), rng = random.new(pile_count)
  rng.shuffle(edit piles)
  List.filled_by(size, node => node).sorted_by(node => piles[node % pile_count])
}

// Here the nodes have to be eliminated in order, as it's given or they're all on one loop.
fn check_forced_orders(limit: Duration) {
  var graph = stairs(dealt(1)), start = cpu_time()
  table = closure_in_order(graph, Counted {}, graph.nodes())
  expect_done("in a given order", start, limit)
  if not has_known_counts(table) { fail WrongTable { job: "in a given order" } }

  graph.add_edge(size - 1, 0, Count.of(1))
  start = cpu_time()
  count = copy closure(graph, Counted {}).get(10, 0)
  expect_done("on a loop", start, limit)
  if count != Count.infinite() { fail WrongTable { job: "on a loop" } }
}

fn check_orders() {
  in_order = List.filled_by(size, node => node)
  start = cpu_time()
  expected = closure(stairs(in_order.reversed()), Counted {})
  limit = (cpu_time() - start) * 4
  if expected.nodes() != in_order.reversed() or not has_known_counts(expected) {
    fail WrongTable { job: "in reverse" }
  }

  check_order("in order", in_order, expected, limit)
  for pile_count in [2, 3, 7, 50, size] {
    check_order("dealt into {pile_count} piles", dealt(pile_count), expected, limit)
  }

  check_forced_orders(limit)
}

fn main() { patiently(check_orders) }
