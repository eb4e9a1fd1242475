import big { Nat }
import path_algebra { Count, Counted, Graph, closure }
import ./support/samples { Link, Node, graph_of, node_count, reached_from }

// Whether an edge that closes a loop can be reached from `from`, and leads on to `to`.
fn has_loop_between(from: Int, to: Int, links: [Link<u64>]) -> Bool {
  open = links.filter(link => link.label > 0)
  open.any(link => {
    onward = reached_from(link.to, open)
    reached_from(from, open).has(link.from) and onward.has(link.from) and onward.has(to)
  })
}

// Follows every walk that has at most `steps` edges.
fn walks_up_to(steps: Int, from: Int, to: Int, links: [Link<u64>]) -> Nat {
  var total = Nat.from_u64(if from == to { 1 } else { 0 })
  if steps == 0 { return total }
  for link in links {
    if link.from == from and link.label > 0 and reached_from(link.to, links).has(to) {
      total = total.add(Nat.from_u64(link.label).mul(walks_up_to(steps - 1, link.to, to, links)))
    }
  }

  total
}

fn expect_counts(links: [Link<u64>]) {
  table = closure(graph_of(links).map(Count.of), Counted {})
  open = links.filter(link => link.label > 0)
  for from in 0..node_count {
    for to in 0..node_count {
      count = table.get(from, to) else panic("the graph has every node")
      expect count.is_infinite() == has_loop_between(from, to, links)
      if count.to_nat() is some(number) { expect number == walks_up_to(node_count, from, to, open) }
    }
  }
}

test "a count is infinite just when a loop is on the way" (links: List<Link<u64>>) {
  expect_counts(links)
}

// Most generated graphs have loops, so this turns their edges to leave none.
test "without loops, every walk is counted once" (links: List<Link<u64>>) {
  expect_counts(links.filter(link => link.from != link.to).map(link => {
    Link<u64> { from: min(link.from, link.to), to: max(link.from, link.to), label: link.label }
  }))
}

test "a loop that's off the way doesn't make a count infinite" {
  var graph = Graph<Text, u64>.new()
  graph.add_edge("a", "b", 2)
  graph.add_edge("a", "trap", 1)
  graph.add_edge("trap", "trap", 1)
  graph.add_edge("spring", "spring", 1)
  graph.add_edge("spring", "b", 1)
  table = closure(graph.map(Count.of), Counted {})
  expect table.get("a", "b") == Count.of(2) and table.get("a", "a") == Count.of(1)
  expect table.get("a", "trap") == Count.infinite() and table.get("spring", "b") == Count.infinite()
  expect table.get("trap", "b") == Count.of(0)
}

test "an infinite edge counts as a way through a loop" (links: List<Link<u64>>, a: Node, b: Node) {
  var labeled = graph_of(links.filter(link => link.from < link.to)).map(Count.of)
  var looping = copy labeled
  labeled.add_edge(a, b, Count.infinite())
  looping.add_edge(a, -1, Count.of(1))
  looping.add_edge(-1, -1, Count.of(1))
  looping.add_edge(-1, b, Count.of(1))
  table = closure(labeled, Counted {})
  expected = closure(looping, Counted {})
  for from in 0..node_count {
    for to in 0..node_count { expect table.get(from, to) == expected.get(from, to) }
  }
}

test "a count far beyond 64 bits is exact" {
  var graph = Graph<Int, Count>.new()
  for node in 0..100 {
    for _ in 0..2 { graph.add_edge(node, node + 1, Count.of(1)) }
  }

  count = closure(graph, Counted {}).get(0, 100) else panic("the graph has both nodes")
  expect "{count}" == "1267650600228229401496703205376"
}

expect Count.of_nat(Nat.from_u64(7)) == Count.of(7)
expect Counted {}.choose(Count.of(u64.max_value()), Count.of(1)).to_nat() == Nat.from_u64(1).shl(64)
expect "{Count.of(0)} {Count.infinite()}" == "0 infinite"
