import path_algebra { Chance, Graph, Likeliest, NotAProbability, Table, closure, closure_in_order }
import path_algebra { summarize }
import random
import ./support/samples { Link, Node, graph_of, shuffled_nodes }

type Percent = Int where 0 <= it <= 100

fn probabilities_of(links: [Link<Percent>]) -> Graph<Int, F64> {
  graph_of(links).map(percent => F64(percent) / 100.0)
}

// Multiplies plain probabilities along the edges, until no node's can be raised.
fn searched_probabilities(graph: Graph<Int, F64>, from: Int) -> List<F64> {
  var best = List.filled(graph.nodes().size, 0.0)
  best[from] = 1.0
  loop {
    before = copy best
    for edge in graph.edges {
      best[edge.to] = max(best[edge.to], best[edge.from] * edge.label)
    }

    if best == before { return best }
  }
}

fn expect_searched_chances(table: Table<Int, Chance>, graph: Graph<Int, F64>, nodes: [Int]) {
  for from in nodes {
    best = searched_probabilities(graph, from)
    for to in nodes {
      chance = table.get(from, to) else panic("the table has every node")
      expect (chance.probability() - best[to]).abs() <= best[to] * 1e-12
      expect chance.is_possible() == (best[to] > 0.0)
    }
  }
}

test "it agrees with a search that multiplies probabilities" (links: List<Link<Percent>>) {
  graph = probabilities_of(links)
  expect_searched_chances(closure(graph.map(Chance.of), Likeliest {}), graph, graph.nodes())
}

test "the order changes a chance only by rounding" (links: List<Link<Percent>>, seed: Int) {
  graph = probabilities_of(links)
  table = closure_in_order(graph.map(Chance.of), Likeliest {}, shuffled_nodes(seed))
  expect_searched_chances(table, graph, graph.nodes())
}

fn expect_summary_keeps_chances(graph: Graph<Int, F64>, boundary: [Int]) {
  summary = summarize(graph.map(Chance.of), Likeliest {}, boundary)
  expect summary.edges.all(edge => edge.label.is_possible())
  expect_searched_chances(closure(summary, Likeliest {}), graph, boundary)
}

test "a summary changes a chance only by rounding" (links: List<Link<Percent>>, kept: List<Node>) {
  expect_summary_keeps_chances(probabilities_of(links), kept.map(node => Int(node)))
}

test "a graph of several batches agrees with the search, reordered or summarized" {
  size = each(31, 32, 33, 75)
  var graph = Graph<Int, F64>.new(), rng = random.new(size)
  for node in 0..size { graph.add_node(node) }
  for _ in 0..size * each(1, 3) {
    graph.add_edge(rng.below(size), rng.below(size), F64(rng.below(11)) / 10.0)
  }

  chances = graph.map(Chance.of)
  var order = copy graph.nodes()
  rng.shuffle(edit order)
  expect_searched_chances(closure(chances, Likeliest {}), graph, order)
  expect_searched_chances(closure_in_order(chances, Likeliest {}, order), graph, order)
  expect_summary_keeps_chances(graph, order[..10])
}

test "chances compare as their probabilities do" (a: Percent, b: Percent) {
  expect (Chance.of(F64(a) / 100.0) < Chance.of(F64(b) / 100.0)) == (a < b)
}

test "chances that are too small for an F64 still compare" {
  rare = Likeliest {}.extend(Chance.of(1e-300), Chance.of(1e-300))
  rarer = Likeliest {}.extend(rare, Chance.of(0.5))
  expect Chance.of(0.0) < rarer < rare < Chance.of(5e-324)
}

test "only a probability of 0 is impossible" {
  expect Chance.of(each(5e-324, 1e-300, 1.0 - F64.epsilon(), 1.0)).is_possible()
  expect Chance.of(each(0.0, -0.0)) == Likeliest {}.no_path()
}

test "a path that's too unlikely for an F64 is still a path" {
  var graph = Graph<Int, F64>.new()
  for node in 0..3 { graph.add_edge(node, node + 1, 1e-300) }
  table = closure(graph.map(Chance.of), Likeliest {})
  chance = table.get(0, 3) else panic("the graph has both nodes")
  expect chance.is_possible() and chance.ln.is_near(-900.0 * 10.0.ln(), 1e-9)
  expect "{chance}".starts_with("e^-2072.3")
  expect table.get(3, 0)?.is_possible() == false
}

// Each round joins two copies of the last summary end to end, which doubles the logarithm.
test "a path that's too unlikely even for a logarithm is still a path" {
  var chance = Chance.of(1e-300), on_the_way = List<Chance>()
  for _ in 0..1100 {
    on_the_way.push(chance)
    var graph = Graph<Int, Chance>.new()
    graph.add_edge(0, 1, chance)
    graph.add_edge(1, 2, chance)
    edges = summarize(graph, Likeliest {}, [0, 2]).edges
    expect edges.size == 1 and edges[0].label.is_possible() and edges[0].label.ln <= chance.ln
    chance = edges[0].label
  }

  expect not Likeliest {}.extend(chance, Chance.of(0.0)).is_possible()
  expect not Likeliest {}.extend(Chance.of(0.0), chance).is_possible()
  expect chance.ln == -F64.max_value()
  for other in on_the_way {
    expect Likeliest {}.extend(other, chance) == chance
      and Likeliest {}.extend(chance, other) == chance
  }
}

test "a number that isn't a probability is refused" {
  expect Chance.of(each(-0.1, 1.5, F64.nan(), F64.infinity())) fails NotAProbability { .. }
}

expect Chance.of(1.5) fails refusal
  and "{refusal}" == "a probability has to be from 0 to 1, but one is 1.5"

expect "{Chance.of(0.0)} {Chance.of(0.5)} {Chance.of(1.0)}" == "0 0.5 1"
