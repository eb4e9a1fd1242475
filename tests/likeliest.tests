import path_algebra { Chance, Graph, Likeliest, NotAProbability, closure, summarize }
import ./samples { Link, graph_of, node_count }

type Percent = Int where 0 <= it <= 100

test "it agrees with a search that multiplies probabilities" (links: List<Link<Percent>>) {
  table = closure(graph_of(links).map(percent => Chance.of(F64(percent) / 100.0)), Likeliest {})
  for from in 0..node_count {
    var best = List.filled(node_count, 0.0)
    best[from] = 1.0
    for _ in 0..node_count {
      for link in links {
        best[link.to] = max(best[link.to], best[link.from] * F64(link.label) / 100.0)
      }
    }

    for to, expected in best {
      chance = table.get(from, to) else panic("the graph has every node")
      expect (chance.probability() - expected).abs() <= expected * 1e-12
      expect chance.is_possible() == (expected > 0.0)
    }
  }
}

test "a path that's too unlikely for an F64 is still a path" {
  var graph = Graph<Int, F64>.new()
  for node in 0..3 { graph.add_edge(node, node + 1, 1e-300) }
  table = closure(graph.map(Chance.of), Likeliest {})
  chance = table.get(0, 3) else panic("the graph has both nodes")
  expect chance.is_possible() and chance.ln.is_near(-900.0 * 10.0.ln(), 1e-9)
  expect "{chance}".starts_with("e^-2072.3")
  expect table.get(3, 0)?.is_possible() == false
}

// Each round joins two copies of the last summary end to end, which doubles the logarithm.
test "a path that's too unlikely even for a logarithm is still a path" {
  var chance = Chance.of(1e-300)
  for _ in 0..1100 {
    var graph = Graph<Int, Chance>.new()
    graph.add_edge(0, 1, chance)
    graph.add_edge(1, 2, chance)
    edges = summarize(graph, Likeliest {}, [0, 2]).edges
    expect edges.size == 1 and edges[0].label.is_possible() and edges[0].label.ln <= chance.ln
    chance = edges[0].label
  }

  expect not Likeliest {}.extend(chance, Chance.of(0.0)).is_possible()
  expect not Likeliest {}.extend(Chance.of(0.0), chance).is_possible()
  expect Likeliest {}.extend(Chance.of(0.5), chance) == chance
}

test "a number that isn't a probability is refused" {
  expect Chance.of(each(-0.1, 1.5, F64.nan(), F64.infinity())) fails NotAProbability { .. }
}

expect "{Chance.of(0.0)} {Chance.of(0.5)} {Chance.of(1.0)}" == "0 0.5 1"
