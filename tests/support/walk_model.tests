// A slow reading of the rules for routes, which tries every walk. It shares no code with the
// search.
import path_algebra { Arithmetic, BestRoute, Cause, Graph, best_route, closure }
import path_algebra { best_summary_route, summarize }

// The walks that a value stands for. There's a boundary if it's the label of a summary's edge.
pub data Question { from: Int, to: Int, boundary: List<Int>? = none }

fn Question.allows_stop_at(self, node: Int) -> Bool { not (@boundary?.has(node) else false) }

fn Question.is_answered_by(self, nodes: [Int]) -> Bool {
  nodes.last() == @to and (@boundary is none or nodes.size > 1)
}

// Returns the nodes that a walk visits, having checked that it takes open edges that join up.
fn stops<A: Arithmetic>(
  graph: Graph<Int, A.Value>,
  arithmetic: A,
  from: Int,
  walk: [Size],
) -> List<Int> {
  var nodes: List<Int> = [from]
  for place in walk {
    edge = graph.edges[place]
    expect edge.from == nodes.last() and edge.label != arithmetic.no_path()
    nodes.push(edge.to)
  }

  nodes
}

pub fn expect_walk<A: Arithmetic>(
  graph: Graph<Int, A.Value>,
  arithmetic: A,
  question: Question,
  walk: [Size],
) {
  nodes = stops(graph, arithmetic, question.from, walk)
  expect question.is_answered_by(nodes)
  for at in 1..walk.size { expect question.allows_stop_at(nodes[at]) }
}

pub fn value_of<A: Arithmetic>(graph: Graph<Int, A.Value>, arithmetic: A, walk: [Size]) -> A.Value {
  var value = arithmetic.empty_path()
  for place in walk { value = arithmetic.extend(value, graph.edges[place].label) }
  value
}

// Returns the walks that pass no node twice, by the earlier-added edge where they first differ.
pub fn simple_walks<A: Arithmetic>(
  graph: Graph<Int, A.Value>,
  arithmetic: A,
  question: Question,
) -> List<List<Size>> {
  var walks = List<List<Size>>(), unfinished: List<List<Size>> = [[]]
  while unfinished.pop() is some(walk) {
    nodes = stops(graph, arithmetic, question.from, walk)
    if question.is_answered_by(nodes) {
      walks.push(walk)
    } else if has_no_repeats(nodes)
        and (walk.is_empty() or question.allows_stop_at(nodes[walk.size])) {
      for place, edge in graph.edges {
        if edge.from == nodes.last() and edge.label != arithmetic.no_path() {
          unfinished.push(walk + [place])
        }
      }
    }
  }

  walks.sorted()
}

// Returns every walk of up to `most` edges, by their number and then by the earlier-added edge.
pub fn short_walks<A: Arithmetic>(
  graph: Graph<Int, A.Value>,
  arithmetic: A,
  question: Question,
  most: Int,
) -> List<List<Size>> {
  var walks = List<List<Size>>(), unfinished = Deque<List<Size>>()
  unfinished.push_back([])
  while unfinished.pop_front() is some(walk) {
    nodes = stops(graph, arithmetic, question.from, walk)
    if question.is_answered_by(nodes) { walks.push(walk) }
    if walk.size == most or not (walk.is_empty() or question.allows_stop_at(nodes[walk.size])) {
      continue
    }

    for place, edge in graph.edges {
      if edge.from == nodes.last() and edge.label != arithmetic.no_path() {
        unfinished.push_back(walk + [place])
      }
    }
  }

  walks
}

fn has_no_repeats(nodes: [Int]) -> Bool { Set.of(nodes).size == nodes.size }

// Checks that the cause is made of real walks, and that it makes the value `endless`.
pub fn expect_cause<A: Arithmetic>(
  graph: Graph<Int, A.Value>,
  arithmetic: A,
  question: Question,
  cause: Cause,
  endless: A.Value,
) {
  match cause {
    :through_edge(walk) => {
      expect_walk(graph, arithmetic, question, walk)
      nodes = stops(graph, arithmetic, question.from, walk)
      expect any at in 0..walk.size {
        graph.edges[walk[at]].label == endless
          and has_no_repeats(nodes[..at + 1])
          and has_no_repeats(nodes[at + 1..])
      }
    }
    :looping(parts) => {
      expect_walk(graph, arithmetic, question, parts.way_in + parts.lap + parts.way_out)
      expect not parts.lap.is_empty()
      expect arithmetic.repeat(value_of(graph, arithmetic, parts.lap)) == endless

      node = graph.edges[parts.lap[0]].from
      lap = stops(graph, arithmetic, node, parts.lap)
      expect lap.last() == node and has_no_repeats(lap[1..])
      expect has_no_repeats(stops(graph, arithmetic, question.from, parts.way_in))
      expect has_no_repeats(stops(graph, arithmetic, node, parts.way_out))
    }
  }
}

// Checks an answer against the value that it's meant to bear out, and against every walk.
pub fn expect_best<A: Arithmetic>(
  graph: Graph<Int, A.Value>,
  arithmetic: A,
  question: Question,
  value: A.Value,
  answer: BestRoute<A.Value>,
) {
  match answer {
    :no_path => expect value == arithmetic.no_path()
    :endless(cause) => expect_cause(graph, arithmetic, question, cause, value)
    :found(route) => {
      edges = simple_walks(graph, arithmetic, question)
        .filter(walk => value_of(graph, arithmetic, walk) == value)
        .min_by(walk => walk.size)
      expect value != arithmetic.no_path() and route.value == value and route.edges == edges
    }
  }
}

pub fn expect_best_routes<A: Arithmetic>(graph: Graph<Int, A.Value>, arithmetic: A) {
  table = closure(graph, arithmetic)
  for from in graph.nodes() {
    for to in graph.nodes() {
      value = table.get(from, to) else panic("the graph has both")
      answer = best_route(graph, arithmetic, from, to)
      expect_best(graph, arithmetic, Question { from, to }, value, answer)
    }
  }
}

// Returns the label of a summary's edge, or `no_path` if it has none.
pub fn label_between<A: Arithmetic>(
  summary: Graph<Int, A.Value>,
  arithmetic: A,
  from: Int,
  to: Int,
) -> A.Value {
  edge = summary.edges.first_where(edge => edge.from == from and edge.to == to)
    else return arithmetic.no_path()
  edge.label
}

pub fn expect_summary_routes<A: Arithmetic>(
  graph: Graph<Int, A.Value>,
  arithmetic: A,
  boundary: [Int],
) {
  summary = summarize(graph, arithmetic, boundary)
  for from in summary.nodes() {
    for to in summary.nodes() {
      label = label_between(summary, arithmetic, from, to)
      answer = best_summary_route(graph, arithmetic, boundary, from, to)
      expect_best(graph, arithmetic, Question { from, to, boundary: copy boundary }, label, answer)
    }
  }
}
