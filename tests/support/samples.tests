// Small generated graphs, for the other tests.
import path_algebra { Graph }
import random
import ./arithmetics { Words }

// With so few nodes, generated edges often form loops and run side by side.
pub const node_count = 6

pub type Node = Int where 0 <= it < node_count
pub data Link<Label> { from: Node, to: Node, label: Label }

pub fn graph_of<Label: Copy + Owned>(links: [Link<Label>]) -> Graph<Int, Label> {
  var graph = Graph<Int, Label>.new()
  for link in links { graph.add_edge(link.from, link.to, link.label) }
  for node in 0..node_count { graph.add_node(node) }
  graph
}

// Searches for the nodes that a walk from `start` can end at.
pub fn reached_from<Label>(start: Int, links: [Link<Label>]) -> Set<Int> {
  var reached = Set.of([start])
  for _ in 0..node_count {
    for link in links {
      if reached.has(link.from) { reached.add(link.to) }
    }
  }

  reached
}

pub fn shuffled_nodes(seed: Int) -> List<Int> {
  var nodes = List.filled_by(node_count, node => node), rng = random.new(seed)
  rng.shuffle(edit nodes)
  nodes
}

pub type Letter = a | b | c

pub fn one_word(letter: Letter) -> Words { Map.of_pairs([(copy letter.name, 1)]) }

// A graph that's too large for one batch of eliminations. Its edges spell a, b or c.
pub fn large_graph(size: Size, edge_count: Int, seed: Int) -> Graph<Int, Letter> {
  var graph = Graph<Int, Letter>.new(), rng = random.new(seed)
  for node in 0..size { graph.add_node(node) }
  for _ in 0..edge_count {
    graph.add_edge(rng.below(size), rng.below(size), Letter.all[rng.below(3)])
  }

  graph
}
