// Small generated graphs, for the other tests.
import path_algebra { Graph }

// With so few nodes, generated edges often form loops and run side by side.
pub const node_count = 6

pub type Node = Int where 0 <= it < node_count
pub data Link<Label> { from: Node, to: Node, label: Label }

pub fn graph_of<Label: Copy + Owned>(links: [Link<Label>]) -> Graph<Int, Label> {
  var graph = Graph<Int, Label>.new()
  for link in links { graph.add_edge(link.from, link.to, link.label) }
  for node in 0..node_count { graph.add_node(node) }
  graph
}

// Searches for the nodes that a walk from `start` can end at.
pub fn reached_from<Label>(start: Int, links: [Link<Label>]) -> Set<Int> {
  var reached = Set.of([start])
  for _ in 0..node_count {
    for link in links {
      if reached.has(link.from) { reached.add(link.to) }
    }
  }

  reached
}
