// A cause that passes its check is one of those that make the table's value endless. The
// prover could skip some steps here, which stay to show that each part is a walk of the theory's.

part of path_algebra

proof fn open_walk_is_trip<Node: Key + Copy + Owned>(
  graph: Graph<Node, Cost>,
  places: [Size],
  from: Node,
  to: Node,
) {
  require is_open_walk(graph, Cheapest {}, places, from, to)

  claim is_trip(arcs_of(graph.edges, Cheapest {}), steps_at(graph, Cheapest {}, places), from, to)
}

internal proof fn cause_saves<Node: Key + Copy + Owned>(
  graph: Graph<Node, Cost>,
  cause: Cause,
  from: Node,
  to: Node,
) {
  spec arcs = arcs_of(graph.edges, Cheapest {})

  require is_true_route(graph, Cheapest {}, :endless(cause), from, to)

  claim has_endless_saving(arcs, from, to)

  match cause {
    :through_edge(places) => {
      open_walk_is_trip(graph, places, from, to)
      edge_saves(arcs, steps_at(graph, Cheapest {}, places), from, to)
    }
    :looping(parts) => {
      node = graph.edges[parts.lap[0]].from
      open_walk_is_trip(graph, parts.way_in, from, node)
      open_walk_is_trip(graph, parts.lap, node, node)
      open_walk_is_trip(graph, parts.way_out, node, to)

      way_in = steps_at(graph, Cheapest {}, parts.way_in)
      lap = steps_at(graph, Cheapest {}, parts.lap)
      way_out = steps_at(graph, Cheapest {}, parts.way_out)
      finite_amount_is_cost(Cheapest {}.semiring(), lap)
      loop_saves(arcs, way_in, lap, way_out, from, node, to)
    }
  }
}

proof fn open_walk_is_counted<Node: Key + Copy + Owned>(
  graph: Graph<Node, Count>,
  places: [Size],
  from: Node,
  to: Node,
) {
  require is_open_walk(graph, Counted {}, places, from, to)

  claim is_counted(arcs_of(graph.edges, Counted {}), steps_at(graph, Counted {}, places), from, to)
}

internal proof fn cause_is_endless<Node: Key + Copy + Owned>(
  graph: Graph<Node, Count>,
  cause: Cause,
  from: Node,
  to: Node,
) {
  spec arcs = arcs_of(graph.edges, Counted {})

  require is_true_cause(graph, Counted {}, cause, from, to, Count.infinite())

  claim has_endless_walk(arcs, from, to)

  match cause {
    :through_edge(places) => {
      open_walk_is_counted(graph, places, from, to)
      edge_is_endless(arcs, steps_at(graph, Counted {}, places), from, to)
    }
    :looping(parts) => {
      node = graph.edges[parts.lap[0]].from
      open_walk_is_counted(graph, parts.way_in, from, node)
      open_walk_is_counted(graph, parts.lap, node, node)
      open_walk_is_counted(graph, parts.way_out, node, to)

      way_in = steps_at(graph, Counted {}, parts.way_in)
      lap = steps_at(graph, Counted {}, parts.lap)
      way_out = steps_at(graph, Counted {}, parts.way_out)
      loop_is_endless(arcs, way_in, lap, way_out, from, node, to)
    }
  }
}
