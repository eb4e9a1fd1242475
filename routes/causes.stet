// Once a search has found the edge or the lap that makes a value endless, these add the shortest
// way there and the shortest way on.

part of path_algebra

fn Cause.through(corridor: Corridor, link: Link) -> Cause {
  way_in = corridor.shortest_walk(corridor.start, link.from)
  :through_edge(way_in + [link.place] + corridor.shortest_walk(link.to, corridor.end))
}

fn Cause.around(corridor: Corridor, node: Size, take lap: List<Size>) -> Cause {
  :looping(Loop {
    way_in: corridor.shortest_walk(corridor.start, node),
    lap,
    way_out: corridor.shortest_walk(node, corridor.end),
  })
}
