// The edges that lie on some walk from a start to an end. Searching only these meets no dead end,
// and no loop that has nothing to do with the pair. This module knows nothing of labels.
import ../graph/links { Link, Visit, exits_of, explore, ranks_of, reversed }

pub type Corridor {
  pub readonly start: Size,
  pub readonly end: Size,
  pub readonly links: List<Link>,  // In the order of their places, as each node's exits are.
  pub readonly exits: List<List<Link>>,

  // Nodes have the same rank if each leads to the other. No link goes to a lower rank.
  pub readonly ranks: List<Size>,
  pub readonly is_backward: Bool = false,
}

// Returns none if no walk leads from the start to the end.
pub fn Corridor.of(node_count: Size, take links: List<Link>, start: Size, end: Size) -> Corridor? {
  var exits = exits_of(node_count, links), is_reached = List.filled(node_count, false)
  finished = explore(exits, start, edit is_reached)
  if not is_reached[end] { return none }

  links.retain(link => is_reached[link.from])
  entrances = exits_of(node_count, links.map(reversed))
  var leads_to_end = List.filled(node_count, false)
  _ = explore(entrances, end, edit leads_to_end)

  links.retain(link => leads_to_end[link.to])
  for edit own in exits {
    own.retain(link => is_reached[link.from] and leads_to_end[link.to])
  }

  Corridor { start, end, links, exits, ranks: ranks_of(entrances, finished) }
}

// The same walks, from the end back to the start.
pub fn Corridor.backward(self) -> Corridor {
  links = @links.map(reversed)
  Corridor {
    start: @end,
    end: @start,
    exits: exits_of(@exits.size, links),
    links,
    ranks: @ranks.map(rank => @ranks.size - 1 - rank),
    is_backward: not @is_backward,
  }
}

pub fn Corridor.is_on_loop(self, link: Link) -> Bool { @ranks[link.from] == @ranks[link.to] }

// There has to be a walk, as there is from the start, to the end, or within a rank.
pub fn Corridor.shortest_walk(self, from: Size, to: Size) -> List<Size> {
  @shortest_walk_by(from, to, _ => true) else panic("the caller knows that there's a walk")
}

// Returns the places of the walk that has the fewest links, and then the earliest where they first
// differ. So it visits no node twice.
pub fn Corridor.shortest_walk_by(
  self,
  from: Size,
  to: Size,
  may_take: fn(Link) -> Bool,
) -> List<Size>? {
  var came_by = List<Link?>.filled(@exits.size, none), queue = Deque<Size>.of([from])
  while queue.pop_front() is some(node) {
    if node == to { return trace_back(came_by, from, to) }
    for link in @exits[node] {
      if link.to == from or came_by[link.to] is not none or not may_take(link) { continue }
      came_by[link.to] = link
      queue.push_back(link.to)
    }
  }

  none
}

// Returns the places of the way from the start to the end, if the links form a chain between them.
// Each step of it may also have one link back.
pub fn Corridor.only_way(self) -> List<Size>? {
  var places = List<Size>(), node = @start, previous: Size? = none
  loop {
    onward = @exits[node].filter(link => link.to != previous)
    if @exits[node].size > onward.size + 1 { return none }
    if node == @end {
      return if onward.is_empty() { places } else { none }
    }

    // If each node has one way on, none can be met twice, as they all lead to the end.
    [link] = onward else return none
    places.push(link.place)
    previous = node
    node = link.to
  }
}

// Returns the places of the walk down a tree, which has the link that each node was reached by.
pub fn trace_back(came_by: [Link?], from: Size, to: Size) -> List<Size> {
  var places = List<Size>(), node = to
  while node != from {
    link = came_by[node] else panic("the node was reached from `from`")
    places.push(link.place)
    node = link.from
  }

  places.reverse()
  places
}

// Returns the places of the first walks, by the earliest link where they differ, and whether there
// are more. No link may be on a loop.
pub fn Corridor.first_walks(self, limit: Int) -> (List<List<Size>>, Bool) {
  var walks = List<List<Size>>(), path: List<Visit> = [Visit { node: @start, followed: 0 }]
  while path.pop() is some(visit) {
    if visit.node == @end {
      if walks.size == limit { return (walks, true) }
      walks.push(path.map(earlier => @exits[earlier.node][earlier.followed - 1].place))
    } else if @exits[visit.node].get(visit.followed) is some(link) {
      path.push(Visit { ..visit, followed: visit.followed + 1 })
      path.push(Visit { node: link.to, followed: 0 })
    }
  }

  (walks, false)
}
