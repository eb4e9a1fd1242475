// Elimination in a sparse table, which only holds the pairs that have an edge.

part of path_algebra

// For each node, the edges that leave it, and the nodes that have an edge to it.
type Network<Value: Copy + Owned> { leaving: List<Map<Size, Value>>, sources: List<Set<Size>> }
  claim @sources.size == @leaving.size and every from, exits in @leaving {
    every to, _ in exits { to < @sources.size and @sources[to].has(from) }
  }

fn network_of<Node: Key + Copy + Owned, A: Arithmetic>(
  graph: Graph<Node, A.Value>,
  arithmetic: A,
) -> Network<A.Value> {
  claim links_edges(arithmetic, result, arcs_of(graph.edges, arithmetic), graph.nodes())

  size = graph.nodes().size
  var network = Network<A.Value> {
    leaving: List.filled(size, Map()),
    sources: List.filled(size, Set()),
  }

  for at, edge in graph.edges {
    invariant links_edges(
      arithmetic,
      network,
      arcs_of(graph.edges, arithmetic)[..at],
      graph.nodes(),
    )

    from = graph.numbering.numbers[edge.from]
    to = graph.numbering.numbers[edge.to]
    connect(edit network, from, to, edge.label, arithmetic)
  }

  network
}

// Adds an edge, or merges it into the one that's there.
fn connect<A: Arithmetic>(
  edit network: Network<A.Value>,
  from: Size,
  to: Size,
  take value: A.Value,
  arithmetic: A,
) {
  spec merged = arithmetic.semiring()
    .plus(link(arithmetic, old network, from, to), arithmetic.meaning(old value))

  proved require from < network.size() and to < network.size()
  claim only_row_changed(network, old network, from)
  claim link(arithmetic, network, from, to) == merged
  claim every j: Size {
    j == to or identical(network.leaving[from].get(j), (old network).leaving[from].get(j))
  }

  if edit network.leaving[from].get(to) is some(known) {
    known = arithmetic.choose(known, value)
  } else if value != arithmetic.no_path() {
    network.leaving[from][to] = value
    network.sources[to].add(from)
  }
}

// Replaces a node's edges with ones that go around it.
fn bypass<A: Arithmetic>(edit network: Network<A.Value>, node: Size, arithmetic: A) {
  proved require node < network.size()
  claim network.size() == (old network).size()
  claim every from in 0..network.size() {
    is_rerouted(arithmetic, network, old network, from, node)
  }

  onward = take_exits(edit network, node, arithmetic)
  spec cut = network
  sources = copy network.sources[node]
  proof no_path_laws(arithmetic.semiring())
  for from in sources {
    invariant network.size() == cut.size()
    invariant every i in 0..cut.size() {
      if i != node and sources.has(i) and not _rest.has(i) {
        is_rerouted(arithmetic, network, old network, i, node)
      } else {
        identical(network.leaving[i], cut.leaving[i])
      }
    }

    reroute(edit network, from, node, onward, arithmetic)
  }

  network.sources[node] = Set()
}

// Removes the edges that leave a node. For each other node, it returns the value of looping at this
// one any number of times, and then going there.
fn take_exits<A: Arithmetic>(
  edit network: Network<A.Value>,
  node: Size,
  arithmetic: A,
) -> Map<Size, A.Value> {
  spec s = arithmetic.semiring()
  spec any_laps = s.star(link(arithmetic, old network, node, node))

  proved require node < network.size()
  claim only_row_changed(network, old network, node) and network.leaving[node].size == 0
  claim every to: Size {
    result.has(to) == (to != node and (old network).has_link(node, to))
  }

  claim every to, value in result {
    arithmetic.meaning(value) == s.times(any_laps, link(arithmetic, old network, node, to))
  }

  exits = replace(edit network.leaving[node], Map())
  for to, _ in exits { network.sources[to].swap_remove(node) }

  laps = arithmetic.repeat(exits.get(node) else arithmetic.no_path())
  var onward = Map<Size, A.Value>()
  for to, value in exits {
    invariant every j: Size {
      onward.has(j) == (j != node and exits.has(j) and not _rest.has(j))
    }

    invariant every j, known in onward {
      arithmetic.meaning(known) == s.times(any_laps, link(arithmetic, old network, node, j))
    }

    if to != node { onward[to] = arithmetic.extend(laps, value) }
  }

  onward
}

// Replaces the edge from `from` to `node` with one to each place that `onward` leads.
fn reroute<A: Arithmetic>(
  edit network: Network<A.Value>,
  from: Size,
  node: Size,
  onward: Map<Size, A.Value>,
  arithmetic: A,
) {
  proved require every to, _ in onward { to != node and to < network.size() }
  claim from < network.size() and (old network).has_link(from, node)
  claim only_row_changed(network, old network, from)
  claim every to: Size {
    has_gone_on(arithmetic, network, old network, from, node, to, onward.get(to))
  }

  arrival = network.leaving[from].swap_remove(node) else panic("a source has an edge to the node")
  for to, rest in onward {
    invariant every j: Size {
      has_gone_on(
        arithmetic,
        network,
        old network,
        from,
        node,
        j,
        if _rest.has(j) { none } else { onward.get(j) },
      )
    }

    connect(edit network, from, to, arithmetic.extend(arrival, rest), arithmetic)
  }
}

// Picks what to bypass next. Taking the node with the least work first (Markowitz's rule) keeps a
// sparse graph sparse for longer.
type Schedule {
  is_pending: List<Bool>,
  nodes_left: Size,
  kept_count: Size,
  queue: Heap<Candidate>,
  changed: List<Size>,  // The nodes whose work has to be looked at again.
  pause: Pause,
}

// After a vain search for a region, the next waits until much more work has been done than that
// took, or until the network is plainly denser.
data Pause { work_owed: Int = 0, denser_work: Int = 0 }

type Step = alone(Size) | together(Region)

// Bypassing a node joins each edge into it with each edge out of it. `work` counts those pairs.
data Candidate { work: Int, node: Size }

// A step in a full table is about this many times as fast as one in a sparse table.
const dense_speedup = 32

// A node with less work than this is so quickly bypassed that no region would gain on it.
const least_region_work = 256

fn Schedule.new(take is_pending: List<Bool>) -> Schedule {
  size = is_pending.size
  kept_count = is_pending.count(pending => not pending)
  Schedule {
    is_pending,
    nodes_left: size,
    kept_count,
    queue: Heap(),
    changed: List.filled_by(size, node => node),
    pause: Pause {},
  }
}

// Returns none once no node is pending, or one full table would be quicker for those that are.
fn Schedule.next<Value: Copy + Owned>(edit self, network: Network<Value>) -> Step? {
  claim result is none or @nodes_left < old @nodes_left
  claim match result {
    none => @is_pending == old @is_pending
    some(:alone(node)) => are_done(@is_pending, old @is_pending, [node])
    some(:together(region)) =>
      is_region_of(region, network) and are_done(@is_pending, old @is_pending, region.interior)
  }

  for node in @changed {
    if @is_pending[node] { @queue.push(network.candidate(node), is_easier) }
  }

  while @queue.pop(is_easier) is some(easiest) {
    decreases @queue.size

    // Queuing a node again leaves its stale entry behind.
    if not @is_pending[easiest.node] or easiest != network.candidate(easiest.node) { continue }

    is_all_dense = easiest.work > @nodes_left * @nodes_left / dense_speedup
    is_search_due = is_all_dense or @pause.work_owed <= 0 or easiest.work > @pause.denser_work
    if is_search_due and @region_near(easiest, network) is some(region) {
      mark_done(edit @is_pending, region.interior)
      @nodes_left -= region.interior.size
      @changed = region.rim + [easiest.node]
      return :together(region)
    }

    if is_all_dense { return none }

    @is_pending[easiest.node] = false
    @nodes_left -= 1
    @changed = network.neighbors(easiest.node)
    @pause.work_owed -= easiest.work
    return :alone(easiest.node)
  }

  none
}

// Looks for a region whose table would be twice as quick as bypassing its nodes one by one. One
// that has nearly all the pending nodes is left for the last table.
fn Schedule.region_near<Value: Copy + Owned>(
  edit self,
  easiest: Candidate,
  network: Network<Value>,
) -> Region? {
  claim identical(self, Schedule { ..old self, pause: @pause })
  claim if result is some(region) {
    is_region_of(region, network)
      and region.interior.size > 0
      and every node in region.interior { node < @is_pending.size and @is_pending[node] }
  }

  if easiest.work < least_region_work { return none }

  pending_count = @nodes_left - @kept_count
  most_members = min((easiest.work * dense_speedup / 2).isqrt(), pending_count * 3 / 4)
  match take gather_members(easiest.node, network, @is_pending, most_members) {
    :members(members) => {
      @pause = Pause {}
      region = Region.among(members, network, @is_pending)
      if region.interior.is_empty() { panic("some of the members have no other neighbor") }
      region
    }
    :in_vain(reads) => {
      @pause = Pause { work_owed: 32 * reads, denser_work: easiest.work * 5 / 4 }
      none
    }
  }
}

fn mark_done(edit is_pending: [Bool], nodes: [Size]) {
  proved require every node in nodes { node < is_pending.size and is_pending[node] }
  claim are_done(is_pending, old is_pending, nodes)

  for node in nodes { is_pending[node] = false }
}

fn is_easier(a: Candidate, b: Candidate) -> Bool { (a.work, a.node) < (b.work, b.node) }

fn Network.candidate(self, node: Size) -> Candidate {
  Candidate { work: @sources[node].size * @leaving[node].size, node }
}

fn Network.neighbors(self, node: Size) -> List<Size> {
  @sources[node].union(Set.of(@leaving[node].keys())).keys()
}
