// Picks what a summary bypasses next. Taking the node with the least work first (Markowitz's rule)
// keeps a sparse graph sparse for longer.

part of path_algebra

type Schedule {
  is_pending: List<Bool>,
  nodes_left: Size,
  kept_count: Size,
  queue: Heap<Candidate>,
  changed: List<Size>,  // The nodes whose work has to be looked at again.
  region_search: RegionSearch,
}

type Step = alone(Size) | together(Region)

// Bypassing a node joins each edge into it with each edge out of it. `work` counts those pairs.
data Candidate { work: Int, node: Size }

// A step in a full table is about this many times as fast as one in a sparse table.
const dense_speedup = 32

fn Schedule.new(take is_pending: List<Bool>) -> Schedule {
  size = is_pending.size
  kept_count = is_pending.count(pending => not pending)
  Schedule {
    is_pending,
    nodes_left: size,
    kept_count,
    queue: Heap(),
    changed: List.filled_by(size, node => node),
    region_search: RegionSearch {},
  }
}

// Returns none once no node is pending, or one full table would be quicker for those that are.
fn Schedule.next<Value: Copy + Owned>(edit self, network: Network<Value>) -> Step? {
  claim result is none or @nodes_left < old @nodes_left
  claim match result {
    none => @is_pending == old @is_pending
    some(:alone(node)) => are_done(@is_pending, old @is_pending, [node])
    some(:together(region)) =>
      is_region_of(region, network) and are_done(@is_pending, old @is_pending, region.interior)
  }

  for node in @changed {
    if @is_pending[node] { @queue.push(network.candidate(node), is_easier) }
  }

  while @queue.pop(is_easier) is some(easiest) {
    decreases @queue.size

    // Queuing a node again leaves its stale entry behind.
    if not @is_pending[easiest.node] or easiest != network.candidate(easiest.node) { continue }

    is_all_dense = easiest.work > @nodes_left * @nodes_left / dense_speedup
    pending_count = @nodes_left - @kept_count
    if (is_all_dense or @region_search.is_due(easiest))
        and @region_search.near(easiest, network, @is_pending, pending_count) is some(region) {
      mark_done(edit @is_pending, region.interior)
      @nodes_left -= region.interior.size
      @changed = region.rim + [easiest.node]
      return :together(region)
    }

    if is_all_dense { return none }

    @is_pending[easiest.node] = false
    @nodes_left -= 1
    @changed = network.neighbors(easiest.node)
    @region_search.count_work(easiest.work)
    return :alone(easiest.node)
  }

  none
}

fn mark_done(edit is_pending: [Bool], nodes: [Size]) {
  proved require every node in nodes { node < is_pending.size and is_pending[node] }
  claim are_done(is_pending, old is_pending, nodes)

  for node in nodes { is_pending[node] = false }
}

fn is_easier(a: Candidate, b: Candidate) -> Bool { (a.work, a.node) < (b.work, b.node) }

fn Network.candidate(self, node: Size) -> Candidate {
  Candidate { work: @sources[node].size * @leaving[node].size, node }
}
