// Picks what a summary bypasses next. Taking the node with the least work first (Markowitz's rule)
// keeps a sparse graph sparse for longer.

part of path_algebra

type Schedule {
  is_pending: List<Bool>,
  nodes_left: Size,
  kept_count: Size,
  queue: Heap<Candidate>,
  changed: List<Size>,  // The nodes whose work has to be looked at again.
  region_search: RegionSearch,
}

type Step = alone(Size) | together(Region)

// Bypassing a node joins each edge into it with each edge out of it. `work` counts those pairs.
data Candidate { work: Int, node: Size }

// A step in a full table is about this many times as fast as one in a sparse table.
const dense_speedup = 32

fn Schedule.new(take is_pending: List<Bool>) -> Schedule {
  size = is_pending.size
  kept_count = is_pending.count(pending => not pending)
  Schedule {
    is_pending,
    nodes_left: size,
    kept_count,
    queue: Heap(),
    changed: List.filled_by(size, node => node),
    region_search: RegionSearch {},
  }
}

// Returns none once no node is pending, or one full table would be quicker for those that are.
fn Schedule.next<Value: Copy + Owned>(edit self, network: Network<Value>) -> Step? {
  claim result is none or @nodes_left < old @nodes_left
  claim match result {
    none => @is_pending == old @is_pending
    some(:alone(node)) => are_done(@is_pending, old @is_pending, [node])
    some(:together(region)) =>
      is_region_of(region, network) and are_done(@is_pending, old @is_pending, region.interior)
  }

  @queue_changed(network)
  easiest = try @pop_easiest(network)
  is_all_dense = easiest.work > @nodes_left * @nodes_left / dense_speedup
  pending_count = @nodes_left - @kept_count
  if (is_all_dense or @region_search.is_due(easiest))
      and @region_search.near(easiest, network, @is_pending, pending_count) is some(region) {
    @finish_region(region, easiest)
    return :together(region)
  }

  if is_all_dense { return none }

  @finish_node(easiest, network)
  :alone(easiest.node)
}

fn Schedule.queue_changed<Value: Copy + Owned>(edit self, network: Network<Value>) {
  for node in @changed {
    if @is_pending[node] { @queue.push(network.candidate(node), is_easier) }
  }
}

// Takes the pending node that has the least work off the queue.
fn Schedule.pop_easiest<Value: Copy + Owned>(edit self, network: Network<Value>) -> Candidate? {
  claim if result is some(easiest) {
    easiest.node < @is_pending.size and @is_pending[easiest.node]
  }

  while @queue.pop(is_easier) is some(easiest) {
    decreases @queue.size

    // Queuing a node again leaves its stale entry behind.
    if @is_pending[easiest.node] and easiest == network.candidate(easiest.node) { return easiest }
  }

  none
}

fn Schedule.finish_node<Value: Copy + Owned>(
  edit self,
  easiest: Candidate,
  network: Network<Value>,
) {
  proved require easiest.node < @is_pending.size and @is_pending[easiest.node]
  claim are_done(@is_pending, old @is_pending, [easiest.node]) and @nodes_left < old @nodes_left

  @is_pending[easiest.node] = false
  @nodes_left -= 1
  @changed = network.neighbors(easiest.node)
  @region_search.count_work(easiest.work)
}

fn Schedule.finish_region(edit self, region: Region, easiest: Candidate) {
  proved require every node in region.interior { node < @is_pending.size and @is_pending[node] }
  claim are_done(@is_pending, old @is_pending, region.interior)
  claim @nodes_left == old @nodes_left - region.interior.size

  mark_done(edit @is_pending, region.interior)
  @nodes_left -= region.interior.size

  // The search began at the easiest node, but it may be neither in the interior nor on the rim. It
  // has left the queue, so it has to go back in case it's still pending.
  @changed = region.rim + [easiest.node]
}

fn mark_done(edit is_pending: [Bool], nodes: [Size]) {
  proved require every node in nodes { node < is_pending.size and is_pending[node] }
  claim are_done(is_pending, old is_pending, nodes)

  for node in nodes { is_pending[node] = false }
}

fn is_easier(a: Candidate, b: Candidate) -> Bool { (a.work, a.node) < (b.work, b.node) }

fn Network.candidate(self, node: Size) -> Candidate {
  Candidate { work: @sources[node].size * @leaving[node].size, node }
}
