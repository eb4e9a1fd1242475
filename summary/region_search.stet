// The search for a dense region around the node that a summary would bypass next. It's only a
// guess at what's quickest. With lawful, exact operations, no choice here changes a value, but one
// can change the order of a summary's edges.

part of path_algebra

// After a vain search, the next waits until much more work has been done than that took, or until
// the network is plainly denser.
type RegionSearch { work_owed: Int = 0, denser_work: Int = 0 }

// The work that's owed for each edge that a vain search read. It keeps such searches to a small
// share of a summary's time.
const work_per_vain_read = 32

// The network is plainly denser once the easiest node's work is over this share of what it was.
const denser_percent = 125

// A node with less work than this is so quickly bypassed that no region would gain on it.
const least_region_work = 256

// A region's table has to be this many times as quick as bypassing its nodes one by one, since it
// also has to be found, filled and read back.
const least_region_gain = 2

// A region with a larger share of the pending nodes is left for the last table, which would be
// hardly larger than its own.
const most_percent_of_pending = 75

fn RegionSearch.is_due(self, easiest: Candidate) -> Bool {
  @work_owed <= 0 or easiest.work > @denser_work
}

fn RegionSearch.count_work(edit self, work: Int) { @work_owed -= work }

// Looks for a region around the easiest node that's worth a table of its own.
fn RegionSearch.near<Value: Copy + Owned>(
  edit self,
  easiest: Candidate,
  network: Network<Value>,
  is_pending: [Bool],
  pending_count: Int,
) -> Region? {
  claim if result is some(region) {
    is_region_of(region, network)
      and region.interior.size > 0
      and every node in region.interior { node < is_pending.size and is_pending[node] }
  }

  if easiest.work < least_region_work { return none }

  // In a table of m members, eliminating a node takes m² of the quicker steps.
  most_that_pay = (easiest.work * dense_speedup / least_region_gain).isqrt()
  most_members = min(most_that_pay, pending_count * most_percent_of_pending / 100)
  match take gather_members(easiest.node, network, is_pending, most_members) {
    :members(members) => {
      self = RegionSearch {}
      region = Region.among(members, network, is_pending)
      if region.interior.is_empty() { panic("some of the members have no other neighbor") }
      region
    }
    :in_vain(reads) => {
      @work_owed = work_per_vain_read * reads
      @denser_work = easiest.work * denser_percent / 100
      none
    }
  }
}

// A search that's in vain says how many edges it read.
type Gathered = members(Numbering<Size>) | in_vain(Int)

// The members so far. A member's strangers are the far ends of its edges that lead to no member.
// A pending member is open while it has any, and is then enclosed.
type Gathering {
  members: Numbering<Size>,
  listed: Size = 0,                  // How many of the members have been looked at.
  strangers: List<List<Size>> = [],  // Those of each open member.
  enclosed: Int = 0,
  reads: Int = 0,
}

// With fewer nodes to bypass, filling a region's table and reading it back doesn't pay.
const least_interior = 32

// A region needs this many more enclosed members for each open one. A piece of a strip or a grid
// seldom gets so far, and is best left sparse.
const enclosed_per_open = 3

// A node has at most an edge to each neighbor, and one back.
const edges_per_neighbor = 2

// A member's strangers are few if there are this many members for each of them. Letting in all such
// at once saves rounds, each of which reads every list again.
const members_per_stranger = 16

// Gathers members around `seed` in rounds, until enough of them are enclosed.
fn gather_members<Value: Copy + Owned>(
  seed: Size,
  network: Network<Value>,
  is_pending: [Bool],
  most_members: Int,
) -> Gathered {
  var gathering = Gathering { members: Numbering.new() }
  gathering.members.add(seed)
  while gathering.members.nodes.size <= most_members {
    gathering.list_new_members(network, is_pending, most_members)
    gathering.update_strangers()
    if gathering.is_region() { return :members(gathering.members) }
    if gathering.strangers.is_empty() { break }
    gathering.admit_strangers()
  }

  :in_vain(gathering.reads)
}

// It passes over a hub that has too many neighbors to be enclosed, whose edges are slow to read.
fn Gathering.list_new_members<Value: Copy + Owned>(
  edit self,
  network: Network<Value>,
  is_pending: [Bool],
  most_members: Int,
) {
  for node in @members.nodes[@listed..] {
    if is_pending[node] and network.degree(node) <= edges_per_neighbor * most_members {
      @strangers.push(network.sources[node].keys() + network.leaving[node].keys())
    }
  }

  @listed = @members.nodes.size
}

// Drops the strangers that have become members, and counts the members that this encloses.
fn Gathering.update_strangers(edit self) {
  for edit own in @strangers {
    @reads += own.size
    own.retain(node => not @members.numbers.has(node))
    if own.is_empty() { @enclosed += 1 }
  }

  @strangers.retain(own => not own.is_empty())
}

fn Gathering.is_region(self) -> Bool {
  @enclosed >= least_interior + enclosed_per_open * @strangers.size
}

// A member with many strangers may be the way into another region, so it waits for the rest.
fn Gathering.admit_strangers(edit self) {
  fewest = @strangers.map(own => own.size).min() else return
  few = max(fewest, @listed / members_per_stranger)
  for own in @strangers {
    if own.size > few { continue }
    for stranger in own { @members.add(stranger) }
  }
}

// The interior is the pending members whose neighbors are all members.
fn Region.among<Value: Copy + Owned>(
  members: Numbering<Size>,
  network: Network<Value>,
  is_pending: [Bool],
) -> Region {
  require every node in members.nodes { node < network.leaving.size and node < is_pending.size }

  claim is_region_of(result, network)
  claim every node in result.interior { node < is_pending.size and is_pending[node] }

  interior = members.nodes.filter(node => is_pending[node] and network.is_among(node, members))
  inside = Set.of(interior)
  rim = members.nodes.filter(node => not inside.has(node) and network.touches(node, interior))
  prove every node in interior {
    every other: Size {
      if network.are_joined(node, other) and not interior.has(other) {
        network.are_joined(other, node) and members.nodes.has(other) and rim.has(other)
      }
    }
  }

  Region { interior, rim }
}

// Whether all of a node's neighbors are members.
fn Network.is_among(self, node: Size, members: Numbering<Size>) -> Bool {
  claim if result {
    every other: Size {
      if @are_joined(node, other) { members.numbers.has(other) }
    }
  }

  @sources[node].all(from => members.numbers.has(from))
    and @leaving[node].all((to, _) => members.numbers.has(to))
}

fn Network.touches(self, node: Size, others: [Size]) -> Bool {
  claim result == any other in others { @are_joined(node, other) }

  others.any(other => @leaving[node].has(other) or @leaving[other].has(node))
}
