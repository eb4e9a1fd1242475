// A set of numbered nodes that's kept 64 to a word, so that two sets are quick to intersect. Unlike
// a plain bit set, it stays small if it has only a few of a great many nodes.

pub type NodeSet { words: Map<Size, u64> }

pub fn NodeSet.new() -> NodeSet { NodeSet { words: Map() } }

pub fn NodeSet.add(edit self, node: Size) { @words.get_or_insert(node / 64, 0) |= bit_of(node) }

pub fn NodeSet.remove(edit self, node: Size) {
  edit word = @words.get(node / 64) else return
  word &= ~bit_of(node)
  if word == 0 { _ = @words.swap_remove(node / 64) }
}

// Returns the nodes that both have. It goes through the smaller set, so that a hub's isn't all read
// for each of its neighbors.
pub fn NodeSet.shared_with(self, other: NodeSet) -> List<Size> {
  fewer = if @words.size <= other.words.size { @words } else { other.words }
  more = if @words.size <= other.words.size { other.words } else { @words }
  var nodes = List<Size>()
  for at, word in fewer {
    var shared = word & (more.get(at) else 0)
    while shared != 0 {
      nodes.push(at * 64 + shared.trailing_zeros())
      shared &= shared - 1
    }
  }

  nodes
}

fn bit_of(node: Size) -> u64 { u64(1) << (node % 64) }
