// These fill a few words, and leave some of them empty again.
type Near = Int where 0 <= it < 200

fn both_kinds(changes: [(Near, Bool)]) -> (NodeSet, Set<Size>) {
  var nodes = NodeSet.new(), plain = Set<Size>()
  for (node, is_added) in changes {
    if is_added {
      nodes.add(node)
      plain.add(node)
    } else {
      nodes.remove(node)
      plain.swap_remove(node)
    }
  }

  (nodes, plain)
}

test "two sets share what plain ones do" (early: List<(Near, Bool)>, late: List<(Near, Bool)>) {
  (one, plain_one) = both_kinds(early + late)
  (other, plain_other) = both_kinds(late + early.map(((node, _)) => (node, true)))
  expect one.shared_with(other).sorted() == plain_one.intersection(plain_other).keys().sorted()
}
