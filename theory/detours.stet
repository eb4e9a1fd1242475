// Why leaving out a needless edge changes no pair's value.

pub spec fn is_kept_at(is_kept: [Bool], place: Int) -> Bool {
  0 <= place < is_kept.size and is_kept[place]
}

// The items that are kept, in order.
pub spec fn kept_of<Item: Exact>(items: [Item], is_kept: [Bool]) -> [Item] {
  claim every at in 0..result.size {
    any place in 0..items.size {
      is_kept_at(is_kept, place) and identical(result[at], items[place])
    }
  }

  claim every place in 0..items.size {
    if is_kept_at(is_kept, place) {
      any at in 0..result.size { identical(result[at], items[place]) }
    }
  }

  last = items.last() else return []
  earlier = kept_of(items[..items.size - 1], is_kept)
  if is_kept_at(is_kept, items.size - 1) { earlier + [last] } else { earlier }
}
