part of path_algebra

// The greatest capacity of any one path, which is that of its narrowest edge.
pub data Widest {}

// No Int is as large as `no_limit`, so it can't be confused with a real amount.
pub type Capacity { width: u64 }
  claim @width <= Int.max_value() or @width == no_limit

Capacity is Ordered

const no_limit = u64.max_value()

pub data NegativeCapacity { amount: Int }

pub NegativeCapacity is Shown {
  fn text(self) -> Text { "a capacity can't be negative, but one is {@amount}" }
}

// An edge with a capacity of 0 is as good as no edge.
pub fn Capacity.of(amount: Int) -> Capacity fails NegativeCapacity {
  claim succeeds == (amount >= 0)
  claim if succeeds { result.limit() == amount }

  Capacity { width: u64.of(amount) else fail NegativeCapacity { amount } }
}

// The capacity from a node to itself, and of an edge that never holds anything up.
pub fn Capacity.unlimited() -> Capacity {
  claim result.limit() is none

  Capacity { width: no_limit }
}

// Returns none if the capacity is unlimited.
pub fn Capacity.limit(self) -> Int? { Int.of(@width) }

pub Capacity is Shown {
  fn text(self) -> Text {
    if @limit() is some(amount) { "{amount}" } else { "unlimited" }
  }
}

pub Widest is Arithmetic {
  Value = Capacity

  fn no_path(self) -> Capacity { Capacity { width: 0 } }
  fn empty_path(self) -> Capacity { Capacity.unlimited() }

  fn extend(self, first: Capacity, second: Capacity) -> Capacity {
    Capacity { width: min(first.width, second.width) }
  }

  fn choose(self, one: Capacity, other: Capacity) -> Capacity {
    Capacity { width: max(one.width, other.width) }
  }

  fn repeat(self, _lap: Capacity) -> Capacity { Capacity.unlimited() }

  spec fn kind(self) -> Kind { :max_min }

  spec fn meaning(self, capacity: Capacity) -> Amount {
    if capacity.width == 0 { return :minus_infinity }
    if capacity.width == no_limit { :infinity } else { :exactly(capacity.width) }
  }
}
