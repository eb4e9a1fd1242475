part of path_algebra

// The least total cost. Edges may cost less than nothing.
pub data Cheapest {}

// A cost is `unbounded` if a walk can take in a loop that costs less than nothing.
//
// Edges cost an Int, but totals are wider. A finite total is the cost of a path that uses no edge
// twice, so labels from `Cost.of` can't overflow, whichever order the nodes are eliminated in.
// Wider labels can, whether they're written as `:finite(n)` or come from summaries of summaries.
// Any sum that's beyond 128 bits then panics, even if its path isn't the cheapest.
pub type Cost = unreachable | finite(i128) | unbounded

pub fn Cost.of(amount: Int) -> Cost { :finite(amount) }

pub Cost is Shown {
  fn text(self) -> Text {
    match self {
      :unreachable => "unreachable"
      :finite(amount) => "{amount}"
      :unbounded => "unbounded"
    }
  }
}

pub Cheapest is Arithmetic {
  Value = Cost

  fn no_path(self) -> Cost { :unreachable }
  fn empty_path(self) -> Cost { :finite(0) }

  fn extend(self, first: Cost, second: Cost) -> Cost {
    match (first, second) {
      (:finite(a), :finite(b)) => :finite(a + b)
      (:unreachable, _) | (_, :unreachable) => :unreachable
      (:unbounded, _) | (_, :unbounded) => :unbounded
    }
  }

  fn choose(self, one: Cost, other: Cost) -> Cost {
    match (one, other) {
      (:finite(a), :finite(b)) => :finite(min(a, b))
      (:unbounded, _) | (_, :unreachable) => one
      (_, :unbounded) | (:unreachable, _) => other
    }
  }

  fn repeat(self, lap: Cost) -> Cost {
    match lap {
      :unreachable => :finite(0)
      :finite(amount) => if amount < 0 { :unbounded } else { :finite(0) }
      :unbounded => :unbounded
    }
  }

  fn endless_value(self) -> Cost? { :unbounded }
  fn keeps_every_lead(self) -> Bool { true }

  spec fn kind(self) -> Kind { :min_plus }

  spec fn meaning(self, cost: Cost) -> Amount {
    match cost {
      :unreachable => :infinity
      :finite(amount) => :exactly(amount)
      :unbounded => :minus_infinity
    }
  }
}
