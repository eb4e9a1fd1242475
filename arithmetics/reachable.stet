part of path_algebra

// Whether there's a walk at all. An edge that's labeled false is closed.
pub data Reachable {}

pub Reachable is Arithmetic {
  Value = Bool

  fn no_path(self) -> Bool { false }
  fn empty_path(self) -> Bool { true }
  fn extend(self, first: Bool, second: Bool) -> Bool { first & second }
  fn choose(self, one: Bool, other: Bool) -> Bool { one | other }
  fn repeat(self, _lap: Bool) -> Bool { true }

  spec fn kind(self) -> Kind { :max_min }

  spec fn meaning(self, is_open: Bool) -> Amount {
    if is_open { :infinity } else { :minus_infinity }
  }
}
