part of path_algebra

// How many different walks there are. An edge's label says how many edges it stands for.
pub data Counted {}

// A whole number of any size, or infinity.
pub type Count { tally: Tally }
Count is Equal

// Most counts are small, and those need no memory of their own. Each number has only one form, so
// that `==` compares values.
type Tally = small(u64) | large(LargeNat) | infinite
type LargeNat = Nat where it.to_u64() is none

pub fn Count.of(number: u64) -> Count { Count { tally: :small(number) } }

pub fn Count.of_nat(take number: Nat) -> Count {
  Count { tally: if number.to_u64() is some(small) { :small(small) } else { :large(number) } }
}

pub fn Count.infinite() -> Count { Count { tally: :infinite } }

pub fn Count.is_infinite(self) -> Bool { @tally is :infinite }

pub fn Count.is_zero(self) -> Bool { @tally is :small(0) }

// Returns none if the count is infinite.
pub fn Count.to_nat(self) -> Nat? {
  claim (result is none) == @is_infinite()

  match @tally {
    :small(number) => Nat.from_u64(number)
    :large(number) => number
    :infinite => none
  }
}

pub Count is Shown {
  fn text(self) -> Text {
    if @to_nat() is some(number) { number.decimal() } else { "infinite" }
  }
}

pub Counted is Arithmetic {
  Value = Count

  fn no_path(self) -> Count { Count.of(0) }
  fn empty_path(self) -> Count { Count.of(1) }

  fn extend(self, first: Count, second: Count) -> Count {
    // This comes first, since endless ways into a dead end are still no way through.
    if first.is_zero() or second.is_zero() { return Count.of(0) }
    if first.is_infinite() or second.is_infinite() { return Count.infinite() }
    if (first.tally, second.tally) is (:small(a), :small(b)) and a.checked_mul(b) is some(product) {
      return Count.of(product)
    }

    Count.of_nat(first.finite_nat().mul(second.finite_nat()))
  }

  fn choose(self, one: Count, other: Count) -> Count {
    if one.is_infinite() or other.is_infinite() { return Count.infinite() }
    if (one.tally, other.tally) is (:small(a), :small(b)) and a.checked_add(b) is some(sum) {
      return Count.of(sum)
    }

    Count.of_nat(one.finite_nat().add(other.finite_nat()))
  }

  fn repeat(self, lap: Count) -> Count {
    if lap.is_zero() { Count.of(1) } else { Count.infinite() }
  }

  fn has_huge_values(self) -> Bool { true }

  // Only an infinite count is unchanged by more walks, so large ones needn't be multiplied to tell.
  fn makes_needless(self, first: Count, second: Count, label: Count) -> Bool {
    proof counts_have_one_form(@choose(@extend(first, second), label), @extend(first, second))

    if label.is_zero() { return true }
    (first.is_infinite() and not second.is_zero()) or (second.is_infinite() and not first.is_zero())
  }

  spec fn kind(self) -> Kind { :counting }

  spec fn meaning(self, count: Count) -> Amount {
    match count.tally {
      :small(number) => :exactly(number)
      :large(number) => :exactly(number.value())
      :infinite => :infinity
    }
  }
}

fn Count.finite_nat(self) -> Nat { @to_nat() else panic("the caller has ruled out infinity") }

internal proof fn counts_have_one_form(a: Count, b: Count) {
  claim (Counted {}.meaning(a) == Counted {}.meaning(b)) == (a == b)

  if a.tally is :large(x) and b.tally is :large(y) { x.equals_by_value(y) }
}
