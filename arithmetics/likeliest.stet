part of path_algebra

// The probability of the likeliest single path, if its edges succeed independently. This rounds, so
// the last digits of a result may depend on the order of elimination.
pub data Likeliest {}

// A probability, kept as its logarithm. A plain product would round to 0 on a long path, which
// would then look like no path at all.
pub type Chance { pub readonly ln: F64 }
  claim @ln <= 0.0

Chance is Ordered

pub data NotAProbability { number: F64 }

pub NotAProbability is Shown {
  fn text(self) -> Text { "a probability has to be from 0 to 1, but one is {@number}" }
}

pub fn Chance.of(probability: F64) -> Chance fails NotAProbability {
  claim succeeds == (0.0 <= probability <= 1.0)

  if not (0.0 <= probability <= 1.0) { fail NotAProbability { number: probability } }
  ln = probability.ln()
  if not (ln <= 0.0) { panic("a number from 0 to 1 has a logarithm of at most 0") }
  Chance { ln }
}

// This is 0 for a chance that's too small for an F64. `ln` and `is_possible` still tell.
pub fn Chance.probability(self) -> F64 { @ln.exp() }

pub fn Chance.is_possible(self) -> Bool { @ln.is_finite() }

pub Chance is Shown {
  fn text(self) -> Text {
    is_too_small = @is_possible() and @probability() == 0.0
    if is_too_small { "e^{@ln}" } else { "{@probability()}" }
  }
}

const least_ln = -1.7976931348623157e308  // The lowest finite F64.

// Adding this to `least_ln` rounds back to it. Testing for it keeps elimination's inner loop to a
// plain addition, since `first` is the same all along a row.
const safe_to_add = -1e50

pub Likeliest is Arithmetic {
  Value = Chance

  fn no_path(self) -> Chance { Chance { ln: -F64.infinity() } }
  fn empty_path(self) -> Chance { Chance { ln: 0.0 } }

  fn extend(self, first: Chance, second: Chance) -> Chance {
    proof if first.ln >= safe_to_add and second.is_possible() { sum_is_finite(first.ln, second.ln) }

    ln = first.ln + second.ln
    if first.ln >= safe_to_add { return Chance { ln } }

    // A sum that overflowed would look like no path, so it stops at the least chance that there is.
    has_overflowed = first.is_possible() and second.is_possible() and not ln.is_finite()
    Chance { ln: if has_overflowed { least_ln } else { ln } }
  }

  fn choose(self, one: Chance, other: Chance) -> Chance {
    Chance { ln: if other.ln > one.ln { other.ln } else { one.ln } }
  }

  // No probability is above 1, so a loop never helps.
  fn repeat(self, _lap: Chance) -> Chance { Chance { ln: 0.0 } }

  fn keeps_every_lead(self) -> Bool { true }

  // Rounding breaks the laws, so the proofs only follow whether a chance is possible.
  spec fn kind(self) -> Kind { :max_min }

  spec fn meaning(self, chance: Chance) -> Amount {
    if chance.is_possible() { :infinity } else { :minus_infinity }
  }
}

proof fn sum_is_finite(first: F64, second: F64) {
  require safe_to_add <= first <= 0.0, least_ln <= second <= 0.0

  claim first + second >= least_ln

  sum_rises_with_second(least_ln, second)
}

proof fn sum_rises_with_second(low: F64, high: F64) {
  require least_ln <= low <= high <= 0.0

  claim safe_to_add + low <= safe_to_add + high
}
