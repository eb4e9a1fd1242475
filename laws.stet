// The laws that elimination relies on, and a checker that tries them on samples.

part of path_algebra

// These are the laws of a Conway semiring. In an equation, + is `choose`, · is `extend`, * is
// `repeat`, 0 is `no_path` and 1 is `empty_path`. Note that a·b needn't equal b·a.
pub table Law                | variables: Size | equation: Str {
  choose_no_path             | 1               | "0 + a = a"
  choose_commutes            | 2               | "a + b = b + a"
  choose_associates          | 3               | "(a + b) + c = a + (b + c)"
  empty_path_first           | 1               | "1·a = a"
  empty_path_last            | 1               | "a·1 = a"
  no_path_first              | 1               | "0·a = 0"
  no_path_last               | 1               | "a·0 = 0"
  extend_associates          | 3               | "(a·b)·c = a·(b·c)"
  distributes_from_the_left  | 3               | "a·(b + c) = a·b + a·c"
  distributes_from_the_right | 3               | "(a + b)·c = a·c + b·c"
  repeat_unrolls             | 1               | "a* = 1 + a·a*"
  repeat_of_choice           | 2               | "(a + b)* = (a*·b)*·a*"
  repeat_of_extension        | 2               | "(a·b)* = 1 + a·(b·a)*·b"
}

// `samples` has the values of the equation's a, b and c, and its sides came to `left` and `right`.
pub data Violation<Value> { law: Law, samples: List<Value>, left: Value, right: Value }

pub Violation<Value: Shown> is Shown {
  fn text(self) -> Text {
    names = ["a", "b", "c"]
    values = List.filled_by(@samples.size, at => "{names[at]} = {@samples[at]}")
    "{@law.equation} fails for {values.join(", ")}: the left is {@left}, and the right is {@right}"
  }
}

// Tries each law on every combination of the samples, and returns one violation of each that fails.
// An empty list is evidence and not proof, so include odd values. It takes n³ steps for n samples.
//
// It also tries `no_path`, `empty_path` and the `repeat` of each, which any table may come to hold.
pub fn check_laws<A: Arithmetic>(arithmetic: A, samples: [A.Value]) -> List<Violation<A.Value>> {
  spec tried = values_to_try(arithmetic, samples)

  // Each law is reported, or else holds for every combination of the values.
  claim every law: Law {
    result.any(found => found.law == law) or every a in tried {
      every b in range_of(2, law, tried) {
        every c in range_of(3, law, tried) {
          sides(law, arithmetic, a, b, c).0 == sides(law, arithmetic, a, b, c).1
        }
      }
    }
  }

  // For an arithmetic that the proofs know to be lawful, these two leave nothing to report.
  claim every found in result { found.left != found.right }
  claim every found in result {
    arithmetic.meaning(found.left) == arithmetic.meaning(found.right)
  }

  check_laws_by(arithmetic, samples, (left, right) => left == right)
}

// The same for an arithmetic that rounds. `is_same` says whether two results are close enough.
// It's given an equation's left side first.
pub fn check_laws_by<A: Arithmetic>(
  arithmetic: A,
  samples: [A.Value],
  is_same: fn(A.Value, A.Value) -> Bool,
) -> List<Violation<A.Value>> {
  spec tried = values_to_try(arithmetic, samples)

  claim every law: Law {
    result.any(found => found.law == law) or every a in tried {
      every b in range_of(2, law, tried) {
        every c in range_of(3, law, tried) {
          is_same(sides(law, arithmetic, a, b, c).0, sides(law, arithmetic, a, b, c).1)
        }
      }
    }
  }

  values = values_to_try(arithmetic, samples)
  Law.all.filter_map(law => find_violation(law, arithmetic, values, is_same))
}

// For claims: the values of a law's nth variable. Any one will do if it doesn't have that many.
spec fn range_of<Value>(nth: Int, law: Law, values: [Value]) -> [Value] {
  if nth > law.variables and values.size > 0 { values[..1] } else { values }
}

fn values_to_try<A: Arithmetic>(arithmetic: A, samples: [A.Value]) -> List<A.Value> {
  claim every sample in samples { result.has(sample) and result.has(arithmetic.repeat(sample)) }
  claim result.has(arithmetic.no_path()) and result.has(arithmetic.repeat(arithmetic.no_path()))
  claim result.has(arithmetic.empty_path())
    and result.has(arithmetic.repeat(arithmetic.empty_path()))

  var values = List<A.Value>()
  for at, sample in samples {
    invariant every earlier in samples[..at] { values.has(earlier) }

    values.push_unique(sample)
  }

  values.push_unique(arithmetic.no_path())
  values.push_unique(arithmetic.empty_path())
  spec given = values
  repeats = values.map(value => arithmetic.repeat(value))
  for at, repeated in repeats {
    invariant every value in given { values.has(value) }
    invariant every earlier in repeats[..at] { values.has(earlier) }

    values.push_unique(repeated)
  }

  values
}

fn find_violation<A: Arithmetic>(
  law: Law,
  arithmetic: A,
  values: [A.Value],
  is_same: fn(A.Value, A.Value) -> Bool,
) -> Violation<A.Value>? {
  claim result is not none or every a in values {
    every b in range_of(2, law, values) {
      every c in range_of(3, law, values) {
        is_same(sides(law, arithmetic, a, b, c).0, sides(law, arithmetic, a, b, c).1)
      }
    }
  }

  claim if result is some(found) {
    found.law == law
      and not is_same(found.left, found.right)
      and arithmetic.meaning(found.left) == arithmetic.meaning(found.right)
  }

  // A variable that the law doesn't use needs only one value.
  seconds = if law.variables >= 2 { values } else { values.first_items(1) }
  thirds = if law.variables >= 3 { values } else { values.first_items(1) }
  prove identical(seconds, range_of(2, law, values)) and identical(thirds, range_of(3, law, values))
  for i, a in values {
    invariant every x in values[..i] {
      every y in seconds {
        every z in thirds {
          is_same(sides(law, arithmetic, x, y, z).0, sides(law, arithmetic, x, y, z).1)
        }
      }
    }

    for j, b in seconds {
      invariant every y in seconds[..j] {
        every z in thirds {
          is_same(sides(law, arithmetic, a, y, z).0, sides(law, arithmetic, a, y, z).1)
        }
      }

      for k, c in thirds {
        invariant every z in thirds[..k] {
          is_same(sides(law, arithmetic, a, b, z).0, sides(law, arithmetic, a, b, z).1)
        }

        (left, right) = sides(law, arithmetic, a, b, c)
        if not is_same(left, right) {
          return Violation { law, samples: copy [a, b, c].first_items(law.variables), left, right }
        }
      }
    }
  }

  none
}

// Works out the two sides of a law's equation.
fn sides<A: Arithmetic>(
  law: Law,
  ops: A,
  a: A.Value,
  b: A.Value,
  c: A.Value,
) -> (A.Value, A.Value) {
  // Each equation is one that any lawful arithmetic meets.
  claim ops.meaning(result.0) == ops.meaning(result.1)

  proof every_law(ops.semiring(), ops.meaning(a), ops.meaning(b), ops.meaning(c))

  match law {
    :choose_no_path => (ops.choose(ops.no_path(), a), a)
    :choose_commutes => (ops.choose(a, b), ops.choose(b, a))
    :choose_associates => (ops.choose(ops.choose(a, b), c), ops.choose(a, ops.choose(b, c)))
    :empty_path_first => (ops.extend(ops.empty_path(), a), a)
    :empty_path_last => (ops.extend(a, ops.empty_path()), a)
    :no_path_first => (ops.extend(ops.no_path(), a), ops.no_path())
    :no_path_last => (ops.extend(a, ops.no_path()), ops.no_path())
    :extend_associates => (ops.extend(ops.extend(a, b), c), ops.extend(a, ops.extend(b, c)))
    :distributes_from_the_left =>
      (ops.extend(a, ops.choose(b, c)), ops.choose(ops.extend(a, b), ops.extend(a, c)))
    :distributes_from_the_right =>
      (ops.extend(ops.choose(a, b), c), ops.choose(ops.extend(a, c), ops.extend(b, c)))
    :repeat_unrolls => (ops.repeat(a), ops.choose(ops.empty_path(), ops.extend(a, ops.repeat(a))))
    :repeat_of_choice => {
      laps = ops.repeat(a)
      (ops.repeat(ops.choose(a, b)), ops.extend(ops.repeat(ops.extend(laps, b)), laps))
    }
    :repeat_of_extension => {
      rotated = ops.extend(ops.extend(a, ops.repeat(ops.extend(b, a))), b)
      (ops.repeat(ops.extend(a, b)), ops.choose(ops.empty_path(), rotated))
    }
  }
}
