import path_algebra { Arithmetic, Capacity, Chance, Cheapest, Cost, Count, Counted, Law, Likeliest }
import path_algebra { Graph, Reachable, Violation, Widest, check_laws, check_laws_by, closure }
import ./support/arithmetics { FreeLoopsHelp }
import ./support/chances { are_near }

type Width = Int where it >= 0
type Percent = Int where 0 <= it <= 100

expect check_laws(Reachable {}, []).is_empty()

test "Cheapest is lawful" (amounts: [Int; 4]) {
  expect check_laws(Cheapest {}, amounts.map(Cost.of) + [Cost.unbounded]).is_empty()
}

test "Widest is lawful" (widths: [Width; 4]) {
  expect check_laws(Widest {}, widths.map(width => Capacity.of(width))).is_empty()
}

test "Counted is lawful" (numbers: [u64; 4]) {
  expect check_laws(Counted {}, numbers.map(Count.of)).is_empty()
}

test "Likeliest is lawful, apart from rounding" (percents: [Percent; 4]) {
  chances = percents.map(percent => Chance.of(F64(percent) / 100.0))
  expect check_laws_by(Likeliest {}, chances, are_near).is_empty()
}

test "an exact check notices rounding" {
  chances = [0.1, 0.2, 0.3, 0.7].map(Chance.of)
  expect check_laws(Likeliest {}, chances).map(found => found.law) == [Law.extend_associates]
}

// Cheapest costs, with the common mistake of thinking that a loop never helps.
data IgnoresLoops {}

IgnoresLoops is Arithmetic {
  Value = Cost

  fn no_path(self) -> Cost { :unreachable }
  fn empty_path(self) -> Cost { Cost.of(0) }
  fn extend(self, first: Cost, second: Cost) -> Cost { Cheapest {}.extend(first, second) }
  fn choose(self, one: Cost, other: Cost) -> Cost { Cheapest {}.choose(one, other) }
  fn repeat(self, _lap: Cost) -> Cost { Cost.of(0) }
}

test "a violation names its law and the samples that break it" {
  expect check_laws(IgnoresLoops {}, [Cost.of(3)]).is_empty()

  found = check_laws(IgnoresLoops {}, [Cost.of(3), Cost.of(-2)])
  expect found.map(violation => "{violation}") == [
    "a* = 1 + a·a* fails for a = -2: the left is 0, and the right is -2",
    "(a·b)* = 1 + a·(b·a)*·b fails for a = -2, b = -2: the left is 0, and the right is -4",
  ]
}

test "a violation has a sample for each letter in its law" {
  for law in Law.all {
    expect law.variables == ["a", "b", "c"].count(name => law.equation.contains(name))
  }

  violation = Violation<Int> { law: :choose_associates, samples: [1, 2, 3], left: 4, right: 5 }
  expect "{violation}".ends_with("fails for a = 1, b = 2, c = 3: the left is 4, and the right is 5")
}

// The laws allow more than one `repeat`, so the checker doesn't report one that overrates a loop.
test "a repeat can be lawful and still overrate a loop" {
  expect check_laws(FreeLoopsHelp {}, [-3, -1, 0, 1, 3].map(Cost.of)).is_empty()

  var graph = Graph<Int, Cost>.new()
  graph.add_edge(0, 0, Cost.of(0))
  expect closure(graph, FreeLoopsHelp {}).get(0, 0) == Cost.unbounded
  expect closure(graph, Cheapest {}).get(0, 0) == Cost.of(0)
}

// Counts walks, but forgets that endless ways into a dead end are no way through.
data EndlessWins {}

EndlessWins is Arithmetic {
  Value = Count

  fn no_path(self) -> Count { Count.of(0) }
  fn empty_path(self) -> Count { Count.of(1) }

  fn extend(self, first: Count, second: Count) -> Count {
    if first.is_infinite() { first } else { Counted {}.extend(first, second) }
  }

  fn choose(self, one: Count, other: Count) -> Count { Counted {}.choose(one, other) }
  fn repeat(self, lap: Count) -> Count { Counted {}.repeat(lap) }
}

test "a mistake with a value that only comes from repeating is found" {
  expect check_laws(EndlessWins {}, [])
    .map(found => "{found}")
    .has("a·0 = 0 fails for a = infinite: the left is infinite, and the right is 0")
}

// It breaks 0·a = 0 only where a is `odd`, which shows whether that value was tried.
data Tripwire { odd: Int }

Tripwire is Arithmetic {
  Value = Int

  fn no_path(self) -> Int { 0 }
  fn empty_path(self) -> Int { 1 }

  fn extend(self, first: Int, second: Int) -> Int {
    if first == 0 and second == @odd { -1 } else { 0 }
  }

  fn choose(self, one: Int, _other: Int) -> Int { one }
  fn repeat(self, lap: Int) -> Int { lap + 10 }
}

test "it tries the samples, no path, the empty path and the repeat of each" {
  tried = List.filled_by(40, odd => odd).filter(odd => {
    check_laws(Tripwire { odd }, [5, 7]).any(found => found.law == :no_path_first)
  })

  expect tried == [0, 1, 5, 7, 10, 11, 15, 17]
}

test "no sample is left out of a long list" {
  samples = List.filled_by(12, at => (at + 1) * 100)
  odd = samples[each(0..samples.size)]
  found = check_laws(Tripwire { odd }, samples)
  expect found.any(violation => violation.law == :no_path_first and violation.samples == [odd])
}

test "a test of sameness is given the left side first" {
  found = check_laws_by(Tripwire { odd: 5 }, [5], (left, right) => (left, right) != (-1, 0))
  expect found.any(violation => violation.law == :no_path_first)
  expect found.all(violation => (violation.left, violation.right) == (-1, 0))
}

// Any operations at all on three values.
type Digit = Int where 0 <= it < 3
data Arbitrary { sums: [[Digit; 3]; 3], products: [[Digit; 3]; 3], repeats: [Digit; 3] }

Arbitrary is Arithmetic {
  Value = Digit

  fn no_path(self) -> Digit { 0 }
  fn empty_path(self) -> Digit { 1 }
  fn extend(self, first: Digit, second: Digit) -> Digit { @products[first][second] }
  fn choose(self, one: Digit, other: Digit) -> Digit { @sums[one][other] }
  fn repeat(self, lap: Digit) -> Digit { @repeats[lap] }
}

// Works out one side of a law from the text that users read, and so without the checker's code.
fn evaluate(side: Str, ops: Arbitrary, samples: [Digit]) -> Digit {
  for operator in [" + ", "·"] {
    for at in reverse 0..side.size {
      before = side.bytes[..at]
      is_outermost = before.count(c => c == '(') == before.count(c => c == ')')
      if not is_outermost or not side.bytes[at..].starts_with(operator) { continue }
      left = evaluate(side[..at], ops, samples)
      right = evaluate(side[at + operator.size..], ops, samples)
      return if operator == "·" { ops.products[left][right] } else { ops.sums[left][right] }
    }
  }

  if side.strip_suffix("*") is some(lap) { return ops.repeats[evaluate(lap, ops, samples)] }
  match side {
    "0" => 0
    "1" => 1
    "a" | "b" | "c" => samples[side[0] - 'a']
    else => evaluate(side[1..side.size - 1], ops, samples)
  }
}

fn evaluate_sides(law: Law, ops: Arbitrary, samples: [Digit]) -> (Digit, Digit) {
  (left, right) = law.equation.cut_text(" = ")
  (evaluate(left, ops, samples), evaluate(right else panic("a law has two sides"), ops, samples))
}

test "it reports just the equations that are false, with samples that show it" (ops: Arbitrary) {
  triples = List.filled_by(27, n => [Digit(n / 9), Digit(n / 3 % 3), Digit(n % 3)])
  broken = Law.all.filter(law => triples.any(samples => {
    (left, right) = evaluate_sides(law, ops, samples)
    left != right
  }))

  found = check_laws(ops, [2])
  expect found.map(violation => violation.law) == broken
  for Violation { law, samples, left, right } in found {
    expect left != right and evaluate_sides(law, ops, samples) == (left, right)
  }
}
