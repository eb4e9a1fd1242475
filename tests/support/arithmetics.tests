// Arithmetics that a caller might write, which several files of tests use.
import path_algebra { Arithmetic, Cheapest, Cost }

// The longest path, for a plan of work that has no loops.
pub data Longest {}

pub Longest is Arithmetic {
  Value = Int?

  fn no_path(self) -> Int? { none }
  fn empty_path(self) -> Int? { 0 }
  fn extend(self, first: Int?, second: Int?) -> Int? { (try first) + (try second) }

  fn choose(self, one: Int?, other: Int?) -> Int? {
    if (one, other) is (some(a), some(b)) { max(a, b) } else { one else other }
  }

  fn repeat(self, _lap: Int?) -> Int? { 0 }
}

// The most water that a walk can gather, in a tank that holds 5. Two walks may both fill it,
// although one that takes the poorer half of each doesn't.
pub data Fullest {}

pub Fullest is Arithmetic {
  Value = Int?

  fn no_path(self) -> Int? { none }
  fn empty_path(self) -> Int? { 0 }
  fn extend(self, first: Int?, second: Int?) -> Int? { min((try first) + (try second), 5) }
  fn choose(self, one: Int?, other: Int?) -> Int? { Longest {}.choose(one, other) }
  fn repeat(self, lap: Int?) -> Int? {
    if (lap else 0) > 0 { 5 } else { 0 }
  }
}

// The shortest word that a walk spells, and then the first in the alphabet. `extend` doesn't
// commute.
pub data FirstWord {}

pub FirstWord is Arithmetic {
  Value = Text?

  fn no_path(self) -> Text? { none }
  fn empty_path(self) -> Text? { "" }
  fn extend(self, first: Text?, second: Text?) -> Text? { "{try first}{try second}" }

  fn choose(self, one: Text?, other: Text?) -> Text? {
    (some(a), some(b)) = (one, other) else return one else other
    if (a.size, a) < (b.size, b) { a } else { b }
  }

  fn repeat(self, _lap: Text?) -> Text? { "" }
}

pub const spellings: List<Text?> = [none, "", "a", "b", "ab", "ba"]

// The cheapest, but any loop of cost 0 is called unbounded. That obeys the laws.
pub data FreeLoopsHelp {}

pub FreeLoopsHelp is Arithmetic {
  Value = Cost

  fn no_path(self) -> Cost { :unreachable }
  fn empty_path(self) -> Cost { Cost.of(0) }
  fn extend(self, first: Cost, second: Cost) -> Cost { Cheapest {}.extend(first, second) }
  fn choose(self, one: Cost, other: Cost) -> Cost { Cheapest {}.choose(one, other) }

  fn repeat(self, lap: Cost) -> Cost {
    if lap == Cost.of(0) { :unbounded } else { Cheapest {}.repeat(lap) }
  }
}

// How many walks spell each word, for the words of up to `longest` letters. It forgets nothing
// about a short walk, so it shows one that's lost, counted twice or put together in the wrong
// order.
pub data Spelling { longest: Int }
pub type Words = Map<Text, Int>

pub Spelling is Arithmetic {
  Value = Words

  fn no_path(self) -> Words { Map() }
  fn empty_path(self) -> Words { Map.of_pairs([("", 1)]) }

  fn extend(self, first: Words, second: Words) -> Words {
    var words = Words()
    for start, ways_in in first {
      for end, ways_out in second {
        if start.size + end.size > @longest { continue }
        words.get_or_insert(start + end, 0) += ways_in * ways_out
      }
    }

    words
  }

  fn choose(self, one: Words, other: Words) -> Words {
    var words = one
    for word, ways in other { words.get_or_insert(word, 0) += ways }
    words
  }

  // Every edge has a letter, so more laps than this spell nothing that's short enough.
  fn repeat(self, lap: Words) -> Words {
    var words = @empty_path()
    for _ in 0..@longest { words = @choose(@empty_path(), @extend(lap, words)) }
    words
  }
}
