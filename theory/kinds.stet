// The exact arithmetics as mathematics, where numbers have no limit. None of this is compiled.

pub spec type Amount = minus_infinity | exactly(Int) | infinity

// `tabled` is any arithmetic at all that has finitely many values. It keeps the proofs from relying
// on anything but the laws. `trivial` has one value, and stands in where nothing is proved.
pub spec type Kind = min_plus | max_min | counting | tabled(Tables) | trivial

// The values are the numbers below `size`, and 0 is no path. Any other number is read as 0.
pub data Tables {
  size: Int,
  one: Int,
  sums: Map<(Int, Int), Int>,
  products: Map<(Int, Int), Int>,
  stars: Map<Int, Int>,
}

// The laws that `check_laws` tries, for all values. `repeat_unrolls` follows from the others.
pub spec fn Kind.is_lawful(self) -> Bool {
  opaque

  // The `every` below implies this. But a test only samples that one, and would miss a bad entry.
  if self is :tabled(tables) and any a in 0..tables.size {
    any b in 0..tables.size {
      any c in 0..tables.size { not @obeys_laws(:exactly(c), :exactly(b), :exactly(a)) }
    }
  } {
    return false
  }

  every a: Amount {
    every b: Amount {
      every c: Amount { @obeys_laws(a, b, c) }
    }
  }
}

pub spec fn Kind.obeys_laws(self, a: Amount, b: Amount, c: Amount) -> Bool {
  @has_identities(a)
    and @adds_lawfully(a, b, c)
    and @multiplies_lawfully(a, b, c)
    and @repeats_lawfully(a, b)
}

pub spec fn Kind.has_identities(self, a: Amount) -> Bool {
  @times(@zero(), a) == @zero()
    and @times(a, @zero()) == @zero()
    and if @has(a) {
      @plus(@zero(), a) == a and @times(@one(), a) == a and @times(a, @one()) == a
    }
}

pub spec fn Kind.adds_lawfully(self, a: Amount, b: Amount, c: Amount) -> Bool {
  @plus(a, b) == @plus(b, a) and @plus(@plus(a, b), c) == @plus(a, @plus(b, c))
}

pub spec fn Kind.multiplies_lawfully(self, a: Amount, b: Amount, c: Amount) -> Bool {
  @times(@times(a, b), c) == @times(a, @times(b, c))
    and @times(a, @plus(b, c)) == @plus(@times(a, b), @times(a, c))
    and @times(@plus(a, b), c) == @plus(@times(a, c), @times(b, c))
}

pub spec fn Kind.repeats_lawfully(self, a: Amount, b: Amount) -> Bool {
  @star(@plus(a, b)) == @times(@star(@times(@star(a), b)), @star(a))
    and @star(@times(a, b)) == @plus(@one(), @times(@times(a, @star(@times(b, a))), b))
}

// Whether an amount is one of this kind's values.
pub spec fn Kind.has(self, a: Amount) -> Bool {
  match self {
    :min_plus | :max_min => true
    :counting => a is :infinity or (a is :exactly(n) and n >= 0)
    :tabled(tables) => a is :exactly(n) and n == tables.element(n)
    :trivial => a is :exactly(0)
  }
}

pub spec fn Kind.zero(self) -> Amount {
  match self {
    :min_plus => :infinity
    :max_min => :minus_infinity
    :counting | :tabled(_) | :trivial => :exactly(0)
  }
}

pub spec fn Kind.one(self) -> Amount {
  match self {
    :min_plus | :trivial => :exactly(0)
    :max_min => :infinity
    :counting => :exactly(1)
    :tabled(tables) => :exactly(tables.element(tables.one))
  }
}

pub spec fn Kind.plus(self, a: Amount, b: Amount) -> Amount {
  match self {
    :min_plus => if is_below(a, b) { a } else { b }
    :max_min => if is_below(a, b) { b } else { a }
    :counting => if a is :infinity or b is :infinity {
      :infinity
    } else {
      :exactly(natural(a) + natural(b))
    }
    :tabled(tables) => tables.look_up(tables.sums, a, b)
    :trivial => :exactly(0)
  }
}

pub spec fn Kind.times(self, a: Amount, b: Amount) -> Amount {
  match self {
    :min_plus => match (a, b) {
      (:exactly(x), :exactly(y)) => :exactly(x + y)
      (:infinity, _) | (_, :infinity) => :infinity
      else => :minus_infinity
    }
    :max_min => if is_below(a, b) { a } else { b }
    :counting => {
      if is_no_count(a) or is_no_count(b) { return :exactly(0) }
      if a is :infinity or b is :infinity { :infinity } else { :exactly(natural(a) * natural(b)) }
    }
    :tabled(tables) => tables.look_up(tables.products, a, b)
    :trivial => :exactly(0)
  }
}

pub spec fn Kind.star(self, a: Amount) -> Amount {
  match self {
    :min_plus => if is_below(a, :exactly(0)) { :minus_infinity } else { :exactly(0) }
    :max_min => :infinity
    :counting => if is_no_count(a) { :exactly(1) } else { :infinity }
    :tabled(tables) => :exactly(tables.element(tables.stars.get(tables.index(a)) else 0))
    :trivial => :exactly(0)
  }
}

pub spec fn is_below(a: Amount, b: Amount) -> Bool {
  match (a, b) {
    (:exactly(x), :exactly(y)) => x < y
    (:infinity, _) | (_, :minus_infinity) => false
    else => true
  }
}

spec fn natural(a: Amount) -> Int {
  if a is :exactly(n) and n > 0 { n } else { 0 }
}

spec fn is_no_count(a: Amount) -> Bool { a is not :infinity and natural(a) == 0 }

pub spec fn Tables.element(self, n: Int) -> Int {
  if 0 <= n < @size { n } else { 0 }
}

spec fn Tables.index(self, a: Amount) -> Int {
  if a is :exactly(n) { @element(n) } else { 0 }
}

spec fn Tables.look_up(self, entries: Map<(Int, Int), Int>, a: Amount, b: Amount) -> Amount {
  :exactly(@element(entries.get((@index(a), @index(b))) else 0))
}

pub proof fn built_in_kinds_are_lawful(kind: Kind) {
  claim kind is :tabled(_) or kind.is_lawful()

  if kind is not :tabled(_) {
    prove every a: Amount {
      every b: Amount {
        every c: Amount { kind.obeys_laws(a, b, c) }
      }
    } by {
      built_in_laws(kind, a, b, c)
    }
  }
}

proof fn built_in_laws(kind: Kind, a: Amount, b: Amount, c: Amount) {
  require kind is not :tabled(_)
  claim kind.has_identities(a)
  claim kind.adds_lawfully(a, b, c)
  claim kind.multiplies_lawfully(a, b, c)
  claim kind.repeats_lawfully(a, b)
}
