// An arithmetic that's known to be lawful. Proofs use it through its laws, one lemma for each.
import ./kinds { Amount, Kind, built_in_kinds_are_lawful }

pub spec data Semiring { kind: Kind } where kind.is_lawful()

// Only tables can be unlawful, and nothing is proved about those that are.
pub spec fn Semiring.of(kind: Kind) -> Semiring {
  claim identical(
    result.kind,
    if kind is :tabled(_) and not kind.is_lawful() { :trivial } else { kind },
  )

  proof built_in_kinds_are_lawful(kind)
  proof built_in_kinds_are_lawful(:trivial)

  Semiring { kind: if kind.is_lawful() { kind } else { :trivial } }
}

pub spec fn Semiring.has(self, a: Amount) -> Bool {
  opaque
  @kind.has(a)
}

pub spec fn Semiring.zero(self) -> Amount {
  opaque

  claim @has(result)

  @kind.zero()
}

pub spec fn Semiring.one(self) -> Amount {
  opaque

  claim @has(result)

  @kind.one()
}

pub spec fn Semiring.plus(self, a: Amount, b: Amount) -> Amount {
  opaque

  claim @has(result)

  @kind.plus(a, b)
}

pub spec fn Semiring.times(self, a: Amount, b: Amount) -> Amount {
  opaque

  claim @has(result)

  @kind.times(a, b)
}

pub spec fn Semiring.star(self, a: Amount) -> Amount {
  opaque

  claim @has(result)

  @kind.star(a)
}

proof fn laws_hold(s: Semiring, a: Amount, b: Amount, c: Amount) {
  claim s.kind.obeys_laws(a, b, c)
}

pub proof fn identities(s: Semiring, a: Amount) {
  claim s.times(s.zero(), a) == s.zero() and s.times(a, s.zero()) == s.zero()
  claim if s.has(a) { s.plus(s.zero(), a) == a and s.plus(a, s.zero()) == a }
  claim if s.has(a) { s.times(s.one(), a) == a and s.times(a, s.one()) == a }

  laws_hold(s, a, s.zero(), a)
}

// This is why work on a missing path can be skipped.
pub proof fn no_path_laws(s: Semiring) {
  claim every a: Amount {
    s.times(s.zero(), a) == s.zero() and s.times(a, s.zero()) == s.zero()
  }

  claim every a: Amount {
    if s.has(a) { s.plus(a, s.zero()) == a and s.plus(s.zero(), a) == a }
  }
}

pub proof fn plus_commutes(s: Semiring, a: Amount, b: Amount) {
  claim s.plus(a, b) == s.plus(b, a)

  laws_hold(s, a, b, b)
}

pub proof fn plus_associates(s: Semiring, a: Amount, b: Amount, c: Amount) {
  claim s.plus(s.plus(a, b), c) == s.plus(a, s.plus(b, c))

  laws_hold(s, a, b, c)
}

pub proof fn times_associates(s: Semiring, a: Amount, b: Amount, c: Amount) {
  claim s.times(s.times(a, b), c) == s.times(a, s.times(b, c))

  laws_hold(s, a, b, c)
}

pub proof fn distributes_left(s: Semiring, a: Amount, b: Amount, c: Amount) {
  claim s.times(a, s.plus(b, c)) == s.plus(s.times(a, b), s.times(a, c))

  laws_hold(s, a, b, c)
}

pub proof fn distributes_right(s: Semiring, a: Amount, b: Amount, c: Amount) {
  claim s.times(s.plus(a, b), c) == s.plus(s.times(a, c), s.times(b, c))

  laws_hold(s, a, b, c)
}

pub proof fn star_of_plus(s: Semiring, a: Amount, b: Amount) {
  claim s.star(s.plus(a, b)) == s.times(s.star(s.times(s.star(a), b)), s.star(a))

  laws_hold(s, a, b, b)
}

pub proof fn star_of_times(s: Semiring, a: Amount, b: Amount) {
  claim s.star(s.times(a, b)) == s.plus(s.one(), s.times(s.times(a, s.star(s.times(b, a))), b))

  laws_hold(s, a, b, b)
}

// All that `check_laws` tries.
pub proof fn every_law(s: Semiring, a: Amount, b: Amount, c: Amount) {
  require s.has(a)

  claim s.kind.obeys_laws(a, b, c)
  claim s.star(a) == s.plus(s.one(), s.times(a, s.star(a)))

  laws_hold(s, a, b, c)
  identities(s, a)
  identities(s, s.times(a, s.star(a)))
  star_of_times(s, a, s.one())
}
