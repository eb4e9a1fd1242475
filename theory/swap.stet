// The algebra at the heart of the package: two nodes can be eliminated in either order.
import ./kinds { Amount }
import ./semiring { Semiring, distributes_left, distributes_right, identities, plus_associates }
import ./semiring { plus_commutes, star_of_plus, star_of_times, times_associates }

// A pair's value once a node is eliminated: known + arrival·(lap*·exit).
pub spec fn with_detour(
  s: Semiring,
  known: Amount,
  arrival: Amount,
  lap: Amount,
  exit: Amount,
) -> Amount {
  s.plus(known, s.times(arrival, s.times(s.star(lap), exit)))
}

// A node's values to itself, to one other node, and to a walk's destination.
pub spec data Leaving { lap: Amount, across: Amount, exit: Amount }

// The value from node q to the destination, if p is eliminated and then q.
spec fn from_second(s: Semiring, p: Leaving, q: Leaving) -> Amount {
  lap = with_detour(s, q.lap, q.across, p.lap, p.across)
  s.times(s.star(lap), with_detour(s, q.exit, q.across, p.lap, p.exit))
}

// The same from node p.
spec fn from_first(s: Semiring, p: Leaving, q: Leaving) -> Amount {
  laps = s.star(p.lap)
  s.plus(s.times(laps, p.exit), s.times(s.times(laps, p.across), from_second(s, p, q)))
}

// A pair's value once p is eliminated and then q. `to_p` and `to_q` are from the pair's start.
pub spec fn after_both(
  s: Semiring,
  known: Amount,
  to_p: Amount,
  to_q: Amount,
  p: Leaving,
  q: Leaving,
) -> Amount {
  with_detour(
    s,
    with_detour(s, known, to_p, p.lap, p.exit),
    with_detour(s, to_q, to_p, p.lap, p.across),
    with_detour(s, q.lap, q.across, p.lap, p.across),
    with_detour(s, q.exit, q.across, p.lap, p.exit),
  )
}

pub proof fn either_order(
  s: Semiring,
  known: Amount,
  to_p: Amount,
  to_q: Amount,
  p: Leaving,
  q: Leaving,
) {
  claim after_both(s, known, to_p, to_q, p, q) == after_both(s, known, to_q, to_p, q, p)

  splits_by_first_visit(s, known, to_p, to_q, p, q)
  splits_by_first_visit(s, known, to_q, to_p, q, p)
  first_is_like_second(s, p, q)
  first_is_like_second(s, q, p)
  plus_commutes(s, s.times(to_p, from_first(s, p, q)), s.times(to_q, from_second(s, p, q)))
}

// A new walk comes to one of the two nodes first.
proof fn splits_by_first_visit(
  s: Semiring,
  known: Amount,
  to_p: Amount,
  to_q: Amount,
  p: Leaving,
  q: Leaving,
) {
  claim after_both(s, known, to_p, to_q, p, q) == s.plus(
    known,
    s.plus(s.times(to_p, from_first(s, p, q)), s.times(to_q, from_second(s, p, q))),
  )

  out = s.times(s.star(p.lap), p.exit)
  over = s.times(s.star(p.lap), p.across)
  rest = from_second(s, p, q)
  only_p = s.times(to_p, out)
  p_then_q = s.times(to_p, s.times(over, rest))
  distributes_right(s, to_q, s.times(to_p, over), rest)
  times_associates(s, to_p, over, rest)
  distributes_left(s, to_p, out, s.times(over, rest))
  plus_commutes(s, s.times(to_q, rest), p_then_q)
  plus_associates(s, known, only_p, s.plus(p_then_q, s.times(to_q, rest)))
  plus_associates(s, only_p, p_then_q, s.times(to_q, rest))
}

// The value from p is the same whether p is eliminated first or second.
proof fn first_is_like_second(s: Semiring, p: Leaving, q: Leaving) {
  claim from_first(s, p, q) == from_second(s, q, p)

  over = s.times(s.star(p.lap), p.across)
  back = s.times(s.star(q.lap), q.across)
  p_out = s.times(s.star(p.lap), p.exit)
  q_out = s.times(s.star(q.lap), q.exit)
  p_rounds = s.star(s.times(over, back))
  q_rounds = s.star(s.times(back, over))
  at_q = s.times(over, q_rounds)

  // Both sides come to p_out + at_q·(back·p_out) + at_q·q_out.
  as_round_trips(s, p, q)
  times_associates(s, over, q_rounds, s.plus(q_out, s.times(back, p_out)))
  plus_commutes(s, q_out, s.times(back, p_out))
  distributes_left(s, at_q, s.times(back, p_out), q_out)
  plus_associates(s, p_out, s.times(at_q, s.times(back, p_out)), s.times(at_q, q_out))

  as_round_trips(s, q, p)
  distributes_left(s, p_rounds, p_out, s.times(over, q_out))
  times_associates(s, p_rounds, over, q_out)
  star_slides(s, over, back)
  star_of_times(s, over, back)
  distributes_right(s, s.one(), s.times(at_q, back), p_out)
  identities(s, p_out)
  times_associates(s, at_q, back, p_out)
}

// A walk from q makes any number of round trips to p, and then leaves from one of the two.
proof fn as_round_trips(s: Semiring, p: Leaving, q: Leaving) {
  spec over = s.times(s.star(p.lap), p.across)
  spec back = s.times(s.star(q.lap), q.across)
  spec p_out = s.times(s.star(p.lap), p.exit)
  spec q_out = s.times(s.star(q.lap), q.exit)

  claim from_second(s, p, q)
    == s.times(s.star(s.times(back, over)), s.plus(q_out, s.times(back, p_out)))

  // Split q's laps into its own loops and the trips to p. Then move its own loops inside the sum.
  laps = s.star(q.lap)
  star_of_plus(s, q.lap, s.times(q.across, over))
  times_associates(s, laps, q.across, over)
  times_associates(s, s.star(s.times(back, over)), laps, s.plus(q.exit, s.times(q.across, p_out)))
  distributes_left(s, laps, q.exit, s.times(q.across, p_out))
  times_associates(s, laps, q.across, p_out)
}

// (a·b)*·a = a·(b·a)*
proof fn star_slides(s: Semiring, a: Amount, b: Amount) {
  require s.has(a)

  claim s.times(s.star(s.times(a, b)), a) == s.times(a, s.star(s.times(b, a)))

  lap = s.times(b, a)
  laps = s.star(lap)
  identities(s, a)
  identities(s, lap)
  identities(s, laps)
  star_of_times(s, s.one(), lap)

  // Both sides come to a + a·(b·a)*·b·a. The right does so by unrolling its last lap.
  prove laps == s.plus(s.one(), s.times(laps, lap))
  distributes_left(s, a, s.one(), s.times(laps, lap))
  times_associates(s, a, laps, lap)

  // The left does so by rotating its loop.
  star_of_times(s, a, b)
  distributes_right(s, s.one(), s.times(s.times(a, laps), b), a)
  times_associates(s, s.times(a, laps), b, a)
}
