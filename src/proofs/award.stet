// Why award_seats never settles a deciding tie itself.
part of award

// The list has a candidate for its next quotient, and that's as high as one that won a seat.
spec fn rivals(election: Election, next: Quotient, won: Quotient) -> Bool {
  next.list < election.lists.size
    and next.votes > 0
    and next.divisor <= election.lists[next.list].candidates.size
    and is_at_least(next, won)
}

// Either there's a seat left for each of the quotient's rivals, or it was drawn against them all.
spec fn is_fairly_won(
  election: Election,
  unused: [Quotient],
  won: Quotient,
  seats_left: Int,
) -> Bool {
  opaque
  unused.count(next => rivals(election, next, won)) <= seats_left or every next in unused {
    if rivals(election, next, won) { was_drawn(election, :wins_seat, won, next) }
  }
}

// No list that has a candidate left has a higher quotient.
spec fn is_top(election: Election, unused: [Quotient], top: Quotient) -> Bool {
  unused.has(top) and rivals(election, top, top) and every next in unused {
    if rivals(election, next, top) { is_at_least(top, next) }
  }
}

proof fn tied_are_the_rivals(
  election: Election,
  unused: [Quotient],
  exhausted: Set<Size>,
  tied: [Quotient],
  top: Quotient,
) {
  spec running = unused.filter(next => next.votes > 0 and not exhausted.has(next.list))

  require tied.has(top), tied == running.filter(next => is_level(tied[0], next))
  require every next in running { is_at_least(top, next) }
  require every next in tied { rivals(election, next, next) }
  require every next in unused {
    not (exhausted.has(next.list) and rivals(election, next, next))
  }

  claim tied == unused.filter(next => rivals(election, next, top))
  claim tied.size == unused.count(next => rivals(election, next, top))
  claim is_top(election, unused, top)

  first = tied[0]
  filter_twice(
    unused,
    next => next.votes > 0 and not exhausted.has(next.list),
    next => is_level(first, next),
    next => rivals(election, next, top),
  )
}

// Giving a seat to the highest quotient uses up one seat, and one rival if there are any.
proof fn stays_fairly_won(
  election: Election,
  before: [Quotient],
  after: [Quotient],
  winner: Quotient,
  won: Quotient,
  seats_left: Int,
) {
  require seats_left > 0, is_fairly_won(election, before, won, seats_left)
  require is_at_least(won, winner), is_top(election, before, winner)
  require spends(before, after, winner)
  claim is_fairly_won(election, after, won, seats_left - 1)

  // The winner's next quotient is lower, so its list leaves the tie.
  prove not is_at_least(after[winner.list], winner)
}

// The quotients that wait are those from each list's first unused one to its last candidate's.
spec fn wait_in_order(election: Election, seats: [Seat], unused: [Quotient]) -> Bool {
  unused.size == election.lists.size
    and (every list, next in unused {
      next.list == list and next.votes == election.lists[list].votes
    })
    and every quotient: Quotient {
      is_waiting(election, seats, quotient)
        == (is_list_quotient(election, quotient)
          and quotient.votes > 0
          and unused[quotient.list].divisor
            <= quotient.divisor
            <= election.lists[quotient.list].candidates.size)
    }
}

proof fn rivals_are_next_in_line(
  election: Election,
  seats: [Seat],
  unused: [Quotient],
  top: Quotient,
) {
  require wait_in_order(election, seats, unused), is_top(election, unused, top)
  claim unused.filter(next => is_next_in_line(election, seats, next))
    == unused.filter(next => rivals(election, next, top))

  prove every other: Quotient {
    if is_waiting(election, seats, other) { is_at_least(top, other) }
  }
}

// A list's later quotients are lower than its first unused one.
proof fn highest_has_its_turn(
  election: Election,
  seats: [Seat],
  unused: [Quotient],
  top: Quotient,
) {
  require wait_in_order(election, seats, unused)
  require every next in unused {
    if rivals(election, next, next) { is_at_least(top, next) }
  }

  claim has_its_turn(election, seats, top)
}

proof fn no_tie_is_left(election: Election, seats: [Seat], unused: [Quotient], seats_left: Int) {
  require wait_in_order(election, seats, unused)
  require seats_left == 0 or every next in unused { not rivals(election, next, next) }
  require every seat in seats {
    is_fairly_won(election, unused, seat.quotient, seats_left) and every next in unused {
      if rivals(election, next, next) { is_at_least(seat.quotient, next) }
    }
  }

  claim every seat in seats { is_undisputed_win(election, seats, seat.quotient) }
}
