// The first stage of a count: the seats go to the highest quotients, one by one.
part proofs/award

import ./council { Council, Seat }
import ./count { Award, Count, settle_by_lot }
import ./election { Election, Person }
import ./quotient { Quotient, filter_twice, highest, is_at_least, is_level, spends }
import ./rulebook {
  are_unused, follows_rules, has_its_turn, is_allowed, is_list_quotient, is_next_in_line, is_open,
  is_own_seat, is_standing, is_tie_between, is_undisputed_win, is_waiting, seats_after, was_drawn,
}

fn has_candidate_for(election: Election, quotient: Quotient) -> Bool {
  quotient.divisor <= election.lists[quotient.list].candidates.size
}

// A list's first candidate has its votes divided by one, the second by two, and so on.
spec fn outranks(election: Election, a: Person, b: Person) -> Bool {
  election.lists[a.list].votes * (b.rank + 1) > election.lists[b.list].votes * (a.rank + 1)
}

spec fn is_left_out(election: Election, council: Council, person: Person) -> Bool {
  is_standing(election, person) and every seat in council.seats { seat.holder != person }
}

pub fn award_seats(election: Election) -> Count {
  claim result.council.seats == seats_after(result.steps)
  claim follows_rules(election, result.steps)
  claim are_unused(election, result.steps, result.unused)
  claim result.council.seats.size <= election.seats
  claim every seat in result.council.seats { is_own_seat(election, seat) }
  claim every step in result.steps { step is not (:replaced(_) | :minimum_missed(_)) }

  // Nobody who is left out has a higher quotient than somebody who got a seat.
  claim every person: Person {
    if is_left_out(election, result.council, person) {
      every seat in result.council.seats { not outranks(election, person, seat.holder) }
    }
  }

  // No seat stays vacant while a list with votes has somebody to fill it.
  claim every person: Person {
    if is_left_out(election, result.council, person) and election.lists[person.list].votes > 0 {
      result.council.seats.size == election.seats or result.paused_at is not none
    }
  }

  // Nobody who is left out is even level with a member, unless the committee drew that member.
  claim if result.paused_at is none {
    every seat in result.council.seats {
      is_undisputed_win(election, result.council.seats, seat.quotient)
    }
  }

  // It pauses only if more are next in line than there are seats left, and the lot is between them.
  claim if result.paused_at is some(tie) {
    in_line = result.unused.filter(next => is_next_in_line(election, result.council.seats, next))
    is_open(election, tie)
      and is_tie_between(election, tie, in_line)
      and tie.stake is :wins_seat
      and tie.places == election.seats - result.council.seats.size
  }

  var count = Count.new(election), exhausted = Set<Size>()
  while count.council.seats.size < election.seats {
    invariant count.council.seats == seats_after(count.steps)
    invariant every step in count.steps { step is not (:replaced(_) | :minimum_missed(_)) }
    invariant follows_rules(election, count.steps)
    invariant are_unused(election, count.steps, count.unused)
    invariant count.paused_at is none
    invariant wait_in_order(election, count.council.seats, count.unused)
    invariant every list, next in count.unused {
      if exhausted.has(list) { next.divisor > election.lists[list].candidates.size }
    }

    invariant every seat in count.council.seats {
      is_own_seat(election, seat) and seat.quotient.divisor < count.unused[seat.holder.list].divisor
    }

    invariant every person: Person {
      if is_left_out(election, count.council, person) {
        person.rank + 1 >= count.unused[person.list].divisor
      }
    }

    invariant every seat in count.council.seats {
      every next in count.unused { exhausted.has(next.list) or is_at_least(seat.quotient, next) }
    }

    invariant every seat in count.council.seats {
      is_fairly_won(
        election,
        count.unused,
        seat.quotient,
        election.seats - count.council.seats.size,
      )
    }

    index = count.council.seats.size
    seats_left = election.seats - index
    tied = highest(count.unused.filter(next => next.votes > 0 and not exhausted.has(next.list)))
    if tied.is_empty() {
      count.steps.push(:left_vacant(seats_left))
      break
    }

    // A list that can't fill the seat drops out before any lots are drawn for it.
    if tied.first_where(next => not has_candidate_for(election, next)) is some(passed_over) {
      proof highest_has_its_turn(election, count.council.seats, count.unused, passed_over)
      _ = exhausted.add(passed_over.list)
      count.steps.push(:exhausted(passed_over))
      continue
    }

    // `tied` is now just those who are next in line.
    proof tied_are_the_rivals(election, count.unused, exhausted, tied, tied[0])
    proof rivals_are_next_in_line(election, count.council.seats, count.unused, tied[0])

    var winner = tied[0], harmless_tie = List<Quotient>()
    if tied.size <= seats_left {
      harmless_tie.extend(tied[1..])
    } else {
      winner = settle_by_lot(edit count.steps, election, :wins_seat, seats_left, tied) catch tie {
        count.paused_at = tie
        break
      }
    }

    seat = Seat { holder: Person { list: winner.list, rank: winner.divisor - 1 }, quotient: winner }

    // The rules allow this award.
    proof tied_are_the_rivals(election, count.unused, exhausted, tied, winner)
    prove is_fairly_won(election, count.unused, winner, seats_left)
    proof rivals_are_next_in_line(election, count.council.seats, count.unused, winner)
    prove is_next_in_line(election, count.council.seats, winner)
    prove is_allowed(election, count.steps, :awarded(Award { index, seat, harmless_tie }))

    spec before = count.unused
    count.council.add(seat)
    prove every held in count.council.seats {
      is_at_least(held.quotient, winner)
        and is_fairly_won(election, before, held.quotient, seats_left)
    }

    count.unused[winner.list].divisor += 1
    prove spends(before, count.unused, winner)
    prove every held in count.council.seats {
      is_fairly_won(election, count.unused, held.quotient, seats_left - 1)
    } by {
      stays_fairly_won(election, before, count.unused, winner, held.quotient, seats_left)
    }

    count.steps.push(:awarded(Award { index, seat, harmless_tie }))
  }

  proof if count.paused_at is none {
    no_tie_is_left(
      election,
      count.council.seats,
      count.unused,
      election.seats - count.council.seats.size,
    )
  }

  count
}
