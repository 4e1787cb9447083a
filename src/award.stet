// The first stage of a count: the seats go to the highest quotients, one by one.
import ./council { Seat }
import ./count { Award, Count, settle_by_lot }
import ./election { Election, Person }
import ./quotient { Quotient, highest }

fn has_candidate_for(election: Election, quotient: Quotient) -> Bool {
  quotient.divisor <= election.lists[quotient.list].candidates.size
}

pub fn award_seats(election: Election) -> Count {
  var count = Count.new(election), exhausted = Set<Size>()
  while count.council.seats.size < election.seats {
    index = count.council.seats.size
    seats_left = election.seats - index
    tied = highest(count.unused.filter(next => next.votes > 0 and not exhausted.has(next.list)))
    if tied.is_empty() {
      count.steps.push(:left_vacant(seats_left))
      break
    }

    // A list that can't fill the seat drops out before any lots are drawn for it.
    if tied.first_where(next => not has_candidate_for(election, next)) is some(passed_over) {
      _ = exhausted.add(passed_over.list)
      count.steps.push(:exhausted(passed_over))
      continue
    }

    var winner = tied[0], harmless_tie = List<Quotient>()
    if tied.size <= seats_left {
      harmless_tie.extend(tied[1..])
    } else {
      winner = settle_by_lot(edit count.steps, election, :wins_seat, seats_left, tied) catch tie {
        count.paused_at = tie
        break
      }
    }

    seat = Seat { holder: Person { list: winner.list, rank: winner.divisor - 1 }, quotient: winner }
    count.council.add(seat)
    count.unused[winner.list].divisor += 1
    count.steps.push(:awarded(Award { index, seat, harmless_tie }))
  }

  count
}
