// What the fields of a roster stand for, and why its highest offers are the best.
part of roster

// The fields say just what follows from the past, in which nobody got two seats or kept one after
// departing.
pub spec fn Roster.is_up_to_date(self, election: Election) -> Bool {
  @seats == @past.seats()
    and (every person: Person {
      @not_waiting.has(person) == (sits(@seats, person) or @past.has_departed(person))
    })
    and (every departure in @past.departures { not sits(@seats, departure.leaver) })
    and has_nobody_twice(@seats)
    and @unused.size == election.lists.size
    and (every list, next in @unused { next.list == list and is_list_quotient(election, next) })
    and every quotient: Quotient {
      if is_list_quotient(election, quotient) {
        @past.has_used(quotient) == (quotient.divisor < @unused[quotient.list].divisor)
      }
    }
}

proof fn highest_are_the_best(
  roster: Roster,
  election: Election,
  group_only: Bool,
  tied: [Quotient],
) {
  spec offers = roster.unused.filter(next => has_one(election, roster.past, group_only, next.list))

  require roster.is_up_to_date(election)
  require every top in tied {
    offers.has(top) and every other in offers { is_at_least(top, other) }
  }

  require if tied.first() is some(top) { tied == offers.filter(other => is_level(top, other)) }

  claim every top in tied { is_best_offer(election, roster.past, group_only, top) }
  claim every top in tied {
    every rival: Quotient {
      if is_offered(election, roster.past, group_only, rival) and is_at_least(rival, top) {
        tied.has(rival)
      }
    }
  }

  // A list's later quotients are lower than its first unused one, so only those need comparing.
  prove every offer: Quotient {
    if is_offered(election, roster.past, group_only, offer) {
      offers.has(roster.unused[offer.list])
        and (offer == roster.unused[offer.list]
          or not is_at_least(offer, roster.unused[offer.list]))
    }
  }
}

proof fn entrants_are_best(
  election: Election,
  past: Past,
  group_only: Bool,
  tie: Tie,
  tied: [Quotient],
) {
  require is_tie_between(election, tie, tied)
  require every top in tied { is_best_offer(election, past, group_only, top) }
  require every a in tied {
    every b in tied { is_at_least(a, b) }
  }

  claim is_between_best_offers(election, past, group_only, tie)
  claim every a in tie.entrants {
    every b in tie.entrants { a.votes * b.divisor == b.votes * a.divisor }
  }
}

proof fn drawn_against_all(election: Election, draw: Draw, tied: [Quotient]) {
  require election.draws.has(draw), is_tie_between(election, draw.tie, tied)
  claim every rival in tied { was_drawn(election, draw.tie.stake, tied[draw.drawn], rival) }
}
