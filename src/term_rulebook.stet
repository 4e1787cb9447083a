// What a departure may do, in the words of the rule. Only claims use this, and it calls none of the
// code that fills a seat, so that one slip can't change both.
import ./council { Seat }
import ./count { Step }
import ./departure { Departure, Successor, Vacancy }
import ./election { Election, Person }
import ./lots { Tie }
import ./quotient { Quotient, is_at_least }
import ./rulebook {
  is_list_quotient, is_of_group, is_open, is_spent, is_standing, seats_after, stands_for, was_drawn,
}

// All that has happened so far: the count's steps, and then these departures.
pub spec data Past { steps: List<Step>, departures: List<Departure> }

pub spec fn Past.then(self, departure: Departure) -> Past {
  Past { steps: @steps, departures: @departures + [departure] }
}

// Each departure is allowed by how things stood just before it.
pub spec fn follow_the_rule(election: Election, steps: [Step], departures: [Departure]) -> Bool {
  last = departures.last() else return true
  earlier = departures[..departures.size - 1]
  follow_the_rule(election, steps, earlier)
    and is_allowed(election, Past { steps, departures: earlier }, last)
}

pub spec fn is_allowed(election: Election, past: Past, departure: Departure) -> Bool {
  election.vacancy_rule == some(departure.rule) and match departure.vacancy {
    none => not sits(past.seats(), departure.leaver)
    some(vacancy) =>
      vacancy.before.holder == departure.leaver and is_rightly_filled(election, past, vacancy)
  }
}

pub spec fn is_rightly_filled(election: Election, past: Past, vacancy: Vacancy) -> Bool {
  leaver = vacancy.before.holder
  is_short = remaining_of_group(election, past.seats(), leaver) < election.minimum.seats
  group_only = is_short and any person: Person { counts(election, past, true, person) }
  vacancy.index < past.seats().size
    and past.seats()[vacancy.index] == some(vacancy.before)
    and (vacancy.pool is :everybody) == not is_short
    and (vacancy.pool is :group_only) == group_only
    and is_right_successor(election, past, group_only, vacancy.before, vacancy.successor)
}

pub spec fn is_right_successor(
  election: Election,
  past: Past,
  group_only: Bool,
  before: Seat,
  successor: Successor,
) -> Bool {
  stays_on_list = has_one(election, past, group_only, before.holder.list)
  match successor {
    :same_list(seat) => is_first(election, past, group_only, seat.holder)
      and seat.holder.list == before.holder.list
      and seat.quotient == before.quotient
    :next_quotient(seat, _) => not stays_on_list
      and is_first(election, past, group_only, seat.holder)
      and seat.holder.list == seat.quotient.list
      and is_best_offer(election, past, group_only, seat.quotient)
      and is_undisputed(election, past, group_only, seat.quotient)
    :undecided(tie) => not stays_on_list
      and tie.stake is :fills_vacancy
      and is_open(election, tie)
      and is_between_best_offers(election, past, group_only, tie)
    :nobody => every person: Person { not counts(election, past, group_only, person) }
  }
}

// The council that a reader gets by following the steps. A vacated seat that's not filled is none.
pub spec fn Past.seats(self) -> [Seat?] { seats_today(@steps, @departures) }

pub spec fn seats_today(steps: [Step], departures: [Departure]) -> [Seat?] {
  last = departures.last() else return seats_after(steps).map(seat => some(seat))
  seats = seats_today(steps, departures[..departures.size - 1])
  vacancy = last.vacancy else return seats
  if vacancy.index >= seats.size { return seats }

  match vacancy.successor {
    :same_list(seat) | :next_quotient(seat, _) => seats.with_item_at(vacancy.index, some(seat))
    :undecided(_) | :nobody => seats.with_item_at(vacancy.index, none)
  }
}

pub spec fn sits(seats: [Seat?], person: Person) -> Bool {
  any seat in seats { seat is some(held) and held.holder == person }
}

pub spec fn Past.has_departed(self, person: Person) -> Bool {
  any departure in @departures { departure.leaver == person }
}

// The quotient has won a seat, in the count or since.
pub spec fn Past.has_used(self, quotient: Quotient) -> Bool {
  is_spent(@steps, quotient) or any departure in @departures {
    departure.vacancy is some(vacancy)
      and vacancy.successor is :next_quotient(seat, _)
      and seat.quotient == quotient
  }
}

pub spec fn is_waiting(election: Election, past: Past, person: Person) -> Bool {
  is_standing(election, person)
    and election.lists[person.list].votes > 0
    and not sits(past.seats(), person)
    and not past.has_departed(person)
}

pub spec fn remaining_of_group(election: Election, seats: [Seat?], leaver: Person) -> Int {
  seats.count(seat => {
    seat is some(held) and held.holder != leaver and is_of_group(election, held.holder)
  })
}

// The person is among those from whom the seat is filled.
pub spec fn counts(election: Election, past: Past, group_only: Bool, person: Person) -> Bool {
  is_waiting(election, past, person) and (not group_only or is_of_group(election, person))
}

pub spec fn has_one(election: Election, past: Past, group_only: Bool, list: Size) -> Bool {
  any person: Person {
    person.list == list and counts(election, past, group_only, person)
  }
}

pub spec fn is_first(election: Election, past: Past, group_only: Bool, person: Person) -> Bool {
  counts(election, past, group_only, person) and every other: Person {
    if other.list == person.list and counts(election, past, group_only, other) {
      person.rank <= other.rank
    }
  }
}

// An unused quotient of a list that has somebody who counts.
pub spec fn is_offered(
  election: Election,
  past: Past,
  group_only: Bool,
  quotient: Quotient,
) -> Bool {
  is_list_quotient(election, quotient)
    and not past.has_used(quotient)
    and has_one(election, past, group_only, quotient.list)
}

pub spec fn is_best_offer(
  election: Election,
  past: Past,
  group_only: Bool,
  best: Quotient,
) -> Bool {
  opaque
  is_offered(election, past, group_only, best) and every other: Quotient {
    if is_offered(election, past, group_only, other) { is_at_least(best, other) }
  }
}

pub spec fn is_between_best_offers(
  election: Election,
  past: Past,
  group_only: Bool,
  tie: Tie,
) -> Bool {
  opaque
  every entrant in tie.entrants {
    any offer: Quotient {
      stands_for(election, entrant, offer) and is_best_offer(election, past, group_only, offer)
    }
  }
}

// No other offer is level with this one, unless the committee drew it for a vacated seat.
pub spec fn is_undisputed(election: Election, past: Past, group_only: Bool, won: Quotient) -> Bool {
  opaque
  every rival: Quotient {
    if rival != won and is_offered(election, past, group_only, rival) and is_at_least(rival, won) {
      was_drawn(election, :fills_vacancy, won, rival)
    }
  }
}

pub spec fn has_nobody_twice(seats: [Seat?]) -> Bool {
  every i, first in seats {
    every j, second in seats { i == j or first is none or first?.holder != second?.holder }
  }
}

pub spec fn sitting_of_group(election: Election, seats: [Seat?]) -> Int {
  seats.count(seat => seat is some(held) and is_of_group(election, held.holder))
}
