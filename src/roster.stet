// Who sits during the term, and who moves up when one of them departs.
part proofs/roster

import ./council { Seat }
import ./count { Count, tie_between }
import ./departure { Departure, Pool, Successor, Vacancy }
import ./election { Election, Person }
import ./lots { Draw, Tie }
import ./quotient { Quotient, highest, is_at_least, is_level }
import ./rulebook { is_list_quotient, is_of_group, is_tie_between, stands_for, was_drawn }
import ./term_rulebook {
  Past, counts, has_nobody_twice, has_one, is_allowed, is_best_offer, is_between_best_offers,
  is_first, is_offered, is_right_successor, is_rightly_filled, is_waiting, remaining_of_group, sits,
  sitting_of_group,
}

pub type Roster {
  // A seat that's vacated and not filled is none, so the others keep their numbers.
  pub readonly seats: List<Seat?>,
  // Those who sit or have departed.
  not_waiting: Set<Person>,
  // Each list's highest quotient that has never won a seat.
  unused: List<Quotient>,
  // What the other fields were worked out from, for the claims.
  pub readonly past: ProofOnly<Past>,
}

pub fn Roster.new(count: Count) -> Roster {
  seats = count.council.seats
  Roster {
    seats: seats.map(seat => some(seat)),
    not_waiting: Set.of(seats.map(seat => seat.holder)),
    unused: count.unused,
    past: proof_only(Past { steps: count.steps, departures: [] }),
  }
}

pub fn Roster.filled_seats(self) -> List<Seat> { @seats.filter_map(seat => seat) }

// The positions of the seats that somebody holds.
pub fn Roster.filled_positions(self) -> List<Size> {
  var positions = List<Size>()
  for index, seat in @seats {
    if seat is not none { positions.push(index) }
  }

  positions
}

pub fn Roster.seat_of(self, person: Person) -> Size? {
  @seats.find_where(seat => seat?.holder == person)
}

pub fn Roster.depart(edit self, election: Election, rule: Str, leaver: Person) -> Departure {
  proved require @is_up_to_date(election) and election.vacancy_rule is some(name) and name == rule
  claim @is_up_to_date(election) and @past == (old @past).then(result)
  claim result.leaver == leaver and is_allowed(election, old @past, result)

  // No seat changes but the leaver's.
  claim @seats.size == (old @seats).size and every index, seat in old @seats {
    @seats[index] == seat or (seat is some(held) and held.holder == leaver)
  }

  // Unless it waits for a lot, it leaves no seat vacant while somebody is waiting.
  claim if result.open_tie() is none
      and any person: Person { is_waiting(election, @past, person) } {
    every index, seat in old @seats { seat is none or @seats[index] is not none }
  }

  // Nor does it take the council below the minimum while somebody of the group is.
  claim if result.open_tie() is none and any person: Person {
    is_waiting(election, @past, person) and is_of_group(election, person)
  } {
    sitting_of_group(election, @seats)
      >= min(sitting_of_group(election, old @seats), election.minimum.seats)
  }

  vacancy = @seat_of(leaver).map(index => @vacancy(election, index))
  departure = Departure { leaver, rule, vacancy }
  _ = @not_waiting.add(leaver)
  if vacancy is some(vacated) {
    @seats[vacated.index] = vacated.after()
    if vacated.after() is some(seat) { _ = @not_waiting.add(seat.holder) }
    if vacated.successor is :next_quotient(seat, _) { @unused[seat.holder.list].divisor += 1 }
  }

  @past = proof_only(@past.then(departure))
  departure
}

// What would become of this seat if its holder departed next.
pub fn Roster.vacancy(self, election: Election, index: Size) -> Vacancy {
  claim result.index == index
  claim if @is_up_to_date(election) { is_rightly_filled(election, @past, result) }

  before = @seats[index] else panic("only a member can vacate a seat")
  pool = @pool(election, before.holder)
  Vacancy { index, before, pool, successor: @successor(election, before, pool is :group_only) }
}

fn Roster.pool(self, election: Election, leaver: Person) -> Pool {
  spec is_short = remaining_of_group(election, @seats, leaver) < election.minimum.seats
  claim (result is :everybody) == not is_short
  claim if @is_up_to_date(election) {
    (result is :group_only)
      == (is_short and any person: Person { counts(election, @past, true, person) })
  }

  remaining = @seats.count(seat => {
    seat is some(held) and held.holder != leaver and election.is_in_group(held.holder)
  })

  if remaining >= election.minimum.seats { return :everybody }
  if @offers(election, true).is_empty() { :none_of_group_left } else { :group_only }
}

fn Roster.successor(self, election: Election, before: Seat, is_group_only: Bool) -> Successor {
  claim if @is_up_to_date(election) {
    is_right_successor(election, @past, is_group_only, before, result)
  }

  if @first_waiting(election, before.holder.list, is_group_only) is some(holder) {
    return :same_list(Seat { ..before, holder })
  }

  tied = highest(@offers(election, is_group_only))
  proof if @is_up_to_date(election) { highest_are_the_best(self, election, is_group_only, tied) }
  var quotient = tied.first() else return :nobody
  var draw: Draw? = none
  if tied.size > 1 {
    tie = tie_between(election, :fills_vacancy, 1, tied)
    proof if @is_up_to_date(election) {
      entrants_are_best(election, @past, is_group_only, tie, tied)
    }

    entered = lots.draw_for(election.draws, tie) else return :undecided(tie)
    quotient = tied[entered.drawn]
    proof drawn_against_all(election, entered, tied)
    draw = entered
  }

  holder = @first_waiting(election, quotient.list, is_group_only)
    else panic("only lists with somebody waiting were compared")
  :next_quotient(Seat { holder, quotient }, draw)
}

// The highest unused quotient of each list that has somebody waiting.
fn Roster.offers(self, election: Election, is_group_only: Bool) -> List<Quotient> {
  claim if @is_up_to_date(election) {
    result == @unused.filter(next => has_one(election, @past, is_group_only, next.list))
  }

  claim if @is_up_to_date(election) {
    every person: Person {
      if counts(election, @past, is_group_only, person) { result.has(@unused[person.list]) }
    }
  }

  @unused.filter(next => @first_waiting(election, next.list, is_group_only) is not none)
}

fn Roster.first_waiting(self, election: Election, list: Size, is_group_only: Bool) -> Person? {
  claim if @is_up_to_date(election) {
    match result {
      some(first) => first.list == list and is_first(election, @past, is_group_only, first)
      none => not has_one(election, @past, is_group_only, list)
    }
  }

  if election.lists[list].votes == 0 { return none }

  for rank in 0..election.lists[list].candidates.size {
    person = Person { list, rank }
    if (not is_group_only or election.is_in_group(person)) and not @not_waiting.has(person) {
      return person
    }
  }

  none
}
