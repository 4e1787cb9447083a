// Who sits during the term, and who moves up when one of them departs.
import ./council { Seat }
import ./count { Count, tie_between }
import ./departure { Pool, Successor, Vacancy }
import ./election { Election, Person }
import ./lots
import ./quotient { Quotient, highest }

pub type Roster {
  // A seat that's vacated and not filled is none, so the others keep their numbers.
  pub readonly seats: List<Seat?>,
  // Those who sit or have departed.
  not_waiting: Set<Person>,
  // Each list's highest quotient that has never won a seat.
  unused: List<Quotient>,
}

pub fn Roster.new(count: Count) -> Roster {
  seats = count.council.seats
  Roster {
    seats: seats.map(seat => some(seat)),
    not_waiting: Set.of(seats.map(seat => seat.holder)),
    unused: count.unused,
  }
}

pub fn Roster.filled_seats(self) -> List<Seat> { @seats.filter_map(seat => seat) }

// The positions of the seats that somebody holds.
pub fn Roster.filled_positions(self) -> List<Size> {
  var positions = List<Size>()
  for index, seat in @seats {
    if seat is not none { positions.push(index) }
  }

  positions
}

pub fn Roster.seat_of(self, person: Person) -> Size? {
  @seats.find_where(seat => seat?.holder == person)
}

// Returns what became of the leaver's seat, if they held one.
pub fn Roster.depart(edit self, election: Election, leaver: Person) -> Vacancy? {
  _ = @not_waiting.add(leaver)
  index = try @seat_of(leaver)
  vacancy = @vacancy(election, index)
  @seats[index] = vacancy.after()
  if vacancy.after() is some(seat) { _ = @not_waiting.add(seat.holder) }
  if vacancy.successor is :next_quotient(seat, _) { @unused[seat.holder.list].divisor += 1 }
  vacancy
}

// What would become of this seat if its holder departed next.
pub fn Roster.vacancy(self, election: Election, index: Size) -> Vacancy {
  before = @seats[index] else panic("only a member can vacate a seat")
  pool = @pool(election, before.holder)
  Vacancy { index, before, pool, successor: @successor(election, before, pool is :group_only) }
}

fn Roster.pool(self, election: Election, leaver: Person) -> Pool {
  remaining = @seats.count(seat => {
    seat is some(held) and held.holder != leaver and election.is_in_group(held.holder)
  })

  if remaining >= election.minimum.seats { return :everybody }
  if @offers(election, true).is_empty() { :none_of_group_left } else { :group_only }
}

fn Roster.successor(self, election: Election, before: Seat, is_group_only: Bool) -> Successor {
  if @first_waiting(election, before.holder.list, is_group_only) is some(holder) {
    return :same_list(Seat { ..before, holder })
  }

  tied = highest(@offers(election, is_group_only))
  var quotient = tied.first() else return :nobody
  var draw: lots.Draw? = none
  if tied.size > 1 {
    tie = tie_between(election, :fills_vacancy, 1, tied)
    entered = lots.draw_for(election.draws, tie) else return :undecided(tie)
    quotient = tied[entered.drawn]
    draw = entered
  }

  holder = @first_waiting(election, quotient.list, is_group_only)
    else panic("only lists with somebody waiting were compared")
  :next_quotient(Seat { holder, quotient }, draw)
}

// The highest unused quotient of each list that has somebody waiting.
fn Roster.offers(self, election: Election, is_group_only: Bool) -> List<Quotient> {
  @unused.filter(next => @first_waiting(election, next.list, is_group_only) is not none)
}

fn Roster.first_waiting(self, election: Election, list: Size, is_group_only: Bool) -> Person? {
  if election.lists[list].votes == 0 { return none }

  for rank in 0..election.lists[list].candidates.size {
    person = Person { list, rank }
    if (not is_group_only or election.is_in_group(person)) and not @not_waiting.has(person) {
      return person
    }
  }

  none
}
