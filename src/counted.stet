// An election together with what comes of it.
import ./allocation { allocate }
import ./council { Seat }
import ./count { Count, Step, draws_in }
import ./departure { Departure }
import ./election { Election, Person }
import ./lots { Draw, Tie }
import ./rulebook { adds_up }
import ./term { Term, TermStep, term_after }
import ./term_rulebook { seats_today }

pub type CountedElection {
  pub readonly election: Election,
  pub readonly count: Count,
  pub readonly term: Term?,
  // The screen needs these at every key, so they're kept, and its copies of the state share them.
  pub readonly term_steps: Frozen<List<TermStep>>,
}
  // The count is that of this very election, and so are the departures that follow it.
  claim @count == allocate(@election)
  claim adds_up(@election, @count) and identical(@term, term_after(@election, @count))
  claim if @term is some(term) { @term_steps.value == term.steps() } else { @term_steps.is_empty() }

pub fn CountedElection.new(take election: Election) -> CountedElection {
  claim result.election == election

  count = allocate(election)
  term = term_after(election, count)
  term_steps = Frozen.of(term?.steps() else [])
  CountedElection { election, count, term, term_steps }
}

// The tie that the count or a departure is waiting for.
pub fn CountedElection.paused_at(self) -> Tie? {
  if @term is some(term) { term.paused_at() } else { @count.paused_at }
}

// Who sits after the last step, unless that's a pause.
pub fn CountedElection.sitting(self) -> List<Seat> {
  // That's after the departures, and not just after the count.
  claim result
    == if @term is some(term) {
      seats_today(@count.steps, term.departures).filter_map(seat => seat)
    } else {
      @count.council.seats
    }

  @term?.roster.filled_seats() else @count.council.seats
}

// These are just the lots that the steps and the departures used.
pub spec fn are_lots_of(draws: [Draw], steps: [Step], departures: [Departure]) -> Bool {
  opaque
  every lot: Draw {
    draws.has(lot)
      == (steps.has(:drawn(lot)) or any departure in departures { departure.draw() == lot })
  }
}

// The lots that the steps used before they came to this one.
pub fn CountedElection.draws_before(self, draw: Draw) -> List<Draw> {
  if @count.steps.has(:drawn(draw)) { return @count.draws_before(draw) }
  @draws_before_departure(departure => departure.draw() == draw)
}

pub fn CountedElection.draws_before_departure_of(self, leaver: Person) -> List<Draw> {
  @draws_before_departure(departure => departure.leaver == leaver)
}

fn CountedElection.draws_before_departure(self, is_sought: fn(Departure) -> Bool) -> List<Draw> {
  term = @term else panic("departures are only shown in a term")
  turn = term.departures.find_where(is_sought) else panic("the departure is one of the steps")
  lots_of(@count.steps, term.departures[..turn])
}

fn lots_of(steps: [Step], departures: [Departure]) -> List<Draw> {
  claim are_lots_of(result, steps, departures)

  draws_in(steps) + departures.filter_map(departure => departure.draw())
}
