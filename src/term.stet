// The council's term: the departures that follow a count, and who sits after them.
import ./count { Count }
import ./departure { Departure }
import ./election { Election }
import ./lots { Draw, Tie }
import ./roster { Roster }
import ./rulebook { adds_up }
import ./term_rulebook { Past, follow_the_rule, has_nobody_twice, seats_today, sits }

// If a departure waits for a lot, it's the last one here, and its seat is vacant.
pub data Term { departures: List<Departure>, roster: Roster }

// A departure's lot has a step of its own, just before it.
pub type TermStep = drawn(Departure, Draw) | departed(Departure)

pub fn TermStep.departure(self) -> read Departure {
  match self {
    :drawn(departure, _) | :departed(departure) => departure
  }
}

// Applies the departures as far as the lots that have been drawn allow. There's no term until the
// count is finished and the rule is named.
pub fn term_after(election: Election, count: Count) -> Term? {
  proved require adds_up(election, count)
  claim (result is none) == (count.paused_at is not none or election.vacancy_rule is none)
  claim if result is some(term) {
    follow_the_rule(election, count.steps, term.departures)
      and term.roster.seats == seats_today(count.steps, term.departures)
      and term.roster.past == Past { steps: count.steps, departures: term.departures }
      and term.roster.is_up_to_date(election)
  }

  // Nobody holds two seats, or sits after departing.
  claim if result is some(term) {
    has_nobody_twice(term.roster.seats)
      and every departure in term.departures { not sits(term.roster.seats, departure.leaver) }
  }

  // They're applied in the order recorded, and only stop at the first that waits for a lot.
  claim if result is some(term) {
    (term.departures.size == election.departures.size or term.paused_at() is not none)
      and term.departures.size <= election.departures.size
      and every turn, departure in term.departures {
        departure.leaver == election.leavers()[turn]
          and (departure.open_tie() is none or turn == term.departures.size - 1)
      }
  }

  if count.paused_at is not none { return none }

  rule = try election.vacancy_rule
  var roster = Roster.new(count), departures = List<Departure>()
  leavers = election.leavers()
  for turn, leaver in leavers {
    invariant roster.past == Past { steps: count.steps, departures }
    invariant roster.is_up_to_date(election)
    invariant follow_the_rule(election, count.steps, departures)
    invariant departures.size == turn
    invariant every at, earlier in departures {
      earlier.leaver == leavers[at] and earlier.open_tie() is none
    }

    departure = roster.depart(election, rule, leaver)
    departures.push(departure)
    if departure.open_tie() is not none { break }
  }

  Term { departures, roster }
}

pub fn Term.paused_at(self) -> Tie? { (try @departures.last()).open_tie() }

pub fn Term.steps(self) -> List<TermStep> {
  var steps = List<TermStep>()
  for departure in @departures {
    if departure.draw() is some(draw) { steps.push(:drawn(departure, draw)) }
    steps.push(:departed(departure))
  }

  steps
}

// Whether the steps end with a council of today.
pub fn Term.has_outcome(self) -> Bool { not @departures.is_empty() and @paused_at() is none }
