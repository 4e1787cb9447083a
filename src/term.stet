// The council's term: the departures that follow a count, and who sits after them.
import ./count { Count }
import ./departure { Departure }
import ./election { Election }
import ./lots { Draw, Tie }
import ./roster { Roster }

// If a departure waits for a lot, it's the last one here, and its seat is vacant.
pub data Term { departures: List<Departure>, roster: Roster }

// A departure's lot has a step of its own, just before it.
pub type TermStep = drawn(Departure, Draw) | departed(Departure)

pub fn TermStep.departure(self) -> read Departure {
  match self {
    :drawn(departure, _) | :departed(departure) => departure
  }
}

// Applies the departures as far as the lots that have been drawn allow. There's no term until the
// count is finished and the rule is named.
pub fn term_after(election: Election, count: Count) -> Term? {
  if count.paused_at is not none { return none }

  rule = try election.vacancy_rule
  var roster = Roster.new(count), departures = List<Departure>()
  for leaver in election.leavers() {
    departure = Departure { leaver, rule, vacancy: roster.depart(election, leaver) }
    departures.push(departure)
    if departure.open_tie() is not none { break }
  }

  Term { departures, roster }
}

pub fn Term.paused_at(self) -> Tie? { (try @departures.last()).open_tie() }

pub fn Term.step_count(self) -> Size {
  @departures.size + @departures.count(departure => departure.draw() is not none)
}

pub fn Term.steps(self) -> List<TermStep> {
  var steps = List<TermStep>()
  for departure in @departures {
    if departure.draw() is some(draw) { steps.push(:drawn(departure, draw)) }
    steps.push(:departed(departure))
  }

  steps
}

// Whether the steps end with a council of today.
pub fn Term.has_outcome(self) -> Bool { not @departures.is_empty() and @paused_at() is none }
