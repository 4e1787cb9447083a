// What a trial recount changes, in words.
import ./council { Seat }
import ./count { Count }
import ./election { Election, Person }
import ./explain
import ./term { Term }

pub data Comparison { figures: Text, effect: Text }

// What would come of making a trial's figures the real ones.
pub data Adoption { changes: List<Text>, effect: Text, has_other_lots: Bool }

// Such as "Office 27 (was 25)", for each figure that differs. The elections have the same lists.
pub fn changed_figures(official: Election, trial: Election) -> List<Text> {
  var changes = List<Text>()
  for index, list in trial.lists {
    was = official.lists[index].votes
    if list.votes != was { changes.push("{list.name} {list.votes} (was {was})") }
  }

  changes
}

pub fn figures(official: Election, trial: Election) -> Text {
  changes = changed_figures(official, trial)
  if changes.is_empty() { "no figure changed" } else { explain.series(changes) }
}

const needs_lots = "With these figures, lots would have to be drawn."
const no_result = "The real count is waiting for a lot, so there's no result to compare with."

pub fn effect(election: Election, official: Count, trial: Count) -> Text {
  if trial.paused_at is not none { return needs_lots }
  if official.paused_at is not none { return no_result }
  "With these figures, "
    + change(election, official.council.seats, trial.council.seats, "be elected")
}

// For an election with departures, which has a term unless its count is paused.
pub fn effect_on_term(election: Election, official: Term?, trial: Term?) -> Text {
  tried = trial else return needs_lots
  if tried.paused_at() is not none { return needs_lots }

  real = official else return no_result
  if real.paused_at() is not none {
    return "A real departure is waiting for a lot, so there's no council of today to compare with."
  }

  "With these figures, and after the departures, "
    + change(election, real.roster.filled_seats(), tried.roster.filled_seats(), "sit")
}

fn change(election: Election, official: [Seat], trial: [Seat], verb: Str) -> Text {
  gained = seated_only_in(trial, official)
  lost = seated_only_in(official, trial)
  who = match (gained.is_empty(), lost.is_empty()) {
    (true, true) => "the same people would {verb}"
    (true, false) => "{people(election, lost)} would no longer {verb}"
    (false, true) => "{people(election, gained)} would {verb}"
    (false, false) => "{people(election, gained)} would {verb} instead of {people(election, lost)}"
  }

  "{who}." + change_of_size(official.size, trial.size)
}

fn seated_only_in(seats: [Seat], others: [Seat]) -> List<Person> {
  claim every person: Person {
    result.has(person) == (sits(seats, person) and not sits(others, person))
  }

  seats.map(seat => seat.holder).filter(holder => not sits(others, holder))
}

fn sits(seats: [Seat], person: Person) -> Bool { seats.any(seat => seat.holder == person) }

fn people(election: Election, named: [Person]) -> Text {
  explain.series(named.map(person => explain.person(election, person)))
}

// A list without votes wins nothing, so a recount to or from 0 can change how many seats are
// vacant.
fn change_of_size(was: Size, size: Size) -> Text {
  if size == was { return "" }
  " The council would have {explain.counted(size, "member", "members")} instead of {was}."
}
