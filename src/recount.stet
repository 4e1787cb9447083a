// What a trial recount changes, in words.
import ./council { Seat }
import ./counted { CountedElection }
import ./election { Election, Person }
import ./explain

pub data Comparison { figures: Text, effect: Text }

// What would come of making a trial's figures the real ones.
pub data Adoption { changes: List<Text>, effect: Text, has_other_lots: Bool }

// Such as "Office 27 (was 25)", for each figure that differs. The elections have the same lists.
pub fn changed_figures(official: Election, trial: Election) -> List<Text> {
  var changes = List<Text>()
  for index, list in trial.lists {
    was = official.lists[index].votes
    if list.votes != was { changes.push("{list.name} {list.votes} (was {was})") }
  }

  changes
}

pub fn figures(official: Election, trial: Election) -> Text {
  changes = changed_figures(official, trial)
  if changes.is_empty() { "no figure changed" } else { explain.series(changes) }
}

// The two elections have the same lists and departures.
pub fn effect(official: CountedElection, trial: CountedElection) -> Text {
  if trial.paused_at() is not none { return "With these figures, lots would have to be drawn." }
  if official.count.paused_at is not none {
    return "The real count is waiting for a lot, so there's no result to compare with."
  }

  if official.paused_at() is not none {
    return "A real departure is waiting for a lot, so there's no council of today to compare with."
  }

  if trial.election.departures.is_empty() {
    "With these figures, " + change(official, trial, "be elected")
  } else {
    "With these figures, and after the departures, " + change(official, trial, "sit")
  }
}

fn change(official: CountedElection, trial: CountedElection, verb: Str) -> Text {
  election = trial.election
  (before, after) = (official.sitting(), trial.sitting())
  gained = seated_only_in(after, before)
  lost = seated_only_in(before, after)
  who = match (gained.is_empty(), lost.is_empty()) {
    (true, true) => "the same people would {verb}"
    (true, false) => "{people(election, lost)} would no longer {verb}"
    (false, true) => "{people(election, gained)} would {verb}"
    (false, false) => "{people(election, gained)} would {verb} instead of {people(election, lost)}"
  }

  "{who}." + change_of_size(before.size, after.size)
}

fn seated_only_in(seats: [Seat], others: [Seat]) -> List<Person> {
  claim every person: Person {
    result.has(person) == (sits(seats, person) and not sits(others, person))
  }

  seats.map(seat => seat.holder).filter(holder => not sits(others, holder))
}

fn sits(seats: [Seat], person: Person) -> Bool { seats.any(seat => seat.holder == person) }

fn people(election: Election, named: [Person]) -> Text {
  explain.series(named.map(person => explain.person(election, person)))
}

// A list without votes wins nothing, so a recount to or from 0 can change how many seats are
// vacant.
fn change_of_size(was: Size, size: Size) -> Text {
  if size == was { return "" }
  " The council would have {explain.counted(size, "member", "members")} instead of {was}."
}
