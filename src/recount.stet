// What a trial recount changes, in words.
import ./council { Council }
import ./count { Count }
import ./election { Election, Person }
import ./explain

pub data Comparison { figures: Text, effect: Text }

// Such as "Office 27 (was 25)". The two elections have the same lists.
pub fn figures(official: Election, trial: Election) -> Text {
  var changes = List<Text>()
  for index, list in trial.lists {
    was = official.lists[index].votes
    if list.votes != was { changes.push("{list.name} {list.votes} (was {was})") }
  }

  if changes.is_empty() { "no figure changed" } else { explain.series(changes) }
}

pub fn effect(election: Election, official: Count, trial: Count) -> Text {
  if trial.paused_at is not none { return "With these figures, lots would have to be drawn." }
  if official.paused_at is not none {
    return "The real count is waiting for a lot, so there's no result to compare with."
  }

  gained = seated_only_in(trial.council, official.council)
  lost = seated_only_in(official.council, trial.council)
  change = match (gained.is_empty(), lost.is_empty()) {
    (true, true) => "the same people would be elected"
    (true, false) => "{people(election, lost)} would no longer be elected"
    (false, true) => "{people(election, gained)} would be elected"
    (false, false) =>
      "{people(election, gained)} would be elected instead of {people(election, lost)}"
  }

  "With these figures, {change}." + change_of_size(official.council, trial.council)
}

fn seated_only_in(council: Council, other: Council) -> List<Person> {
  claim every person: Person {
    result.has(person) == (council.has(person) and not other.has(person))
  }

  council.seats.map(seat => seat.holder).filter(holder => not other.has(holder))
}

fn people(election: Election, named: [Person]) -> Text {
  explain.series(named.map(person => explain.person(election, person)))
}

// A list without votes wins nothing, so a recount to or from 0 can change how many seats are
// vacant.
fn change_of_size(official: Council, trial: Council) -> Text {
  (was, size) = (official.seats.size, trial.seats.size)
  if size == was { return "" }
  " The council would have {size.with_noun("member")} instead of {was}."
}
