// What a trial recount changes, in words.
import ./count { Count }
import ./election { Election }
import ./explain

pub data Comparison { figures: Text, effect: Text }

// Such as "Office 27 (was 25)". The two elections have the same lists.
pub fn figures(official: Election, trial: Election) -> Text {
  var changes = List<Text>()
  for index, list in trial.lists {
    was = official.lists[index].votes
    if list.votes != was { changes.push("{list.name} {list.votes} (was {was})") }
  }

  if changes.is_empty() { "no figure changed" } else { explain.series(changes) }
}

pub fn effect(election: Election, official: Count, trial: Count) -> Text {
  if trial.paused_at is not none { return "With these figures, lots would have to be drawn." }
  if official.paused_at is not none {
    return "The real count is waiting for a lot, so there's no result to compare with."
  }

  gained = seated_only_in(election, trial, official)
  if gained.is_empty() {
    return "With these figures, the same people would be elected."
  }

  lost = seated_only_in(election, official, trial)
  "With these figures, {explain.series(gained)} would be elected instead of {explain.series(lost)}."
}

fn seated_only_in(election: Election, count: Count, other: Count) -> List<Text> {
  count.council.seats
    .filter(seat => not other.council.has(seat.holder))
    .map(seat => explain.person(election, seat.holder))
}
