// The steps of a count in words, for both the screen and the printed working.
import ./council { Seat }
import ./count { Award, Count, Obstacle, Replacement, Step }
import ./election { Election, Method, Minimum, Person }
import ./lots { Draw, Entrant, Tie }
import ./quotient { Quotient, division }
import ./rulebook { held_by_group }

pub data Explanation { headline: Text, detail: Text }

// What comes before the first step.
pub fn opening(election: Election) -> Explanation {
  Explanation {
    headline: "The council has {counted(election.seats, "seat", "seats")}",
    detail: "Each list's votes are divided by 1, 2, 3 and so on, "
      + "and the seats go to the highest quotients.",
  }
}

pub fn step(election: Election, taken: Step) -> Explanation {
  match taken {
    :awarded(award) => awarded(election, award)
    :exhausted(next) => Explanation {
      headline: "{election.lists[next.list].name} has no candidate left",
      detail: "Its quotient {next.division()} is next in line, and is passed over, "
        + "as are its later ones.",
    }
    :drawn(draw) => drawn(draw)
    :left_vacant(seats) => Explanation {
      headline: "{counted(seats, "seat stays", "seats stay")} vacant",
      detail: "No list that received votes has a candidate left.",
    }
    :minimum_checked(held) => minimum_checked(election.minimum, held)
    :replaced(change) => replaced(election, change)
    :minimum_missed(obstacle) => minimum_missed(election.minimum, obstacle)
  }
}

// What follows the last step: the result, or the tie that the count is waiting for.
pub fn ending(election: Election, count: Count) -> Explanation {
  claim result.headline.starts_with("Result") == (count.paused_at is none)
  claim if count.paused_at is none and election.minimum.seats > 0 {
    is_met = held_by_group(election, count.council.seats) >= election.minimum.seats
    result.headline.ends_with(if is_met { ", minimum met" } else { ", minimum NOT met" })
  }

  if count.paused_at is some(tie) { return paused(tie) }

  standing("Result", election, count.council.seats)
}

pub fn paused(tie: Tie) -> Explanation {
  Explanation { headline: "Paused: the committee has to draw lots", detail: tie_text(tie) }
}

// How many seats are filled, and whether that meets the minimum.
pub fn standing(title: Str, election: Election, seats: [Seat]) -> Explanation {
  claim result.headline.starts_with(title)
  claim if election.minimum.seats > 0 {
    is_met = held_by_group(election, seats) >= election.minimum.seats
    result.headline.ends_with(if is_met { ", minimum met" } else { ", minimum NOT met" })
  }

  headline = "{title}: {seats.size} of {counted(election.seats, "seat", "seats")} filled"
  minimum = election.minimum
  if minimum.seats == 0 {
    return Explanation { headline, detail: "No minimum was set." }
  }

  held = seats.count(seat => election.is_in_group(seat.holder))
  verdict = if held >= minimum.seats { "met" } else { "NOT met" }
  Explanation { headline: "{headline}, minimum {verdict}", detail: share(minimum, held) }
}

pub table method(way: Method) -> Str {
  :same_list     => "The group's next candidate on the same list takes the seat."
  :next_quotient => "The seat goes to the highest unused quotient of a list that still has a candidate of the group."
}

pub const vacancy_method = "When a member departs, the first candidate who is waiting on the same "
  + "list takes the seat. Failing that, it goes to the highest unused quotient of a list that has "
  + "somebody waiting. If the remaining members fall short of the minimum, and anybody of the "
  + "group is waiting, only the group's candidates count."

pub fn tie_text(tie: Tie) -> Text {
  stake = match tie.stake {
    :wins_seat => "only {tie.places} of them can have a seat"
    :gives_way => "only {tie.places} of them must give way for the minimum"
    // More lists than `places` may do so, since one that has nothing to win uses up no place.
    :takes_over_seat => "not all of them can take over a seat for the minimum"
    :fills_vacancy => "only {tie.places} of them can have the seat"
    :gives_way_first => "which of them gives way first can decide who moves up after a departure"
    :takes_over_first =>
      "which of them takes over this seat can decide who moves up after a departure"
  }

  entrants = series(tie.entrants.map(entrant => entrant_text(entrant)))
  "{entrants} are exactly level, and {stake}. {tie.stake.consequence}"
}

fn entrant_text(entrant: Entrant) -> Text {
  "{entrant.list} ({division(entrant.votes, entrant.divisor)})"
}

pub fn person(election: Election, who: Person) -> Text {
  "{election.candidate(who).name} ({election.lists[who.list].name})"
}

pub const no_break = "\u{a0}"

// Keeps a division such as "25 ÷ 2 = 12 1/2" on one line when the text is wrapped.
pub fn with_divisions_unbroken(words: Str) -> Text {
  bound = words.replace(" ÷ ", "{no_break}÷{no_break}").replace(" = ", "{no_break}={no_break}")
  var joined = ""
  for word in bound.words() {
    if not joined.is_empty() {
      joined += if is_fraction(word) { no_break } else { " " }
    }

    joined += word
  }

  joined
}

fn is_fraction(word: Str) -> Bool {
  (numerator, denominator) = word.cut('/')
  denominator is not none and numerator.to_u64() is not none
}

// Such as "1201 votes". Int.with_noun would write a thousands separator, which a reader may take
// for a decimal point.
pub fn counted(number: Int, singular: Str, plural: Str) -> Text {
  "{number} {if number == 1 { singular } else { plural }}"
}

// Joins the items as in "A, B and C".
pub fn series(items: [Text]) -> Text {
  if items.size < 2 { return items.join("") }
  "{items[..items.size - 1].join(", ")} and {items[items.size - 1]}"
}

fn awarded(election: Election, award: Award) -> Explanation {
  seat = award.seat
  Explanation {
    headline: "Seat {award.index + 1} goes to {person(election, seat.holder)}",
    detail: "{seat.quotient.division()} is the highest quotient left, "
      + "and elects the list's candidate no. {seat.holder.rank + 1}."
      + harmless_tie(election, award.harmless_tie, "there's a seat for each"),
  }
}

fn harmless_tie(election: Election, level: [Quotient], reason: Str) -> Text {
  if level.is_empty() { return "" }
  lists = series(level.map(other => election.lists[other.list].name))
  " The quotient is level with {lists}, but {reason}, so no lot is needed."
}

pub fn drawn(draw: Draw) -> Explanation {
  Explanation {
    headline: "The committee drew lots, and {draw.list()} was drawn",
    detail: tie_text(draw.tie),
  }
}

fn share(minimum: Minimum, held: Size) -> Text {
  seats = counted(minimum.seats, "seat", "seats")
  "The minimum for {minimum.group.plural} is {seats}, and they hold {held}."
}

fn minimum_checked(minimum: Minimum, held: Size) -> Explanation {
  headline = if held >= minimum.seats {
    "The minimum is met, so nobody is replaced"
  } else {
    "The council is {counted(minimum.seats - held, "seat", "seats")} short of the minimum"
  }

  Explanation { headline, detail: share(minimum, held) }
}

fn replaced(election: Election, change: Replacement) -> Explanation {
  outgoing = election.candidate(change.before.holder).name
  newcomer = election.candidate(change.after.holder).name
  list = election.lists[change.after.holder.list].name
  member = election.minimum.group.singular
  how = match change.rule.method {
    :same_list => "{newcomer} is the next {member} on the same list."
    :next_quotient => "Of the lists with a {member} left, {list} has the highest unused quotient, "
      + "{change.after.quotient.division()}, and {newcomer} is its next {member}."
  }

  Explanation {
    headline: "Seat {change.index + 1}: {newcomer} replaces {outgoing}, under {change.rule.name}",
    detail: "Of those who can be replaced, {person(election, change.before.holder)} has the lowest "
      + "quotient, {change.before.quotient.division()}. {how}"
      + harmless_tie(election, change.harmless_tie, "the same people are elected either way"),
  }
}

fn minimum_missed(minimum: Minimum, obstacle: Obstacle) -> Explanation {
  reason = match obstacle {
    :no_candidate_left => "No list that received votes has a {minimum.group.singular} left."
    :no_rule_applies =>
      "The committee has supplied no rule that would seat another {minimum.group.singular}."
  }

  Explanation {
    headline: "The minimum can't be met",
    detail: "{reason} The seats stay with those who hold them.",
  }
}
