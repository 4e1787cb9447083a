// The departures and the substitutes in words, for both the screen and the printed working.
import ./council { Seat }
import ./departure { Departure, Vacancy }
import ./election { Election }
import ./explain { Explanation, person }
import ./term { Term, TermStep }

pub fn step(election: Election, taken: TermStep) -> Explanation {
  match taken {
    :drawn(departure, draw) => about_lot(election, departure, explain.drawn(draw))
    :departed(departure) => departed(election, departure)
  }
}

// What follows the last departure.
pub fn today(election: Election, term: Term) -> Explanation {
  explain.standing("Today's council", election, term.roster.filled_seats())
}

pub const about_substitutes =
  "A member's substitute is whoever would move up if that member alone departed next."

pub const nobody_sits = "Nobody sits on the council, so there are no substitutes."

// Who would fill this vacancy.
pub fn substitute(election: Election, vacancy: Vacancy) -> Text {
  match vacancy.successor {
    :same_list(seat) | :next_quotient(seat, none) => person(election, seat.holder)
    :next_quotient(seat, some(_)) => "{person(election, seat.holder)}, by a lot entered earlier"
    :undecided(tie) =>
      "needs a lot between {explain.series(tie.entrants.map(entrant => entrant.list))}"
    :nobody => "nobody is waiting"
  }
}

fn departed(election: Election, departure: Departure) -> Explanation {
  vacancy = departure.vacancy else return without_seat(election, departure)
  match vacancy.successor {
    :same_list(seat) => {
      newcomer = election.candidate(seat.holder).name
      why = "{newcomer} is the first {sought(election, vacancy)} waiting on the same list."
      moved_up(election, departure, vacancy, seat, why)
    }
    :next_quotient(seat, draw) => {
      list = election.lists[seat.holder.list].name
      how = if draw is none { "has" } else { "was drawn with" }
      why = "{own_list_is_out(election, vacancy)} Of the lists that have one, {list} {how} the "
        + "highest unused quotient, {seat.quotient.division()}, "
        + "and {election.candidate(seat.holder).name} is its first."
      moved_up(election, departure, vacancy, seat, why)
    }
    :undecided(tie) => about_lot(election, departure, explain.paused(tie))
    :nobody => Explanation {
      headline: "Seat {vacancy.index + 1} stays vacant, under {departure.rule}",
      detail: "{person(election, departure.leaver)} departs. "
        + "Nobody is waiting on a list that received votes.",
    }
  }
}

fn without_seat(election: Election, departure: Departure) -> Explanation {
  leaver = election.candidate(departure.leaver).name
  effect = if election.lists[departure.leaver.list].votes > 0 {
    "just stops waiting"
  } else {
    "is on a list without votes"
  }

  Explanation {
    headline: "{person(election, departure.leaver)} departs, and holds no seat",
    detail: "No seat changes. {leaver} {effect}, and won't move up under {departure.rule}.",
  }
}

fn moved_up(
  election: Election,
  departure: Departure,
  vacancy: Vacancy,
  seat: Seat,
  why: Str,
) -> Explanation {
  Explanation {
    headline: "Seat {vacancy.index + 1}: {election.candidate(seat.holder).name} moves up for "
      + "{election.candidate(departure.leaver).name}, under {departure.rule}",
    detail: "{person(election, departure.leaver)} departs. {who_counts(election, vacancy)}{why}",
  }
}

// Says which departure the lot is for, and why it's needed.
fn about_lot(election: Election, departure: Departure, lot: Explanation) -> Explanation {
  vacancy = departure.vacancy else panic("only a vacated seat needs a lot")
  Explanation {
    ..lot,
    detail: "{person(election, departure.leaver)} departs from seat {vacancy.index + 1}, which is "
      + "filled under {departure.rule}. {who_counts(election, vacancy)}"
      + "{own_list_is_out(election, vacancy)} {lot.detail}",
  }
}

// A sentence with a space after it, or nothing if the minimum plays no part.
fn who_counts(election: Election, vacancy: Vacancy) -> Text {
  group = election.minimum.group
  shortfall = "The remaining members fall short of the minimum"
  match vacancy.pool {
    :everybody => ""
    :group_only => "{shortfall}, so only {group.plural} count. "
    :none_of_group_left => "{shortfall}, but no {group.singular} is waiting. "
  }
}

fn sought(election: Election, vacancy: Vacancy) -> Text {
  if vacancy.pool is :group_only { election.minimum.group.singular } else { "candidate" }
}

fn own_list_is_out(election: Election, vacancy: Vacancy) -> Text {
  "{election.lists[vacancy.before.holder.list].name} has no {sought(election, vacancy)} waiting."
}
