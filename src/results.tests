// What comes of an election, by name, for the tests of other modules.
import ./allocation { allocate }
import ./council { Seat }
import ./counted { CountedElection }
import ./election { Election }
import ./term { Term }

// This stands for the holder of a vacant seat, as it does on the screen and in print.
pub const vacant = "(vacant)"

fn holder_name(election: Election, seat: Seat) -> Text { election.candidate(seat.holder).name }

// Who the count seats, as far as it gets, in the order of their seats.
pub fn elected(election: Election) -> List<Text> {
  allocate(election).council.seats.map(seat => holder_name(election, seat))
}

pub fn term_of(election: Election) -> Term {
  CountedElection(election).term else panic("the count is paused, or the rule has no name")
}

// Who has each seat after the departures.
pub fn sitting(election: Election) -> List<Text> {
  term_of(election).roster.seats.map(seat => {
    if seat is some(held) { holder_name(election, held) } else { vacant }
  })
}

// Such as "Sven Olsen, 36 ÷ 2 = 18".
pub fn holder_and_quotient(election: Election, seat: Seat?) -> Text {
  held = seat else return vacant
  "{holder_name(election, held)}, {held.quotient.division()}"
}

// Such as "Cara for Al by Rule 1", where Al gives way.
pub fn replacements(election: Election) -> List<Text> {
  allocate(election).steps.filter_map(step => {
    :replaced(change) = step else return none
    newcomer = holder_name(election, change.after)
    "{newcomer} for {holder_name(election, change.before)} by {change.rule.name}"
  })
}
