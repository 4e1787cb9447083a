// The record of a departure: who left which seat, and who moved up.
import ./council { Seat }
import ./election { Person }
import ./lots { Draw, Tie }

// `vacancy` is none if the leaver held no seat at their turn.
pub data Departure { leaver: Person, rule: Text, vacancy: Vacancy? }

pub data Vacancy { index: Size, before: Seat, pool: Pool, successor: Successor }

// Which of the waiting candidates count. The last two are for a council that's short of its
// minimum.
pub type Pool = everybody | group_only | none_of_group_left

pub type Successor =
  | same_list(Seat)
  // The draw is the one that settled a tie for this quotient.
  | next_quotient(Seat, draw: Draw?)
  | undecided(Tie)
  | nobody

pub fn Vacancy.after(self) -> Seat? {
  match @successor {
    :same_list(seat) | :next_quotient(seat, _) => seat
    :undecided(_) | :nobody => none
  }
}

pub fn Departure.draw(self) -> Draw? {
  if @vacancy?.successor is some(:next_quotient(_, draw)) { draw } else { none }
}

// The tie that has to be drawn before anybody can move up.
pub fn Departure.open_tie(self) -> Tie? {
  if @vacancy?.successor is some(:undecided(tie)) { tie } else { none }
}
