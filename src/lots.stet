// Ties, and the results of drawing lots. The committee draws them, and the program only keeps them.
import ./quotient { Divisor, Votes }

pub table Stake    | consequence: Str {
  wins_seat        | "The list that's drawn gets a seat."
  gives_way        | "The member from the list that's drawn gives way."
  takes_over_seat  | "The list that's drawn takes over the seat."
  fills_vacancy    | "The list that's drawn fills the vacated seat."
  // These two don't change who is elected, but can change which quotients are used.
  gives_way_first  | "The member from the list that's drawn gives way first."
  takes_over_first | "The list that's drawn takes over the seat."
}

// A list goes by its name here, since its position changes when another list is removed.
pub data Entrant { list: Text, votes: Votes, divisor: Divisor }

// `places` is how many of the entrants are still to be drawn.
pub data Tie { stake: Stake, places: Size, entrants: List<Entrant> }

pub data Draw { tie: Tie, drawn: Size } where drawn < tie.entrants.size

pub fn Draw.list(self) -> Str { @tie.entrants[@drawn].list }

// A draw counts only for the very tie that it was made for.
pub fn draw_for(draws: [Draw], tie: Tie) -> Draw? { draws.first_where(draw => draw.tie == tie) }

// The list keeps its lots. Those of an earlier list that had the new name are dropped, or they
// would pass for its own.
pub fn rename_list(edit draws: List<Draw>, name: Str, new_name: Str) {
  if name == new_name { return }

  draws.retain(draw => draw.tie.entrants.all(entrant => entrant.list != new_name))
  for edit draw in draws {
    for edit entrant in draw.tie.entrants {
      if entrant.list == name { entrant.list = new_name }
    }
  }
}
