// Draws lots for the tests of other modules, as a committee would.
import random
import ./counted { CountedElection }
import ./election { Election }
import ./lots { Draw, Tie }

fn open_tie(election: Election) -> Tie? { CountedElection(election).paused_at() }

// The lists that the count or a departure is waiting for a lot between.
pub fn tied_lists(election: Election) -> List<Text> {
  open_tie(election)?.entrants.map(entrant => entrant.list) else []
}

pub fn draw_list(edit election: Election, list: Str) {
  tie = open_tie(election) else panic("nothing waits for a lot")
  drawn = tie.entrants.find_where(entrant => entrant.list == list) else panic("it isn't in the tie")
  election.draws.push(Draw { tie, drawn })
}

// Enters each lot that's asked for. `choose` returns the position of the entrant that's drawn.
pub fn with_lots(take election: Election, choose: fn(Tie) -> Size) -> Election {
  while open_tie(election) is some(tie) { election.draws.push(Draw { tie, drawn: choose(tie) }) }
  election
}

pub fn with_random_lots(election: Election, edit rng: random.Rng) -> Election {
  with_lots(election, tie => rng.below(tie.entrants.size))
}
