// Draws lots for the tests of other modules, as a committee would.
import random
import ./allocation { allocate }
import ./election { Election }
import ./lots { Draw, Tie }
import ./term { term_after }

// The tie that the count or a departure is waiting for.
pub fn open_tie(election: Election) -> Tie? {
  count = allocate(election)
  count.paused_at else term_after(election, count)?.paused_at()
}

// The names of the lists in that tie.
pub fn tied_lists(election: Election) -> List<Text> {
  open_tie(election)?.entrants.map(entrant => entrant.list) else []
}

pub fn draw_list(edit election: Election, list: Str) {
  tie = open_tie(election) else panic("nothing waits for a lot")
  drawn = tie.entrants.find_where(entrant => entrant.list == list) else panic("it isn't in the tie")
  election.draws.push(Draw { tie, drawn })
}

// Enters each lot that's asked for. `choose` returns the position of the entrant that's drawn.
pub fn with_lots(take election: Election, choose: fn(Tie) -> Size) -> Election {
  while open_tie(election) is some(tie) { election.draws.push(Draw { tie, drawn: choose(tie) }) }
  election
}

pub fn with_random_lots(election: Election, edit rng: random.Rng) -> Election {
  with_lots(election, tie => rng.below(tie.entrants.size))
}
