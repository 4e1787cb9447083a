// The record of a count: each step that was taken, and where it left the council.
import ./council { Council, Seat }
import ./election { Election, Rule }
import ./lots { Draw, Entrant, Stake, Tie }
import ./quotient { Quotient, is_at_least }
import ./rulebook { is_open, is_tie_between, was_drawn }

pub type Step =
  | awarded(Award)
  // The list would be next by this quotient, but has no candidate left.
  | exhausted(Quotient)
  | drawn(Draw)
  | left_vacant(seats: Int)
  | minimum_checked(held: Size)
  | replaced(Replacement)
  | minimum_missed(Obstacle)

// `harmless_tie` has the quotients that were level with this one, if there was a seat for each.
pub data Award { index: Size, seat: Seat, harmless_tie: List<Quotient> }

// `harmless_tie` has the unused quotients that were level with the one in `after`, if they all
// get used whichever of them comes first.
pub data Replacement {
  index: Size,
  before: Seat,
  after: Seat,
  rule: Rule,
  harmless_tie: List<Quotient> = [],
}

pub type Obstacle = no_candidate_left | no_rule_applies

pub data Count {
  council: Council,
  // Each list's highest quotient that hasn't won a seat.
  unused: List<Quotient>,
  steps: List<Step> = [],
  // The tie that has to be drawn before the count can go on.
  paused_at: Tie? = none,
}

pub fn Count.new(election: Election) -> Count {
  claim result.council.seats.is_empty() and result.steps.is_empty() and result.paused_at is none
  claim result.unused.size == election.lists.size
  claim every list, next in result.unused {
    next.list == list and next.votes == election.lists[list].votes and next.divisor == 1
  }

  var unused = List<Quotient>()
  for index, list in election.lists {
    unused.push(Quotient { list: index, votes: list.votes, divisor: 1 })
  }

  Count { council: Council.new(), unused }
}

// The lots that the count used before it came to this one.
pub fn Count.draws_before(self, draw: Draw) -> List<Draw> {
  at = @steps.find(:drawn(draw)) else panic("the lot is one of the count's steps")
  draws_in(@steps[..at])
}

pub fn draws_in(steps: [Step]) -> List<Draw> {
  steps.filter_map(step => if step is :drawn(draw) { draw } else { none })
}

// Returns the quotient that the committee drew, and records that step. If they haven't drawn yet,
// this fails with the tie, which pauses the count.
pub fn settle_by_lot(
  edit steps: List<Step>,
  election: Election,
  stake: Stake,
  places: Size,
  tied: [Quotient],
) -> Quotient {
  claim if succeeds { tied.has(result) }
  claim if succeeds {
    every rival in tied { was_drawn(election, stake, result, rival) }
  }

  // The lot is one that the committee entered for this very tie.
  claim if succeeds {
    steps.last() is some(:drawn(entered))
      and steps == old steps + [Step.drawn(entered)]
      and election.draws.has(entered)
      and entered.tie.stake == stake
      and entered.tie.places == places
      and is_tie_between(election, entered.tie, tied)
      and result == tied[entered.drawn]
  }

  claim if fails Tie(waiting) {
    steps == old steps
      and waiting.stake == stake
      and waiting.places == places
      and is_tie_between(election, waiting, tied)
      and if 0 < places < tied.size and every a in tied {
        every b in tied { is_at_least(a, b) }
      } {
        is_open(election, waiting)
      }
  }

  tie = tie_between(election, stake, places, tied)
  draw = lots.draw_for(election.draws, tie) else fail tie
  steps.push(:drawn(draw))
  tied[draw.drawn]
}

pub fn tie_between(election: Election, stake: Stake, places: Size, tied: [Quotient]) -> Tie {
  entrants = tied.map(quotient => Entrant {
    list: election.lists[quotient.list].name,
    votes: quotient.votes,
    divisor: quotient.divisor,
  })

  Tie { stake, places, entrants }
}
