// How things stand after some of a count's steps: who sits, and what became of each quotient.
import ./allocation { allocate }
import ./council { Seat }
import ./count { Step }
import ./departure { Departure, Vacancy }
import ./election { Election }
import ./quotient { Quotient, exact_value }
import ./rulebook { seats_after }
import ./term { TermStep }

// `rule` is the one that seated the holder, if they came in as a replacement or moved up. A member
// who has departed is only kept until somebody takes the seat, which is vacant meanwhile.
pub data Member { seat: Seat, rule: Text? = none, has_departed: Bool = false }

pub type Fate = holds(index: Size) | lost(index: Size) | vacated(index: Size) | no_candidate

pub const legend = "[n] holds seat n, (n) lost it for the minimum, x has no candidate"

pub const term_legend =
  "[n] holds seat n, <n> vacated it, (n) lost it for the minimum, x no candidate"

pub data Progress { members: List<Member> = [], fates: Map<Quotient, Fate> = Map() }

pub fn Progress.after(steps: [Step]) -> Progress {
  claim result.members.map(member => member.seat) == seats_after(steps)

  var progress = Progress {}
  for step in steps {
    match step {
      :awarded(award) => {
        progress.members.push(Member { seat: award.seat })
        progress.fates[award.seat.quotient] = :holds(award.index)
      }
      :replaced(change) => {
        progress.members[change.index] = Member { seat: change.after, rule: change.rule.name }

        // If the seat stays on its list, these are the same quotient, which still holds it.
        progress.fates[change.before.quotient] = :lost(change.index)
        progress.fates[change.after.quotient] = :holds(change.index)
      }
      :exhausted(passed_over) => progress.fates[passed_over] = :no_candidate
      :drawn(_) | :left_vacant(_) | :minimum_checked(_) | :minimum_missed(_) => {}
    }
  }

  progress
}

// Goes on from the end of the count.
pub fn Progress.follow(edit self, steps: [TermStep]) {
  for step in steps {
    match step {
      :drawn(departure, _) => if departure.vacancy is some(vacancy) { @vacate(vacancy) }
      :departed(departure) => @hand_over(departure)
    }
  }
}

fn Progress.vacate(edit self, vacancy: Vacancy) {
  @members[vacancy.index].has_departed = true
  @fates[vacancy.before.quotient] = :vacated(vacancy.index)
}

fn Progress.hand_over(edit self, departure: Departure) {
  vacancy = departure.vacancy else return
  @vacate(vacancy)
  seat = vacancy.after() else return
  @members[vacancy.index] = Member { seat, rule: departure.rule }
  @fates[seat.quotient] = :holds(vacancy.index)
}

// The members that the screen and the printout end with are the council that was counted.
pub proof fn ends_with_the_council(election: Election) {
  claim if allocate(election) returns counted and Progress.after(counted.steps) returns reached {
    reached.members.map(member => member.seat) == counted.council.seats
  }
}

// How many divisors a table needs, to show the first unused quotient of every list.
pub fn Progress.divisor_count(self) -> Size {
  1 + (@fates.keys().map(used => used.divisor).max() else 0)
}

pub fn quotient_at(election: Election, list: Size, row: Size) -> Quotient {
  Quotient { list, votes: election.lists[list].votes, divisor: row + 1 }
}

// A cell of the table of quotients, marked as the legend says.
pub fn Progress.cell(self, shown: Quotient) -> Text {
  value = exact_value(shown.votes, shown.divisor)
  match @fates.get(shown) {
    some(:holds(index)) => "{value} [{index + 1}]"
    some(:lost(index)) => "{value} ({index + 1})"
    some(:vacated(index)) => "{value} <{index + 1}>"
    some(:no_candidate) => "{value} x"
    none => value
  }
}
