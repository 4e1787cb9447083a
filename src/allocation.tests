import random
import ./committee { with_random_lots }
import ./lots { Draw }
import ./model { Outcome }
import ./results { elected }
import ./samples { random_election, random_level_shortfall, random_shortfall }

// The outcomes that the committee could end up with, over all results of the lots it's asked for.
fn reachable_outcomes(election: Election) -> Set<Outcome> {
  count = allocate(election)
  divisors = count.unused.map(next => Int(next.divisor))
  tie = count.paused_at
    else return Set.of([Outcome { names: elected(election).sorted(), divisors }])

  var outcomes = Set<Outcome>()
  for drawn in 0..tie.entrants.size {
    draws = election.draws + [Draw { tie, drawn }]
    outcomes.add_all(reachable_outcomes(Election { ..election, draws }))
  }

  // Each lot decides something, though the winner of a seat may later give way for the minimum, and
  // the rule for who gives way first errs toward a lot.
  councils = Set.of(outcomes.map(outcome => outcome.names))
  expect match tie.stake {
    :wins_seat => councils.size > 1 or election.minimum.seats > 0
    :gives_way_first => election.minimum.rules().size == 2
    :takes_over_first => outcomes.size > 1
    else => councils.size > 1
  }

  outcomes
}

test "the lots that are asked for can lead to just the outcomes that the rules allow" (seed: u64) {
  var rng = random.new(seed)
  for _ in 0..100 {
    election = random_election(edit rng)
    expect reachable_outcomes(election) == model.possible_outcomes(election)
  }
}

test "so can the lots of an election that needs many replacements" (seed: u64) {
  var rng = random.new(seed)
  for _ in 0..30 {
    for election in [random_shortfall(edit rng), random_level_shortfall(edit rng)] {
      expect reachable_outcomes(election) == model.possible_outcomes(election)
    }
  }
}

test "replacements stop at the minimum, and a minimum that's missed is reported" (seed: u64) {
  var rng = random.new(seed)
  for _ in 0..100 {
    election = with_random_lots(random_election(edit rng), edit rng)
    first = award_seats(election).council.seats
    count = allocate(election)
    before = first.count(seat => election.is_in_group(seat.holder))
    after = count.council.seats.count(seat => election.is_in_group(seat.holder))
    expect before <= after <= max(before, election.minimum.seats)
    expect first.count(seat => not count.council.has(seat.holder)) == after - before
    expect count.steps.count(step => step is :replaced(_)) == after - before
    expect count.steps.any(step => step is :minimum_missed(_)) == (after < election.minimum.seats)
  }
}
