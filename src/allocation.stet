// A whole count, from the votes to the council.
import ./award { award_seats }
import ./count { Count }
import ./election { Election }
import ./minimum { meet_minimum }
import ./rulebook {
  adds_up, are_replacements_undisputed, follows_rules, held_by_group, is_open, is_supplied,
  seats_after,
}

// Counts as far as the lots that have been drawn allow.
pub fn allocate(election: Election) -> Count {
  claim follows_rules(election, result.steps)
  claim result.council.seats == seats_after(result.steps)
  claim adds_up(election, result)
  claim result.council.seats.size == award_seats(election).council.seats.size
  claim every step in result.steps {
    if step is :replaced(change) { is_supplied(election, change.rule) }
  }

  // A finished count reports the minimum as missed just when it is.
  claim if result.paused_at is none {
    result.steps.any(step => step is :minimum_missed(_))
      == (held_by_group(election, result.council.seats) < election.minimum.seats)
  }

  // The awards stand as award_seats made them, and nothing follows a pause among them.
  claim award_seats(election).steps.is_prefix_of(result.steps)
  claim if award_seats(election).paused_at is not none { result == award_seats(election) }

  // It only waits for a lot between equals, and no replacement goes without a lot that it needs.
  claim match result.paused_at {
    some(tie) => is_open(election, tie)
    none => are_replacements_undisputed(election, result.steps)
  }

  var count = award_seats(election)
  if count.paused_at is none {
    meet_minimum(edit count, election) catch tie { count.paused_at = tie }
  }

  count
}
