import ./allocation { allocate }
import ./results { elected, replacements }
import ./samples { election_of, with_minimum }

test "nobody is replaced if the minimum is already met" {
  election = with_minimum(1, election_of(2, [(10, "mww")]))
  expect allocate(election).steps.last() == :minimum_checked(1)
}

test "the lowest quotient outside the group gives way to the next reserve on its list" {
  election = with_minimum(2, election_of(3, [(100, "mww"), (60, "dmww")]))
  expect replacements(election) == ["B3 for B1 by Rule 1"]
  expect elected(election) == ["A1", "B3", "A2"]
}

test "a list with no reserve loses the seat to the highest unused quotient, which is then spent" {
  election = with_minimum(2, election_of(3, [(100, "mmm"), (30, "mww"), (20, "w")]))
  expect replacements(election) == ["B2 for A3 by Rule 2", "C1 for A2 by Rule 2"]
}

test "only the rules that were supplied are used" {
  var election = with_minimum(1, election_of(2, [(100, "mw"), (70, "m"), (60, "w")]))
  expect replacements(election) == ["C1 for B1 by Rule 2"]
  election.minimum.next_quotient_rule = none
  expect replacements(election) == ["A2 for A1 by Rule 1"]
  election.minimum.same_list_rule = none
  expect replacements(election).is_empty()
  expect allocate(election).steps.last() == :minimum_missed(:no_rule_applies)
}

test "members keep their seats when the group has no candidate left" {
  election = with_minimum(2, election_of(2, [(10, "mmw"), (0, "w")]))
  expect elected(election) == ["A1", "A3"]
  expect allocate(election).steps.last() == :minimum_missed(:no_candidate_left)
}
