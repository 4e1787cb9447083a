import ./allocation { allocate }
import ./committee { draw_list, tied_lists }
import ./results { elected, replacements }
import ./samples { election_of, with_minimum }

test "nobody is replaced if the minimum is already met" {
  election = with_minimum(1, election_of(2, [(10, "mww")]))
  expect allocate(election).steps.last() == :minimum_checked(1)
}

test "the lowest quotient outside the group gives way to the next reserve on its list" {
  election = with_minimum(2, election_of(3, [(100, "mww"), (60, "dmww")]))
  expect replacements(election) == ["B3 for B1 by Rule 1"]
  expect elected(election) == ["A1", "B3", "A2"]
}

test "a list with no reserve loses the seat to the highest unused quotient, which is then spent" {
  election = with_minimum(2, election_of(3, [(100, "mmm"), (30, "mww"), (20, "w")]))
  expect replacements(election) == ["B2 for A3 by Rule 2", "C1 for A2 by Rule 2"]
}

test "only the rules that were supplied are used" {
  var election = with_minimum(1, election_of(2, [(100, "mw"), (70, "m"), (60, "w")]))
  expect replacements(election) == ["C1 for B1 by Rule 2"]
  election.minimum.next_quotient_rule = none
  expect replacements(election) == ["A2 for A1 by Rule 1"]
  election.minimum.same_list_rule = none
  expect replacements(election).is_empty()
  expect allocate(election).steps.last() == :minimum_missed(:no_rule_applies)
}

test "members keep their seats when the group has no candidate left" {
  election = with_minimum(2, election_of(2, [(10, "mmw"), (0, "w")]))
  expect elected(election) == ["A1", "A3"]
  expect allocate(election).steps.last() == :minimum_missed(:no_candidate_left)
}

test "a tie over who gives way waits for the lot" {
  var election = with_minimum(1, election_of(2, [(10, "mw"), (10, "mw")]))
  expect allocate(election).paused_at?.stake == :gives_way and replacements(election).is_empty()
  draw_list(edit election, "A")
  expect replacements(election) == ["A2 for A1 by Rule 1"]
}

test "a tie over who gives way to the last reserve waits for the lot" {
  election = with_minimum(2, election_of(2, [(10, "m"), (10, "m"), (1, "w")]))
  expect tied_lists(election) == ["A", "B"] and allocate(election).paused_at?.places == 1
}

test "a tie over which list takes the seat waits for the lot" {
  var election = with_minimum(1, election_of(1, [(20, "m"), (10, "w"), (10, "w")]))
  expect tied_lists(election) == ["B", "C"] and replacements(election).is_empty()
  draw_list(edit election, "C")
  expect replacements(election) == ["C1 for A1 by Rule 2"]
}

test "a lot is drawn if the same people are elected either way, but by other quotients" {
  (drawn, replaced) = each(
    ("A", "A2 for B1 by Rule 2, C1 for A1 by Rule 2"),
    ("C", "C1 for B1 by Rule 2, A2 for A1 by Rule 1"),
  )
  var election = with_minimum(2, election_of(2, [(20, "mw"), (15, "m"), (10, "w")]))
  expect tied_lists(election) == ["A", "C"]
  draw_list(edit election, drawn)
  expect replacements(election).join(", ") == replaced
}

test "level lists need no lot if each takes over a seat before its own member gives way" {
  election = with_minimum(3, election_of(3, [(20, "mw"), (15, "m"), (14, "m"), (10, "ww")]))
  expect replacements(election)
    == ["A2 for C1 by Rule 2", "D1 for B1 by Rule 2", "D2 for A1 by Rule 2"]
}

test "level members need no lot if no list can run out of reserves before its turn" {
  // These have enough reserves, none at all, or only the rule that passes the seat on.
  var election = with_minimum(2, election_of(2, [(10, "m"), (10, "m"), (1, "ww")]))
  match each(0..3) {
    0 => election.lists[0] = election_of(1, [(10, "mww")]).lists[0]
    1 => {}
    else => {
      election.lists[0] = election_of(1, [(10, "mw")]).lists[0]
      election.minimum.same_list_rule = none
    }
  }

  expect allocate(election).paused_at is none and replacements(election).size == 2
}

test "level members need a lot if an earlier member's seat may have cost their list a reserve" {
  // C1's seat goes to A2. If B1 gives way next, B2 replaces him, and otherwise she takes A1's seat.
  var election = with_minimum(3, election_of(3, [(20, "mw"), (20, "mw"), (15, "m"), (1, "w")]))
  expect allocate(election).paused_at?.stake == :gives_way_first
  for list in ["B", "A"] { draw_list(edit election, list) }
  expect replacements(election)
    == ["A2 for C1 by Rule 2", "B2 for B1 by Rule 1", "D1 for A1 by Rule 2"]
}

test "drawing a list whose reserve is elected either way leaves the place for another lot" {
  var election = with_minimum(2, election_of(2, [(20, "mw"), (15, "m"), (10, "w"), (10, "w")]))
  expect tied_lists(election) == ["A", "C", "D"] and allocate(election).paused_at?.places == 1
  draw_list(edit election, "A")
  expect tied_lists(election) == ["C", "D"] and allocate(election).paused_at?.places == 1
}
