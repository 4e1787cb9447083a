import ./committee { draw_list, tied_lists }
import ./results { elected }
import ./samples { election_of }

test "seats go to the highest quotients, and to each list's candidates in order" {
  expect elected(election_of(5, [(100, "mmmm"), (80, "mmm"), (30, "mm")]))
    == ["A1", "B1", "A2", "B2", "A3"]
}

test "a tie with a seat for everyone needs no lot" {
  election = election_of(3, [(100, "mmm"), (50, "mm")])
  expect elected(election) == ["A1", "A2", "B1"] and award_seats(election).paused_at is none
}

test "a tie for the last seat waits for the lot" {
  var election = election_of(2, [(100, "mmm"), (50, "mm")])
  expect elected(election) == ["A1"] and tied_lists(election) == ["A", "B"]

  (list, winner) = each(("A", "A2"), ("B", "B1"))
  draw_list(edit election, list)
  expect elected(election) == ["A1", winner]
}

test "three lists that tie for two seats draw twice" {
  var election = election_of(2, [(9, "m"), (9, "m"), (9, "m")])
  draw_list(edit election, "C")
  expect tied_lists(election) == ["A", "B"]
  draw_list(edit election, "B")
  expect elected(election) == ["C1", "B1"]
}

test "a lot isn't reused for a tie on other figures" {
  var election = election_of(1, [(9, "m"), (9, "m")])
  draw_list(edit election, "B")
  for edit list in election.lists { list.votes = 10 }
  expect tied_lists(election) == ["A", "B"]
}

test "an exhausted list's seats go to the next quotients, and it takes no part in a lot" {
  election = election_of(2, [(100, "m"), (50, "mm")])
  expect elected(election) == ["A1", "B1"]
  expect award_seats(election).steps[1] == :exhausted(Quotient { list: 0, votes: 100, divisor: 2 })
}

test "seats stay vacant when only a list without votes could fill them" {
  election = election_of(Int.max_value(), [(5, "m"), (0, "mm"), (7, "")])
  expect elected(election) == ["A1"]
  expect award_seats(election).steps.last() == :left_vacant(Int.max_value() - 1)
  expect award_seats(election_of(3, [])).steps == [:left_vacant(3)]
}

test "one vote decides, however large the totals are" {
  most = Int.max_value()
  expect elected(election_of(3, [(most - 1, "mm"), (most, "mm")])) == ["B1", "A1", "B2"]
}
