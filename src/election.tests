import ./samples { election_of }

test "the minimum has to fit in the council" {
  var election = election_of(3, [])
  election.minimum.seats = 3
  election.validate()
  election.seats = 2
  expect election.validate() fails Refusal { .. }
}
