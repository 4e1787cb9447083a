import ./election { Election }
import ./samples { election_of, one_seat_election }

fn stops(election: Election) -> List<Stop> {
  counted = CountedElection(election)
  List.filled_by(last_position(counted) + 1, position => stop_at(counted, position))
}

test "the stops end at the result, at a pause, or at today's council" {
  count: List<Stop> = [:opening, :count_step(0), :ending]
  expect stops(one_seat_election()) == count
  expect stops(election_of(1, [(9, "m"), (9, "m")])) == [:opening, :ending]
  expect stops(one_seat_election(["Ed", "Nils"])) == count + [:term_step(0), :term_step(1)]
  expect stops(one_seat_election(["Ed"])) == count + [:term_step(0), :today]
}
