import random
import ./allocation { allocate }
import ./committee { draw_list, tied_lists }
import ./lots { Draw }
import ./results { holder_and_quotient, sitting, term_of, vacant }
import ./samples {
  election_of, harbor_works, one_seat_election, random_departures, with_departures, with_minimum,
}
import ./term_model

// Who holds the seat after these departures from Harbor Works, and by which quotient.
fn holder_of(number: Size, departures: [Text]) -> Text {
  election = harbor_works(departures)
  holder_and_quotient(election, term_of(election).roster.seats[number - 1])
}

test "a seat stays on its list while that has somebody waiting, even one who gave way" {
  expect holder_of(1, ["Jonas Weber"]) == "Karl Brandt, 72 ÷ 1 = 72"
  expect holder_of(1, ["Jonas Weber", "Karl Brandt"]) == "Sven Olsen, 36 ÷ 2 = 18"
}

test "only women count while the council is short of them, and one is waiting" {
  departures: List<Text> = ["Aylin Demir", "Marta Silva", "Nora Klein"]
  expect holder_of(3, departures[..1]) == "Eva Fischer, 36 ÷ 2 = 18"
  expect holder_of(7, departures[..2]) == "Nora Klein, 25 ÷ 2 = 12 1/2"
  expect holder_of(7, departures) == "Kim Berger, 25 ÷ 2 = 12 1/2"
}

test "somebody without a seat just stops waiting, which changes who moves up later" {
  departures: List<Text> = ["Sven Olsen", "Omar Haddad", "Aylin Demir"]
  expect sitting(harbor_works(departures[..1])) == sitting(harbor_works())
  expect holder_of(2, departures) == "Eva Fischer, 36 ÷ 2 = 18"
  expect holder_of(3, departures) == "Karl Brandt, 72 ÷ 2 = 36"

  expect holder_of(2, departures[1..]) == "Sven Olsen, 36 ÷ 2 = 18"
  expect holder_of(3, departures[1..]) == "Nora Klein, 25 ÷ 2 = 12 1/2"
}

test "level lists wait for a lot, and a list without votes gets nothing" {
  var election = one_seat_election(["Nils", "Wim", "Sam"])
  expect tied_lists(election) == ["South", "West"] and term_of(election).departures.size == 1

  draw_list(edit election, "West")
  for turn, name in ["Wim", "Sam", vacant] {
    expect sitting(with_departures(election.departures[..turn + 1], election)) == [name]
  }
}

test "no lot of the election settles a vacated seat, even between the same quotients" {
  var election = election_of(2, [(30, "m"), (10, "m"), (10, "m")])
  draw_list(edit election, "B")
  election.seats = 1
  expect term_of(with_departures(["A1"], election)).paused_at() is not none
}

test "a quotient that lost its seat for the minimum stays used" {
  election = with_minimum(1, election_of(2, [(100, "m"), (60, "m"), (40, "m"), (5, "w")]))
  expect sitting(with_departures([], election)) == ["A1", "D1"]
  expect sitting(with_departures(["A1"], election)) == ["C1", "D1"]
  expect sitting(with_departures(["A1", "C1"], election)) == ["B1", "D1"]
}

// The councils that the committee could end up with, over all results of the lots it's asked for.
fn reachable_councils(election: Election) -> Set<List<Text>> {
  tie = term_of(election).paused_at() else return Set.of([sitting(election)])
  var councils = Set<List<Text>>()
  for drawn in 0..tie.entrants.size {
    draws = election.draws + [Draw { tie, drawn }]
    councils.add_all(reachable_councils(Election { ..election, draws }))
  }

  councils
}

test "departures lead to just the councils that the rule allows, after the same count" (seed: u64) {
  var rng = random.new(seed)
  for _ in 0..30 {
    election = random_departures(edit rng)
    count = allocate(election)
    expect count == allocate(Election { ..election, vacancy_rule: none, departures: [] })
    expect reachable_councils(election) == term_model.possible_councils(election, count)
  }
}
