import ./election { Election, Gender }
import ./results { elected }
import ./samples { election_of, harbor_works }
import ./typist { Typist, down, escape, left, right, up }

fn first_list(user: Typist) -> List<Text> {
  user.official().lists[0].candidates.map(candidate => "{candidate.name} {candidate.gender.name}")
}

test "lists, votes and candidates are entered" {
  var user = Typist(Election {})
  user.press("2aA\r120\rwA1\rmA2\raB\r45\rdB1\r")
  expect user.official() == election_of(1, [(120, "wm"), (45, "d")])

  user.press("v46\r\rakers\r")
  expect user.official().lists[1].votes == 46 and user.official().lists[1].name == "Bakers"
}

test "a candidate can be moved, renamed and given another gender" {
  var user = Typist(election_of(1, [(9, "wmm")]))
  user.press("2{right}+---+g{down}\r\r0\r")
  expect first_list(user) == ["A2 man", "A10 man", "A3 man"]
}

test "nothing is removed without a yes" {
  election = election_of(1, [(9, "wm")])
  var user = Typist(election)
  user.press("2x{escape}{right}x{escape}")
  expect user.official() == election

  user.press("xy")
  expect first_list(user) == ["A2 man"]
  expect user.see("{left}xy").contains("Press a to add the first list.")
}

// Who has seat 6 of Harbor Works, and the gender of Aylin Demir.
fn seat_6_and_aylin(user: Typist) -> Text {
  election = user.official()
  "{elected(election)[5]}, {election.lists[0].candidates[1].gender.name}"
}

test "a name that's typed without pressing w first changes no gender" {
  var user = Typist(harbor_works())
  user.press("2{right}{down}")
  for name in ["Birgit", "Peggy"] {
    user.press("{name}\r")
    expect seat_6_and_aylin(user) == "Piotr Nowak, woman"
    expect user.official() == harbor_works() and user.app.dialog is :closed
  }
}

test "g asks for the candidate's gender, and only choosing another changes it" {
  var user = Typist(harbor_works())
  expect user.see("2{right}{down}g").contains("Aylin Demir (Shop Floor)")

  user.press("{down}{escape}")
  expect user.official() == harbor_works() and user.app.dialog is :closed

  user.press("g{down}\r")
  expect seat_6_and_aylin(user) == "Eva Fischer, man" and user.app.dialog is :closed

  user.press("g{up}\r")
  expect user.official() == harbor_works()
}

test "the choice starts on the present gender, and each of the three can be chosen" {
  (rank, row) = (each(0..3), each(0..3))
  var election = election_of(1, [(9, "wmd")])
  var user = Typist(election)
  screen = user.see("2{right}{down.repeat(rank)}g")
  expect Gender.all.all(gender => screen.contains("│ {gender.name} "))

  user.press("\r")
  expect user.official() == election

  user.press("g{up}{up}{down.repeat(row)}wmdjk 123qy\r")
  election.lists[0].candidates[rank].gender = Gender.all[row]
  expect user.official() == election
}
