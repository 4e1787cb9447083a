import ./election { Election, Gender }
import ./results { elected }
import ./samples { election_of, harbor_works }
import ./typist { Typist, clear_line, down, escape, left, right, up }

fn first_list(user: Typist) -> List<Text> {
  user.official().lists[0].candidates.map(candidate => "{candidate.name} {candidate.gender.name}")
}

test "lists, votes and candidates are entered" {
  var user = Typist(Election {})
  user.press("2aA\r120\rwA1\rmA2\raB\r45\rdB1\r")
  expect user.official() == election_of(1, [(120, "wm"), (45, "d")])

  user.press("v46\r\rakers\r")
  expect user.official().lists[1].votes == 46 and user.official().lists[1].name == "Bakers"
}

test "somebody who stands on one list is refused on another" {
  election = election_of(1, [(9, "w"), (5, "m")])
  var user = Typist(election)
  expect user.see("2{down}wa1\r").contains("a1 is already a candidate.")
  expect user.official() == election
}

test "a candidate can be moved, renamed and given another gender" {
  var user = Typist(election_of(1, [(9, "wmm")]))
  user.press("2{right}+---+g{down}\r\r0\r")
  expect first_list(user) == ["A2 man", "A10 man", "A3 man"]
}

test "nothing is removed without a yes" {
  election = election_of(1, [(9, "wm")])
  var user = Typist(election)
  user.press("2x{escape}{right}x{escape}")
  expect user.official() == election

  user.press("xy")
  expect first_list(user) == ["A2 man"]
  expect user.see("{left}xy").contains("Press a to add the first list.")
}

// A has Pat O'Brien and Eva Meyer-Roth, and B has nobody yet.
fn election_with_punctuation() -> Election {
  var election = election_of(2, [(9, "mw"), (5, "")])
  election.lists[0].candidates[0].name = "Pat O'Brien"
  election.lists[0].candidates[1].name = "Eva Meyer-Roth"
  election
}

test "another kind of apostrophe or hyphen doesn't make another candidate" {
  var user = Typist(election_with_punctuation())
  name = each("Pat O’Brien", "PAT O´BRIEN", "Eva Meyer–Roth")
  expect user.see("2{down}w{name}\r").contains("{name} is already a candidate.")
  expect user.official() == election_with_punctuation()
}

test "names that differ in more than that are accepted, and kept as typed" {
  var user = Typist(election_with_punctuation())
  user.press("2{down}")
  for rank, name in ["Pat OBrien", "Jan Müller", "Jan Mueller", "Jo D’Arcy–Lee"] {
    expect user.see("m{name}\r").contains(name)
    expect user.official().lists[1].candidates[rank].name == name
  }
}

test "another kind of apostrophe doesn't make another list" {
  var user = Typist(Election {})
  screen = user.see("2aWorkers' Voice\r9\raWorkers’ Voice\r")
  expect screen.contains("There's already a list called Workers’ Voice.")
  expect user.official().lists.size == 1
}

test "an added or missing space doesn't make another candidate" {
  (first, second) = each(
    ("Eva Meyer-Roth", "Eva Meyer - Roth"),
    ("Eva De Luca", "Eva DeLuca"),
    ("E. M. Roth", "E.M. Roth"),
    ("山田 花子", "山田花子"),
  )
  var user = Typist(harbor_works())
  expect user.see("2w{first}\r").contains(first)

  before = user.official()
  expect user.see("{down}{down}{down}w{second}\r").contains("{second} is already a candidate.")
  expect user.official() == before
}

test "nor does it make another list" {
  var user = Typist(harbor_works())
  expect user.see("2aShopFloor\r").contains("There's already a list called ShopFloor.")
  expect user.official() == harbor_works()
}

test "the spaces in somebody's own name can be corrected" {
  var user = Typist(harbor_works())
  expect user.see("2wEva De Luca\r{right}\r{clear_line}Eva DeLuca\r").contains("Eva DeLuca")
  expect first_list(user).last() == "Eva DeLuca woman" and user.app.dialog is :closed
}

// Who has seat 6 of Harbor Works, and the gender of Aylin Demir.
fn seat_6_and_aylin(user: Typist) -> Text {
  election = user.official()
  "{elected(election)[5]}, {election.lists[0].candidates[1].gender.name}"
}

test "a name that's typed without pressing w first changes no gender" {
  var user = Typist(harbor_works())
  user.press("2{right}{down}")
  for name in ["Birgit", "Peggy"] {
    user.press("{name}\r")
    expect seat_6_and_aylin(user) == "Piotr Nowak, woman"
    expect user.official() == harbor_works() and user.app.dialog is :closed
  }
}

test "g asks for the candidate's gender, and only choosing another changes it" {
  var user = Typist(harbor_works())
  expect user.see("2{right}{down}g").contains("Aylin Demir (Shop Floor)")

  user.press("{down}{escape}")
  expect user.official() == harbor_works() and user.app.dialog is :closed

  user.press("g{down}\r")
  expect seat_6_and_aylin(user) == "Eva Fischer, man" and user.app.dialog is :closed

  user.press("g{up}\r")
  expect user.official() == harbor_works()
}

test "the choice starts on the present gender, and each of the three can be chosen" {
  (rank, row) = (each(0..3), each(0..3))
  var election = election_of(1, [(9, "wmd")])
  var user = Typist(election)
  screen = user.see("2{right}{down.repeat(rank)}g")
  expect Gender.all.all(gender => screen.contains("│ {gender.name} "))

  user.press("\r")
  expect user.official() == election

  user.press("g{up}{up}{down.repeat(row)}wmdjk 123qy\r")
  election.lists[0].candidates[rank].gender = Gender.all[row]
  expect user.official() == election
}
