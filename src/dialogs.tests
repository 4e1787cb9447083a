import ./samples { members, rehearsed_election, tied_lists }
import ./typist { Typist, down, escape }

// Who sits in the count that's shown, and which lists it's paused between.
fn standing(user: Typist) -> (Text, Text) {
  desk = user.app.desk
  (members(desk.shown(), desk.count), tied_lists(desk.count))
}

test "taking back the first lot takes back the second, unless it's canceled" {
  var user = Typist(rehearsed_election())
  question = user.see("3 u")
  user.press(escape)
  expect user.official() == rehearsed_election() and standing(user) == ("Nils Wim", "")

  user.press("uyd{down}\r")
  expect standing(user) == ("Nils", "South West")
  expect question.contains("Take back the entry that North was drawn?")
  expect question.contains("1 other lot is taken back with it.")
}

test "taking back the last lot leaves the one before it" {
  var user = Typist(rehearsed_election())
  question = user.see("3   u")
  expect question.contains("Take back the entry that West was drawn?")
  expect not question.contains("other lot")
  expect user.see("y").contains("Paused") and standing(user) == ("Nils", "South West")
}

test "lots that were kept for other figures are taken back too" {
  var user = Typist(rehearsed_election())
  user.press("2{down}{down}v11\r")
  expect standing(user) == ("Wim", "North South")
  expect user.official().draws == rehearsed_election().draws
  expect user.see("3ed{down}{down}\ru").contains("2 other lots are taken back with it.")

  user.press("y2v10\r")
  expect standing(user) == ("", "North South West")
}

test "in a trial, only the trial's lots are taken back" {
  var user = Typist(rehearsed_election())
  user.press("3r{down}{down}{down}\r2\rs uyd{down}\r")
  expect standing(user) == ("Nils", "South West")

  user.press(escape)
  expect standing(user) == ("Nils Wim", "") and user.official() == rehearsed_election()
}
