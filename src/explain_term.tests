import ./committee { draw_list }
import ./results { term_of }
import ./samples { harbor_works, one_seat_election }

fn explained(election: Election) -> List<Text> {
  term_of(election).steps().map(taken => {
    told = step(election, taken)
    "{told.headline}. {told.detail}"
  })
}

test "a step says when the minimum decides who counts" {
  told = explained(harbor_works(["Aylin Demir", "Marta Silva", "Nora Klein"]))
  expect told[0]
    == "Seat 3: Eva Fischer moves up for Aylin Demir, under Rule 9. "
      + "Aylin Demir (Shop Floor) departs. The remaining members fall short of the minimum, so only "
      + "women count. Shop Floor has no woman waiting. Of the lists that have one, Warehouse has the "
      + "highest unused quotient, 36 ÷ 2 = 18, and Eva Fischer is its first."
  expect told[2]
    == "Seat 7: Kim Berger moves up for Nora Klein, under Rule 9. "
      + "Nora Klein (Office) departs. The remaining members fall short of the minimum, but no woman "
      + "is waiting. Kim Berger is the first candidate waiting on the same list."
}

test "a step says so if the leaver holds no seat" {
  expect explained(harbor_works(["Sven Olsen"])) == [
    "Sven Olsen (Warehouse) departs, and holds no seat. "
      + "No seat changes. Sven Olsen just stops waiting, and won't move up under Rule 9.",
  ]
  expect explained(one_seat_election(["Ed"]))[0].contains("Ed is on a list without votes")
}

test "a lot says which departure it's for, and a vacant seat says why" {
  var election = one_seat_election(["Nils", "Wim", "Sam"])
  lot = "Nils (North) departs from seat 1, which is filled under Rule 9. North has no candidate "
    + "waiting. South (10 ÷ 1 = 10) and West (10 ÷ 1 = 10) are exactly level, and only 1 of them "
    + "can have the seat. The list that's drawn fills the vacated seat."
  expect explained(election) == ["Paused: the committee has to draw lots. {lot}"]

  draw_list(edit election, "West")
  told = explained(election)
  expect told[0] == "The committee drew lots, and West was drawn. {lot}"
  expect told[1].contains("West was drawn with the highest unused quotient, 10 ÷ 1 = 10, and Wim")
  expect told[3]
    == "Seat 1 stays vacant, under Rule 9. "
      + "Sam (South) departs. Nobody is waiting on a list that received votes."
}
