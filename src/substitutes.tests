// The substitutes, on the screen and in print.
import random
import ./committee { with_random_lots }
import ./election { Election }
import ./explain
import ./results { sitting, term_of, vacant }
import ./samples {
  election_of, harbor_works, one_seat_election, random_departures, with_departures,
}
import ./typist { Typist, down, escape, left, right }
import ./working

test "b shows each member's substitute, and pauses nothing" {
  var user = Typist(harbor_works(["Omar Haddad"]))
  shown = user.see("3b")
  expect shown.contains("2 Sven Olsen: Eva Fischer (Warehouse)")
  expect shown.contains("7 Marta Silva: Nora Klein (Office)")

  user = Typist(one_seat_election())
  expect user.see("3b").contains("1 Nils: needs a lot between South and West")
  expect user.see("{escape}e").contains("Result: 1 of 1 seat filled")

  _ = user.depart("Nils")
  user.press("d{down}{down}\r")
  _ = user.depart("Wim")
  expect user.see("b").contains("1 Sam: nobody is waiting")

  user.press(escape)
  _ = user.depart("Sam")
  expect user.see("b").contains("Nobody sits on the council")
}

test "there are no substitutes until the rule is named, or during a pause" {
  var user = Typist(
    each(
      Election { ..harbor_works(), vacancy_rule: none },
      Election { ..harbor_works(["Jonas Weber"]), draws: [] },
      one_seat_election(["Nils"]),
    )
  )
  expect not user.see("3eb").contains("ubstitute")
}

test "the substitutes scroll to the last member, also in a short window" {
  many = "m".repeat(31)
  var user = Typist(with_departures([], election_of(30, [(900, many[..])])), (80, each(12, 16, 24)))
  expect user.see("3b").contains("1 A1: A31 (A)")
  expect user.see(down.repeat(40)).contains("30 A30: A31 (A)")
}

// The last column of the table of substitutes.
fn printed_substitutes(election: Election) -> List<Text> {
  listed = working.text(election).cut_text("  Substitute\n").1 else return []
  listed.lines().map(row => "{(row.split_text("  ").last() else "").trim()}")
}

test "each member's substitute is printed, with or without departures" {
  (karl, sven, eva) =
    ("Karl Brandt (Shop Floor)", "Sven Olsen (Warehouse)", "Eva Fischer (Warehouse)")
  (kim, nora) = ("Kim Berger (Office)", "Nora Klein (Office)")
  expect printed_substitutes(harbor_works()) == [karl, sven, eva, sven, kim, karl, eva]
  expect printed_substitutes(harbor_works(["Omar Haddad"]))
    == [karl, eva, nora, eva, kim, karl, nora]
  expect printed_substitutes(one_seat_election()) == ["needs a lot between South and West"]
}

test "a substitute is whoever moves up if that member does depart next" (seed: u64) {
  var rng = random.new(seed)
  var election = with_random_lots(random_departures(edit rng), edit rng)

  // The lots of the departures that are dropped here stay, and apply if their ties come up.
  election.departures.truncate(rng.below(election.departures.size + 1))
  members = sitting(election).filter(name => name != vacant)
  listed = printed_substitutes(election)
  expect listed.size == members.size
  for row, member in members {
    next = term_of(with_departures(election.departures + [member], election))
    departure = next.departures.last() else panic("somebody departed")
    if departure.open_tie() is some(tie) {
      expect listed[row]
        == "needs a lot between {explain.series(tie.entrants.map(entrant => entrant.list))}"
    } else if departure.vacancy?.after() is some(seat) {
      expect listed[row].starts_with(explain.person(election, seat.holder))
      expect listed[row].contains("lot") == (departure.draw() is not none)
    } else {
      expect listed[row] == "nobody is waiting"
    }
  }
}

test "a substitute who rests on a lot that's still kept is said to, on screen and in print" {
  var user = Typist(one_seat_election())
  _ = user.depart("Nils")
  user.press("d{down}{down}\r2{right}xy{left}{down.repeat(3)}v30\r")
  expect user.see("3e").contains("1 Ed")
  expect user.see("b").contains("1 Ed: Wim (West), by a lot entered earlier")
  expect working.text(user.official()).contains("Ed      Wim (West), by a lot entered earlier")
}
