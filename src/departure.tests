// Recording departures, and taking them back. term.tests has who moves up.
import random
import ./allocation { allocate }
import ./committee { with_random_lots }
import ./election { Election }
import ./results { term_of }
import ./samples {
  election_of, harbor_works, one_seat_election, random_departures, with_departures,
}
import ./typist { Typist, clear_line, down, escape, left, right, up }

test "a departure is refused until its rule is named" {
  unnamed = Election { ..harbor_works(), vacancy_rule: none }
  var user = Typist(unnamed)
  expect user.see("3x").contains("First name the rule for filling a vacated seat")
  user.press("\ry")
  expect user.official() == unnamed

  expect user.see("1{down.repeat(6)}\rRule 9\r3").contains("x record a departure")
  expect user.depart("Jonas Weber").contains("Seat 1: Karl Brandt moves up for Jonas Weber")
  expect user.depart("Karl Brandt").contains("Seat 1: Sven Olsen moves up for Karl Brandt")
  expect user.official() == harbor_works(["Jonas Weber", "Karl Brandt"])
}

test "anybody who hasn't departed can be chosen, and nothing is recorded without a yes" {
  var user = Typist(harbor_works(["Jonas Weber"]))
  choices = user.see("3x")
  expect choices.contains("Karl Brandt (Shop Floor), seat 1") and not choices.contains("Jonas")

  expect user.see("{down.repeat(6)}\r").contains("Record the departure of Sven Olsen (Warehouse)?")
  user.press("\r{escape}")
  expect user.official() == harbor_works(["Jonas Weber"])
  expect user.depart("Sven Olsen").contains("Sven Olsen (Warehouse) departs, and holds no seat")
}

test "no departure is recorded during a pause or a trial, or with nobody left" {
  (election, keys, reason) = each(
    (Election { ..harbor_works(), draws: [] }, "3", "until the lot is entered"),
    (one_seat_election(["Nils"]), "3", "until the lot is entered"),
    (harbor_works(), "3r\r73\r", "can't be recorded in a trial"),
    (with_departures(["A1"], election_of(1, [(9, "w")])), "3", "No candidate is left"),
  )
  var user = Typist(election)
  expect not user.see(keys).contains("record a departure") and user.see("x").contains(reason)
  user.press("\ry")
  expect user.official() == election
    and user.app.desk.shown().election.departures == election.departures
}

test "a departure follows its person through renaming and reordering, and goes with them" {
  var user = Typist(harbor_works(["Jonas Weber", "Sven Olsen"]))
  refused = user.see("2{right}\r{clear_line}Sven Olsen\r")
  expect refused.contains("Sven Olsen is already a candidate.")

  user.press("{clear_line}Jonas Webber\r-")
  expect user.official().departures == ["Jonas Webber", "Sven Olsen"]
  expect user.see("x").contains("The departure of Jonas Webber goes too.")

  user.press("y")
  expect user.official().departures == ["Sven Olsen"]
  expect not user.see("x").contains("departure")
}

test "a list's departures go with it, and the question says so" {
  var user = Typist(harbor_works(["Karl Brandt", "Sven Olsen", "Jonas Weber"]))
  expect user.see("2x").contains("The departures of Karl Brandt and Jonas Weber go too.")

  user.press("y")
  expect user.official().departures == ["Sven Olsen"]
  expect user.official().draws == harbor_works().draws
  expect not user.see("x").contains("departure")
}

test "another gender changes the count, and with it who moved up" {
  var user = Typist(harbor_works())
  expect user.depart("Jonas Weber").contains("Seat 1: Karl Brandt moves up for Jonas Weber")

  user.press("2{right}{down.repeat(3)}g{up}\r")
  expect user.see("3e").contains("7 Karl Brandt")
  expect not user.app.desk.shown().count.steps.any(step => step is :replaced(_))
  expect user.see(left).contains("Seat 1: Marta Silva moves up for Jonas Weber")
}

test "a departure is taken back after a question, and the others are worked out afresh" {
  election = harbor_works(["Sven Olsen", "Omar Haddad", "Aylin Demir"])
  var user = Typist(election)
  question = user.see("3e{left.repeat(3)}u")
  expect question.contains("Take back the departure of Sven Olsen (Warehouse)?")
  expect question.contains("No lot goes with it.")
  user.press(escape)
  expect user.official() == election

  expect user.see("uy").contains("Seat 2: Sven Olsen moves up for Omar Haddad")
  expect user.see(" ").contains("Seat 3: Nora Klein moves up for Aylin Demir")
  expect user.official() == harbor_works(["Omar Haddad", "Aylin Demir"])
}

test "a departure's lot goes with it, and it can be taken back while it waits for one" {
  var user = Typist(one_seat_election())
  expect user.depart("Nils").contains("Paused")
  expect user.see("d{down}{down}\r ").contains("1 Wim")
  expect user.see("u").contains("1 lot goes with it.")

  result = user.see("y")
  expect result.contains("1 Nils") and user.official() == one_seat_election()
  expect user.depart("Nils").contains("Paused") and user.see("uy") == result

  _ = user.depart("Nils")
  user.press("d{down}{down}\r")
  expect user.depart("Wim").contains("1 Sam")
  expect user.depart("Sam").contains("Seat 1 stays vacant")
  expect user.see(" ").contains("Today's council: 0 of 1 seat filled")
}

test "no departure is taken back in a trial" {
  var user = Typist(harbor_works(["Marta Silva"]))
  expect not user.see("3r\r73\rs{" ".repeat(12)}").contains("undo")
  expect user.see("u").contains("A departure can't be taken back in a trial.")
  user.press("y")
  expect user.app.desk.shown().election.departures == ["Marta Silva"]
}

test "taking back a departure or its lot keeps just the lots used before it" (seed: u64) {
  var rng = random.new(seed)
  for _ in 0..4 {
    // Some lots are left over from the same departures in another order.
    var election = with_random_lots(random_departures(edit rng), edit rng)
    rng.shuffle(edit election.departures)
    election = with_random_lots(election, edit rng)
    rng.shuffle(edit election.draws)

    count = allocate(election)
    var used = Set.of(election.draws.filter(draw => count.steps.has(:drawn(draw))))
    for at, step in term_of(election).steps() {
      var user = Typist(election)
      user.app.open(:count)
      user.app.go_to(:term_step(at))
      question = user.see("u")
      user.press("y")
      expect Set.of(user.official().draws) == used and user.app.desk.shown().count == count
      match step {
        :drawn(_, draw) => {
          expect user.app.desk.shown().paused_at() == draw.tie
          expect user.official().departures == election.departures
        }
        :departed(departure) => {
          going = election.draws.size - used.size
          expect question.contains(if going == 0 { "No lot goes" } else { " {going} lot" })
          name = election.candidate(departure.leaver).name
          expect user.official().departures == election.departures.filter(other => other != name)
          if departure.draw() is some(draw) { _ = used.add(draw) }
        }
      }
    }
  }
}
