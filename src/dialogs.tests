import random
import ./allocation { allocate }
import ./committee { tied_lists, with_random_lots }
import ./election { Election }
import ./results { elected, term_of }
import ./samples {
  election_of, harbor_works, one_seat_election, random_departures, random_election,
  random_shortfall, rehearsed_election, with_departures,
}
import ./typist { Typist, down, escape, left, right }
import ./working

// Who sits in the count that's shown, and which lists it's paused between.
fn standing(user: Typist) -> (Text, Text) {
  shown = user.app.desk.shown()
  (elected(shown).join(" "), tied_lists(shown).join(" "))
}

test "taking back the first lot takes back the second, unless it's canceled" {
  var user = Typist(rehearsed_election())
  question = user.see("3 u")
  user.press(escape)
  expect user.official() == rehearsed_election() and standing(user) == ("Nils Wim", "")

  user.press("uyd{down}\r")
  expect standing(user) == ("Nils", "South West")
  expect question.contains("Take back the entry that North was drawn?")
  expect question.contains("1 other lot is taken back with it.")
}

test "taking back the last lot leaves the one before it" {
  var user = Typist(rehearsed_election())
  question = user.see("3   u")
  expect question.contains("Take back the entry that West was drawn?")
  expect not question.contains("other lot")
  expect user.see("y").contains("Paused") and standing(user) == ("Nils", "South West")
}

test "lots that were kept for other figures are taken back too" {
  var user = Typist(rehearsed_election())
  user.press("2{down}{down}v11\r")
  expect standing(user) == ("Wim", "North South")
  expect user.official().draws == rehearsed_election().draws
  expect user.see("3ed{down}{down}\ru").contains("2 other lots are taken back with it.")

  user.press("y2v10\r")
  expect standing(user) == ("", "North South West")
}

test "a lot that a file repeats counts once" {
  var election = rehearsed_election()
  election.draws += rehearsed_election().draws
  var user = Typist(election)
  expect user.see("3 u").contains("1 other lot is taken back with it.")
  expect not user.see("{escape}  u").contains("other lot")
}

test "in a trial, only the trial's lots are taken back" {
  var user = Typist(rehearsed_election())
  user.press("3r{down}{down}{down}\r2\rs uyd{down}\r")
  expect standing(user) == ("Nils", "South West")

  user.press(escape)
  expect standing(user) == ("Nils Wim", "") and user.official() == rehearsed_election()
}

test "once a lot is taken back, those before it stand and every later tie waits" (seed: u64) {
  var rng = random.new(seed)
  for _ in 0..4 {
    var election = if rng.below(2) == 0 {
      random_election(edit rng)
    } else {
      random_shortfall(edit rng)
    }

    // Some lots are left over from a larger council, and a file can have them in any order.
    election.draws =
      with_random_lots(Election { ..election, seats: election.seats + 1 }, edit rng).draws
    election = with_random_lots(election, edit rng)
    rng.shuffle(edit election.draws)

    steps = allocate(election).steps
    for at, step in steps {
      :drawn(draw) = step else continue
      var user = Typist(election)
      is_trial = rng.below(2) == 0
      if is_trial { user.press("3r\r{election.lists[0].votes}\r") }

      question = user.see("3s{" ".repeat(at + 1)}u")
      expect user.see("y").contains("Paused")
      expect user.app.desk.count.steps == steps[..at] and user.app.desk.count.paused_at == draw.tie

      // The same results bring up the same ties, and each has to be entered again.
      for later in steps[at..] {
        :drawn(again) = later else continue
        expect user.app.desk.count.paused_at == again.tie
        user.press("ed{down.repeat(again.drawn + 1)}\r")
      }

      expect user.app.desk.count.steps == steps
      expect user.app.desk.shown().draws.all(kept => steps.has(:drawn(kept)))
      expect not is_trial or user.official() == election

      others = election.draws.size - steps[..at + 1].count(used => used is :drawn(_))
      expect question.contains("other lot") == (others > 0)
      expect question.contains(" {others} other lot") == (others > 0)
    }
  }
}

test "a list to choose from has its whole name or its number, at any length" {
  var election = election_of(1, [(9, "w"), (9, "m")])
  name = "x".repeat(each(50..70)) + "A"
  election.lists[0].name = name
  var user = Typist(election)
  for keys in ["3ed{down}", "{escape}r"] {
    selected = ui.highlighted_text(user.frame(keys))
    expect selected.contains(name) or selected.contains("1 x")
  }
}

test "a departure is refused until its rule is named" {
  unnamed = Election { ..harbor_works(), vacancy_rule: none }
  var user = Typist(unnamed)
  expect user.see("3x").contains("First name the rule for filling a vacated seat")
  user.press("\ry")
  expect user.official() == unnamed

  expect user.see("1{down.repeat(6)}\rRule 9\r3").contains("x record a departure")
  expect user.depart("Jonas Weber").contains("Seat 1: Karl Brandt moves up for Jonas Weber")
  expect user.depart("Karl Brandt").contains("Seat 1: Sven Olsen moves up for Karl Brandt")
  expect user.official() == harbor_works(["Jonas Weber", "Karl Brandt"])
}

test "anybody who hasn't departed can be chosen, and nothing is recorded without a yes" {
  var user = Typist(harbor_works(["Jonas Weber"]))
  choices = user.see("3x")
  expect choices.contains("Karl Brandt (Shop Floor), seat 1") and not choices.contains("Jonas")

  expect user.see("{down.repeat(6)}\r").contains("Record the departure of Sven Olsen (Warehouse)?")
  user.press("\r{escape}")
  expect user.official() == harbor_works(["Jonas Weber"])
  expect user.depart("Sven Olsen").contains("Sven Olsen (Warehouse) departs, and holds no seat")
}

test "no departure is recorded during a pause or a trial, or with nobody left" {
  (election, keys, reason) = each(
    (Election { ..harbor_works(), draws: [] }, "3", "until the lot is entered"),
    (one_seat_election(["Nils"]), "3", "until the lot is entered"),
    (harbor_works(), "3r\r73\r", "can't be recorded in a trial"),
    (with_departures(["A1"], election_of(1, [(9, "w")])), "3", "No candidate is left"),
  )
  var user = Typist(election)
  expect not user.see(keys).contains("record a departure") and user.see("x").contains(reason)
  user.press("\ry")
  expect user.official() == election and user.app.desk.shown().departures == election.departures
}

test "a departure is taken back after a question, and the others are worked out afresh" {
  election = harbor_works(["Sven Olsen", "Omar Haddad", "Aylin Demir"])
  var user = Typist(election)
  question = user.see("3e{left.repeat(3)}u")
  expect question.contains("Take back the departure of Sven Olsen (Warehouse)?")
  expect question.contains("No lot goes with it.")
  user.press(escape)
  expect user.official() == election

  expect user.see("uy").contains("Seat 2: Sven Olsen moves up for Omar Haddad")
  expect user.see(" ").contains("Seat 3: Nora Klein moves up for Aylin Demir")
  expect user.official() == harbor_works(["Omar Haddad", "Aylin Demir"])
}

test "a departure's lot goes with it, and it can be taken back while it waits for one" {
  var user = Typist(one_seat_election())
  expect user.depart("Nils").contains("Paused")
  expect user.see("d{down}{down}\r ").contains("1 Wim")
  expect user.see("u").contains("1 lot goes with it.")

  result = user.see("y")
  expect result.contains("1 Nils") and user.official() == one_seat_election()
  expect user.depart("Nils").contains("Paused") and user.see("uy") == result

  _ = user.depart("Nils")
  user.press("d{down}{down}\r")
  expect user.depart("Wim").contains("1 Sam")
  expect user.depart("Sam").contains("Seat 1 stays vacant")
  expect user.see(" ").contains("Today's council: 0 of 1 seat filled")
}

test "no departure is taken back in a trial" {
  var user = Typist(harbor_works(["Marta Silva"]))
  expect not user.see("3r\r73\rs{" ".repeat(12)}").contains("undo")
  expect user.see("u").contains("A departure can't be taken back in a trial.")
  user.press("y")
  expect user.app.desk.shown().departures == ["Marta Silva"]
}

test "taking back a departure or its lot keeps just the lots used before it" (seed: u64) {
  var rng = random.new(seed)
  for _ in 0..4 {
    // Some lots are left over from the same departures in another order.
    var election = with_random_lots(random_departures(edit rng), edit rng)
    rng.shuffle(edit election.departures)
    election = with_random_lots(election, edit rng)
    rng.shuffle(edit election.draws)

    count = allocate(election)
    var used = Set.of(election.draws.filter(draw => count.steps.has(:drawn(draw))))
    for at, step in term_of(election).steps() {
      var user = Typist(election)
      user.app.open(:count)
      user.app.go_to(count.steps.size + 2 + at)
      question = user.see("u")
      user.press("y")
      expect Set.of(user.official().draws) == used and user.app.desk.count == count
      match step {
        :drawn(_, draw) => {
          expect user.app.desk.paused_at() == draw.tie
          expect user.official().departures == election.departures
        }
        :departed(departure) => {
          going = election.draws.size - used.size
          expect question.contains(if going == 0 { "No lot goes" } else { " {going} lot" })
          name = election.candidate(departure.leaver).name
          expect user.official().departures == election.departures.filter(other => other != name)
          if departure.draw() is some(draw) { _ = used.add(draw) }
        }
      }
    }
  }
}

test "b shows each member's substitute, and pauses nothing" {
  var user = Typist(harbor_works(["Omar Haddad"]))
  shown = user.see("3b")
  expect shown.contains("2 Sven Olsen: Eva Fischer (Warehouse)")
  expect shown.contains("7 Marta Silva: Nora Klein (Office)")

  user = Typist(one_seat_election())
  expect user.see("3b").contains("1 Nils: needs a lot between South and West")
  expect user.see("{escape}e").contains("Result: 1 of 1 seat filled")

  _ = user.depart("Nils")
  user.press("d{down}{down}\r")
  _ = user.depart("Wim")
  expect user.see("b").contains("1 Sam: nobody is waiting")

  user.press(escape)
  _ = user.depart("Sam")
  expect user.see("b").contains("Nobody sits on the council")
}

test "there are no substitutes until the rule is named, or during a pause" {
  var user = Typist(
    each(
      Election { ..harbor_works(), vacancy_rule: none },
      Election { ..harbor_works(["Jonas Weber"]), draws: [] },
      one_seat_election(["Nils"]),
    )
  )
  expect not user.see("3eb").contains("ubstitute")
}

test "the substitutes scroll to the last member, also in a short window" {
  many = "m".repeat(31)
  var user = Typist(with_departures([], election_of(30, [(900, many[..])])), (80, each(12, 16, 24)))
  expect user.see("3b").contains("1 A1: A31 (A)")
  expect user.see(down.repeat(40)).contains("30 A30: A31 (A)")
}

test "a vacated seat's lot is kept like any other, and settles another departure's very same tie" {
  var user = Typist(one_seat_election(["Nils"]))
  expect user.see("3ed{down}{down}\re").contains("1 Wim")

  // East now has the seat. Once Ed departs, South and West are level for it just as before.
  user.press("2v0\r{down.repeat(3)}v30\r")
  expect user.depart("Ed").contains("West was drawn")
  expect user.see("e").contains("1 Wim") and user.official().draws.size == 1
}

test "a substitute who rests on a lot that's still kept is said to, on screen and in print" {
  var user = Typist(one_seat_election())
  _ = user.depart("Nils")
  user.press("d{down}{down}\r2{right}xy{left}{down.repeat(3)}v30\r")
  expect user.see("3e").contains("1 Ed")
  expect user.see("b").contains("1 Ed: Wim (West), by a lot entered earlier")
  expect working.text(user.official()).contains("Ed      Wim (West), by a lot entered earlier")
}
