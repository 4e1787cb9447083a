// Keeping lots, and taking them back.
import random
import ./allocation { allocate }
import ./committee { tied_lists, with_random_lots }
import ./election { Election }
import ./results { elected }
import ./samples {
  election_of, one_seat_election, random_election, random_shortfall, rehearsed_election,
}
import ./typist { Typist, down, escape }

test "correcting a list's name keeps the lot that it took part in" {
  var user = Typist(election_of(1, [(9, "w"), (9, "m")]))
  expect user.see("3ed{down}{down}\re").contains("Result")
  expect user.see("2{down}\rakers\r3 ").contains("Bakers was drawn")
}

test "a vacated seat's lot is kept like any other, and settles another departure's very same tie" {
  var user = Typist(one_seat_election(["Nils"]))
  expect user.see("3ed{down}{down}\re").contains("1 Wim")

  // East now has the seat. Once Ed departs, South and West are level for it just as before.
  user.press("2v0\r{down.repeat(3)}v30\r")
  expect user.depart("Ed").contains("West was drawn")
  expect user.see("e").contains("1 Wim") and user.official().draws.size == 1
}

// Who sits in the count that's shown, and which lists it's paused between.
fn standing(user: Typist) -> (Text, Text) {
  shown = user.app.desk.shown().election
  (elected(shown).join(" "), tied_lists(shown).join(" "))
}

test "taking back the first lot takes back the second, unless it's canceled" {
  var user = Typist(rehearsed_election())
  question = user.see("3 u")
  user.press(escape)
  expect user.official() == rehearsed_election() and standing(user) == ("Nils Wim", "")

  user.press("uyd{down}\r")
  expect standing(user) == ("Nils", "South West")
  expect question.contains("Take back the entry that North was drawn?")
  expect question.contains("1 other lot is taken back with it.")
}

test "taking back the last lot leaves the one before it" {
  var user = Typist(rehearsed_election())
  question = user.see("3   u")
  expect question.contains("Take back the entry that West was drawn?")
  expect not question.contains("other lot")
  expect user.see("y").contains("Paused") and standing(user) == ("Nils", "South West")
}

test "lots that were kept for other figures are taken back too" {
  var user = Typist(rehearsed_election())
  user.press("2{down}{down}v11\r")
  expect standing(user) == ("Wim", "North South")
  expect user.official().draws == rehearsed_election().draws
  expect user.see("3ed{down}{down}\ru").contains("2 other lots are taken back with it.")

  user.press("y2v10\r")
  expect standing(user) == ("", "North South West")
}

test "a lot that a file repeats counts once" {
  var election = rehearsed_election()
  election.draws += rehearsed_election().draws
  var user = Typist(election)
  expect user.see("3 u").contains("1 other lot is taken back with it.")
  expect not user.see("{escape}  u").contains("other lot")
}

test "in a trial, only the trial's lots are taken back" {
  var user = Typist(rehearsed_election())
  user.press("3r{down}{down}{down}\r2\rs uyd{down}\r")
  expect standing(user) == ("Nils", "South West")

  user.press(escape)
  expect standing(user) == ("Nils Wim", "") and user.official() == rehearsed_election()
}

test "once a lot is taken back, those before it stand and every later tie waits" (seed: u64) {
  var rng = random.new(seed)
  for _ in 0..4 {
    var election = if rng.below(2) == 0 {
      random_election(edit rng)
    } else {
      random_shortfall(edit rng)
    }

    // Some lots are left over from a larger council, and a file can have them in any order.
    election.draws =
      with_random_lots(Election { ..election, seats: election.seats + 1 }, edit rng).draws
    election = with_random_lots(election, edit rng)
    rng.shuffle(edit election.draws)

    steps = allocate(election).steps
    for at, step in steps {
      :drawn(draw) = step else continue
      var user = Typist(election)
      is_trial = rng.below(2) == 0
      if is_trial { user.press("3r\r{election.lists[0].votes}\r") }

      question = user.see("3s{" ".repeat(at + 1)}u")
      expect user.see("y").contains("Paused")
      expect user.app.desk.shown().count.steps == steps[..at]
        and user.app.desk.shown().count.paused_at == draw.tie

      // The same results bring up the same ties, and each has to be entered again.
      for later in steps[at..] {
        :drawn(again) = later else continue
        expect user.app.desk.shown().count.paused_at == again.tie
        user.press("ed{down.repeat(again.drawn + 1)}\r")
      }

      expect user.app.desk.shown().count.steps == steps
      expect user.app.desk.shown().election.draws.all(kept => steps.has(:drawn(kept)))
      expect not is_trial or user.official() == election

      others = election.draws.size - steps[..at + 1].count(used => used is :drawn(_))
      expect question.contains("other lot") == (others > 0)
      expect question.contains(" {others} other lot") == (others > 0)
    }
  }
}
