import random
import ./committee { with_random_lots }
import ./results { elected }
import ./samples { election_of, harbor_works, one_seat_election, random_election, with_departures }
import ./typist { Typist, down, escape, left }

fn effect_of(official_votes: Size, trial_votes: Size) -> Text {
  official = election_of(1, [(10, "m"), (official_votes, "w")])
  trial = election_of(1, [(10, "m"), (trial_votes, "w")])
  effect(CountedElection(official), CountedElection(trial))
}

expect effect_of(8, 9) == "With these figures, the same people would be elected."
expect effect_of(8, 10) == "With these figures, lots would have to be drawn."
expect effect_of(8, 11) == "With these figures, B1 (B) would be elected instead of A1 (A)."
expect effect_of(10, 11).contains("no result to compare with")

// In a council of four, B has two candidates, and A has these.
fn effect_beside(rivals: Str, official_votes: Size, trial_votes: Size) -> Text {
  official = election_of(4, [(100, rivals), (official_votes, "ww")])
  trial = election_of(4, [(100, rivals), (trial_votes, "ww")])
  effect(CountedElection(official), CountedElection(trial))
}

test "a trial names everybody who would come or go, and nobody who only changes seats" {
  expect effect_beside("mmmm", 1, 90)
    == "With these figures, B1 (B) and B2 (B) would be elected instead of A3 (A) and A4 (A)."
  expect effect_beside("mmmm", 90, 110) == "With these figures, the same people would be elected."
}

test "a trial says so if seats would fall vacant" {
  expect effect_beside("mm", 90, 0)
    == "With these figures, B1 (B) and B2 (B) would no longer be elected. "
      + "The council would have 2 members instead of 4."
  expect effect_beside("mmm", 90, 0)
    == "With these figures, A3 (A) would be elected instead of B1 (B) and B2 (B). "
      + "The council would have 3 members instead of 4."
}

test "a trial says so if vacant seats would be filled" {
  expect effect_beside("m", 0, 90)
    == "With these figures, B1 (B) and B2 (B) would be elected. "
      + "The council would have 3 members instead of 1."
}

test "a trial names each candidate on the side that the two councils put them" (seed: u64) {
  var rng = random.new(seed)
  for _ in 0..20 {
    official = with_random_lots(random_election(edit rng), edit rng)
    var trial = copy official
    for edit list in trial.lists {
      if rng.below(3) == 0 { list.votes = rng.below(4) * 5 }
    }

    trial = with_random_lots(trial, edit rng)
    (before, after) = (elected(official), elected(trial))
    said = effect(CountedElection(official), CountedElection(trial))
    (first, rest) = said.cut_text("would be elected")
    (coming, going) = if rest is some(others) { (first, others) } else { ("", first) }
    for name in trial.lists.flat_map(list => list.candidates.map(candidate => candidate.name)) {
      expect coming.contains(name) == (after.has(name) and not before.has(name))
      expect going.contains(name) == (before.has(name) and not after.has(name))
    }
  }
}

test "figures add up in a trial, and Esc brings the real count back" {
  election = election_of(1, [(10, "m"), (8, "w")])
  var user = Typist(election)
  real = user.see("3e")
  trial = user.see("r\r7\rr{down}\r11\r")
  expect trial.contains("TRIAL RECOUNT: A 7 (was 10) and B 11 (was 8)")
  expect trial.contains("B1 (B) would be elected") and trial.contains("11 [1]")
  expect user.official() == election
  expect user.see(escape) == real
}

test "a figure that's refused starts no trial" {
  var user = Typist(election_of(1, [(10, "m")]))
  expect user.see("3r\rten\r").contains("in digits only") and user.app.desk.trial is none
}

test "lots that are entered or taken back in a trial leave the real ones alone" {
  var user = Typist(election_of(1, [(10, "m"), (10, "w"), (3, "w")]))
  user.press("3ed{down}\r")
  drawn = user.official()
  expect user.see("r{down}{down}\r4\r").contains("the same people")
  expect user.see("s uyd{down}{down}\re").contains("B1 (B) would be elected")
  expect user.see("{escape}s ").contains("A was drawn") and user.official() == drawn
}

test "another screen ends the trial, so what's entered there is real" {
  var user = Typist(election_of(1, [(10, "m"), (8, "w")]))
  user.press("3r\r7\r2{down}v9\r")
  expect user.official() == election_of(1, [(10, "m"), (9, "w")])
  expect not user.see("3").contains("TRIAL")
}

fn trial_effect(user: Typist) -> Text { user.app.desk.comparison()?.effect else "there's no trial" }

test "a trial applies the same departures, and compares who sits after them" {
  var user = Typist(harbor_works())
  expect user.depart("Marta Silva").contains("Seat 7: Eva Fischer moves up for Marta Silva")
  expect user.see("r{down}{down}\r40\r").contains("Today's council: 7 of 7")
  expect user.see("").contains("With these figures")
  expect trial_effect(user)
    == "With these figures, and after the departures, the same people would sit."

  user.press("x\ry{left}uy")
  expect user.app.desk.shown().election.departures == ["Marta Silva"]
  expect user.official() == harbor_works(["Marta Silva"])

  expect user.see("2{down}{down}v40\r3e{left}")
    .contains("Marta Silva (Shop Floor) departs, and holds no seat")
  result = user.see(left)
  expect result.contains("Result") and result.contains("7 Eva Fischer")
}

test "a trial that elects the same people can have somebody else move up" {
  var user = Typist(with_departures(["A1"], election_of(1, [(30, "m"), (10, "m"), (9, "w")])))
  user.press("3r{down}{down}\r11\r")
  expect trial_effect(user).ends_with("C1 (C) would sit instead of B1 (B).")

  user.press("r{down}\r0\rr{down}{down}\r0\r")
  expect trial_effect(user)
    .ends_with("B1 (B) would no longer sit. The council would have 0 members instead of 1.")
}

test "a departure's lot in a trial stays in the trial" {
  election = one_seat_election(["Nils"])
  var user = Typist(election)
  user.press("3r\r31\r")
  expect trial_effect(user) == "With these figures, lots would have to be drawn."

  expect user.see("d{down}\re").contains("1 Sam") and user.official() == election
  expect trial_effect(user).contains("no council of today to compare with")
  expect user.see(escape).contains("Paused")
}
