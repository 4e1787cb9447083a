import ./allocation { allocate }
import ./samples { election_of }
import ./typist { Typist, down, escape }

fn effect_of(official_votes: Size, trial_votes: Size) -> Text {
  official = election_of(1, [(10, "m"), (official_votes, "w")])
  effect(official, allocate(official), allocate(election_of(1, [(10, "m"), (trial_votes, "w")])))
}

expect effect_of(8, 9) == "With these figures, the same people would be elected."
expect effect_of(8, 10) == "With these figures, lots would have to be drawn."
expect effect_of(8, 11) == "With these figures, B1 (B) would be elected instead of A1 (A)."
expect effect_of(10, 11).contains("no result to compare with")

test "figures add up in a trial, and Esc brings the real count back" {
  election = election_of(1, [(10, "m"), (8, "w")])
  var user = Typist(election)
  real = user.see("3e")
  trial = user.see("r\r7\rr{down}\r11\r")
  expect trial.contains("TRIAL RECOUNT: A 7 (was 10) and B 11 (was 8)")
  expect trial.contains("B1 (B) would be elected") and trial.contains("11 [1]")
  expect user.official() == election
  expect user.see(escape) == real
}

test "a figure that's refused starts no trial" {
  var user = Typist(election_of(1, [(10, "m")]))
  expect user.see("3r\rten\r").contains("in digits only") and user.app.desk.trial is none
}

test "lots that are entered or taken back in a trial leave the real ones alone" {
  var user = Typist(election_of(1, [(10, "m"), (10, "w"), (3, "w")]))
  user.press("3ed{down}\r")
  drawn = user.official()
  expect user.see("r{down}{down}\r4\r").contains("the same people")
  expect user.see("s uyd{down}{down}\re").contains("B1 (B) would be elected")
  expect user.see("{escape}s ").contains("A was drawn") and user.official() == drawn
}

test "another screen ends the trial, so what's entered there is real" {
  var user = Typist(election_of(1, [(10, "m"), (8, "w")]))
  user.press("3r\r7\r2{down}v9\r")
  expect user.official() == election_of(1, [(10, "m"), (9, "w")])
  expect not user.see("3").contains("TRIAL")
}
