import random
import ./allocation { allocate }
import ./election { Election }
import ./samples {
  eventful_election, harbor_works, one_seat_election, random_departures, random_election,
  with_random_lots,
}
import ./term { term_after }
import ./typist { Typist, down, escape, right }

// Presses any key that works at the moment, other than q, or answers the prompt. Returns what the
// real election has to be afterwards, if a trial was running.
fn press_at_random(edit user: Typist, edit rng: random.Rng) -> Election {
  var real = user.official()
  answers = ["0\r", "2\r", "6\r", "12\r", "A1\r", "Ann\r"]
  if user.app.dialog is :prompt(_) and rng.below(3) > 0 {
    user.press(answers[rng.below(answers.size)])
  } else {
    events = user.session.active_events().filter(event => event is not :key(:char('q'), _))
    event = events[rng.below(events.size)]
    if user.app.dialog is :adoption(_) and event is :key(:char('y'), _) {
      for index, list in user.app.desk.shown().lists { real.lists[index].votes = list.votes }
    }

    user.session.send_event(event)
    user.press("")
  }

  real
}

test "whatever is pressed, the election stays valid and the count is up to date" (seed: u64) {
  var rng = random.new(seed)
  var user = Typist(random_election(edit rng))
  user.press("{1 + rng.below(3)}")
  for _ in 0..60 {
    _ = press_at_random(edit user, edit rng)
    expect user.official().validate() succeeds
    expect user.app.desk.count == allocate(user.app.desk.shown())
    expect user.app.position <= user.app.last_position()
    expect user.app.desk.trial is none or user.app.screen is :count
  }
}

test "in a trial, only a yes to adopting changes the real election, and only its votes" (
  seed: u64,
) {
  var rng = random.new(seed)
  var user = Typist(with_random_lots(eventful_election(), edit rng))
  for _ in 0..40 {
    // This figure keeps the real count's tie, so that its lot can be taken back and entered again.
    figure = if user.official().lists[0].votes == 121 { 122 } else { 121 }
    if user.app.desk.trial is none {
      real = user.official()
      expect user.see("3r\r{figure}\r").contains("TRIAL RECOUNT") and user.official() == real
    }

    expected = press_at_random(edit user, edit rng)
    expect user.official() == expected
  }
}

test "every screen can be drawn at any size" (columns: u8, rows: u8) {
  var user = Typist(eventful_election(), (Int(columns), Int(rows)))
  for keys in [
    "\r",
    "{escape}2x",
    "{escape}{right}g",
    "{escape}3",
    "led",
    "{down}\r",
    "r\r9223372036854775807\r",
    "l",
    "a",
    "{down}y",
  ] {
    expect user.see(keys).lines().size <= max(Int(rows), 1)
  }
}

test "whatever is pressed, the departures stay valid and up to date, and out of a trial" (
  seed: u64,
) {
  var rng = random.new(seed)
  var user = Typist(random_departures(edit rng))
  user.press(["1", "2", "3e", "3e"][rng.below(4)])
  for _ in 0..60 {
    was_trial = user.app.desk.trial is not none
    expected = press_at_random(edit user, edit rng)
    shown = user.app.desk.shown()
    expect user.official().validate() succeeds and shown.departures == user.official().departures
    fresh = term_after(shown, allocate(shown))
    expect user.app.desk.term?.departures == fresh?.departures
    expect user.app.desk.term?.roster.seats == fresh?.roster.seats
    expect user.app.position <= user.app.last_position()
    expect not was_trial or user.official() == expected
  }
}

test "the departures and their questions can be drawn at any size" (columns: u8, rows: u8) {
  for election in [harbor_works(["Jonas Weber"]), one_seat_election()] {
    var user = Typist(election, (Int(columns), Int(rows)))
    for keys in ["3b", "{escape}x", "\r", "y", "u", "{escape}ed"] {
      expect user.see(keys).lines().size <= max(Int(rows), 1)
    }
  }
}

fn genders(election: Election) -> Map<Text, Text> {
  Map.of(election.people(), person => {
    (election.candidate(person).name, "{election.candidate(person).gender.name}")
  })
}

test "whatever name is typed, and wherever, nobody's gender changes" (seed: u64) {
  var rng = random.new(seed)
  letters = "abcdefghijklmnoprstuvwxyzGJKMWDäß -'.".char_list()
  for place in ["1", "2", "3", "2{right}", "2{down}{down}{down}{right}"] {
    for first in letters {
      var user = Typist(harbor_works())
      user.press("{place}{down.repeat(rng.below(3))}")
      before = genders(user.official())
      rest = List.filled_by(rng.below(5), _ => "{letters[rng.below(letters.size)]}")
      user.press("{first}{rest.join("")}\r")
      for name, gender in genders(user.official()) {
        expect not before.has(name) or before.get(name) == gender
      }
    }
  }
}
