import random
import ./allocation { allocate }
import ./committee { with_random_lots }
import ./election { Election }
import ./lots { Draw, Entrant, Tie }
import ./samples {
  election_of, eventful_election, harbor_works, one_seat_election, random_departures,
  random_election, with_departures, with_minimum,
}
import ./term { term_after }
import ./typist { Typist, down, escape, left, right, up }
import ./working

// Presses any key that works at the moment, other than q, or answers the prompt. Returns what the
// real election has to be afterwards, if a trial was running.
fn press_at_random(edit user: Typist, edit rng: random.Rng) -> Election {
  var real = user.official()
  answers = ["0\r", "2\r", "6\r", "12\r", "A1\r", "Ann\r"]
  if user.app.dialog is :prompt(_) and rng.below(3) > 0 {
    user.press(answers[rng.below(answers.size)])
  } else {
    events = user.session.active_events().filter(event => event is not :key(:char('q'), _))
    event = events[rng.below(events.size)]
    if user.app.dialog is :adoption(_) and event is :key(:char('y'), _) {
      for index, list in user.app.desk.shown().election.lists {
        real.lists[index].votes = list.votes
      }
    }

    user.session.send_event(event)
    user.press("")
  }

  real
}

test "whatever is pressed, the election stays valid and the count is up to date" (seed: u64) {
  var rng = random.new(seed)
  var user = Typist(random_election(edit rng))
  user.press("{1 + rng.below(3)}")
  for _ in 0..60 {
    _ = press_at_random(edit user, edit rng)
    expect user.official().validate() succeeds
    expect user.app.desk.shown().count == allocate(user.app.desk.shown().election)
    expect user.app.position <= user.last_position()
    expect user.app.desk.trial is none or user.app.screen is :count
  }
}

test "in a trial, only a yes to adopting changes the real election, and only its votes" (
  seed: u64,
) {
  var rng = random.new(seed)
  var user = Typist(with_random_lots(eventful_election(), edit rng))
  for _ in 0..40 {
    // This figure keeps the real count's tie, so that its lot can be taken back and entered again.
    figure = if user.official().lists[0].votes == 121 { 122 } else { 121 }
    if user.app.desk.trial is none {
      real = user.official()
      expect user.see("3r\r{figure}\r").contains("TRIAL RECOUNT") and user.official() == real
    }

    expected = press_at_random(edit user, edit rng)
    expect user.official() == expected
  }
}

test "every screen can be drawn at any size" (columns: u8, rows: u8) {
  var user = Typist(eventful_election(), (Int(columns), Int(rows)))
  for keys in [
    "\r",
    "{escape}2x",
    "{escape}{right}g",
    "{escape}3",
    "led",
    "{down}\r",
    "r\r9223372036854775807\r",
    "l",
    "a",
    "{down}y",
  ] {
    expect user.see(keys).lines().size <= max(Int(rows), 1)
  }
}

test "whatever is pressed, the departures stay valid and up to date, and out of a trial" (
  seed: u64,
) {
  var rng = random.new(seed)
  var user = Typist(random_departures(edit rng))
  user.press(["1", "2", "3e", "3e"][rng.below(4)])
  for _ in 0..60 {
    was_trial = user.app.desk.trial is not none
    expected = press_at_random(edit user, edit rng)
    shown = user.app.desk.shown().election
    expect user.official().validate() succeeds and shown.departures == user.official().departures
    fresh = term_after(shown, allocate(shown))
    expect user.app.desk.shown().term?.departures == fresh?.departures
    expect user.app.desk.shown().term?.roster.seats == fresh?.roster.seats
    expect user.app.position <= user.last_position()
    expect not was_trial or user.official() == expected
  }
}

test "the departures and their questions can be drawn at any size" (columns: u8, rows: u8) {
  for election in [harbor_works(["Jonas Weber"]), one_seat_election()] {
    var user = Typist(election, (Int(columns), Int(rows)))
    for keys in ["3b", "{escape}x", "\r", "y", "u", "{escape}ed"] {
      expect user.see(keys).lines().size <= max(Int(rows), 1)
    }
  }
}

fn genders(election: Election) -> Map<Text, Text> {
  Map.of(election.people(), person => {
    (election.candidate(person).name, "{election.candidate(person).gender.name}")
  })
}

test "whatever name is typed, and wherever, nobody's gender changes" (seed: u64) {
  set_time_limit(120s)
  var rng = random.new(seed)
  letters = "abcdefghijklmnoprstuvwxyzGJKMWDäß -'.".char_list()
  place = ["1", "2", "3", "2{right}", "2{down}{down}{down}{right}"][rng.below(5)]
  for first in letters {
    var user = Typist(harbor_works())
    user.press("{place}{down.repeat(rng.below(3))}")
    before = genders(user.official())
    rest = List.filled_by(rng.below(5), _ => "{letters[rng.below(letters.size)]}")
    user.press("{first}{rest.join("")}\r")
    for name, gender in genders(user.official()) {
      expect not before.has(name) or before.get(name) == gender
    }
  }
}

fn has_separator(text: Str) -> Bool {
  chars = text.char_list()
  List.filled_by(max(chars.size - 2, 0), at => at).any(at => {
    chars[at].is_digit() and chars[at + 1] is ',' | '.' | '\'' and chars[at + 2].is_digit()
  })
}

// Its votes, seats, minimum, members, vacant seats and kept lots all number over a thousand.
fn election_of_thousands() -> Election {
  many = "m".repeat(1100)
  var election = with_minimum(2200, election_of(2200, [(1_234_567, many[..]), (1001, "m")]))
  for votes in 2001..=3100 {
    entrants: List<Entrant> = [
      Entrant { list: "A", votes, divisor: 1 },
      Entrant { list: "B", votes, divisor: 1 },
    ]
    election.draws.push(Draw { tie: Tie { stake: :wins_seat, places: 1, entrants }, drawn: 0 })
  }

  with_departures(["A1"], election)
}

test "no number has a thousands separator, on any screen or in print" {
  var user = Typist(election_of_thousands())
  expect not has_separator(working.text(user.official()))

  back = left.repeat(3)
  for (keys, expected) in [
    ("1", "2200"),
    ("2", "1234567"),
    ("3", "has 2200 seats"),
    ("e", "1100 of 2200 seats"),
    ("{left}u", "1100 lots go"),
    ("{escape}{back}", "2200 seats short"),
    ("{left}", "1099 seats stay vacant"),
    ("r{down}\r0\ra", "1099 members"),
    (
      "{escape}{escape}1{down}{down}{down}\r0\r{up}{up}\r1\r2v1001\r3ed{down}\ru",
      "1100 other lots",
    ),
  ] {
    screen = user.see(keys[..])
    expect not has_separator(screen) and screen.contains(expected)
  }
}
