import random
import ./allocation { allocate }
import ./committee { with_random_lots }
import ./results { elected, sitting, term_of, vacant }
import ./samples {
  election_of, eventful_election, harbor_works, one_seat_election, random_departures,
  random_election, with_departures,
}
import ./typist { Typist, down, escape, left, right }

test "each key shows one more step, or one fewer" {
  var user = Typist(eventful_election())
  expect user.see("3{left}").contains("The council has 4 seats")

  first = user.see(" ")
  expect first.contains("Seat 1 goes to A1 (A)") and first.contains("120 [1]")
  expect first.contains("Council: 1 of 4") and not first.contains("B1")

  third = user.see(" {right}")
  expect third.contains("A has no candidate left") and third.contains("60 x")
  expect user.see("{left}{left}") == first and user.see("es ") == first
}

test "no stepping gets past a deciding tie" {
  var user = Typist(eventful_election())
  paused = user.see("3" + each("e", "e \r{right}", "ed\r\r{escape}", " ".repeat(20)))
  expect paused.contains("Paused: the committee has to draw lots")
  expect paused.contains("Council: 3 of 4")
}

test "the count goes on once the draw is entered, and pauses again if it's taken back" {
  var user = Typist(eventful_election())
  expect user.see("3ed{down}{down}\r").contains("The committee drew lots, and D was drawn")
  expect user.see(" ").contains("Seat 4 goes to D1 (D)")
  expect user.see("{left}uy").contains("Paused")
  expect user.official() == eventful_election()

  expect user.see("d{down}\r   ").contains("Seat 4: B4 replaces B2, under Rule 1")
  expect user.see("e").contains("Result: 4 of 4 seats filled, minimum met")
}

test "the count follows a change of votes" {
  var user = Typist(eventful_election())
  expect user.see("3e2v70\r3 ").contains("Seat 1 goes to B1 (B)")
}

test "tables that are too large for the screen follow the step, and can be paged" {
  many = "m".repeat(40)
  var user = Typist(
    election_of(35, List.filled_by(12, list => (if list == 11 { 7000 } else { 100 }, many[..])))
  )
  last = user.see("3e{left}")
  expect last.contains("200 [35]") and last.contains("35 L35")

  turned = user.see("l")
  expect turned.contains("2 6/7") and not turned.contains("[35]")
}

// The names in the panel on the right, which is the council's.
fn members_on(screen: Str) -> List<Text> {
  screen.lines().filter_map(line => {
    (_, panel) = line.cut_text("││")
    "{try (try panel).words().get(1)}"
  })
}

test "each step shows who sits by then, and the last shows the council" (seed: u64) {
  var rng = random.new(seed)
  election = with_random_lots(random_election(edit rng), edit rng)
  count = allocate(election)
  var user = Typist(election), seated = List<Text>()
  expect members_on(user.see("3")).is_empty()
  for step in count.steps {
    match step {
      :awarded(award) => seated.push(election.candidate(award.seat.holder).name)
      :replaced(change) => seated[change.index] = election.candidate(change.after.holder).name
      else => {}
    }

    expect members_on(user.see(" ")) == seated
  }

  expect members_on(user.see("e")) == elected(election)
}

test "the council follows the step, also when the keys for the table need another line" {
  many = "m".repeat(16)
  election = election_of(16, [(7000, many[..]), (each(1, 1300), many[..])])
  var user = Typist(election, (80 + 5 * each(0..8), 24))
  user.press("3")
  for member in elected(election) { expect members_on(user.see(" ")).has(member) }
}

test "the election's steps stay as they are, and the departures follow its result" {
  var before = Typist(harbor_works()), user = Typist(harbor_works(["Jonas Weber", "Karl Brandt"]))
  for keys in ["3"] + List<Str>.filled(before.last_position() - 1, " ") {
    expect user.see(keys) == before.see(keys)
  }

  result = user.see(" ")
  expect result.contains("Result: 7 of 7 seats filled") and result.contains("1 Jonas Weber")

  first = user.see(" ")
  expect first.contains("Seat 1: Karl Brandt moves up for Jonas Weber, under Rule 9")
  expect first.contains("Departures: step 1 of 2") and first.contains("72 [1]")

  second = user.see(" ")
  expect second.contains("1 Sven Olsen") and second.contains("72 <1>") and second.contains("18 [1]")
  expect second.contains("<n> vacated it") and second.contains("x no candidate")

  today = user.see(" ")
  expect today.contains("Today's council: 7 of 7 seats filled, minimum met")
  expect user.see(" ") == today and user.see("se") == today
}

test "a departure's lot pauses the steps, and is entered and taken back like any other" {
  var user = Typist(one_seat_election(["Nils", "Wim"]))
  paused = user.see("3e")
  expect paused.contains("Paused") and paused.contains("Nils (North) departs from seat 1")
  expect paused.contains("Council: 0 of 1") and paused.contains("1 (vacant)")
  expect user.see(" ") == paused

  expect user.see("d{down}{down}\r").contains("The committee drew lots, and West was drawn")
  expect user.see(" ").contains("Seat 1: Wim moves up for Nils")
  expect user.see(" ").contains("Seat 1: Sam moves up for Wim")
  expect user.see("{left}{left}uy") == paused
  expect user.official() == one_seat_election(["Nils", "Wim"])
}

test "departures stay when the election's lot is taken back, and are worked out afresh" {
  var user = Typist(harbor_works(["Jonas Weber"]))
  paused = user.see("3{" ".repeat(8)}uy")
  expect paused.contains("Paused") and user.see("e ") == paused

  expect user.see("d{down}{down}\r ").contains("Seat 7 goes to Sven Olsen")
  expect user.see("  ").contains("Seat 7: Eva Fischer replaces Sven Olsen")
  expect user.see("  ").contains("Seat 1: Karl Brandt moves up for Jonas Weber")
}

test "each departure's step shows who sits by then" (seed: u64) {
  var rng = random.new(seed)
  election = with_random_lots(random_departures(edit rng), edit rng)
  var user = Typist(election)
  user.press("3{" ".repeat(timeline.position_of(user.app.desk.shown(), :ending))}")
  for turn, departure in term_of(election).departures {
    if departure.draw() is not none { expect members_on(user.see(" ")).has(vacant) }

    so_far = with_departures(election.departures[..turn + 1], election)
    expect members_on(user.see(" ")) == sitting(so_far)
  }
}
