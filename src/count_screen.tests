import random
import ./allocation { allocate }
import ./samples { election_of, eventful_election, members, random_election, with_random_lots }
import ./typist { Typist, down, escape, left, right }

test "each key shows one more step, or one fewer" {
  var user = Typist(eventful_election())
  expect user.see("3{left}").contains("The council has 4 seats")

  first = user.see(" ")
  expect first.contains("Seat 1 goes to A1 (A)") and first.contains("120 [1]")
  expect first.contains("Council: 1 of 4") and not first.contains("B1")

  third = user.see(" {right}")
  expect third.contains("A has no candidate left") and third.contains("60 x")
  expect user.see("{left}{left}") == first and user.see("es ") == first
}

test "no stepping gets past a deciding tie" {
  var user = Typist(eventful_election())
  paused = user.see("3" + each("e", "e \r{right}", "ed\r\r{escape}", " ".repeat(20)))
  expect paused.contains("Paused: the committee has to draw lots")
  expect paused.contains("Council: 3 of 4")
}

test "the count goes on once the draw is entered, and pauses again if it's taken back" {
  var user = Typist(eventful_election())
  expect user.see("3ed{down}{down}\r").contains("The committee drew lots, and D was drawn")
  expect user.see(" ").contains("Seat 4 goes to D1 (D)")
  expect user.see("{left}uy").contains("Paused")
  expect user.official() == eventful_election()

  expect user.see("d{down}\r   ").contains("Seat 4: B4 replaces B2, under Rule 1")
  expect user.see("e").contains("Result: 4 of 4 seats filled, minimum met")
}

test "the count follows a change of votes" {
  var user = Typist(eventful_election())
  expect user.see("3e2v70\r3 ").contains("Seat 1 goes to B1 (B)")
}

test "tables that are too large for the screen follow the step, and can be paged" {
  many = "m".repeat(40)
  var user = Typist(
    election_of(35, List.filled_by(12, list => (if list == 11 { 7000 } else { 100 }, many[..])))
  )
  last = user.see("3e{left}")
  expect last.contains("200 [35]") and last.contains("35 L35")

  turned = user.see("l")
  expect turned.contains("2 6/7") and not turned.contains("[35]")
}

// The names in the panel on the right, which is the council's.
fn members_on(screen: Str) -> List<Text> {
  screen.lines().filter_map(line => {
    (_, panel) = line.cut_text("││")
    "{try (try panel).words().get(1)}"
  })
}

test "each step shows who sits by then, and the last shows the council" (seed: u64) {
  var rng = random.new(seed)
  election = with_random_lots(random_election(edit rng), edit rng)
  count = allocate(election)
  var user = Typist(election), seated = List<Text>()
  expect members_on(user.see("3")).is_empty()
  for step in count.steps {
    match step {
      :awarded(award) => seated.push(election.candidate(award.seat.holder).name)
      :replaced(change) => seated[change.index] = election.candidate(change.after.holder).name
      else => {}
    }

    expect members_on(user.see(" ")) == seated
  }

  expect members_on(user.see("e")).join(" ") == members(election, count)
}

test "the council follows the step, also when the keys for the table need another line" {
  many = "m".repeat(16)
  election = election_of(16, [(7000, many[..]), (each(1, 1300), many[..])])
  var user = Typist(election, (80 + 5 * each(0..8), 24))
  user.press("3")
  for seat in allocate(election).council.seats {
    expect members_on(user.see(" ")).has(election.candidate(seat.holder).name)
  }
}
