// Adopting a trial recount.
import random
import ./allocation { allocate }
import ./committee { tied_lists, with_random_lots }
import ./election { Election }
import ./results { elected, sitting }
import ./samples { election_of, harbor_works, one_seat_election, random_departures }
import ./typist { Typist, down, escape, left }

const drivers = 1
const warehouse = 2
const office = 3

// The rows of the question that are in sight, on a screen of 80 columns.
fn question_rows(screen: Str) -> List<Text> {
  lines = screen.lines()
  top = lines.find_where(line => line.contains("Make these the real figures?")) else return []
  keys = lines.find_where(line => line.contains("│ y yes")) else panic("the keys are out of sight")
  lines[top + 1..keys - 1].map(line => {
    line.char_list()[10..70].map(char => "{char}").join("").replace("┃", "").trim()
  })
}

fn question(screen: Str) -> Text { question_rows(screen).filter(row => row != "").join(" ") }

fn real_votes(user: Typist) -> List<Int> { user.official().lists.map(list => list.votes) }

test "a asks about a trial's figure, Esc goes back to the trial, and y adopts it" {
  var user = Typist(harbor_works())
  trial = user.recount(warehouse, 40)
  expect question(user.see("a"))
    == "Warehouse 40 (was 36) With these figures, Eva Fischer (Warehouse) would be elected "
      + "instead of Marta Silva (Shop Floor)."
  expect user.see(escape) == trial and user.official() == harbor_works()

  adopted = user.see("ay")
  expect not adopted.contains("TRIAL") and real_votes(user) == [72, 56, 40, 25]
  expect adopted.contains("Result: 7 of 7") and adopted.contains("7 Eva Fischer")
  expect adopted.contains("The figures are adopted, and the working needs printing again.")
}

test "all of a trial's figures are adopted, and the question names no other list" {
  var user = Typist(harbor_works())
  _ = user.recount(office, 27)
  _ = user.recount(drivers, 50)
  expect question(user.see("a"))
    == "Drivers 50 (was 56) Office 27 (was 25) "
      + "With these figures, the same people would be elected."
  expect user.see("y").contains("7 Marta Silva") and real_votes(user) == [72, 50, 36, 27]
}

test "a does nothing outside a trial, and is refused if no figure differs" {
  var user = Typist(harbor_works())
  real = user.see("3e")
  expect not real.contains("adopt") and user.see("a") == real and user.see("y") == real

  _ = user.recount(office, 27)
  trial = user.recount(office, 25)
  refused = user.see("a")
  expect refused.contains("no figure differs") and refused.contains("TRIAL RECOUNT")
  expect user.see("y") == trial

  _ = user.recount(office, 27)
  expect user.see("2").lines().any(line => line.contains("4 Office") and line.contains(" 25 "))
  expect user.official() == harbor_works()
}

test "a paused trial can be adopted, and then the real count is paused" {
  var user = Typist(harbor_works())
  _ = user.recount(office, 36)
  expect question(user.see("a"))
    == "Office 36 (was 25) With these figures, lots would have to be drawn."

  paused = user.see("y")
  expect paused.contains("Paused") and paused.contains("Council: 6 of 7")
  expect user.app.desk.trial is none and real_votes(user) == [72, 56, 36, 36]
  expect tied_lists(user.official()) == ["Shop Floor", "Warehouse", "Office"]
}

test "adopting keeps the departures, and ends at today's council" {
  var user = Typist(harbor_works())
  expect user.depart("Omar Haddad").contains("Seat 2: Sven Olsen moves up")
  _ = user.recount(warehouse, 40)
  expect question(user.see("a")).ends_with(
    "Karl Brandt (Shop Floor) and Eva Fischer (Warehouse) would sit "
      + "instead of Sven Olsen (Warehouse) and Marta Silva (Shop Floor)."
  )

  today = user.see("y")
  expect today.contains("Today's council: 7 of 7") and not today.contains("TRIAL")
  expect today.contains("2 Karl Brandt") and today.contains("7 Eva Fischer")
  expect user.official().departures == ["Omar Haddad"]
}

test "adopting at the start shows the result, which the next trial is compared with" {
  var user = Typist(harbor_works())
  _ = user.recount(warehouse, 0)
  result = user.see("say")
  expect result.contains("Result: 7 of 7") and result.contains("6 Karl Brandt")
  expect not elected(user.official()).has("Luca Romano")

  expect user.recount(warehouse, 36).contains("TRIAL RECOUNT: Warehouse 36 (was 0)")
  expect user.app.desk.comparison()?.effect
    == "With these figures, Luca Romano (Warehouse) would be elected "
      + "instead of Karl Brandt (Shop Floor)."
}

test "a is offered at every step of a trial, and only y or Esc answers its question" {
  var user = Typist(harbor_works(["Omar Haddad"]))
  _ = user.recount(office, each(0, 36))
  user.press("s")
  for _ in 0..=user.last_position() {
    step = user.see("")
    expect step.contains("a adopt") and question(user.see("a\r an12pqY")).contains("(was")
    expect user.see(escape) == step and user.official() == harbor_works(["Omar Haddad"])
    user.press(" ")
  }
}

const about_lots = "Only the figures are adopted. Lots that you entered or took back in this trial "
  + "don't count, and the real lots stay."

test "a lot that's entered in a trial isn't adopted, and the question says so" {
  var user = Typist(harbor_works())
  _ = user.recount(office, 36)
  expect user.see("d{down}{down}\re").contains("7 Eva Fischer")
  expect question(user.see("a"))
    == "{about_lots} Office 36 (was 25) With these figures, lots would have to be drawn."
  expect user.see("y").contains("Paused") and user.official().draws == harbor_works().draws
}

test "a real lot still stands after adopting a trial that took it back, or drew otherwise" {
  var user = Typist(harbor_works())
  _ = user.recount(office, 27)
  expect user.see("s{" ".repeat(8)}uy").contains("Paused")
  user.press(each("", "d{down}{down}\r"))
  expect question(user.see("a"))
    == "{about_lots} Office 27 (was 25) With these figures, the same people would be elected."
  expect user.see("y").contains("7 Marta Silva") and user.official().draws == harbor_works().draws
}

test "a trial that drew the real lot again has nothing to say about lots" {
  var user = Typist(harbor_works())
  _ = user.recount(office, 27)
  expect user.see("s{" ".repeat(8)}uy").contains("Paused")
  expect question(user.see("d{down}\ra")).starts_with("Office 27 (was 25)")
}

test "other lots alone are nothing to adopt" {
  var user = Typist(one_seat_election(["Nils"]))
  _ = user.recount(0, 30)
  expect user.see("d{down}\ra").contains("no figure differs")
}

test "adopting can end a real pause, though there's nothing to compare with until then" {
  var user = Typist(Election { ..harbor_works(), draws: [] })
  _ = user.recount(warehouse, 40)
  expect question(user.see("a")).ends_with("so there's no result to compare with.")
  expect user.see("y").contains("7 Eva Fischer")
}

test "the question names just those who then come and go, whatever the trial's lots" (seed: u64) {
  var rng = random.new(seed)
  for _ in 0..4 {
    election = with_random_lots(random_departures(edit rng), edit rng)
    var user = Typist(election), expected = copy election
    for index, edit list in expected.lists {
      if rng.below(2) == 0 { continue }
      list.votes = rng.below(5) * 3
      _ = user.recount(index, list.votes)
    }

    if expected == election { continue }

    for _ in 0..rng.below(6) { user.press(["{left}", "uy", "ed{down}\r"][rng.below(3)]) }
    said = question(user.see("a"))
    user.press("y")
    expect user.official() == expected and user.app.desk.shown().count == allocate(expected)
    expect user.app.desk.trial is none and user.app.is_at_end()

    is_paused = user.app.desk.shown().paused_at() is not none
    expect said.contains("lots would have to be drawn") == is_paused
    if is_paused { continue }

    (before, after) = (sitting(election), sitting(expected))
    verb = if election.departures.is_empty() { "would be elected" } else { "would sit" }
    (first, rest) = said.cut_text(verb)
    (coming, going) = if rest is some(others) { (first, others) } else { ("", first) }
    for name in election.people().map(person => election.candidate(person).name) {
      expect coming.contains(name) == (after.has(name) and not before.has(name))
      expect going.contains(name) == (before.has(name) and not after.has(name))
    }
  }
}

test "all of a long question can be read in 80 by 24, and y adopts the figures out of sight too" {
  var election = election_of(12, List.filled_by(16, list => (Int(100 + list), "w")))
  for edit list in election.lists[..2] { list.name += " {"Werkstatt".repeat(8)} und Lager" }
  var user = Typist(election)
  for list in 0..16 { _ = user.recount(list, 900 - list) }

  // Each press of Down shows one more row, until the end.
  var seen = question_rows(user.see("a"))
  var rows = copy seen
  while question_rows(user.see(down)) != seen {
    seen = question_rows(user.see(""))
    rows.push(seen[seen.size - 1])
  }

  said = rows.join("").replace(" ", "")
  for index, list in election.lists {
    expect said.contains("{list.name}{900 - index}(was{list.votes})".replace(" ", ""))
  }

  effect = user.app.desk.comparison()?.effect else panic("the trial is still running")
  expect effect.contains("instead of") and said.ends_with(effect.replace(" ", ""))

  user.press("y")
  expect real_votes(user) == List.filled_by(16, list => 900 - list)
}
