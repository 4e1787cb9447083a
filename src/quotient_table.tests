import random
import extra/term_ui as ui
import ./allocation { allocate }
import ./committee { with_random_lots }
import ./samples {
  election_of, lopsided_election, random_election, random_shortfall, with_departures, with_minimum,
}
import ./typist { Typist, down, escape, left }
import ./working

test "the table scrolls to both quotients of a tie, and returns with the next step" {
  var user = Typist(lopsided_election())
  paused = user.see("3e")
  top = user.frame("kkkk")
  expect top.text().contains("÷1 ") and top.text().contains("1400 [1]")
  expect ui.highlighted_text(top).lines().has("100") and not top.text().contains("÷14")

  expect paused.contains("k rows above") and not top.text().contains("k rows above")
  expect top.text().contains("j rows below") and user.see("jjjj") == paused
  expect paused.contains("│↑↓") and top.text().contains("│ ↓")
  expect user.see("kkkk{left}").contains("107 9/13 [14]")
}

test "entering a lot or taking it back returns the table to the tie" {
  var user = Typist(lopsided_election())
  for keys in ["d{down}\r", "uy"] {
    expect not user.see("3s{" ".repeat(15)}kkkk").contains("÷14")
    expect user.see(keys).contains("÷14")
  }
}

test "the council and the explanation scroll beside the table" {
  var election = lopsided_election()
  election.lists[0].name += " und Logistik".repeat(12)
  var user = Typist(election)
  paused = user.see("3ekkkk")
  expect not paused.contains("14 A13") and not paused.contains("gets a seat.")

  scrolled = user.see("{down.repeat(5)}\t{down.repeat(5)}")
  expect scrolled.contains("14 A13") and scrolled.contains("gets a seat.")
  expect scrolled.contains("1400 [1]") and not user.see("j").contains("1400 [1]")
}

test "a short window still has a row to scroll, also in a trial" {
  var user = Typist(lopsided_election(), (80, each(12..17)))
  paused = user.see(each("3e", "3r\r1400\r"))
  expect paused.contains("÷14") and paused.contains("Paused")
  expect user.see("k".repeat(13)).contains("1400 [1]")
}

test "scrolling and turning to other lists don't undo each other" {
  var user = Typist(lopsided_election())
  expect user.see(each("3ekkkkl", "3elkkkk")).contains("150 [10]")
}

// The lines of the panel on the left, which is the table's. The first has the headings.
fn table_on(screen: Str) -> List<Text> {
  screen.lines().filter_map(line => {
    (panel, council) = line.cut_text("││")
    if council is none { none } else { "{panel.trim_prefix("│")}" }
  })
}

// Each quotient in sight and its text, going by its row's divisor and the heading above it. The
// lists have the names that election_of gives them.
fn cells_on(screen: Str, election: Election) -> List<(Quotient, Text)> {
  // Without these signs, each column of the screen is one byte.
  lines = table_on(screen).map(line => line.replace("÷", " ").replace("↑", " ").replace("↓", " "))
  var cells = List<(Quotient, Text)>()
  for heading in lines[0].split_text("  ").map(piece => "{piece.trim()}") {
    list = election.lists.find_where(entered => heading.ends_with(entered.name)) else continue
    start = lines[0].find_bytes(heading) else panic("the heading came from that line")
    for line in lines[1..] {
      divisor = line.words().first()?.to_int() else continue
      cells.push((quotient_at(election, list, divisor - 1), line[start..].cut_text("  ").0.trim()))
    }
  }

  cells
}

// Scrolls as far up and down as the screen offers, and then goes to another step and back.
fn check_scrolling(election: Election, position: Size, height: Int) {
  steps = allocate(election).steps
  reached = Progress.after(steps[..position])
  var user = Typist(election, (140, height)), seen = Set<Quotient>()
  home = user.see("3{" ".repeat(position)}")
  for offer in ["k rows above", "j rows below"] {
    var frame = user.frame("")
    loop {
      cells = cells_on(frame.text(), election)
      for (shown, text) in cells {
        expect text == reached.cell(shown)
        _ = seen.add(shown)
      }

      if steps[position - 1] is :awarded(award) {
        won = award.seat.quotient
        expect ui.highlighted_text(frame).contains(reached.cell(won))
          == cells.any(cell => cell.0 == won)
      }

      next = user.frame(offer.first_bytes(1))
      expect (next.text() != frame.text()) == frame.text().contains(offer)
      if next.text() == frame.text() { break }
      frame = next
    }
  }

  for line in working.text(election).cut_text("\nSteps\n").0.lines() {
    divisor = line.strip_prefix("÷")?.words().first()?.to_int() else continue
    for list in 0..election.lists.size { expect seen.has(quotient_at(election, list, divisor - 1)) }
  }

  expect table_on(user.see(" {left}")) == table_on(home)
}

test "at any step, the keys on offer reach every printed row, with its marks in place" (seed: u64) {
  var rng = random.new(seed)
  for entered in [random_election(edit rng), random_shortfall(edit rng)] {
    election = with_random_lots(entered, edit rng)

    // These windows have room for every list, but only for a few rows.
    check_scrolling(election, 1 + rng.below(allocate(election).steps.size), 11 + rng.below(7))
  }
}

test "rows that only a later step needs can be reached from the first" {
  var election = with_minimum(each(0, 2), election_of(2, [(12, "mmww"), (1, "m")]))
  election.minimum.same_list_rule = none
  check_scrolling(election, 1, each(12, 24))
}

test "the table has the rows that only departures need" {
  election = with_minimum(1, election_of(1, [(100, "w"), (60, "wm"), (7, "w")]))
  var user = Typist(with_departures(["A1", "B1", "C1"], election))
  expect working.text(user.official()).contains("÷ 3") and user.see("3").contains("÷3")
  expect cells_on(user.see("e"), election).has((quotient_at(election, 1, 1), "30 [1]"))
}

fn headings_on(screen: Str) -> List<Text> {
  line = table_on(screen)[0].replace("↑", " ").replace("↓", " ")
  line.split_text("  ").map(piece => "{piece.trim()}").filter(heading => not heading.is_empty())
}

// What the council calls the list of each member in sight. They're all men.
fn lists_in_council(screen: Str) -> List<Text> {
  screen.lines().filter_map(line => {
    list = try (try line.cut_text("││").1).cut_text(" m ").1
    "{list.replace("┃", "").replace("│", "").trim()}"
  })
}

test "lists whose names begin alike look different in the table and the council" {
  var user = Typist(lopsided_election())
  ending = user.see("3ed{down}{down}\re{down.repeat(5)}")
  (headings, last_seats) = (headings_on(ending), lists_in_council(ending).reversed())
  expect headings[0] != headings[1]
  expect ending.contains("15 B1") and last_seats[0] != last_seats[1]
}

test "a wide window has room for whole names" {
  var user = Typist(lopsided_election(), (140, 40))
  headings = headings_on(user.see("3ed{down}{down}\re"))
  for index, list in lopsided_election().lists { expect headings[index].ends_with(list.name) }
}

// Each list has one candidate and wins a seat. The names differ only in one letter, which may be
// anywhere in them.
fn random_namesakes(edit rng: random.Rng) -> Election {
  count = [2, 2, 3, 4, 12][rng.below(5)]
  var election = election_of(count, List.filled_by(count, list => (900 - list, "m")))
  filler = ["Liste-", "1", "労組"][rng.below(3)]
  (before, after) = (filler.repeat(rng.below(14)), filler.repeat(rng.below(3)))
  for edit list in election.lists { list.name = "{before}{list.name}{after}" }
  election
}

test "from 80 columns, a list is shown by its whole name or its number" (seed: u64) {
  var rng = random.new(seed)
  election = random_namesakes(edit rng)
  var user = Typist(election, (80 + rng.below(2) * rng.below(120), 30))
  numbers = table_on(user.see("2"))[1..].filter_map(line => "{try line.words().first()}")
  in_council = lists_in_council(user.see("3e"))
  var headings = headings_on(user.see(""))
  while headings.size < election.lists.size { headings += headings_on(user.see("l")) }

  for shown in [headings, in_council, numbers] {
    expect shown.size == election.lists.size and Set.of(shown).size == shown.size
    for index, list in election.lists {
      expect shown[index] == list.name or shown[index].words().first() == numbers[index]
    }
  }
}

test "the table cuts no name while all of its columns would fit whole" (seed: u64) {
  var rng = random.new(seed)
  election = random_namesakes(edit rng)

  // Its one row is "÷1", and then three digits for each list, with two spaces before each column.
  needed = 2 + election.lists.sum(list => 2 + max(unicode.display_width(list.name), 3))
  for width in needed..needed + 30 {
    var frame = Frame.new((width, 2))
    page(election, Progress {}, 1, 0, 1, (width, 2)).draw(edit frame, election, Progress {}, [])
    expect election.lists.all(list => frame.text().contains(list.name))
  }
}

test "no two lists look the same when one is chosen for a lot or a recount" (seed: u64) {
  var rng = random.new(seed)
  var election = Election { ..random_namesakes(edit rng), seats: 1 }
  for edit list in election.lists { list.votes = 900 }

  var user = Typist(election)
  for keys in ["3ed{down}", "{escape}r"] {
    var choices = Set<Text>()
    user.press(keys)
    for _ in election.lists {
      expect choices.add(ui.highlighted_text(user.frame("")))
      user.press(down)
    }
  }
}
