// Which ties over a replacement need a lot, and what the lot then decides.
import ./allocation { allocate }
import ./committee { draw_list, tied_lists }
import ./election { CandidateList, Election }
import ./explain
import ./explain_term
import ./results { elected, holder_and_quotient, replacements, sitting, term_of }
import ./samples { ballot, election_of, needless_lot_election, with_departures, with_minimum }
import ./typist { Typist, down }

fn in_every_order(lists: [CandidateList]) -> List<List<CandidateList>> {
  if lists.is_empty() { return [[]] }

  lists.flat_map(first => {
    in_every_order(lists.filter(list => list != first)).map(rest => [first] + rest)
  })
}

// The election once for each order of its lists, with a minimum of two women and all three rules.
fn elections_of(seats: Int, lists: [CandidateList]) -> List<Election> {
  in_every_order(lists).map(ordered => {
    with_departures([], with_minimum(2, Election { seats, lists: ordered }))
  })
}

// Stan and Olaf are level, and both give way.
fn level_outgoing() -> List<Election> {
  elections_of(5, [
    ballot("Shop", 90, [("Sam", 'm'), ("Sven", 'm'), ("Stan", 'm'), ("Sara", 'w')]),
    ballot("Office", 60, [("Otto", 'm'), ("Olaf", 'm')]),
    ballot("Yard", 12, [("Yara", 'w')]),
  ])
}

// Shop and Office are level for Dan's seat.
fn level_takers() -> List<Election> {
  elections_of(2, [
    ballot("Shop", 60, [("Al", 'm'), ("Cara", 'w')]),
    ballot("Drivers", 40, [("Dan", 'm')]),
    ballot("Office", 30, [("Fay", 'w')]),
    ballot("Canteen", 25, [("Ed", 'm')]),
  ])
}

// Each member's name, with what's said of their substitute.
fn substitutes(election: Election) -> Map<Text, Text> {
  (roster, members) = (term_of(election).roster, sitting(election))
  Map.of(roster.filled_positions(), index => {
    (members[index], explain_term.substitute(election, roster.vacancy(election, index)))
  })
}

// Who moves up when this member departs, and by which quotient.
fn successor(election: Election, leaver: Text) -> Text {
  departure = term_of(with_departures([leaver], election)).departures[0]
  holder_and_quotient(election, departure.vacancy?.after())
}

test "a tie over who gives way waits for the lot" {
  var election = with_minimum(1, election_of(2, [(10, "mw"), (10, "mw")]))
  expect allocate(election).paused_at?.stake == :gives_way and replacements(election).is_empty()
  draw_list(edit election, "A")
  expect replacements(election) == ["A2 for A1 by Rule 1"]
}

test "a tie over who gives way to the last reserve waits for the lot" {
  election = with_minimum(2, election_of(2, [(10, "m"), (10, "m"), (1, "w")]))
  expect tied_lists(election) == ["A", "B"] and allocate(election).paused_at?.places == 1
}

test "a tie over which list takes the seat waits for the lot" {
  var election = with_minimum(1, election_of(1, [(20, "m"), (10, "w"), (10, "w")]))
  expect tied_lists(election) == ["B", "C"] and replacements(election).is_empty()
  draw_list(edit election, "C")
  expect replacements(election) == ["C1 for A1 by Rule 2"]
}

test "a lot is drawn if the same people are elected either way, but by other quotients" {
  (drawn, replaced) = each(
    ("A", "A2 for B1 by Rule 2, C1 for A1 by Rule 2"),
    ("C", "C1 for B1 by Rule 2, A2 for A1 by Rule 1"),
  )
  var election = with_minimum(2, election_of(2, [(20, "mw"), (15, "m"), (10, "w")]))
  expect tied_lists(election) == ["A", "C"]
  draw_list(edit election, drawn)
  expect replacements(election).join(", ") == replaced
}

test "level lists need no lot if each takes over a seat before its own member gives way" {
  election = with_minimum(3, election_of(3, [(20, "mw"), (15, "m"), (14, "m"), (10, "ww")]))
  expect replacements(election)
    == ["A2 for C1 by Rule 2", "D1 for B1 by Rule 2", "D2 for A1 by Rule 2"]
}

test "level members need no lot if no list can run out of reserves before its turn" {
  // These have enough reserves, none at all, or only the rule that passes the seat on.
  var election = with_minimum(2, election_of(2, [(10, "m"), (10, "m"), (1, "ww")]))
  match each(0..3) {
    0 => election.lists[0] = election_of(1, [(10, "mww")]).lists[0]
    1 => {}
    else => {
      election.lists[0] = election_of(1, [(10, "mw")]).lists[0]
      election.minimum.same_list_rule = none
    }
  }

  expect allocate(election).paused_at is none and replacements(election).size == 2
}

test "level members need a lot if an earlier member's seat may have cost their list a reserve" {
  // C1's seat goes to A2. If B1 gives way next, B2 replaces him, and otherwise she takes A1's seat.
  var election = with_minimum(3, election_of(3, [(20, "mw"), (20, "mw"), (15, "m"), (1, "w")]))
  expect allocate(election).paused_at?.stake == :gives_way_first
  for list in ["B", "A"] { draw_list(edit election, list) }
  expect replacements(election)
    == ["A2 for C1 by Rule 2", "B2 for B1 by Rule 1", "D1 for A1 by Rule 2"]
}

test "drawing a list whose reserve is elected either way leaves the place for another lot" {
  var election = with_minimum(2, election_of(2, [(20, "mw"), (15, "m"), (10, "w"), (10, "w")]))
  expect tied_lists(election) == ["A", "C", "D"] and allocate(election).paused_at?.places == 1
  draw_list(edit election, "A")
  expect tied_lists(election) == ["C", "D"] and allocate(election).paused_at?.places == 1
}

test "a lot says which of two level members gives way first, and so who moves up" {
  (drawn, replaced, substitute, quotient) = each(
    ("Shop", "Sara for Stan by Rule 1, Yara for Olaf by Rule 2", "Stan", "90 ÷ 4 = 22 1/2"),
    ("Office", "Sara for Olaf by Rule 2, Yara for Stan by Rule 2", "Olaf", "60 ÷ 3 = 20"),
  )
  for entered in level_outgoing() {
    var election = copy entered
    expect tied_lists(election).sorted() == ["Office", "Shop"] and replacements(election).is_empty()
    expect explain.ending(election, allocate(election)).detail
      .contains("which of them gives way first can decide who moves up")

    draw_list(edit election, drawn)
    expect replacements(election).join(", ") == replaced
    expect elected(election).sorted() == ["Otto", "Sam", "Sara", "Sven", "Yara"]
    expect substitutes(election).get("Yara") == "{substitute} ({drawn})"
    expect successor(election, "Yara") == "{substitute}, {quotient}"
  }
}

test "a lot says which of two level lists takes over a seat, and so who moves up" {
  (drawn, moves_up) = each(("Shop", "Ed, 25 ÷ 1 = 25"), ("Office", "Al, 60 ÷ 2 = 30"))
  for entered in level_takers() {
    var election = copy entered
    expect tied_lists(election).sorted() == ["Office", "Shop"] and replacements(election).is_empty()
    expect explain.ending(election, allocate(election)).detail
      .contains("which of them takes over this seat can decide who moves up")

    draw_list(edit election, drawn)
    expect elected(election).sorted() == ["Cara", "Fay"]
    expect successor(election, "Fay") == moves_up
  }
}

test "a needless lot over who gives way first only orders the replacements" {
  (drawn, replaced) = each(
    ("Shop", "Cara for Al by Rule 1, Yara for Dan by Rule 2"),
    ("Office", "Yara for Dan by Rule 2, Cara for Al by Rule 1"),
  )
  var election = needless_lot_election()
  expect allocate(election).paused_at?.stake == :gives_way_first
  expect tied_lists(election).sorted() == ["Office", "Shop"]

  draw_list(edit election, drawn)
  expect replacements(election).join(", ") == replaced
  expect allocate(election).council.seats[1].quotient.division() == "40 ÷ 1 = 40"
  expect substitutes(election).get("Cara") == "Al (Shop)"
  expect substitutes(election).get("Yara") == "needs a lot between Shop and Office"
}

test "such a lot is entered, kept and taken back like any other" {
  for election in level_outgoing() + level_takers() {
    var user = Typist(election)
    paused = user.see("3e")
    expect paused.contains("Paused")
    expect user.see("d{down}\r").contains("The committee drew lots")

    drawn = user.app.desk.shown().count
    votes = election.lists[0].votes
    user.press("2v1\rv{votes}\r")
    expect user.app.desk.shown().count == drawn and drawn.paused_at is none

    user.press("3{" ".repeat(allocate(election).steps.size + 1)}")
    expect user.see("uy") == paused and user.official() == election
  }
}

test "level members need no lot if both are replaced from their own lists" {
  for election in elections_of(4, [
    ballot("Shop", 60, [("Al", 'm'), ("Bob", 'm'), ("Cara", 'w')]),
    ballot("Office", 60, [("Dan", 'm'), ("Ed", 'm'), ("Fay", 'w')]),
  ]) {
    expect allocate(election).paused_at is none
    expect replacements(election).sorted() == ["Cara for Bob by Rule 1", "Fay for Ed by Rule 1"]
  }
}

test "level lists need no lot if both take over a seat" {
  for election in elections_of(2, [
    ballot("Drivers", 60, [("Dan", 'm')]),
    ballot("Canteen", 40, [("Ed", 'm')]),
    ballot("Shop", 30, [("Cara", 'w')]),
    ballot("Office", 30, [("Fay", 'w')]),
  ]) {
    expect allocate(election).paused_at is none and elected(election).sorted() == ["Cara", "Fay"]
  }
}
