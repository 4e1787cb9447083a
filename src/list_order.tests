// The order in which the lists were entered never decides who sits, or who is a substitute.
import random
import ./allocation { allocate }
import ./committee { draw_list, tied_lists, with_lots }
import ./election { CandidateList, Election }
import ./explain
import ./explain_term
import ./results { elected, holder_and_quotient, replacements, sitting, term_of, vacant }
import ./samples {
  ballot, needless_lot_election, random_election, random_level_shortfall, random_shortfall,
  with_departures, with_minimum,
}
import ./typist { Typist, down }

fn in_every_order(lists: [CandidateList]) -> List<List<CandidateList>> {
  if lists.is_empty() { return [[]] }

  lists.flat_map(first => {
    in_every_order(lists.filter(list => list != first)).map(rest => [first] + rest)
  })
}

// The election once for each order of its lists, with a minimum of two women and all three rules.
fn elections_of(seats: Int, lists: [CandidateList]) -> List<Election> {
  in_every_order(lists).map(ordered => {
    with_departures([], with_minimum(2, Election { seats, lists: ordered }))
  })
}

// Stan and Olaf are level, and both give way.
fn level_outgoing() -> List<Election> {
  elections_of(5, [
    ballot("Shop", 90, [("Sam", 'm'), ("Sven", 'm'), ("Stan", 'm'), ("Sara", 'w')]),
    ballot("Office", 60, [("Otto", 'm'), ("Olaf", 'm')]),
    ballot("Yard", 12, [("Yara", 'w')]),
  ])
}

// Shop and Office are level for Dan's seat.
fn level_takers() -> List<Election> {
  elections_of(2, [
    ballot("Shop", 60, [("Al", 'm'), ("Cara", 'w')]),
    ballot("Drivers", 40, [("Dan", 'm')]),
    ballot("Office", 30, [("Fay", 'w')]),
    ballot("Canteen", 25, [("Ed", 'm')]),
  ])
}

// Each member's name, with what's said of their substitute.
fn substitutes(election: Election) -> Map<Text, Text> {
  (roster, members) = (term_of(election).roster, sitting(election))
  Map.of(roster.filled_positions(), index => {
    (members[index], explain_term.substitute(election, roster.vacancy(election, index)))
  })
}

// Who moves up when this member departs, and by which quotient.
fn successor(election: Election, leaver: Text) -> Text {
  departure = term_of(with_departures([leaver], election)).departures[0]
  holder_and_quotient(election, departure.vacancy?.after())
}

test "a lot says which of two level members gives way first, and so who moves up" {
  (drawn, replaced, substitute, quotient) = each(
    ("Shop", "Sara for Stan by Rule 1, Yara for Olaf by Rule 2", "Stan", "90 ÷ 4 = 22 1/2"),
    ("Office", "Sara for Olaf by Rule 2, Yara for Stan by Rule 2", "Olaf", "60 ÷ 3 = 20"),
  )
  for entered in level_outgoing() {
    var election = copy entered
    expect tied_lists(election).sorted() == ["Office", "Shop"] and replacements(election).is_empty()
    expect explain.ending(election, allocate(election)).detail
      .contains("which of them gives way first can decide who moves up")

    draw_list(edit election, drawn)
    expect replacements(election).join(", ") == replaced
    expect elected(election).sorted() == ["Otto", "Sam", "Sara", "Sven", "Yara"]
    expect substitutes(election).get("Yara") == "{substitute} ({drawn})"
    expect successor(election, "Yara") == "{substitute}, {quotient}"
  }
}

test "a lot says which of two level lists takes over a seat, and so who moves up" {
  (drawn, moves_up) = each(("Shop", "Ed, 25 ÷ 1 = 25"), ("Office", "Al, 60 ÷ 2 = 30"))
  for entered in level_takers() {
    var election = copy entered
    expect tied_lists(election).sorted() == ["Office", "Shop"] and replacements(election).is_empty()
    expect explain.ending(election, allocate(election)).detail
      .contains("which of them takes over this seat can decide who moves up")

    draw_list(edit election, drawn)
    expect elected(election).sorted() == ["Cara", "Fay"]
    expect successor(election, "Fay") == moves_up
  }
}

test "a needless lot over who gives way first only orders the replacements" {
  (drawn, replaced) = each(
    ("Shop", "Cara for Al by Rule 1, Yara for Dan by Rule 2"),
    ("Office", "Yara for Dan by Rule 2, Cara for Al by Rule 1"),
  )
  var election = needless_lot_election()
  expect allocate(election).paused_at?.stake == :gives_way_first
  expect tied_lists(election).sorted() == ["Office", "Shop"]

  draw_list(edit election, drawn)
  expect replacements(election).join(", ") == replaced
  expect allocate(election).council.seats[1].quotient.division() == "40 ÷ 1 = 40"
  expect substitutes(election).get("Cara") == "Al (Shop)"
  expect substitutes(election).get("Yara") == "needs a lot between Shop and Office"
}

test "such a lot is entered, kept and taken back like any other" {
  for election in level_outgoing() + level_takers() {
    var user = Typist(election)
    paused = user.see("3e")
    expect paused.contains("Paused")
    expect user.see("d{down}\r").contains("The committee drew lots")

    drawn = user.app.desk.count
    votes = election.lists[0].votes
    user.press("2v1\rv{votes}\r")
    expect user.app.desk.count == drawn and drawn.paused_at is none

    user.press("3{" ".repeat(allocate(election).steps.size + 1)}")
    expect user.see("uy") == paused and user.official() == election
  }
}

test "level members need no lot if both are replaced from their own lists" {
  for election in elections_of(4, [
    ballot("Shop", 60, [("Al", 'm'), ("Bob", 'm'), ("Cara", 'w')]),
    ballot("Office", 60, [("Dan", 'm'), ("Ed", 'm'), ("Fay", 'w')]),
  ]) {
    expect allocate(election).paused_at is none
    expect replacements(election).sorted() == ["Cara for Bob by Rule 1", "Fay for Ed by Rule 1"]
  }
}

test "level lists need no lot if both take over a seat" {
  for election in elections_of(2, [
    ballot("Drivers", 60, [("Dan", 'm')]),
    ballot("Canteen", 40, [("Ed", 'm')]),
    ballot("Shop", 30, [("Cara", 'w')]),
    ballot("Office", 30, [("Fay", 'w')]),
  ]) {
    expect allocate(election).paused_at is none and elected(election).sorted() == ["Cara", "Fay"]
  }
}

// Each lot is won by whichever of its lists comes first in `luck`.
fn with_luck(luck: [Text], election: Election) -> Election {
  with_lots(election, tie => {
    tie.entrants.find_min_by(entrant => luck.find(entrant.list) else panic("it's a list"))
      else panic("a tie has entrants")
  })
}

// Each of today's members, with whoever would move up for them.
fn successors(luck: [Text], election: Election) -> Map<Text, Text> {
  Map.of(sitting(election).filter(name => name != vacant), member => {
    after = with_luck(luck, with_departures(election.departures + [member], election))
    newcomer = term_of(after).departures.last()?.vacancy?.after()?.holder
    (member, newcomer.map(person => election.candidate(person).name) else "nobody")
  })
}

test "with the same luck, the same people sit and move up in any order of the lists" (seed: u64) {
  var rng = random.new(seed)
  for round in 0..30 {
    entered = match round % 6 {
      0 => random_election(edit rng)
      1 => random_shortfall(edit rng)
      else => random_level_shortfall(edit rng)
    }

    var luck = entered.lists.map(list => list.name)
    var leavers = entered.people().map(person => entered.candidate(person).name)
    rng.shuffle(edit luck)
    rng.shuffle(edit leavers)
    original = with_departures(leavers.first_items(rng.below(4)), entered)
    var reordered = copy original
    rng.shuffle(edit reordered.lists)

    (first, second) = (with_luck(luck, original), with_luck(luck, reordered))
    expect elected(first).sorted() == elected(second).sorted()
    expect successors(luck, first) == successors(luck, second)
  }
}
