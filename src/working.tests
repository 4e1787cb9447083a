import random
import ./committee { draw_list, with_random_lots }
import ./results { elected, sitting }
import ./samples {
  election_of, eventful_election, harbor_works, one_seat_election, random_departures,
  random_election, with_departures, with_minimum,
}
import ./typist { Typist }

test "the working has the rules, the votes, the quotients, each step and the council" {
  var election = eventful_election()
  draw_list(edit election, "B")
  expect text(election) == """
    Works council election
    ======================

    Rules
    -----
    The council has 4 seats. Each list's votes are divided by 1, 2, 3 and so on,
    and the seats go to the highest quotients.
    At least 2 must go to women.
    - Replacements follow Rule 1: The group's next candidate on the same list
      takes the seat.
    - Failing that, they follow Rule 2: The seat goes to the highest unused
      quotient of a list that still has a candidate of the group.

    Lists and votes
    ---------------
    Votes in all: 315

    A: 120 votes
      1. A1 (man)

    B: 80 votes
      1. B1 (man)
      2. B2 (man)
      3. B3 (man)
      4. B4 (woman)

    C: 50 votes
      1. C1 (man)

    D: 40 votes
      1. D1 (man)

    E: 25 votes
      1. E1 (woman)

    Quotients
    ---------
    [n] holds seat n, (n) lost it for the minimum, x has no candidate

    Divisor  A        B       C       D
    ÷ 1      120 [1]  80 [2]  50 (3)  40
    ÷ 2      60 x     40 [4]  25      20
    ÷ 3      40       26 2/3  16 2/3  13 1/3

    Divisor  E
    ÷ 1      25 [3]
    ÷ 2      12 1/2
    ÷ 3      8 1/3

    Steps
    -----
      1. Seat 1 goes to A1 (A)
         120 ÷ 1 = 120 is the highest quotient left, and elects the list's
         candidate no. 1.
      2. Seat 2 goes to B1 (B)
         80 ÷ 1 = 80 is the highest quotient left, and elects the list's candidate
         no. 1.
      3. A has no candidate left
         Its quotient 120 ÷ 2 = 60 is next in line, and is passed over, as are its
         later ones.
      4. Seat 3 goes to C1 (C)
         50 ÷ 1 = 50 is the highest quotient left, and elects the list's candidate
         no. 1.
      5. The committee drew lots, and B was drawn
         B (80 ÷ 2 = 40) and D (40 ÷ 1 = 40) are exactly level, and only 1 of them
         can have a seat. The list that's drawn gets a seat.
      6. Seat 4 goes to B2 (B)
         80 ÷ 2 = 40 is the highest quotient left, and elects the list's candidate
         no. 2.
      7. The council is 2 seats short of the minimum
         The minimum for women is 2 seats, and they hold 0.
      8. Seat 4: B4 replaces B2, under Rule 1
         Of those who can be replaced, B2 (B) has the lowest quotient,
         80 ÷ 2 = 40. B4 is the next woman on the same list.
      9. Seat 3: E1 replaces C1, under Rule 2
         Of those who can be replaced, C1 (C) has the lowest quotient,
         50 ÷ 1 = 50. Of the lists with a woman left, E has the highest unused
         quotient, 25 ÷ 1 = 25, and E1 is its next woman.

    Result: 4 of 4 seats filled, minimum met
    ----------------------------------------
    The minimum for women is 2 seats, and they hold 2.

    Seat  Member  Gender  List  Replacement under
       1  A1      man     A
       2  B1      man     B
       3  E1      woman   E     Rule 2
       4  B4      woman   B     Rule 1

    """
}

test "the printed table is the council, with the rule behind each replacement" (seed: u64) {
  var rng = random.new(seed)
  election = with_random_lots(random_election(edit rng), edit rng)
  count = allocate(election)
  (_, some(listed)) = text(election).cut_text("Replacement under\n") else panic("there's no table")
  rows = listed.lines().map(row => row.words().list())
  expect rows.map(row => "{row[1]}") == elected(election)

  var rule_names = List<Text>.filled(rows.size, "")
  for step in count.steps {
    if step is :replaced(change) { rule_names[change.index] = change.rule.name }
  }

  expect rows.map(row => row[4..].join(" ")) == rule_names
}

test "a paused count prints its tie, and no result" {
  printed = text(eventful_election())
  expect printed.contains("Paused: the committee has to draw lots")
  expect not printed.contains("Result") and not printed.contains("Member")
}

test "the total is right even if it doesn't fit in an Int" {
  most = Int.max_value()
  expect text(election_of(2, [(most, "m"), (most, "w")])).contains("in all: 18446744073709551614")
}

test "a thousand votes or seats are written without a separator" {
  var election = harbor_works()
  election.lists[0].votes = 1201
  expect text(election).contains("Shop Floor: 1201 votes\n")
  expect text(election).contains("Votes in all: 1318\n")

  election.seats = 1000
  var user = Typist(election)
  expect text(election).contains("The council has 1000 seats")
  expect user.see("3").contains("The council has 1000 seats")
}

test "a quotient's fraction stays on the line of its whole number" {
  var election = with_minimum(1, election_of(2, [(1225, "mm"), (7, "w")]))
  election.lists[0].name = "Independent Employees of the North Plant"
  election.lists[0].candidates[1].name = "Maximilian Schmidt (Sales)"
  expect text(election).count("1225 ÷ 2 = 612 1/2") == 2
}

test "the tables fit the page when lists and rules have their full names" {
  var election = with_minimum(1, election_of(2, [(100, "mm"), (30, "w")]))
  election.lists[0].name = "Independent Employees of the North Plant"
  election.lists[1].name = "Together for Fair Work and Fair Pay"
  election.minimum.next_quotient_rule = "Section 15 (5) no. 2 of the Election Rules"
  for line in text(election).lines() { expect unicode.display_width(line) <= 78 }
}

// Words of one letter that the working doesn't otherwise use, some of them longer than a line.
fn filler(letter: Str, edit rng: random.Rng) -> Text {
  longest = [8, 8, 20, 100][rng.below(4)]
  List.filled_by(rng.below(8), _ => " " + letter.repeat(1 + rng.below(longest))).join("")
}

test "whatever the names and votes, the working fits the page and leaves nothing out" (seed: u64) {
  var rng = random.new(seed)
  var election = random_election(edit rng)
  election.title += filler("þ", edit rng)
  if edit election.minimum.same_list_rule is some(name) { name += filler("ð", edit rng) }
  scale = [1, 1001, 700_000_000_000_000_001][rng.below(3)]
  for edit list in election.lists {
    list.votes *= scale
    list.name += filler("名", edit rng)
    for edit candidate in list.candidates { candidate.name += filler("ø", edit rng) }
  }

  election = with_random_lots(election, edit rng)
  printed = text(election)
  for line in printed.lines() { expect unicode.display_width(line) <= 78 }
  expect printed.count("þ") == election.title.count("þ")

  reached = Progress.after(allocate(election).steps)
  divided = quotients(election, reached)
  expect divided.count("名") == election.lists.sum(list => list.name.count("名"))
  for used, _ in reached.fates { expect divided.contains(reached.cell(used)) }

  listed = outcome(election, allocate(election), reached)
  seated = reached.members.map(member => {
    explain.person(election, member.seat.holder) + (member.rule else "")
  })

  for letter in ["ð", "名", "ø"] { expect listed.count(letter) == seated.join("").count(letter) }
}

// What's printed after the election's own working, which has to be the same as without the rule.
fn after_result(election: Election) -> Text {
  before = text(Election { ..election, vacancy_rule: none, departures: [] })
  text(election).strip_prefix(before) else panic("the election's working changed")
}

test "departures follow the election's result, and end with today's council" {
  election = harbor_works(["Jonas Weber", "Karl Brandt"])
  expect text(election).contains("  1. Jonas Weber (man)")
  expect text(election).contains("   1  Jonas Weber  man")
  expect after_result(election) == """

    Filling a vacated seat
    ----------------------
    Rule 9: When a member departs, the first candidate who is waiting on the same
    list takes the seat. Failing that, it goes to the highest unused quotient of a
    list that has somebody waiting. If the remaining members fall short of the
    minimum, and anybody of the group is waiting, only the group's candidates
    count.

    Quotients after the departures
    ------------------------------
    [n] holds seat n, <n> vacated it, (n) lost it for the minimum, x no candidate

    Divisor  Shop Floor  Drivers  Warehouse  Office
    ÷ 1      72 <1>      56 [2]   36 [4]     25 [5]
    ÷ 2      36 [3]      28 x     18 [1]     12 1/2
    ÷ 3      24 [6]      18 2/3   12         8 1/3
    ÷ 4      18 [7]      14       9          6 1/4
    ÷ 5      14 2/5      11 1/5   7 1/5      5

    Departures
    ----------
      1. Seat 1: Karl Brandt moves up for Jonas Weber, under Rule 9
         Jonas Weber (Shop Floor) departs. Karl Brandt is the first candidate
         waiting on the same list.
      2. Seat 1: Sven Olsen moves up for Karl Brandt, under Rule 9
         Karl Brandt (Shop Floor) departs. Shop Floor has no candidate waiting. Of
         the lists that have one, Warehouse has the highest unused quotient,
         36 ÷ 2 = 18, and Sven Olsen is its first.

    Today's council: 7 of 7 seats filled, minimum met
    -------------------------------------------------
    The minimum for women is 2 seats, and they hold 2.

    Seat  Member       Gender  List        Came in under
       1  Sven Olsen   man     Warehouse   Rule 9
       2  Omar Haddad  man     Drivers
       3  Aylin Demir  woman   Shop Floor
       4  Luca Romano  man     Warehouse
       5  Felix Braun  man     Office
       6  Piotr Nowak  man     Shop Floor
       7  Marta Silva  woman   Shop Floor  Rule 5a

    Substitutes
    -----------
    A member's substitute is whoever would move up if that member alone departed
    next.

    Seat  Member       Substitute
       1  Sven Olsen   Eva Fischer (Warehouse)
       2  Omar Haddad  Kim Berger (Office)
       3  Aylin Demir  Nora Klein (Office)
       4  Luca Romano  Eva Fischer (Warehouse)
       5  Felix Braun  Kim Berger (Office)
       6  Piotr Nowak  Kim Berger (Office)
       7  Marta Silva  Nora Klein (Office)

    """
}

test "today's council can miss a minimum that the election met" {
  printed = text(harbor_works(["Aylin Demir", "Marta Silva", "Nora Klein"]))
  expect printed.contains("Result: 7 of 7 seats filled, minimum met")
  expect printed.contains("Today's council: 7 of 7 seats filled, minimum NOT met")
}

test "a departure that waits for a lot prints the result, but no council of today" {
  var election = one_seat_election(["Nils", "Wim", "Sam"])
  expect text(election).contains("Result: 1 of 1 seat filled")
    and text(election).contains("1  Nils")
  expect after_result(election).contains("Paused: the committee has to draw lots")
  expect not after_result(election).contains("Today's council")
  expect not after_result(election).contains("Substitutes")

  draw_list(edit election, "West")
  expect after_result(election).contains("Today's council: 0 of 1 seat filled")
  expect after_result(election).contains("1  (vacant)")
}

test "nothing follows a count that's paused" {
  expect after_result(Election { ..harbor_works(["Jonas Weber"]), draws: [] }) == ""
}

test "the printed council of today is the one that was worked out, and fits the page" (seed: u64) {
  var rng = random.new(seed)
  var election = with_random_lots(random_departures(edit rng), edit rng)
  election.vacancy_rule = "Rule 9" + filler("ð", edit rng)
  printed = after_result(election)
  for line in printed.lines() { expect unicode.display_width(line) <= 78 }

  expect printed.contains("Today's council") == not election.departures.is_empty()
  listed = after_result(Election { ..election, vacancy_rule: "Rule 9" })
      .cut_text("Came in under\n").1
    else return
  expect listed.cut_text("\nSubstitutes\n").0.lines().map(row => "{row.words().list()[1]}")
    == sitting(election)
}

test "a council that never had a member still has a today, and no substitutes" {
  printed = after_result(with_departures(["A1"], election_of(1, [(0, "w")])))
  expect printed.contains("Today's council: 0 of 1 seat filled")
  expect printed.contains("Came in under\n\nSubstitutes") and printed.contains("Nobody sits")
}
