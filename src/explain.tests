import random
import ./allocation { allocate }
import ./committee { draw_list, with_random_lots }
import ./lots { Stake }
import ./samples { election_of, random_shortfall, with_minimum }
import ./typist { Typist }
import ./working

fn explained(election: Election) -> List<Explanation> {
  count = allocate(election)
  count.steps.map(taken => step(election, taken)) + [ending(election, count)]
}

test "vacant seats and a missed minimum are spelled out" {
  expect explained(with_minimum(1, election_of(3, [(10, "m")]))).map(told => told.headline) == [
    "Seat 1 goes to A1 (A)",
    "A has no candidate left",
    "2 seats stay vacant",
    "The council is 1 seat short of the minimum",
    "The minimum can't be met",
    "Result: 1 of 3 seats filled, minimum NOT met",
  ]
}

test "a replacement names its rule and both quotients" {
  told = explained(with_minimum(1, election_of(2, [(25, "mm"), (7, "mw")])))[3]
  expect told.headline == "Seat 2: B2 replaces A2, under Rule 2"
  expect told.detail
    == "Of those who can be replaced, A2 (A) has the lowest quotient, "
      + "25 ÷ 2 = 12 1/2. Of the lists with a woman left, B has the highest unused quotient, "
      + "7 ÷ 1 = 7, and B2 is its next woman."
}

test "a tie says who is level, and whether lots are needed" {
  expect explained(election_of(2, [(9, "m"), (9, "m"), (9, "m")]))[0].detail
    == "A (9 ÷ 1 = 9), B (9 ÷ 1 = 9) and C (9 ÷ 1 = 9) are exactly level, "
      + "and only 2 of them can have a seat. The list that's drawn gets a seat."
  expect explained(election_of(2, [(9, "m"), (9, "m")]))[0].detail
    .ends_with("level with B, but there's a seat for each, so no lot is needed.")
}

test "a missed minimum says whether a candidate or a rule is lacking" {
  var election = with_minimum(1, election_of(1, [(10, "m"), (5, "w")]))
  election.minimum.next_quotient_rule = none
  expect explained(election)[2].detail
    .starts_with("The committee has supplied no rule that would seat another woman.")
  election.lists[1].votes = 0
  expect explained(election)[2].detail.starts_with("No list that received votes has a woman left.")
}

test "a tie over a replacement says what being drawn means" {
  giving_way = with_minimum(1, election_of(2, [(10, "mw"), (10, "mw")]))
  expect ending(giving_way, allocate(giving_way)).detail.ends_with(
    "only 1 of them must give way for the minimum. The member from the list that's drawn gives way."
  )

  taking = with_minimum(1, election_of(1, [(20, "m"), (10, "w"), (10, "w")]))
  expect ending(taking, allocate(taking)).detail.ends_with(
    "not all of them can take over a seat for the minimum. The list that's drawn takes over the seat."
  )
}

test "a minimum that's met exactly needs no replacement" {
  expect explained(with_minimum(1, election_of(1, [(10, "w")])))[1].headline
    == "The minimum is met, so nobody is replaced"
}

test "a lot doesn't say that only one list can take over a seat, if two then do" {
  var election = with_minimum(2, election_of(2, [(20, "mw"), (15, "m"), (10, "w"), (10, "w")]))
  for list in ["A", "C"] { draw_list(edit election, list) }
  told = explained(election)
  expect told[4].headline == "Seat 2: A2 replaces B1, under Rule 2"
  expect told[6].headline == "Seat 1: C1 replaces A1, under Rule 2"
  expect told[3].detail.starts_with("A (20 ÷ 2 = 10), C (10 ÷ 1 = 10) and D (10 ÷ 1 = 10) are")
  expect not told[3].detail.contains("only 1 of them")
}

// The quotients that won a seat, gave way or took over a seat, in the whole count.
fn affected(count: Count, stake: Stake) -> List<Quotient> {
  count.steps.filter_map(taken => match (stake, taken) {
    (:wins_seat, :awarded(award)) => award.seat.quotient
    (:gives_way | :gives_way_first, :replaced(change)) => change.before.quotient
    (:takes_over_seat | :takes_over_first, :replaced(change)) => change.after.quotient
    else => none
  })
}

fn is_entrant(election: Election, entrant: Entrant, quotient: Quotient) -> Bool {
  election.lists[quotient.list].name == entrant.list and quotient.divisor == entrant.divisor
}

test "what a lot says will happen to its lists is what then happens" (seed: u64) {
  var rng = random.new(seed)
  for _ in 0..50 {
    election = with_random_lots(random_shortfall(edit rng), edit rng)
    count = allocate(election)
    for draw in election.draws {
      expect count.steps.has(:drawn(draw))

      chosen = draw.tie.entrants.filter(entrant => affected(count, draw.tie.stake)
        .any(used => { is_entrant(election, entrant, used) }))

      expect chosen.any(entrant => entrant.list == draw.list())
      match draw.tie.stake {
        :gives_way_first | :takes_over_first => {
          first = affected(count, draw.tie.stake).first_where(used => {
            draw.tie.entrants.any(entrant => is_entrant(election, entrant, used))
          })

          expect first.map(used => election.lists[used.list].name) == draw.list()
          expect draw.tie.stake is :takes_over_first or chosen == draw.tie.entrants
        }
        else => expect chosen.size < draw.tie.entrants.size
      }

      said = drawn(draw).detail
      expect said.contains("only {chosen.size} of them") or not said.contains("only")
    }
  }
}

test "wherever a line ends, each division is whole, on the screen and in print" {
  // The two lists tie for the last seat, by their second quotients.
  (votes, shown) = each((24, "24 ÷ 2 = 12"), (25, "25 ÷ 2 = 12 1/2"), (1, "1 ÷ 2 = 1/2"))
  var election = election_of(3, [(votes, "mm"), (votes, "mm")])
  for length in 1..=70 {
    election.lists[0].name = "A".repeat(length)
    var user = Typist(election)
    expect user.see("3e").replace(no_break, " ").count(shown) == 2
    expect working.text(election).count(shown) == 2
  }
}

test "a tie over who takes over a seat says so if it needs no lot" {
  election = with_minimum(2, election_of(2, [(40, "mm"), (10, "w"), (10, "w"), (9, "w")]))
  told = explained(election)
  expect told[3].detail.ends_with(
    "level with C, but the same people are elected either way, so no lot is needed."
  )
  expect told[4].detail.ends_with("and C1 is its next woman.")
}
