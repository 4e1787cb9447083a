// What the lists and counters in minimum.stet stand for, and why they stay right.
part of minimum

// `after` is `before` followed by lots that the committee entered.
spec fn adds_only_lots(election: Election, before: [Step], after: [Step]) -> Bool {
  if after.size <= before.size { return after == before }
  after[after.size - 1] is :drawn(draw)
    and election.draws.has(draw)
    and adds_only_lots(election, before, after[..after.size - 1])
}

proof fn lots_change_nothing(election: Election, before: [Step], after: [Step]) {
  about adds_only_lots(election, before, after)
  claim if adds_only_lots(election, before, after) {
    seats_after(after) == seats_after(before)
      and follows_rules(election, after) == follows_rules(election, before)
      and (every quotient: Quotient { is_spent(after, quotient) == is_spent(before, quotient) })
      and before.is_prefix_of(after)
      and every at in before.size..after.size { after[at] is :drawn(_) }
  }

  if after.size > before.size {
    lots_change_nothing(election, before, after[..after.size - 1])
  }
}

spec fn in_ballot_order(people: [Person]) -> Bool {
  every j in 0..people.size {
    every i in 0..j {
      people[i].list != people[j].list or people[i].rank < people[j].rank
    }
  }
}

spec fn are_reserves(election: Election, seats: [Seat], reserves: [Person]) -> Bool {
  in_ballot_order(reserves)
    and every person: Person { reserves.has(person) == is_reserve(election, seats, person) }
}

// These are the positions of different seats, none of them held by the group.
spec fn are_outsiders(election: Election, seats: [Seat], leavers: [Size]) -> Bool {
  every j, leaver in leavers {
    leaver < seats.size
      and not is_of_group(election, seats[leaver].holder)
      and every i in 0..j { leavers[i] != leaver }
  }
}

// These are the quotients of the members outside the group who aren't leavers yet.
spec fn are_at_risk(
  election: Election,
  seats: [Seat],
  leavers: [Size],
  at_risk: [Quotient],
) -> Bool {
  (every held in at_risk {
    any seat in seats { seat.quotient == held }
  })
    and every index, seat in seats {
      at_risk.has(seat.quotient)
        == (not is_of_group(election, seat.holder) and every leaver in leavers { leaver != index })
    }
}

spec fn count_on(people: [Person], list: Int) -> Int { people.count(person => person.list == list) }

proof fn reserves_are_counted(election: Election, seats: [Seat], reserves: [Person], list: Size) {
  require are_reserves(election, seats, reserves)
  claim (count_on(reserves, list) > 0) == has_reserve(election, seats, list)
}

// A list's later quotients are lower than its first unused one.
proof fn highest_is_best_offer(
  election: Election,
  steps: [Step],
  unused: [Quotient],
  top: Quotient,
) {
  require are_unused(election, steps, unused), unused.has(top)
  require has_reserve(election, seats_after(steps), top.list)
  require every next in unused {
    if has_reserve(election, seats_after(steps), next.list) { is_at_least(top, next) }
  }

  claim is_best_offer(election, steps, top)

  prove every other: Quotient {
    if is_offered(election, steps, other) { is_at_least(top, other) }
  } by {
    prove is_at_least(top, unused[other.list]) and is_at_least(unused[other.list], other)
  }
}
