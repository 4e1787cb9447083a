// What the lists and counters in minimum.stet stand for, and why they stay right.
part of minimum

// `after` is `before` followed by lots that the committee entered.
spec fn adds_only_lots(election: Election, before: [Step], after: [Step]) -> Bool {
  if after.size <= before.size { return after == before }
  after[after.size - 1] is :drawn(draw)
    and election.draws.has(draw)
    and adds_only_lots(election, before, after[..after.size - 1])
}

proof fn lots_change_nothing(election: Election, before: [Step], after: [Step]) {
  about adds_only_lots(election, before, after)
  claim if adds_only_lots(election, before, after) {
    seats_after(after) == seats_after(before)
      and follows_rules(election, after) == follows_rules(election, before)
      and (every quotient: Quotient { is_spent(after, quotient) == is_spent(before, quotient) })
      and before.is_prefix_of(after)
      and every at in before.size..after.size { after[at] is :drawn(_) }
  }

  if after.size > before.size {
    lots_change_nothing(election, before, after[..after.size - 1])
  }
}

spec fn in_ballot_order(people: [Person]) -> Bool {
  every j in 0..people.size {
    every i in 0..j {
      people[i].list != people[j].list or people[i].rank < people[j].rank
    }
  }
}

spec fn are_reserves(election: Election, seats: [Seat], reserves: [Person]) -> Bool {
  in_ballot_order(reserves)
    and every person: Person { reserves.has(person) == is_reserve(election, seats, person) }
}

// These are the positions of different seats, none of them held by the group.
spec fn are_outsiders(election: Election, seats: [Seat], outgoing: [Size]) -> Bool {
  every j, position in outgoing {
    position < seats.size
      and not is_of_group(election, seats[position].holder)
      and every i in 0..j { outgoing[i] != position }
  }
}

// These are the quotients of the members outside the group who aren't outgoing yet.
spec fn are_at_risk(
  election: Election,
  seats: [Seat],
  outgoing: [Size],
  at_risk: [Quotient],
) -> Bool {
  (every held in at_risk {
    any seat in seats { seat.quotient == held }
  })
    and every index, seat in seats {
      at_risk.has(seat.quotient)
        == (not is_of_group(election, seat.holder)
          and every position in outgoing { position != index })
    }
}

spec fn count_on(people: [Person], list: Int) -> Int { people.count(person => person.list == list) }

proof fn reserves_are_counted(election: Election, seats: [Seat], reserves: [Person], list: Size) {
  require are_reserves(election, seats, reserves)
  claim (count_on(reserves, list) > 0) == has_reserve(election, seats, list)
}

// A list's later quotients are lower than its first unused one.
proof fn highest_is_best_offer(
  election: Election,
  steps: [Step],
  unused: [Quotient],
  top: Quotient,
) {
  require are_unused(election, steps, unused), unused.has(top)
  require has_reserve(election, seats_after(steps), top.list)
  require every next in unused {
    if has_reserve(election, seats_after(steps), next.list) { is_at_least(top, next) }
  }

  claim is_best_offer(election, steps, top)
}

proof fn one_reserve_is_used(reserves: [Person], newcomer: Person) {
  require in_ballot_order(reserves), reserves.has(newcomer)

  spec left = reserves.filter(reserve => reserve != newcomer)
  claim left.size == reserves.size - 1
  claim every list: Size {
    count_on(left, list) == count_on(reserves, list) - Int(list == newcomer.list)
  }
}

spec fn outgoing_from(seats: [Seat], outgoing: [Size], list: Int) -> Int {
  outgoing.count(position => position < seats.size and seats[position].holder.list == list)
}

// The member at `index` could still give way once those in `gone` have.
spec fn is_replaceable(
  election: Election,
  seats: [Seat],
  reserves: [Person],
  gone: [Size],
  index: Int,
) -> Bool {
  seat = seats.get(index) else return false
  list = seat.holder.list
  has_own_reserve = count_on(reserves, list) > outgoing_from(seats, gone, list)
  not is_of_group(election, seat.holder)
    and (every position in gone { position != index })
    and (election.minimum.next_quotient_rule is not none
      or (election.minimum.same_list_rule is not none and has_own_reserve))
}

spec fn are_lowest_first(
  election: Election,
  seats: [Seat],
  reserves: [Person],
  outgoing: [Size],
) -> Bool {
  every at, position in outgoing {
    position < seats.size and every index, seat in seats {
      if is_replaceable(election, seats, reserves, outgoing[..at], index) {
        is_at_least(seat.quotient, seats[position].quotient)
      }
    }
  }
}

// The seats in `gone` have passed to the group, and the others are as they were awarded.
spec fn have_given_way(election: Election, awarded: [Seat], gone: [Size], seats: [Seat]) -> Bool {
  seats.size == awarded.size and every index, seat in seats {
    if any position in gone { position == index } {
      is_of_group(election, seat.holder)
    } else {
      seat == awarded[index]
    }
  }
}

// If no seat can change lists, each outgoing member has used up one reserve of their own list.
spec fn used_own_reserves(
  election: Election,
  awarded: [Seat],
  gone: [Size],
  all_reserves: [Person],
  reserves: [Person],
) -> Bool {
  election.minimum.next_quotient_rule is not none or every list: Size {
    count_on(reserves, list) == count_on(all_reserves, list) - outgoing_from(awarded, gone, list)
  }
}

// Choosing the outgoing members in advance overlooks nobody who could give way when the time comes.
proof fn replaceable_covers_the_rule(
  election: Election,
  awarded: [Seat],
  gone: [Size],
  all_reserves: [Person],
  seats: [Seat],
  reserves: [Person],
) {
  require are_reserves(election, seats, reserves), have_given_way(election, awarded, gone, seats)
  require used_own_reserves(election, awarded, gone, all_reserves, reserves)
  claim has_any_reserve(election, seats) == not reserves.is_empty()
  claim every index, seat in seats {
    if can_give_way(election, seats, seat) {
      seat == awarded[index]
        and not reserves.is_empty()
        and is_replaceable(election, awarded, all_reserves, gone, index)
    }
  }
}
