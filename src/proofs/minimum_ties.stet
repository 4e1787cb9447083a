// Why meet_minimum never settles a deciding tie itself.
part of minimum

// The quotient was drawn against each member who is level with it and could have gone instead.
spec fn had_to_go(
  election: Election,
  seats: [Seat],
  reserves: [Person],
  outgoing: [Size],
  lost: Quotient,
) -> Bool {
  every index, seat in seats {
    if is_replaceable(election, seats, reserves, outgoing, index)
        and is_at_least(lost, seat.quotient) {
      was_drawn(election, :gives_way, lost, seat.quotient)
    }
  }
}

spec fn may_go(election: Election, balances: [Int], held: Quotient) -> Bool {
  election.minimum.next_quotient_rule is not none
    or (election.minimum.same_list_rule is not none
      and held.list < balances.size
      and balances[held.list] > 0)
}

spec fn shares_risk(election: Election, balances: [Int], held: Quotient, lost: Quotient) -> Bool {
  may_go(election, balances, held) and is_at_least(lost, held)
}

// Either all who are level with this quotient will give way too, or it was drawn against them all.
spec fn is_fairly_lost(
  election: Election,
  at_risk: [Quotient],
  balances: [Int],
  lost: Quotient,
  places: Int,
) -> Bool {
  opaque
  at_risk.count(held => shares_risk(election, balances, held, lost)) <= places
    or every held in at_risk {
      if shares_risk(election, balances, held, lost) { was_drawn(election, :gives_way, lost, held) }
    }
}

spec fn is_bottom(
  election: Election,
  at_risk: [Quotient],
  balances: [Int],
  bottom: Quotient,
) -> Bool {
  at_risk.has(bottom) and may_go(election, balances, bottom) and every held in at_risk {
    if may_go(election, balances, held) { is_at_least(held, bottom) }
  }
}

proof fn tied_share_the_risk(
  election: Election,
  at_risk: [Quotient],
  balances: [Int],
  tied: [Quotient],
  chosen: Quotient,
) {
  spec running = at_risk.filter(held => may_go(election, balances, held))

  require tied.has(chosen), tied == running.filter(held => is_level(tied[0], held))
  require every held in running { is_at_least(held, chosen) }

  claim tied == at_risk.filter(held => shares_risk(election, balances, held, chosen))
  claim tied.size == at_risk.count(held => shares_risk(election, balances, held, chosen))
  claim is_bottom(election, at_risk, balances, chosen)

  first = tied[0]
  filter_twice(
    at_risk,
    held => may_go(election, balances, held),
    held => is_level(first, held),
    held => shares_risk(election, balances, held, chosen),
  )
}

// Choosing the lowest quotient uses up one place, and one of those who share a risk if there are
// any.
proof fn stay_fairly_lost(
  election: Election,
  at_risk: [Quotient],
  balances: [Int],
  new_balances: [Int],
  chosen: Quotient,
  places: Int,
) {
  spec left = at_risk.filter(held => held != chosen)

  require is_bottom(election, at_risk, balances, chosen), new_balances.size == balances.size
  require every list, number in new_balances { number <= balances[list] }

  claim every lost: Quotient {
    if is_fairly_lost(election, at_risk, balances, lost, places) {
      is_fairly_lost(election, left, new_balances, lost, places - 1)
    }
  } by {
    count_falls(
      at_risk,
      chosen,
      held => shares_risk(election, balances, held, lost),
      held => shares_risk(election, new_balances, held, lost),
    )
  }
}

proof fn count_falls(
  all: [Quotient],
  gone: Quotient,
  before: fn(Quotient) -> Bool,
  after: fn(Quotient) -> Bool,
) {
  require every item in all { before(item) or not after(item) }
  claim all.filter(item => item != gone).count(after)
    <= all.count(before) - Int(all.has(gone) and before(gone))
}

proof fn no_tied_member_stays(
  election: Election,
  at_risk: [Quotient],
  balances: [Int],
  lost: Quotient,
  places: Int,
) {
  require is_fairly_lost(election, at_risk, balances, lost, places)
  require places == 0 or every held in at_risk { not may_go(election, balances, held) }
  claim every held in at_risk {
    if shares_risk(election, balances, held, lost) { was_drawn(election, :gives_way, lost, held) }
  }
}

spec fn holders(seats: [Seat], outgoing: [Size]) -> [Person] {
  require every position in outgoing { position < seats.size }

  outgoing.map(position => seats[position].holder)
}

spec fn counts(election: Election, people: [Person]) -> [Int] {
  claim result.size == election.lists.size
  claim every list, number in result { number == count_on(people, list) }

  range_list(0, election.lists.size).map(list => count_on(people, list))
}

// How many of the list's outgoing members would be replaced by its own reserves.
spec fn staying_on(election: Election, spare: [Int], giving_way: [Person], list: Int) -> Int {
  if election.minimum.same_list_rule is none { return 0 }
  max(min(spare.get(list) else 0, count_on(giving_way, list)), 0)
}

spec fn has_surplus(election: Election, spare: [Int], giving_way: [Person], list: Int) -> Bool {
  (spare.get(list) else 0) > staying_on(election, spare, giving_way, list)
}

// How many of these members' seats have to go to another list.
spec fn open_seats(election: Election, spare: [Int], giving_way: [Person]) -> Int {
  opaque

  claim if giving_way.is_empty() { result == 0 }

  giving_way.size
    - range_list(0, spare.size).sum(list => staying_on(election, spare, giving_way, list))
}

proof fn one_list_differs(
  election: Election,
  spare: [Int],
  giving_way: [Person],
  new_spare: [Int],
  new_giving_way: [Person],
  changed: Size,
) {
  require spare.size == new_spare.size
  require every list in 0..spare.size {
    list == changed
      or staying_on(election, spare, giving_way, list)
        == staying_on(election, new_spare, new_giving_way, list)
  }

  claim open_seats(election, spare, giving_way)
      + staying_on(election, spare, giving_way, changed)
      - giving_way.size
    == open_seats(election, new_spare, new_giving_way)
      + staying_on(election, new_spare, new_giving_way, changed)
      - new_giving_way.size

  if changed < spare.size {
    sum_differs_at(
      range_list(0, spare.size),
      changed,
      list => staying_on(election, spare, giving_way, list),
      list => staying_on(election, new_spare, new_giving_way, list),
    )
  }
}

spec fn has_spare(spare: [Int], next: Quotient) -> Bool { (spare.get(next.list) else 0) > 0 }

spec fn contends(
  election: Election,
  spare: [Int],
  giving_way: [Person],
  next: Quotient,
  won: Quotient,
) -> Bool {
  has_surplus(election, spare, giving_way, next.list) and is_at_least(next, won)
}

// No list with a reserve is above this quotient. Either there's an open seat for each level one
// that needs it, or the quotient was drawn against them all.
spec fn is_fairly_taken(
  election: Election,
  unused: [Quotient],
  reserves: [Person],
  giving_way: [Person],
  won: Quotient,
) -> Bool {
  opaque
  spare = counts(election, reserves)
  has_room = unused.count(next => contends(election, spare, giving_way, next, won))
    <= open_seats(election, spare, giving_way)
  every next in unused {
    if has_spare(spare, next) and is_at_least(next, won) {
      is_at_least(won, next) and (has_room or was_drawn(election, :takes_over_seat, won, next))
    }
  }
}

spec fn are_fairly_taken(
  election: Election,
  steps: [Step],
  unused: [Quotient],
  reserves: [Person],
  giving_way: [Person],
) -> Bool {
  every step in steps {
    if step is :replaced(change) and change.rule.method is :next_quotient {
      is_fairly_taken(election, unused, reserves, giving_way, change.after.quotient)
    }
  }
}

// Either way in which find_replacement picks one of `tied` is fair.
spec fn is_fair_if_drawn_or_harmless(
  election: Election,
  unused: [Quotient],
  reserves: [Person],
  giving_way: [Person],
  tied: [Quotient],
  won: Quotient,
) -> Bool {
  spare = counts(election, reserves)
  is_harmless = tied.count(next => has_surplus(election, spare, giving_way, next.list))
    <= open_seats(election, spare, giving_way)
  is_drawn = every rival in tied { was_drawn(election, :takes_over_seat, won, rival) }
  not (is_harmless or is_drawn) or is_fairly_taken(election, unused, reserves, giving_way, won)
}

proof fn tied_are_the_contenders(
  election: Election,
  unused: [Quotient],
  reserves: [Person],
  giving_way: [Person],
  running: [Quotient],
  tied: [Quotient],
  won: Quotient,
) {
  spec spare = counts(election, reserves)

  require running == unused.filter(next => has_spare(counts(election, reserves), next))

  require tied.has(won), tied == running.filter(next => is_level(tied[0], next))
  require every next in running { is_at_least(won, next) }

  claim is_fair_if_drawn_or_harmless(election, unused, reserves, giving_way, tied, won)

  first = tied[0]
  filter_twice(
    unused,
    next => has_spare(spare, next),
    next => is_level(first, next),
    next => has_spare(spare, next) and is_at_least(next, won),
  )
  filter_twice(
    unused,
    next => has_spare(spare, next) and is_at_least(next, won),
    next => has_surplus(election, spare, giving_way, next.list),
    next => contends(election, spare, giving_way, next, won),
  )
}

// A seat that stays on its list changes neither the open seats nor who contends for them, and nor
// does one that goes to a list with no surplus. Any other uses up one of each.
proof fn stay_fairly_taken(
  election: Election,
  steps: [Step],
  change: Replacement,
  unused: [Quotient],
  new_unused: [Quotient],
  reserves: [Person],
  giving_way: [Person],
) {
  spec newcomer = change.after.holder
  spec left = reserves.filter(reserve => reserve != newcomer)

  require are_fairly_taken(election, steps, unused, reserves, giving_way)
  require in_ballot_order(reserves), reserves.has(newcomer), newcomer.list < election.lists.size
  require giving_way.first() == some(change.before.holder), is_supplied(election, change.rule)
  require if change.rule.method is :same_list {
    new_unused == unused and newcomer.list == change.before.holder.list
  }

  require if change.rule.method is :next_quotient {
    spends(unused, new_unused, change.after.quotient)
      and newcomer.list == change.after.quotient.list
      and change.after.quotient.votes > 0
      and is_fairly_taken(election, unused, reserves, giving_way, change.after.quotient)
      and (election.minimum.same_list_rule is none
        or count_on(reserves, change.before.holder.list) == 0)
  }

  claim are_fairly_taken(election, steps, new_unused, left, giving_way[1..])

  (spare, new_spare, rest) = (counts(election, reserves), counts(election, left), giving_way[1..])
  one_reserve_is_used(reserves, newcomer)
  prove new_spare == spare.with_item_at(newcomer.list, spare[newcomer.list] - 1)
    and spare[newcomer.list] > 0

  one_list_differs(election, spare, giving_way, new_spare, rest, newcomer.list)
  uses_seat =
    change.rule.method is :next_quotient and has_surplus(election, spare, giving_way, newcomer.list)
  prove open_seats(election, new_spare, rest)
    == open_seats(election, spare, giving_way) - Int(uses_seat)
  prove every list: Size {
    if has_surplus(election, new_spare, rest, list) {
      has_surplus(election, spare, giving_way, list)
    }
  }

  prove every won: Quotient {
    if is_fairly_taken(election, unused, reserves, giving_way, won) {
      is_fairly_taken(election, new_unused, left, rest, won)
    }
  } by {
    prove new_unused.count(next => contends(election, new_spare, rest, next, won))
      <= new_unused.count(next => contends(election, spare, giving_way, next, won))
  }
}

proof fn no_tied_list_is_left(
  election: Election,
  steps: [Step],
  unused: [Quotient],
  reserves: [Person],
) {
  require are_unused(election, steps, unused), are_reserves(election, seats_after(steps), reserves)
  require are_fairly_taken(election, steps, unused, reserves, [])
  claim every step in steps {
    if step is :replaced(change) and change.rule.method is :next_quotient {
      is_undisputed_takeover(election, steps, change.after.quotient)
    }
  }

  spare = counts(election, reserves)
  prove every won: Quotient {
    if is_fairly_taken(election, unused, reserves, [], won) {
      is_undisputed_takeover(election, steps, won)
    }
  } by {
    count_range(unused, next => contends(election, spare, [], next, won))
    prove every rival: Quotient {
      if is_offered(election, steps, rival) and is_at_least(rival, won) {
        was_drawn(election, :takes_over_seat, won, rival)
      }
    }
  }
}
