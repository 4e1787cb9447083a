// Why meet_minimum never settles a deciding tie itself.
part of minimum

// The quotient was drawn against each member who is level with it and could have gone instead.
spec fn had_to_go(
  election: Election,
  seats: [Seat],
  reserves: [Person],
  leavers: [Size],
  lost: Quotient,
) -> Bool {
  every index, seat in seats {
    if is_replaceable(election, seats, reserves, leavers, index)
        and is_at_least(lost, seat.quotient) {
      was_drawn(election, :gives_way, lost, seat.quotient)
    }
  }
}

spec fn may_go(election: Election, spare: [Int], held: Quotient) -> Bool {
  election.minimum.next_quotient_rule is not none
    or (election.minimum.same_list_rule is not none
      and held.list < spare.size
      and spare[held.list] > 0)
}

spec fn shares_risk(election: Election, spare: [Int], held: Quotient, lost: Quotient) -> Bool {
  may_go(election, spare, held) and is_at_least(lost, held)
}

// Either all who are level with this leaver will give way too, or it was drawn against them all.
spec fn is_fairly_lost(
  election: Election,
  at_risk: [Quotient],
  spare: [Int],
  lost: Quotient,
  places: Int,
) -> Bool {
  opaque
  at_risk.count(held => shares_risk(election, spare, held, lost)) <= places
    or every held in at_risk {
      if shares_risk(election, spare, held, lost) { was_drawn(election, :gives_way, lost, held) }
    }
}

spec fn is_bottom(election: Election, at_risk: [Quotient], spare: [Int], bottom: Quotient) -> Bool {
  at_risk.has(bottom) and may_go(election, spare, bottom) and every held in at_risk {
    if may_go(election, spare, held) { is_at_least(held, bottom) }
  }
}

proof fn tied_share_the_risk(
  election: Election,
  at_risk: [Quotient],
  spare: [Int],
  tied: [Quotient],
  chosen: Quotient,
) {
  spec running = at_risk.filter(held => may_go(election, spare, held))

  require tied.has(chosen), tied == running.filter(held => is_level(tied[0], held))
  require every held in running { is_at_least(held, chosen) }

  claim tied == at_risk.filter(held => shares_risk(election, spare, held, chosen))
  claim tied.size == at_risk.count(held => shares_risk(election, spare, held, chosen))
  claim is_bottom(election, at_risk, spare, chosen)

  first = tied[0]
  filter_twice(
    at_risk,
    held => may_go(election, spare, held),
    held => is_level(first, held),
    held => shares_risk(election, spare, held, chosen),
  )
}

// Choosing the lowest quotient uses up one place, and one of those who share a risk if there are
// any.
proof fn stay_fairly_lost(
  election: Election,
  at_risk: [Quotient],
  spare: [Int],
  less_spare: [Int],
  chosen: Quotient,
  places: Int,
) {
  spec left = at_risk.filter(held => held != chosen)

  require is_bottom(election, at_risk, spare, chosen), less_spare.size == spare.size
  require every list, number in less_spare { number <= spare[list] }

  claim every lost: Quotient {
    if is_fairly_lost(election, at_risk, spare, lost, places) {
      is_fairly_lost(election, left, less_spare, lost, places - 1)
    }
  } by {
    count_falls(
      at_risk,
      chosen,
      held => shares_risk(election, spare, held, lost),
      held => shares_risk(election, less_spare, held, lost),
    )
  }
}

proof fn count_falls(
  all: [Quotient],
  gone: Quotient,
  before: fn(Quotient) -> Bool,
  after: fn(Quotient) -> Bool,
) {
  require every item in all { before(item) or not after(item) }
  claim all.filter(item => item != gone).count(after)
    <= all.count(before) - Int(all.has(gone) and before(gone))
}

proof fn no_tied_member_stays(
  election: Election,
  at_risk: [Quotient],
  spare: [Int],
  lost: Quotient,
  places: Int,
) {
  require is_fairly_lost(election, at_risk, spare, lost, places)
  require places == 0 or every held in at_risk { not may_go(election, spare, held) }
  claim every held in at_risk {
    if shares_risk(election, spare, held, lost) { was_drawn(election, :gives_way, lost, held) }
  }
}
