// Whether a tie over a replacement needs a lot, and which. It needs one if it decides who sits.
// Otherwise it needs one over who goes first, if that can change which quotients are used.
part of minimum

data Lot { stake: Stake, places: Size }

// The `tied` members share the lowest quotient, and `places` members have yet to give way.
fn lot_to_give_way(election: Election, balances: [Int], places: Size, tied: [Quotient]) -> Lot? {
  if tied.size > places { return Lot { stake: :gives_way, places } }
  if tied.size == 1 or election.minimum.same_list_rule is none { return none }

  // They all give way. Their order only matters if one has a reserve on their own list, and the
  // seats that change lists could use up all of that list's reserves before their turn. Whether
  // those seats do go there isn't looked at, since that can depend on lots that are drawn later.
  changing_lists =
    balances.sum(balance => max(-balance, 0)) + tied.count(held => balances[held.list] <= 0)
  order_matters = tied.any(held => 0 < balances[held.list] <= changing_lists)
  if order_matters { Lot { stake: :gives_way_first, places: 1 } } else { none }
}

// The `tied` lists share the highest unused quotient, and the members in `giving_way` have yet to
// be replaced, in that order. The first one's seat has to change lists.
fn lot_to_take_over(
  election: Election,
  take spare: List<Int>,
  giving_way: [Person],
  tied: [Quotient],
) -> Lot? {
  proved require giving_way.first() is some(first)
    and staying_on(election, spare, giving_way, first.list) == 0

  // There's a lot for the open seats just when they're too few for the lists that need one.
  spec open = open_seats(election, old spare, giving_way)
  spec contenders = tied.count(next => has_surplus(election, old spare, giving_way, next.list))
  claim (result?.stake == :takes_over_seat) == (contenders > open)
  claim if result is some(lot) {
    0 < lot.places < tied.size and (lot.stake is not :takes_over_seat or lot.places == open)
  }

  var seats = 0, is_each_sure_of_a_seat = false
  for at, member in giving_way {
    invariant every list, number in spare {
      number == (old spare)[list] - staying_on(election, old spare, giving_way[..at], list)
    }

    invariant seats == open_seats(election, old spare, giving_way[..at])
    invariant at == 0 or seats > 0

    proof one_list_differs(
      election,
      old spare,
      giving_way[..at],
      old spare,
      giving_way[..at + 1],
      member.list,
    )
    if election.minimum.same_list_rule is not none and spare[member.list] > 0 {
      spare[member.list] -= 1
      continue
    }

    // This seat changes lists. All the tied quotients get used, whichever comes first, if there's
    // such a seat for each before any of their lists has used up its reserves for its own members.
    seats += 1
    if seats == tied.size {
      is_each_sure_of_a_seat = tied.all(next => spare[next.list] > 0)
    }
  }

  // A list whose own members would use up its reserves has nothing to win: those reserves are
  // elected whether or not it's drawn.
  if tied.count(next => spare[next.list] > 0) > seats {
    Lot { stake: :takes_over_seat, places: seats }
  } else if tied.size > 1 and not is_each_sure_of_a_seat {
    Lot { stake: :takes_over_first, places: 1 }
  } else {
    none
  }
}
