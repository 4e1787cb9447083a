// The second stage of a count: members are replaced until the smaller group has its minimum.
//
// A *reserve* is a candidate of that group who has no seat, and an *outgoing* member has to give
// way to one. For each list, `spare` counts the reserves that it has left. Its *balance* is its
// reserves less the outgoing members that have been chosen from it, and so can be negative.
part minimum_lots, proofs/minimum, proofs/minimum_ties

import ./council { Council, Seat }
import ./count { Count, Replacement, Step, settle_by_lot }
import ./election { Election, Person }
import ./lots { Stake, Tie }
import ./quotient { Quotient, filter_twice, highest, is_at_least, is_level, lowest, spends }
import ./rulebook {
  are_replacements_undisputed, are_unused, can_give_way, follows_its_rule, follows_rules,
  has_any_reserve, has_reserve, held_by_group, is_allowed, is_best_offer, is_first_to_go, is_needed,
  is_next_reserve, is_of_group, is_offered, is_open, is_own_seat, is_reserve, is_spent, is_standing,
  is_supplied, is_undisputed_loss, is_undisputed_takeover, seats_after, was_drawn,
}

// Fails with a tie that the committee has yet to draw.
pub fn meet_minimum(edit count: Count, election: Election) {
  proved require count.council.seats == seats_after(count.steps)
  proved require follows_rules(election, count.steps)
  proved require are_unused(election, count.steps, count.unused)
  proved require every seat in count.council.seats { is_own_seat(election, seat) }
  proved require every step in count.steps { step is not (:replaced(_) | :minimum_missed(_)) }
  claim follows_rules(election, count.steps)
  claim if succeeds { are_unused(election, count.steps, count.unused) }

  // No seat is added or lost, and none changes hands without a new step that shows it.
  claim count.council.seats == seats_after(count.steps)
  claim (old count).steps.is_prefix_of(count.steps)
  claim count.council.seats.size == (old count).council.seats.size

  // Each replacement names a rule that the committee supplied.
  claim every step in count.steps {
    if step is :replaced(change) {
      is_supplied(election, change.rule) or (old count).steps.has(step)
    }
  }

  // A minimum is reported as missed just when it is.
  claim if succeeds {
    count.steps.any(step => step is :minimum_missed(_))
      == (held_by_group(election, count.council.seats) < election.minimum.seats)
  }

  // It only waits for a lot between equals, and no replacement goes without a lot that it needs.
  claim if fails Tie(tie) { is_open(election, tie) }
  claim if succeeds { are_replacements_undisputed(election, count.steps) }

  if election.minimum.seats == 0 { return }

  held = count.council.seats.count(seat => election.is_in_group(seat.holder))
  count.steps.push(:minimum_checked(held))
  if held >= election.minimum.seats { return }

  shortfall = election.minimum.seats - held
  var reserves = find_reserves(election, count.council)
  spec awarded = count.council.seats
  spec all_reserves = reserves
  outgoing = choose_outgoing(edit count.steps, election, count.council, reserves, shortfall)
  spec giving_way = holders(awarded, outgoing)
  for done in 0..outgoing.size {
    invariant count.council.seats == seats_after(count.steps)
    invariant follows_rules(election, count.steps)
    invariant (old count).steps.is_prefix_of(count.steps)
    invariant are_unused(election, count.steps, count.unused)
    invariant every step in count.steps { step is not :minimum_missed(_) }
    invariant are_reserves(election, count.council.seats, reserves)
    invariant held_by_group(election, count.council.seats) == held + done
    invariant reserves.size == all_reserves.size - done
    invariant have_given_way(election, awarded, outgoing[..done], count.council.seats)
    invariant used_own_reserves(election, awarded, outgoing[..done], all_reserves, reserves)
    invariant every step in count.steps {
      if step is :replaced(change) {
        had_to_go(election, awarded, all_reserves, outgoing, change.before.quotient)
      }
    }

    invariant are_fairly_taken(election, count.steps, count.unused, reserves, giving_way[done..])

    prove holders(count.council.seats, outgoing[done..]) == giving_way[done..]
    replacement = find_replacement(
      edit count.steps,
      election,
      count.council,
      count.unused,
      reserves,
      outgoing[done..],
    )

    // The rules allow this replacement.
    proof replaceable_covers_the_rule(
      election,
      awarded,
      outgoing[..done],
      all_reserves,
      count.council.seats,
      reserves,
    )
    prove replacement.before == awarded[outgoing[done]]
    prove is_first_to_go(election, count.council.seats, replacement.before)
    prove is_needed(election, count.council.seats, replacement)
    prove is_allowed(election, count.steps, :replaced(replacement))
    prove are_fairly_taken(
      election,
      count.steps + [Step.replaced(replacement)],
      count.unused,
      reserves,
      giving_way[done..],
    )
    proof reserves_are_counted(
      election, count.council.seats, reserves, replacement.before.holder.list,
    )

    spec was_unused = count.unused
    spec had_reserves = reserves
    newcomer = replacement.after.holder
    count.council.hand_over(replacement.index, replacement.after)
    reserves.retain(reserve => reserve != newcomer)
    if replacement.rule.method is :next_quotient { count.unused[newcomer.list].divisor += 1 }

    // There are still enough seats to go for each tie that was taken to be harmless.
    proof one_reserve_is_used(had_reserves, newcomer)
    prove giving_way[done..][1..] == giving_way[done + 1..]
    proof stay_fairly_taken(
      election,
      count.steps + [Step.replaced(replacement)],
      replacement,
      was_unused,
      count.unused,
      had_reserves,
      giving_way[done..],
    )

    count.steps.push(:replaced(replacement))
  }

  proof replaceable_covers_the_rule(
    election, awarded, outgoing, all_reserves, count.council.seats, reserves,
  )
  if outgoing.size < shortfall {
    count.steps.push(
      :minimum_missed(if reserves.is_empty() { :no_candidate_left } else { :no_rule_applies })
    )
  }

  proof no_tied_list_is_left(election, count.steps, count.unused, reserves)
  prove every step in count.steps {
    if step is :replaced(change) {
      is_undisputed_loss(election, count.council.seats, change.before.quotient)
    }
  }
}

// Each list's reserves are in ballot order.
fn find_reserves(election: Election, council: Council) -> List<Person> {
  claim are_reserves(election, council.seats, result)

  var people = List<Person>()
  for index, list in election.lists {
    invariant in_ballot_order(people)
    invariant every person: Person {
      people.has(person)
        == (person.list < index
          and is_standing(election, person)
          and election.lists[person.list].votes > 0)
    }

    if list.votes == 0 { continue }
    spec earlier = people
    for rank in 0..list.candidates.size {
      invariant every person: Person {
        people.has(person) == (earlier.has(person) or (person.list == index and person.rank < rank))
      }

      people.push(Person { list: index, rank })
    }
  }

  people.filter(person => election.is_in_group(person) and not council.has(person))
}

fn count_by_list(election: Election, people: [Person]) -> List<Int> {
  claim result.size == election.lists.size
  claim every list, number in result { number == count_on(people, list) }

  var counts: List<Int> = List.filled(election.lists.size, 0)
  for person in people { counts[person.list] += 1 }

  counts
}

// Returns the positions of the outgoing members' seats, from the lowest quotient up. They're all
// chosen before any is replaced, since whether a later tie matters depends on who they are.
fn choose_outgoing(
  edit steps: List<Step>,
  election: Election,
  council: Council,
  reserves: [Person],
  shortfall: Size,
) -> List<Size> {
  proved require every seat in council.seats { is_own_seat(election, seat) }
  claim adds_only_lots(election, old steps, steps)
  claim if succeeds {
    result.size <= shortfall and are_outsiders(election, council.seats, result)
  }

  claim if succeeds { are_lowest_first(election, council.seats, reserves, result) }
  claim if succeeds and result.size < min(shortfall, reserves.size) {
    every index in 0..council.seats.size {
      not is_replaceable(election, council.seats, reserves, result, index)
    }
  }

  claim if fails Tie(tie) { is_open(election, tie) }
  claim if succeeds {
    every position in result {
      had_to_go(election, council.seats, reserves, result, council.seats[position].quotient)
    }
  }

  can_stay_on_list = election.minimum.same_list_rule is not none
  can_change_list = election.minimum.next_quotient_rule is not none
  wanted = min(shortfall, reserves.size)
  var balances = count_by_list(election, reserves), outgoing = List<Size>()
  var at_risk =
    council.seats.filter(seat => not election.is_in_group(seat.holder)).map(seat => seat.quotient)

  while outgoing.size < wanted {
    invariant adds_only_lots(election, old steps, steps)
    invariant are_outsiders(election, council.seats, outgoing)
    invariant are_at_risk(election, council.seats, outgoing, at_risk)
    invariant are_lowest_first(election, council.seats, reserves, outgoing)
    invariant balances.size == election.lists.size
    invariant every list, number in balances {
      number == count_on(reserves, list) - outgoing_from(council.seats, outgoing, list)
    }

    invariant outgoing.size <= wanted
    invariant every position in outgoing {
      is_fairly_lost(
        election,
        at_risk,
        balances,
        council.seats[position].quotient,
        wanted - outgoing.size,
      )
    }

    tied = lowest(
      at_risk.filter(held => can_change_list or (can_stay_on_list and balances[held.list] > 0))
    )
    prove every index, seat in council.seats {
      if is_replaceable(election, council.seats, reserves, outgoing, index) {
        not tied.is_empty() and every bottom in tied { is_at_least(seat.quotient, bottom) }
      }
    }

    var chosen = tied.last() else break
    places = wanted - outgoing.size
    if lot_to_give_way(election, balances, places, tied) is some(lot) {
      chosen = settle_by_lot(edit steps, election, lot.stake, lot.places, tied)
    }

    proof tied_share_the_risk(election, at_risk, balances, tied, chosen)
    prove is_fairly_lost(election, at_risk, balances, chosen, places)

    spec was_at_risk = at_risk
    spec had_balances = balances
    index = council.seats.find_where(seat => seat.quotient == chosen)
    outgoing.push(index else panic("each quotient at risk came from a seat"))
    at_risk.retain(held => held != chosen)
    balances[chosen.list] -= 1
    proof stay_fairly_lost(election, was_at_risk, had_balances, balances, chosen, places)
  }

  prove every position in outgoing {
    had_to_go(election, council.seats, reserves, outgoing, council.seats[position].quotient)
  } by {
    no_tied_member_stays(
      election,
      at_risk,
      balances,
      council.seats[position].quotient,
      wanted - outgoing.size,
    )
  }

  outgoing
}

// Finds who replaces the first of the outgoing members.
fn find_replacement(
  edit steps: List<Step>,
  election: Election,
  council: Council,
  unused: [Quotient],
  reserves: [Person],
  outgoing: [Size],
) -> Replacement {
  proved require council.seats == seats_after(steps)
  proved require are_unused(election, steps, unused)
  proved require are_reserves(election, council.seats, reserves)
  proved require every position in outgoing { position < council.seats.size }
  claim adds_only_lots(election, old steps, steps)
  claim if succeeds {
    outgoing.first() == some(result.index)
      and council.seats.get(result.index) == some(result.before)
      and reserves.has(result.after.holder)
      and follows_its_rule(election, steps, result)
  }

  claim if fails Tie(tie) { is_open(election, tie) }
  claim if succeeds and result.rule.method is :next_quotient {
    unused.has(result.after.quotient)
      and is_fairly_taken(
        election,
        unused,
        reserves,
        holders(council.seats, outgoing),
        result.after.quotient,
      )
  }

  index = outgoing[0]
  before = council.seats[index]
  if election.minimum.rule(:same_list) is some(rule)
      and reserves.first_where(reserve => reserve.list == before.holder.list) is some(holder) {
    return Replacement { index, before, after: Seat { ..before, holder }, rule }
  }

  rule = election.minimum.rule(:next_quotient) else panic("a rule applies to each outgoing member")
  spare = count_by_list(election, reserves)
  tied = highest(unused.filter(next => spare[next.list] > 0))
  giving_way = outgoing.map(position => council.seats[position].holder)

  // `tied` has every list that could lose by this choice.
  prove spare == counts(election, reserves)
  prove staying_on(election, spare, giving_way, giving_way[0].list) == 0
  spec running = unused.filter(next => spare[next.list] > 0)
  prove running == unused.filter(next => has_spare(counts(election, reserves), next))
  prove tied.is_empty() or tied == running.filter(next => is_level(tied[0], next))
  prove every top in tied {
    is_fair_if_drawn_or_harmless(election, unused, reserves, giving_way, tied, top)
  } by {
    tied_are_the_contenders(election, unused, reserves, giving_way, running, tied, top)
  }

  var quotient = tied[0], harmless_tie = List<Quotient>()
  if lot_to_take_over(election, spare, giving_way, tied) is some(lot) {
    quotient = settle_by_lot(edit steps, election, lot.stake, lot.places, tied)
  } else {
    harmless_tie.extend(tied[1..])
  }

  holder = reserves.first_where(reserve => reserve.list == quotient.list)
    else panic("only lists with a reserve were compared")
  proof highest_is_best_offer(election, steps, unused, quotient)
  prove is_next_reserve(election, council.seats, holder)
  Replacement { index, before, after: Seat { holder, quotient }, rule, harmless_tie }
}
