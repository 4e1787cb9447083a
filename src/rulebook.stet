// What a count may do at each step, in the words of the rules. Only claims use this, and it calls
// none of the code that counts, so that one slip can't change both.
import ./council { Seat }
import ./count { Count, Replacement, Step }
import ./election { Election, Person, Rule }
import ./lots { Entrant, Stake, Tie }
import ./quotient { Quotient, is_at_least }

// Each step is allowed by how things stood just before it.
pub spec fn follows_rules(election: Election, steps: [Step]) -> Bool {
  last = steps.last() else return true
  earlier = steps[..steps.size - 1]
  follows_rules(election, earlier) and is_allowed(election, earlier, last)
}

pub spec fn is_allowed(election: Election, earlier: [Step], step: Step) -> Bool {
  seats = seats_after(earlier)
  match step {
    :awarded(award) => award.index == seats.size
      and is_own_seat(election, award.seat)
      and is_next_in_line(election, seats, award.seat.quotient)
    :exhausted(next) => is_list_quotient(election, next)
      and next.divisor > election.lists[next.list].candidates.size
      and has_its_turn(election, seats, next)
    :drawn(draw) => election.draws.has(draw)
    :left_vacant(vacant) => vacant == election.seats - seats.size
      and every other: Quotient { not is_waiting(election, seats, other) }
    :minimum_checked(held) => held == held_by_group(election, seats)
    :replaced(change) => is_needed(election, seats, change)
      and is_first_to_go(election, seats, change.before)
      and follows_its_rule(election, earlier, change)
    :minimum_missed(obstacle) => held_by_group(election, seats) < election.minimum.seats
      and (obstacle is :no_rule_applies) == has_any_reserve(election, seats)
      and every seat in seats { not can_give_way(election, seats, seat) }
  }
}

// The council that a reader gets by following the steps.
pub spec fn seats_after(steps: [Step]) -> [Seat] {
  last = steps.last() else return []
  seats = seats_after(steps[..steps.size - 1])
  match last {
    :awarded(award) => seats + [award.seat]
    :replaced(change) if change.index < seats.size => seats.with_item_at(change.index, change.after)
    else => seats
  }
}

// Nobody has two seats, wherever the reader stops.
pub proof fn nobody_is_shown_twice(election: Election, steps: [Step], taken: Size) {
  require follows_rules(election, steps), taken <= steps.size
  claim seats_after(steps[..taken]).all_distinct(seat => seat.holder)

  if steps.size > 0 {
    nobody_is_shown_twice(election, steps[..steps.size - 1], min(taken, steps.size - 1))
  }
}

pub spec fn is_standing(election: Election, person: Person) -> Bool {
  person.list < election.lists.size and person.rank < election.lists[person.list].candidates.size
}

// A list's first candidate has its votes divided by one, the second by two, and so on.
pub spec fn is_own_seat(election: Election, seat: Seat) -> Bool {
  is_standing(election, seat.holder)
    and is_list_quotient(election, seat.quotient)
    and seat.quotient.list == seat.holder.list
    and seat.quotient.divisor == seat.holder.rank + 1
}

pub spec fn is_list_quotient(election: Election, quotient: Quotient) -> Bool {
  quotient.list < election.lists.size and quotient.votes == election.lists[quotient.list].votes
}

// The quotient has won a seat, even if it lost that again.
pub spec fn is_spent(steps: [Step], quotient: Quotient) -> Bool {
  last = steps.last() else return false
  is_spent(steps[..steps.size - 1], quotient) or match last {
    :awarded(award) => award.seat.quotient == quotient
    :replaced(change) => change.rule.method is :next_quotient and change.after.quotient == quotient
    else => false
  }
}

// `unused` has each list's first quotient that isn't spent, in the order of the lists.
pub spec fn are_unused(election: Election, steps: [Step], unused: [Quotient]) -> Bool {
  unused.size == election.lists.size
    and (every list, next in unused { next.list == list and is_list_quotient(election, next) })
    and every quotient: Quotient {
      if is_list_quotient(election, quotient) {
        is_spent(steps, quotient) == (quotient.divisor < unused[quotient.list].divisor)
      }
    }
}

// A finished count's council and unused quotients are those that its steps lead to.
pub spec fn adds_up(election: Election, count: Count) -> Bool {
  count.paused_at is not none
    or (count.council.seats == seats_after(count.steps)
      and are_unused(election, count.steps, count.unused))
}

// The quotient belongs to a candidate who has no seat, on a list that has votes.
pub spec fn is_waiting(election: Election, seats: [Seat], quotient: Quotient) -> Bool {
  is_list_quotient(election, quotient)
    and quotient.votes > 0
    and quotient.divisor <= election.lists[quotient.list].candidates.size
    and every seat in seats {
      seat.holder.list != quotient.list or seat.holder.rank + 1 != quotient.divisor
    }
}

pub spec fn is_next_in_line(election: Election, seats: [Seat], quotient: Quotient) -> Bool {
  is_waiting(election, seats, quotient) and every other: Quotient {
    if is_waiting(election, seats, other) { is_at_least(quotient, other) }
  }
}

// Nobody who is waiting has a higher quotient.
pub spec fn has_its_turn(election: Election, seats: [Seat], quotient: Quotient) -> Bool {
  opaque
  every other: Quotient {
    if is_waiting(election, seats, other) { is_at_least(quotient, other) }
  }
}

pub spec fn is_of_group(election: Election, person: Person) -> Bool {
  is_standing(election, person)
    and election.lists[person.list].candidates[person.rank].gender == election.minimum.group
}

pub spec fn held_by_group(election: Election, seats: [Seat]) -> Int {
  seats.count(seat => is_of_group(election, seat.holder))
}

// A candidate of the smaller group who has no seat, on a list that has votes.
pub spec fn is_reserve(election: Election, seats: [Seat], person: Person) -> Bool {
  is_of_group(election, person)
    and election.lists[person.list].votes > 0
    and every seat in seats { seat.holder != person }
}

// The group is still short of its minimum, and a member outside it gives way to a reserve.
pub spec fn is_needed(election: Election, seats: [Seat], change: Replacement) -> Bool {
  held_by_group(election, seats) < election.minimum.seats
    and seats.get(change.index) == some(change.before)
    and not is_of_group(election, change.before.holder)
    and is_reserve(election, seats, change.after.holder)
}

pub spec fn is_supplied(election: Election, rule: Rule) -> Bool {
  match rule.method {
    :same_list => election.minimum.same_list_rule == some(rule.name)
    :next_quotient => election.minimum.next_quotient_rule == some(rule.name)
  }
}

pub spec fn has_reserve(election: Election, seats: [Seat], list: Size) -> Bool {
  any person: Person { person.list == list and is_reserve(election, seats, person) }
}

pub spec fn has_any_reserve(election: Election, seats: [Seat]) -> Bool {
  any person: Person { is_reserve(election, seats, person) }
}

// The member is outside the group, and a supplied rule has a replacement for them.
pub spec fn can_give_way(election: Election, seats: [Seat], seat: Seat) -> Bool {
  minimum = election.minimum
  by_own_list =
    minimum.same_list_rule is not none and has_reserve(election, seats, seat.holder.list)
  by_any_list = minimum.next_quotient_rule is not none and has_any_reserve(election, seats)
  not is_of_group(election, seat.holder) and (by_own_list or by_any_list)
}

pub spec fn is_first_to_go(election: Election, seats: [Seat], outgoing: Seat) -> Bool {
  every seat in seats {
    if can_give_way(election, seats, seat) { is_at_least(seat.quotient, outgoing.quotient) }
  }
}

pub spec fn is_next_reserve(election: Election, seats: [Seat], person: Person) -> Bool {
  is_reserve(election, seats, person) and every other: Person {
    if other.list == person.list and is_reserve(election, seats, other) {
      person.rank <= other.rank
    }
  }
}

// An unused quotient of a list that has a reserve.
pub spec fn is_offered(election: Election, earlier: [Step], quotient: Quotient) -> Bool {
  is_list_quotient(election, quotient)
    and not is_spent(earlier, quotient)
    and has_reserve(election, seats_after(earlier), quotient.list)
}

pub spec fn is_best_offer(election: Election, earlier: [Step], quotient: Quotient) -> Bool {
  opaque
  is_offered(election, earlier, quotient) and every other: Quotient {
    if is_offered(election, earlier, other) { is_at_least(quotient, other) }
  }
}

// The replacement does what the rule that it names says, and no earlier rule applied.
pub spec fn follows_its_rule(election: Election, earlier: [Step], change: Replacement) -> Bool {
  seats = seats_after(earlier)
  (before, after) = (change.before, change.after)
  is_supplied(election, change.rule)
    and is_next_reserve(election, seats, after.holder)
    and match change.rule.method {
      :same_list => after.holder.list == before.holder.list and after.quotient == before.quotient
      :next_quotient => after.holder.list == after.quotient.list
        and is_best_offer(election, earlier, after.quotient)
        and (election.minimum.same_list_rule is none
          or not has_reserve(election, seats, before.holder.list))
    }
}

pub spec fn stands_for(election: Election, entrant: Entrant, quotient: Quotient) -> Bool {
  quotient.list < election.lists.size
    and entrant.list == election.lists[quotient.list].name
    and entrant.votes == quotient.votes
    and entrant.divisor == quotient.divisor
}

pub spec fn is_tie_between(election: Election, tie: Tie, tied: [Quotient]) -> Bool {
  tie.entrants.size == tied.size
    and every at, quotient in tied { stands_for(election, tie.entrants[at], quotient) }
}

// The tie has more entrants than places, they're exactly level, and its lot hasn't been entered.
pub spec fn is_open(election: Election, tie: Tie) -> Bool {
  opaque
  0 < tie.places < tie.entrants.size
    and (every a in tie.entrants {
      every b in tie.entrants { a.votes * b.divisor == b.votes * a.divisor }
    })
    and every draw in election.draws { draw.tie != tie }
}

// The committee has entered that it drew `winner`, in a lot that `rival` took part in.
pub spec fn was_drawn(election: Election, stake: Stake, winner: Quotient, rival: Quotient) -> Bool {
  opaque
  any draw in election.draws {
    draw.tie.stake == stake
      and stands_for(election, draw.tie.entrants[draw.drawn], winner)
      and any entrant in draw.tie.entrants { stands_for(election, entrant, rival) }
  }
}

// Nobody who is left out is level with this quotient, unless the committee drew it against them.
pub spec fn is_undisputed_win(election: Election, seats: [Seat], won: Quotient) -> Bool {
  every rival: Quotient {
    if is_waiting(election, seats, rival) and is_at_least(rival, won) {
      was_drawn(election, :wins_seat, won, rival)
    }
  }
}

// No member who stays could have given way instead on an equal quotient, unless the committee drew
// this one. If seats can change lists, anybody could have, even if no reserve is left by now.
pub spec fn is_undisputed_loss(election: Election, seats: [Seat], lost: Quotient) -> Bool {
  opaque
  every seat in seats {
    could_have_gone = can_give_way(election, seats, seat)
      or (election.minimum.next_quotient_rule is not none
        and not is_of_group(election, seat.holder))
    if could_have_gone and is_at_least(lost, seat.quotient) {
      was_drawn(election, :gives_way, lost, seat.quotient)
    }
  }
}

// No list that still has a reserve is level with this quotient, unless the committee drew it.
pub spec fn is_undisputed_takeover(election: Election, steps: [Step], won: Quotient) -> Bool {
  opaque
  every rival: Quotient {
    if is_offered(election, steps, rival) and is_at_least(rival, won) {
      was_drawn(election, :takes_over_seat, won, rival)
    }
  }
}

// Judged by the final council, no replacement rests on a tie that the committee didn't draw.
pub spec fn are_replacements_undisputed(election: Election, steps: [Step]) -> Bool {
  every step in steps {
    if step is :replaced(change) {
      is_undisputed_loss(election, seats_after(steps), change.before.quotient)
        and (change.rule.method is :same_list
          or is_undisputed_takeover(election, steps, change.after.quotient))
    }
  }
}
