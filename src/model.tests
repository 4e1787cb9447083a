// A slow count, written from the rules' words, that shares no logic with the real one. It doesn't
// judge which ties matter: it breaks every tie in every way, and collects the outcomes.
import ./election { Election }

// Every divisor up to 10 goes into this, so a scaled quotient is a whole number.
const scale = 2520

data Member { list: Size, rank: Size, value: Int }
data State { members: List<Member>, divisors: List<Int> }

// All that a count hands on to the departures: the members' names, sorted, and the divisor of each
// list's first unused quotient.
pub data Outcome { names: List<Text>, divisors: List<Int> }

pub fn possible_outcomes(election: Election) -> Set<Outcome> {
  var found = Set<Outcome>()
  award(election, State { members: [], divisors: List.filled(election.lists.size, 1) }, edit found)
  found
}

fn next_rank(election: Election, state: State, list: Size, needs_group: Bool) -> Size? {
  for rank, candidate in election.lists[list].candidates {
    if state.members.any(member => member.list == list and member.rank == rank) { continue }
    if not needs_group or candidate.gender == election.minimum.group { return rank }
  }

  none
}

fn best_newcomers(election: Election, state: State, needs_group: Bool) -> List<Member> {
  var offers = List<Member>()
  for list, entry in election.lists {
    if entry.votes > 0 and next_rank(election, state, list, needs_group) is some(rank) {
      offers.push(Member { list, rank, value: entry.votes * scale / state.divisors[list] })
    }
  }

  offers.filter(offer => offers.all(other => other.value <= offer.value))
}

fn award(election: Election, state: State, edit found: Set<Outcome>) {
  newcomers = best_newcomers(election, state, false)
  if state.members.size == election.seats or newcomers.is_empty() {
    return correct(election, state, edit found)
  }

  for newcomer in newcomers {
    var next = copy state
    next.members.push(newcomer)
    next.divisors[newcomer.list] += 1
    award(election, next, edit found)
  }
}

// Returns each state that could follow from replacing this member.
fn after_replacing(election: Election, state: State, outgoing: Member) -> List<State> {
  others = state.members.filter(member => member != outgoing)
  if election.minimum.same_list_rule is not none
      and next_rank(election, state, outgoing.list, true) is some(rank) {
    return [State { members: others + [Member { ..outgoing, rank }], divisors: state.divisors }]
  }

  if election.minimum.next_quotient_rule is none { return [] }
  best_newcomers(election, state, true).map(newcomer => {
    var divisors = state.divisors
    divisors[newcomer.list] += 1
    State { members: others + [newcomer], divisors }
  })
}

fn correct(election: Election, state: State, edit found: Set<Outcome>) {
  outsiders = state.members.filter(member => {
    election.lists[member.list].candidates[member.rank].gender != election.minimum.group
  })

  replaceable = outsiders.filter(member => not after_replacing(election, state, member).is_empty())
  if state.members.size - outsiders.size >= election.minimum.seats or replaceable.is_empty() {
    names = state.members.map(member => election.lists[member.list].candidates[member.rank].name)
    _ = found.add(Outcome { names: names.sorted(), divisors: state.divisors })
    return
  }

  for outgoing in replaceable {
    if replaceable.any(other => other.value < outgoing.value) { continue }
    for next in after_replacing(election, state, outgoing) { correct(election, next, edit found) }
  }
}
