// Slow departures, written from the rule's words, that share no logic with the real ones. They
// break every tie in every way, and collect the councils that result.
import ./count { Count }
import ./election { Election }

// Every divisor up to 10 goes into this, so a scaled quotient is a whole number.
const scale = 2520

data Runner { name: Text, list: Size, is_of_group: Bool }

// `used` has a list's position once for each quotient that won.
data State { seats: List<Text>, departed: List<Text>, used: List<Size> }

// Each council is its members' names, in the order of their seats.
pub fn possible_councils(election: Election, count: Count) -> Set<List<Text>> {
  used = count.steps.filter_map(step => match step {
    :awarded(award) => some(award.seat.quotient.list)
    :replaced(change) if change.rule.method is :next_quotient => some(change.after.quotient.list)
    else => none
  })

  seats = count.council.seats.map(seat => election.candidate(seat.holder).name)
  var states: List<State> = [State { seats, departed: [], used }]
  for leaver in election.departures {
    states = states.flat_map(state => after_departing(election, state, leaver))
  }

  Set.of(states.map(state => state.seats))
}

fn runners(election: Election) -> List<Runner> {
  var found = List<Runner>()
  for list, entry in election.lists {
    for candidate in entry.candidates {
      is_of_group = candidate.gender == election.minimum.group
      found.push(Runner { name: candidate.name, list, is_of_group })
    }
  }

  found
}

fn next_value(election: Election, state: State, list: Size) -> Int {
  election.lists[list].votes * scale / (1 + state.used.count(used => used == list))
}

fn after_departing(election: Election, before: State, leaver: Text) -> List<State> {
  var state = copy before
  state.departed.push(leaver)
  seat = state.seats.find(leaver) else return [state]
  state.seats[seat] = "(vacant)"

  all = runners(election)
  var waiting = all.filter(runner => {
    election.lists[runner.list].votes > 0
      and not state.seats.has(runner.name)
      and not state.departed.has(runner.name)
  })

  remaining = all.count(runner => runner.is_of_group and state.seats.has(runner.name))
  if remaining < election.minimum.seats and waiting.any(runner => runner.is_of_group) {
    waiting.retain(runner => runner.is_of_group)
  }

  own_list = all.first_where(runner => runner.name == leaver)?.list
  if waiting.first_where(runner => runner.list == own_list) is some(next) {
    state.seats[seat] = next.name
    return [state]
  }

  best = waiting.map(runner => next_value(election, state, runner.list)).max() else return [state]
  var outcomes = List<State>()
  for list in 0..election.lists.size {
    first = waiting.first_where(runner => runner.list == list) else continue
    if next_value(election, state, list) < best { continue }

    var next = State { ..state, used: state.used + [list] }
    next.seats[seat] = first.name
    outcomes.push(next)
  }

  outcomes
}
