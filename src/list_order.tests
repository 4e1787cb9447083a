// The order in which the lists were entered never decides who sits, or who is a substitute.
import random
import ./committee { with_lots }
import ./election { Election }
import ./results { elected, sitting, term_of, vacant }
import ./samples { random_election, random_level_shortfall, random_shortfall, with_departures }

// Each lot is won by whichever of its lists comes first in `luck`.
fn with_luck(luck: [Text], election: Election) -> Election {
  with_lots(election, tie => {
    tie.entrants.find_min_by(entrant => luck.find(entrant.list) else panic("it's a list"))
      else panic("a tie has entrants")
  })
}

// Each of today's members, with whoever would move up for them.
fn successors(luck: [Text], election: Election) -> Map<Text, Text> {
  Map.of(sitting(election).filter(name => name != vacant), member => {
    after = with_luck(luck, with_departures(election.departures + [member], election))
    newcomer = term_of(after).departures.last()?.vacancy?.after()?.holder
    (member, newcomer.map(person => election.candidate(person).name) else "nobody")
  })
}

test "with the same luck, the same people sit and move up in any order of the lists" (seed: u64) {
  var rng = random.new(seed)
  for round in 0..30 {
    entered = match round % 6 {
      0 => random_election(edit rng)
      1 => random_shortfall(edit rng)
      else => random_level_shortfall(edit rng)
    }

    var luck = entered.lists.map(list => list.name)
    var leavers = entered.people().map(person => entered.candidate(person).name)
    rng.shuffle(edit luck)
    rng.shuffle(edit leavers)
    original = with_departures(leavers.first_items(rng.below(4)), entered)
    var reordered = copy original
    rng.shuffle(edit reordered.lists)

    (first, second) = (with_luck(luck, original), with_luck(luck, reordered))
    expect elected(first).sorted() == elected(second).sorted()
    expect successors(luck, first) == successors(luck, second)
  }
}
