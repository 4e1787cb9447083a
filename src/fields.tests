import random
import ./allocation { allocate }
import ./committee { with_random_lots }
import ./desk { Desk }
import ./samples { random_election }

fn name_fields(election: Election) -> List<Field> {
  var found: List<Field> = [:title]
  for rule in election.minimum.rules() { found.push(:rule(rule.method)) }
  for list, entered in election.lists {
    found.push(:list_name(list))
    if not entered.candidates.is_empty() { found.push(:candidate_name(Person { list, rank: 0 })) }
  }

  found
}

test "no change of a name alters who sits, or settles or reopens a tie" (seed: u64) {
  var rng = random.new(seed)
  for _ in 0..10 {
    // Some lots may be left over from lists that are gone, whose names are free again.
    var election = with_random_lots(random_election(edit rng), edit rng)
    for edit list in election.lists {
      if rng.below(3) == 0 { list.name = "New {list.name}" }
    }

    if rng.below(2) == 0 { election = with_random_lots(election, edit rng) }

    before = allocate(election)
    choices = name_fields(election)
    typed = ["A", "B", "C", "D", "a", "Z"]
    var desk = Desk(election)
    for _ in 0..10 {
      (field, name) = (choices[rng.below(choices.size)], typed[rng.below(typed.size)])
      desk.change((edit changed) => field.enter(edit changed, name)) catch refusal {
        expect refusal.message.contains("already")
      }

      expect desk.shown().count.council.seats == before.council.seats
      expect desk.shown().count.steps.size == before.steps.size
    }
  }
}
