import random
import ./allocation { allocate }
import ./committee { with_random_lots }
import ./samples { random_election }

test "the steps add up to the council, and none of them shows anyone twice" (seed: u64) {
  var rng = random.new(seed)
  for _ in 0..20 {
    count = allocate(with_random_lots(random_election(edit rng), edit rng))
    expect Progress.after(count.steps).members.map(member => member.seat) == count.council.seats
    for taken in 0..count.steps.size {
      members = Progress.after(count.steps[..taken]).members
      expect Set.of(members.map(member => member.seat.holder)).size == members.size
    }
  }
}
