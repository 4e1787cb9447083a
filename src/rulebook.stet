// What a count may do at each step, in the words of the rules. Only claims use this, and it calls
// none of the code that counts, so that one slip can't change both.
import ./council { Seat }
import ./count { Step }

// The council that a reader gets by following the steps.
pub spec fn seats_after(steps: [Step]) -> [Seat] {
  last = steps.last() else return []
  seats = seats_after(steps[..steps.size - 1])
  match last {
    :awarded(award) => seats + [award.seat]
    :replaced(change) if change.index < seats.size => seats.with_item_at(change.index, change.after)
    else => seats
  }
}
