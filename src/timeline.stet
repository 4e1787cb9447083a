// The stops that the Count screen steps through, in their order. A position is how many stops come
// before one, and only this module turns one into the other.
import ./counted { CountedElection }

pub type Stop =
  | opening
  | count_step(index: Size)
  // The count's result, or the tie that it's paused at.
  | ending
  | term_step(index: Size)
  // The council after the last departure.
  | today

pub fn last_stop(counted: CountedElection) -> Stop {
  if counted.term_steps.is_empty() { return :ending }
  if counted.paused_at() is none { :today } else { :term_step(counted.term_steps.size - 1) }
}

pub fn position_of(counted: CountedElection, stop: Stop) -> Size {
  ending = 1 + counted.count.steps.size
  match stop {
    :opening => 0
    :count_step(index) => 1 + index
    :ending => ending
    :term_step(index) => ending + 1 + index
    :today => ending + 1 + counted.term_steps.size
  }
}

pub fn last_position(counted: CountedElection) -> Size { position_of(counted, last_stop(counted)) }

pub fn stop_at(counted: CountedElection, position: Size) -> Stop {
  require position <= last_position(counted)
  claim position_of(counted, result) == position

  if position == 0 { return :opening }

  ending = position_of(counted, :ending)
  if position < ending {
    return :count_step(position - position_of(counted, :count_step(0)))
  }

  if position == ending { return :ending }
  if position == position_of(counted, :today) { return :today }
  :term_step(position - position_of(counted, :term_step(0)))
}
