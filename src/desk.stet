// The election that the committee is working on. Every change to it goes through here.
import ./allocation { allocate }
import ./count { Count }
import ./election { Election, Refusal }

pub type Desk { pub readonly official: Election, pub readonly count: Count }

pub fn Desk.new(take official: Election) -> Desk { Desk { count: allocate(official), official } }

pub fn Desk.change(edit self, apply: fn(edit Election) fails Refusal) {
  // An entry that's refused changes nothing.
  claim if fails { @official == old @official }

  var changed = copy @official
  apply(edit changed)
  changed.validate()
  @official = changed
  @count = allocate(@official)
}
