// The election that the committee is working on, and any recount that it's trying beside it. Every
// change to either goes through here.
import ./allocation { allocate }
import ./count { Count }
import ./election { Election, Refusal }
import ./recount

pub type Desk {
  pub readonly official: Election,
  // A copy of the official election with other votes, and perhaps other lots. It's never saved.
  pub readonly trial: Election? = none,
  pub readonly count: Count,
  official_count: Count,
}
  // The count that's shown is that of the election that's shown.
  claim @count == if @trial is some(trial) { allocate(trial) } else { allocate(@official) }
  claim @official_count == allocate(@official)

pub fn Desk.new(take official: Election) -> Desk {
  claim result.official == official and result.trial is none

  count = allocate(official)
  Desk { official, count, official_count: count }
}

pub fn Desk.shown(self) -> read Election {
  claim @count == allocate(result)

  if @trial is some(trial) { trial } else { @official }
}

// Changes the election that's shown.
pub fn Desk.change(edit self, apply: fn(edit Election) fails Refusal) {
  // An entry that's refused changes nothing.
  claim if fails { @official == old @official and @trial == old @trial }

  claim if succeeds and @trial is none { @official.validate() succeeds }

  // Whatever is entered during a trial stays in the trial.
  claim if (old @trial) is not none { @official == old @official and @trial is not none }

  var changed = copy @shown()
  apply(edit changed)
  changed.validate()
  @count = allocate(changed)
  if @trial is none {
    @official = changed
    @official_count = @count
  } else {
    @trial = changed
  }
}

// Starts a trial with this change of votes, or adds it to the trial that's running.
pub fn Desk.try_out(edit self, apply: fn(edit Election) fails Refusal) {
  claim @official == old @official
  claim if succeeds { @trial is not none } else { @trial == old @trial }

  var trial = copy @shown()
  apply(edit trial)
  @count = allocate(trial)
  @trial = trial
}

pub fn Desk.end_trial(edit self) {
  claim @official == old @official and @trial is none

  @trial = none
  @count = @official_count
}

pub fn Desk.comparison(self) -> recount.Comparison? {
  // Every trial is compared, and it's compared with the real election as that stands now.
  claim (result is none) == (@trial is none)
  claim if @trial is some(tried) and result is some(said) {
    said.effect == recount.effect(tried, allocate(@official), allocate(tried))
  }

  trial = try @trial
  recount.Comparison {
    figures: recount.figures(@official, trial),
    effect: recount.effect(trial, @official_count, @count),
  }
}
