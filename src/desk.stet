// The election that the committee is working on, and any recount that it's trying beside it. Every
// change to either goes through here.
import ./counted { CountedElection }
import ./election { Election, Refusal }
import ./recount

pub type Desk {
  pub readonly official: CountedElection,
  // A copy of the official election with other votes, and perhaps other lots. It's never saved.
  pub readonly trial: CountedElection? = none,
}

pub fn Desk.new(take official: Election) -> Desk {
  claim result.official.election == official and result.trial is none

  Desk { official: CountedElection.new(official) }
}

pub fn Desk.shown(self) -> read CountedElection {
  // The count that's shown is that of the election that's shown, which is the trial if there is
  // one.
  claim identical(result, @trial else @official)

  if @trial is some(trial) { trial } else { @official }
}

// Why no departure can be recorded at the moment, if none can.
pub fn Desk.obstacle_to_departure(self) -> Text? {
  election = @official.election
  if election.vacancy_rule is none {
    return "First name the rule for filling a vacated seat, on the Rules screen."
  }

  if @trial is not none { return "A departure can't be recorded in a trial." }
  if @official.paused_at() is not none {
    return "A departure can't be recorded until the lot is entered."
  }

  if election.departures.size == election.lists.sum(list => list.candidates.size) {
    return "No candidate is left to depart."
  }

  none
}

// Changes the election that's shown.
pub fn Desk.change(edit self, apply: fn(edit Election) fails Refusal) {
  // An entry that's refused changes nothing.
  claim if fails { identical(self, old self) }

  claim if succeeds and @trial is none { @official.election.validate() succeeds }

  // Whatever is entered during a trial stays in the trial.
  claim if (old @trial) is not none { identical(@official, old @official) and @trial is not none }

  changed = @shown_after(apply)
  changed.validate()
  counted = CountedElection.new(changed)
  if @trial is none { @official = counted } else { @trial = counted }
}

// Starts a trial with this change of votes, or adds it to the trial that's running. No figure can
// make an election invalid, so this doesn't spend the time to validate it.
pub fn Desk.try_out(edit self, apply: fn(edit Election) fails Refusal) {
  claim identical(@official, old @official)
  claim if succeeds { @trial is not none } else { identical(@trial, old @trial) }

  @trial = CountedElection.new(@shown_after(apply))
}

// This changes a copy, since `apply` may be refused partway through.
fn Desk.shown_after(self, apply: fn(edit Election) fails Refusal) -> Election {
  var changed = copy @shown().election
  apply(edit changed)
  changed
}

pub fn Desk.end_trial(edit self) {
  claim identical(@official, old @official) and @trial is none

  @trial = none
}

pub fn Desk.comparison(self) -> recount.Comparison? {
  // Every trial is compared, and it's compared with the real election as that stands now.
  claim (result is none) == (@trial is none)
  claim if @trial is some(tried) and result is some(said) {
    said.effect == recount.effect(@official, tried)
  }

  trial = try @trial
  recount.Comparison {
    figures: recount.figures(@official.election, trial.election),
    effect: recount.effect(@official, trial),
  }
}

// The trial's own count may rest on lots that aren't the real ones, so this counts afresh.
pub fn Desk.adoption(self) -> recount.Adoption {
  require @trial is not none

  // It compares the real election with the one that adopting gives.
  spec after = @official.election.with_votes_of(@shown().election)
  claim result.effect == recount.effect(@official, CountedElection.new(after))

  real = @official.election
  tried = @shown().election
  adopted = CountedElection.new(real.with_votes_of(tried))
  recount.Adoption {
    changes: recount.changed_figures(real, adopted.election),
    effect: recount.effect(@official, adopted),
    has_other_lots: Set.of(tried.draws) != Set.of(real.draws),
  }
}
