// The election that the committee is working on, and any recount that it's trying beside it. Every
// change to either goes through here.
import ./allocation { allocate }
import ./count { Count, draws_in }
import ./departure { Departure }
import ./election { Election, Person, Refusal }
import ./lots { Draw, Tie }
import ./recount
import ./rulebook { adds_up }
import ./term { Term, TermStep, term_after }

pub type Desk {
  pub readonly official: Election,
  // A copy of the official election with other votes, and perhaps other lots. It's never saved.
  pub readonly trial: Election? = none,
  pub readonly count: Count,
  pub readonly term: Term?,
  official_count: Count,
  official_term: Term?,
}
  // The count that's shown is that of the election that's shown.
  claim @count == if @trial is some(trial) { allocate(trial) } else { allocate(@official) }
  claim @official_count == allocate(@official)

  // So are the departures that follow it.
  claim adds_up(@trial else @official, @count)
    and identical(@term, term_after(@trial else @official, @count))
  claim adds_up(@official, @official_count)
    and identical(@official_term, term_after(@official, @official_count))

pub fn Desk.new(take official: Election) -> Desk {
  claim result.official == official and result.trial is none

  count = allocate(official)
  term = term_after(official, count)
  Desk { official, count, term, official_count: count, official_term: term }
}

pub fn Desk.shown(self) -> read Election {
  claim @count == allocate(result)

  if @trial is some(trial) { trial } else { @official }
}

pub fn Desk.term_steps(self) -> List<TermStep> { @term?.steps() else [] }

// The tie that the count or a departure is waiting for.
pub fn Desk.paused_at(self) -> Tie? {
  if @term is some(term) { term.paused_at() } else { @count.paused_at }
}

// Why no departure can be recorded at the moment, if none can.
pub fn Desk.obstacle_to_departure(self) -> Text? {
  if @official.vacancy_rule is none {
    return "First name the rule for filling a vacated seat, on the Rules screen."
  }

  if @trial is not none { return "A departure can't be recorded in a trial." }
  if @paused_at() is not none {
    return "A departure can't be recorded until the lot is entered."
  }

  if @official.departures.size == @official.lists.sum(list => list.candidates.size) {
    return "No candidate is left to depart."
  }

  none
}

// The lots that the steps on the screen used before they came to this one.
pub fn Desk.draws_before(self, draw: Draw) -> List<Draw> {
  if @count.steps.has(:drawn(draw)) { return @count.draws_before(draw) }
  @draws_before_departure(departure => departure.draw() == draw)
}

pub fn Desk.draws_before_departure_of(self, leaver: Person) -> List<Draw> {
  @draws_before_departure(departure => departure.leaver == leaver)
}

fn Desk.draws_before_departure(self, is_sought: fn(Departure) -> Bool) -> List<Draw> {
  term = @term else panic("departures are only shown in a term")
  turn = term.departures.find_where(is_sought) else panic("the departure is one of the steps")
  draws_in(@count.steps) + term.departures[..turn].filter_map(departure => departure.draw())
}

// Changes the election that's shown.
pub fn Desk.change(edit self, apply: fn(edit Election) fails Refusal) {
  // An entry that's refused changes nothing.
  claim if fails { @official == old @official and @trial == old @trial }

  claim if succeeds and @trial is none { @official.validate() succeeds }

  // Whatever is entered during a trial stays in the trial.
  claim if (old @trial) is not none { @official == old @official and @trial is not none }

  var changed = copy @shown()
  apply(edit changed)
  changed.validate()
  @count = allocate(changed)
  @term = term_after(changed, @count)
  if @trial is none {
    @official = changed
    @official_count = @count
    @official_term = @term
  } else {
    @trial = changed
  }
}

// Starts a trial with this change of votes, or adds it to the trial that's running.
pub fn Desk.try_out(edit self, apply: fn(edit Election) fails Refusal) {
  claim @official == old @official
  claim if succeeds { @trial is not none } else { @trial == old @trial }

  var trial = copy @shown()
  apply(edit trial)
  @count = allocate(trial)
  @term = term_after(trial, @count)
  @trial = trial
}

pub fn Desk.end_trial(edit self) {
  claim @official == old @official and @trial is none

  @trial = none
  @count = @official_count
  @term = @official_term
}

pub fn Desk.comparison(self) -> recount.Comparison? {
  // Every trial is compared, and it's compared with the real election as that stands now.
  claim (result is none) == (@trial is none)
  claim if @trial is some(tried) and result is some(said) {
    said.effect
      == if tried.departures.is_empty() {
        recount.effect(tried, allocate(@official), allocate(tried))
      } else {
        real_term = term_after(@official, allocate(@official))
        recount.effect_on_term(tried, real_term, term_after(tried, allocate(tried)))
      }
  }

  trial = try @trial
  recount.Comparison {
    figures: recount.figures(@official, trial),
    effect: @effect_of(trial, @count, @term),
  }
}

// The trial's own count may rest on lots that aren't the real ones, so this counts afresh.
pub fn Desk.adoption(self) -> recount.Adoption {
  require @trial is not none

  // It compares the real election with the one that adopting gives.
  spec after = @official.with_votes_of(@shown())
  claim result.effect
    == if after.departures.is_empty() {
      recount.effect(after, allocate(@official), allocate(after))
    } else {
      real_term = term_after(@official, allocate(@official))
      recount.effect_on_term(after, real_term, term_after(after, allocate(after)))
    }

  adopted = @official.with_votes_of(@shown())
  count = allocate(adopted)
  recount.Adoption {
    changes: recount.changed_figures(@official, adopted),
    effect: @effect_of(adopted, count, term_after(adopted, count)),
    has_other_lots: Set.of(@shown().draws) != Set.of(@official.draws),
  }
}

fn Desk.effect_of(self, tried: Election, count: Count, term: Term?) -> Text {
  if tried.departures.is_empty() {
    recount.effect(tried, @official_count, count)
  } else {
    recount.effect_on_term(tried, @official_term, term)
  }
}
