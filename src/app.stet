// The state of the interface, and what the committee can do to it.
import ./counted { are_lots_of }
import ./desk { Desk }
import ./election { Election, Gender, Person }
import ./fields { Field }
import ./lots { Draw, Tie }
import ./recount { Adoption }
import ./timeline { Stop }

pub table Screen | key: Char | title: Str {
  rules          | '1'       | "Rules"
  lists          | '2'       | "Lists and votes"
  count          | '3'       | "Count"
}

pub data Prompt { field: Field, text: Text, problem: Text = "" }

pub type Removal = list(Size) | candidate(Person)

pub type Dialog =
  | closed
  | prompt(Prompt)
  | removal(Removal)
  | gender(Person, row: Size)
  | lot(tie: Tie, row: Size)
  | take_back_draw(Draw)
  | recount(list: Size)
  | adoption(Adoption)
  | leaver(row: Size)
  | new_departure(Person)
  | take_back_departure(Person)
  | substitutes

pub data App {
  desk: Desk,
  screen: Screen = :rules,
  selected_setting: Size = 0,
  selected_list: Size = 0,
  selected_rank: Size = 0,
  // Where the Count screen is on the timeline. It stays put when a lot is entered or taken back, so
  // the lot's step takes the place of its pause, or the pause that of the step.
  position: Size = 0,
  // The list and the row that the table of quotients was moved to, away from the current step.
  list_in_view: Size? = none,
  divisor_in_view: Int? = none,
  dialog: Dialog = :closed,
  wants_printout: Bool = false,
  // A message that stays until the next key.
  notice: Text = "",
}

pub fn App.new(take election: Election) -> App { App { desk: Desk.new(election) } }

// The other screens change the real election, so leaving the count ends a trial and rewinds it.
pub fn App.open(edit self, screen: Screen) {
  if screen == @screen { return }

  @desk.end_trial()
  @go_to(:opening)
  @screen = screen
}

pub fn App.stop(self) -> Stop { timeline.stop_at(@desk.shown(), @position) }

pub fn App.is_at_end(self) -> Bool { @position == timeline.last_position(@desk.shown()) }

pub fn App.go_to(edit self, stop: Stop) { @move_to(timeline.position_of(@desk.shown(), stop)) }

pub fn App.go_to_end(edit self) { @move_to(timeline.last_position(@desk.shown())) }

pub fn App.step_on(edit self) { @move_to(@position + 1) }

pub fn App.step_back(edit self) { @move_to(@position - 1) }

fn App.move_to(edit self, position: Size) {
  require position <= timeline.last_position(@desk.shown())

  @position = position
  @return_to_step()
}

fn App.return_to_step(edit self) {
  @list_in_view = none
  @divisor_in_view = none
}

pub fn App.ask(edit self, field: Field) {
  @dialog = :prompt(Prompt { field, text: field.initial_text(@desk.official.election) })
}

// An answer that's refused stays in its prompt, with the reason.
pub fn App.answer(edit self, prompt: Prompt) {
  claim if prompt.field is :trial_votes(_) {
    @desk.official.election == (old @desk).official.election
  }

  @enter(prompt.field, prompt.text) catch refusal {
    @dialog = :prompt(Prompt { ..prompt, problem: refusal.message })
    return
  }

  @dialog = :closed
  match prompt.field {
    :new_list => {
      @selected_list = @desk.official.election.lists.size - 1
      @ask(:votes(@selected_list))
    }
    :new_candidate(list, _) =>
      @selected_rank = @desk.official.election.lists[list].candidates.size - 1
    :trial_votes(_) => @go_to_end()
    else => {}
  }
}

fn App.enter(edit self, field: Field, text: Str) {
  if field is :trial_votes(_) {
    @desk.try_out((edit election) => field.enter(edit election, text))
  } else {
    @desk.change((edit election) => field.enter(edit election, text))
  }
}

pub fn App.end_trial(edit self) {
  @desk.end_trial()
  @go_to_end()
}

pub fn App.ask_to_adopt(edit self) {
  claim identical(@desk, old @desk) and @position == old @position

  adoption = @desk.adoption()
  if adoption.changes.is_empty() {
    @notice = "There's nothing to adopt, since no figure differs from the real ones."
  } else {
    @dialog = :adoption(adoption)
  }
}

pub fn App.adopt_trial(edit self) {
  require @desk.trial is not none

  // Every list gets the votes that the trial showed, and the trial ends.
  spec real = (old @desk).official.election
  spec tried = (old @desk).shown().election
  claim @desk.official.election.lists.map(list => list.votes) == tried.lists.map(list => list.votes)
  claim @desk.trial is none

  // Nothing else that we entered changes: no rule, candidate, lot or departure.
  claim Election { ..@desk.official.election, lists: real.lists } == real
  claim @desk.official.election.lists.map(list => (list.name, list.candidates))
    == real.lists.map(list => (list.name, list.candidates))

  adopted = @desk.official.election.with_votes_of(@desk.shown().election)
  @desk.end_trial()
  @adjust((edit election) => election = adopted)
  @go_to_end()
  @dialog = :closed
  @notice = "The figures are adopted, and the working needs printing again."
}

// For a change that keeps any valid election valid, and so can't be refused.
fn App.adjust(edit self, apply: fn(edit Election)) {
  @desk.change((edit election) => apply(edit election)) catch _ {
    panic("an adjustment keeps the election valid")
  }
}

fn next_gender(gender: Gender) -> Gender { Gender.all[(Int(gender) + 1) % Gender.all.size] }

pub fn App.change_group(edit self) {
  @adjust((edit election) => election.minimum.group = next_gender(election.minimum.group))
}

pub fn App.ask_gender(edit self, person: Person) {
  claim identical(@desk, old @desk)

  @dialog = :gender(person, Int(@desk.official.election.candidate(person).gender))
}

pub fn App.set_gender(edit self, person: Person, gender: Gender) {
  @adjust((edit election) => election.lists[person.list].candidates[person.rank].gender = gender)
  @dialog = :closed
}

// Swaps the person with the candidate at that rank.
pub fn App.move(edit self, person: Person, rank: Size) {
  @adjust((edit election) => election.lists[person.list].candidates.swap(person.rank, rank))
  @selected_rank = rank
}

pub fn App.remove(edit self, removal: Removal) {
  match removal {
    :list(list) => @adjust((edit election) => election.remove_list(list))
    :candidate(person) => @adjust((edit election) => election.remove_candidate(person))
  }

  @dialog = :closed
}

pub fn App.record_draw(edit self, draw: Draw) {
  @adjust((edit election) => election.draws.push(draw))
  @return_to_step()
  @dialog = :closed
}

// The lot is that of the count or, failing that, of the first departure that used it.
pub fn App.take_back_draw(edit self, draw: Draw) {
  // For the count's, that keeps just the lots that the count on the screen used before it.
  spec before = (old @desk).shown()
  spec steps = before.count.steps
  claim if steps.find(:drawn(draw)) is some(at) {
    every lot: Draw {
      @desk.shown().election.draws.has(lot) == steps[..at].has(:drawn(lot))
    }
  }

  // For a departure's, it keeps just the count's lots and those of earlier departures.
  claim if not steps.has(:drawn(draw))
      and before.term is some(term)
      and term.departures.find_where(departure => departure.draw() == draw) is some(turn) {
    are_lots_of(@desk.shown().election.draws, steps, term.departures[..turn])
  }

  kept = @desk.shown().draws_before(draw)
  @adjust((edit election) => election.draws = kept)
  @return_to_step()
  @dialog = :closed
}

// Shows the departure's first step, which comes straight after those that were there before.
pub fn App.record_departure(edit self, leaver: Person) {
  require @desk.obstacle_to_departure() is none

  index = @desk.shown().term_steps.size
  @adjust((edit election) => election.departures.push(election.candidate(leaver).name))
  @go_to(:term_step(index))
  @dialog = :closed
}

// Shows whatever now comes where the departure's first step was.
pub fn App.take_back_departure(edit self, leaver: Person) {
  require @desk.trial is none

  // It keeps just the count's lots and those of earlier departures.
  spec before = (old @desk).shown()
  claim if before.term is some(term)
      and term.departures.find_where(departure => departure.leaver == leaver) is some(turn) {
    are_lots_of(@desk.shown().election.draws, before.count.steps, term.departures[..turn])
  }

  index = @desk.shown().term_steps.find_where(step => step.departure().leaver == leaver)
    else panic("a departure is taken back on its step")
  kept = @desk.shown().draws_before_departure_of(leaver)
  @adjust((edit election) => {
    name = election.candidate(leaver).name
    election.departures.retain(other => other != name)
    election.draws = kept
  })

  if index < @desk.shown().term_steps.size { @go_to(:term_step(index)) } else { @go_to_end() }
  @dialog = :closed
}
