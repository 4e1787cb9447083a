// The questions that open over a screen.
import unicode
import extra/term_ui as ui
import ./app { App, Prompt, Removal }
import ./counted { CountedElection }
import ./election { Election, Gender, Person }
import ./explain
import ./explain_term
import ./lots { Draw, Tie }
import ./recount { Adoption }

const dialog_width = 64
const choice_width = dialog_width - 5  // Less the borders, the padding and a scroll bar.

pub fn show(edit app: App) {
  match app.dialog {
    :closed => {}
    :prompt(prompt) => text_prompt(edit app, prompt)
    :removal(removal) => confirm_removal(edit app, removal)
    :gender(person, row) => choose_gender(edit app, person, row)
    :lot(tie, row) => enter_lot(edit app, tie, row)
    :take_back_draw(draw) => confirm_taking_back_draw(edit app, draw)
    :recount(list) => choose_recount(edit app, list)
    :adoption(adoption) => confirm_adoption(edit app, adoption)
    :leaver(row) => choose_leaver(edit app, row)
    :new_departure(leaver) => confirm_departure(edit app, leaver)
    :take_back_departure(leaver) => confirm_taking_back_departure(edit app, leaver)
    :substitutes => substitutes(edit app)
  }
}

fn framed(edit app: App, title: Str, content: fn(edit App)) {
  ui.dialog(title, title, width: :fixed(dialog_width), gap: 1, () => {
    content(edit app)
    if ui.is_pressed(:escape, help: "cancel") { app.dialog = :closed }
    ui.key_help()
  })
}

fn confirm(edit app: App, title: Str, question: Str, on_yes: fn(edit App)) {
  framed(edit app, title, (edit state) => {
    ui.text(question)
    if ui.is_pressed(:char('y'), help: "yes") { on_yes(edit state) }
  })
}

fn text_prompt(edit app: App, take prompt: Prompt) {
  framed(edit app, "Type the answer, then press Enter", (edit state) => {
    ui.text(prompt.field.question(state.desk.shown().election))
    is_submitted = ui.text_input("answer", edit prompt.text)
    if not prompt.problem.is_empty() { ui.text(prompt.problem, style: ui.theme().error) }
    if is_submitted { state.answer(prompt) } else { state.dialog = :prompt(prompt) }
  })
}

fn confirm_removal(edit app: App, removal: Removal) {
  election = app.desk.official.election
  question = match removal {
    :list(list) => "Remove {election.lists[list].name}, with its votes and candidates?"
      + lost_departures(
        election.departures.filter(name => election.lists[list].has_candidate(name))
      )
    :candidate(person) => "Remove {explain.person(election, person)}?"
      + lost_departures(election.departures.filter(name => name == election.candidate(person).name))
  }

  confirm(edit app, "Remove", question, (edit state) => state.remove(removal))
}

fn lost_departures(leavers: [Text]) -> Text {
  match leavers {
    [] => ""
    [leaver] => "\nThe departure of {leaver} goes too."
    else => "\nThe departures of {explain.series(leavers)} go too."
  }
}

fn confirm_taking_back_draw(edit app: App, draw: Draw) {
  shown = app.desk.shown()
  var question = "Take back the entry that {draw.list()} was drawn?"
  others = count_lots(shown) - shown.draws_before(draw).size - 1
  if others > 0 {
    question += "\n{explain.counted(others, "other lot is", "other lots are")} taken back with it."
  }

  confirm(edit app, "Remove", question, (edit state) => state.take_back_draw(draw))
}

fn confirm_taking_back_departure(edit app: App, leaver: Person) {
  shown = app.desk.shown()
  going = count_lots(shown) - shown.draws_before_departure_of(leaver).size
  lots = if going == 0 { "No lot goes" } else { explain.counted(going, "lot goes", "lots go") }
  question = "Take back the departure of {explain.person(shown.election, leaver)}?\n{lots} with it."
  confirm(edit app, "Remove", question, (edit state) => state.take_back_departure(leaver))
}

// A file that was edited by hand may have the same lot twice.
fn count_lots(shown: CountedElection) -> Size { Set.of(shown.election.draws).size }

// It starts on the present gender, so that a name that's typed by mistake changes nothing.
fn choose_gender(edit app: App, person: Person, row: Size) {
  framed(edit app, "Gender", (edit state) => {
    ui.text("What is the gender of {explain.person(state.desk.official.election, person)}?")
    selected = choose(Gender.all.map(gender => "{gender.name}"), row)
    state.dialog = :gender(person, selected)
    if ui.is_pressed(:enter, help: "choose") { state.set_gender(person, Gender.all[selected]) }
  })
}

// The first row chooses nobody, so that a stray Enter can't settle the tie.
fn enter_lot(edit app: App, tie: Tie, row: Size) {
  election = app.desk.shown().election
  choices = ["Not drawn yet"]
    + tie.entrants.map(entrant => choice_name(election, election.list_of(entrant)))
  framed(edit app, "Which list was drawn?", (edit state) => {
    ui.text(tie.stake.consequence)
    selected = choose(choices, row)
    state.dialog = :lot(tie, selected)
    if selected > 0 and ui.is_pressed(:enter, help: "record") {
      state.record_draw(Draw { tie, drawn: selected - 1 })
    }
  })
}

fn choose_recount(edit app: App, list: Size) {
  election = app.desk.shown().election
  choices = List.filled_by(election.lists.size, index => {
    "{choice_name(election, index)} ({election.lists[index].votes})"
  })

  framed(edit app, "Try a recount of which list?", (edit state) => {
    selected = choose(choices, list)
    state.dialog = :recount(selected)
    if ui.is_pressed(:enter, help: "choose") { state.ask(:trial_votes(selected)) }
  })
}

fn confirm_adoption(edit app: App, adoption: Adoption) {
  framed(edit app, "Make these the real figures?", (edit state) => {
    if adoption.has_other_lots {
      ui.text(
        "Only the figures are adopted. Lots that you entered or took back in this trial don't "
          + "count, and the real lots stay."
      )
    }

    ui.scroll("adoption", height: :at_most(12), () => {
      ui.text("{adoption.changes.join("\n")}\n\n{adoption.effect}")
    })

    if ui.is_pressed(:char('y'), help: "yes") { state.adopt_trial() }
  })
}

fn choose_leaver(edit app: App, row: Size) {
  election = app.desk.official.election
  departed = Set.of(election.departures)
  people = election.people().filter(person => not departed.has(election.candidate(person).name))
  framed(edit app, "Who declines or leaves?", (edit state) => {
    selected = ui.list("choices", people.size, row, height: choices_height(people.size), index => {
      ui.label(with_seat(state.desk.shown(), people[index]))
    })

    state.dialog = :leaver(selected)
    if ui.is_pressed(:enter, help: "choose") { state.dialog = :new_departure(people[selected]) }
  })
}

fn confirm_departure(edit app: App, leaver: Person) {
  question = "Record the departure of {with_seat(app.desk.shown(), leaver)}?"
  confirm(edit app, "Record a departure", question, (edit state) => state.record_departure(leaver))
}

// Such as "Ann Lee (Office), seat 3", if that's where she sits today.
fn with_seat(shown: CountedElection, person: Person) -> Text {
  named = explain.person(shown.election, person)
  index = shown.term?.roster.seat_of(person) else return named
  "{named}, seat {index + 1}"
}

// Only the substitutes that are in sight are worked out.
fn substitutes(edit app: App) {
  framed(edit app, "Substitutes", (edit state) => {
    election = state.desk.shown().election
    term = state.desk.shown().term else panic("substitutes are only offered in a term")
    positions = term.roster.filled_positions()
    if positions.is_empty() { return ui.text(explain_term.nobody_sits) }

    ui.text(explain_term.about_substitutes)
    ui.scroll_list("substitutes", positions.size, height: :at_most(10), row => {
      vacancy = term.roster.vacancy(election, positions[row])
      member = election.candidate(vacancy.before.holder).name
      ui.text("{vacancy.index + 1} {member}: {explain_term.substitute(election, vacancy)}")
    })
  })
}

// A name that may be cut comes with the list's number.
fn choice_name(election: Election, list: Size) -> Text {
  name = election.lists[list].name
  if unicode.display_width(name) < choice_width { name } else { election.numbered_name(list) }
}

fn choose(choices: [Text], row: Size) -> Size {
  ui.list("choices", choices.size, row, height: choices_height(choices.size), index => {
    ui.label(choices[index])
  })
}

fn choices_height(count: Size) -> ui.Length { :fixed(min(count, 10)) }
