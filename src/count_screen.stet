// The screen that steps through the count.
import extra/term_ui as ui
import extra/tui { Style }
import ./app { App }
import ./count { Step }
import ./counted { CountedElection }
import ./election { Election, Person }
import ./explain { Explanation }
import ./explain_term
import ./lots { Draw, Tie }
import ./progress { Progress, legend, term_legend }
import ./quotient { Quotient }
import ./quotient_table
import ./term { TermStep }
import ./timeline { Stop }

const usual_explanation_height = 7
const min_table_height = 5  // Two borders, the headings, one row and the legend.

// What the screen says and points at, at one stop.
data Scene {
  told: Explanation,
  title: Text = "",
  quotients: List<Quotient> = [],
  seat: Size? = none,
  // The lot, or whose departure, can be taken back here.
  draw: Draw? = none,
  leaver: Person? = none,
}

pub fn show(edit app: App, height: Size) {
  stop = app.stop()
  var scene = scene_at(app.desk.shown(), stop)
  reached = progress_at(app.desk.shown(), stop)
  if app.desk.comparison() is some(trial) {
    if app.is_at_end() { scene.told.detail += " {trial.effect}" }
    banner = Style { color: :yellow, bold: true, reverse: true }
    ui.label(" TRIAL RECOUNT: {trial.figures}", style: banner)
  }

  ui.row(() => {
    quotients(edit app, reached, scene)
    council(app.desk.shown().election, reached, scene, app.position)
  })

  marks = if stop is :term_step(_) | :today { term_legend } else { legend }
  ui.label(" {marks}", style: ui.theme().muted)
  explanation(scene.title, scene.told, app.position, explanation_height(app, height))
  lot_keys(edit app, scene)
  stepping_keys(edit app)
  recount_keys(edit app)
  departure_keys(edit app, scene)
  substitutes_key(edit app)
  if ui.is_pressed(:char('p'), help: "print") { app.wants_printout = true }
}

fn progress_at(shown: CountedElection, stop: Stop) -> Progress {
  if stop is :opening { return Progress {} }
  if stop is :count_step(index) { return Progress.after(shown.count.steps[..index + 1]) }

  var reached = Progress.after(shown.count.steps)
  if stop is :term_step(index) { reached.follow(shown.term_steps[..index + 1]) }
  if stop is :today { reached.follow(shown.term_steps) }
  reached
}

fn scene_at(shown: CountedElection, stop: Stop) -> Scene {
  election = shown.election
  match stop {
    :opening => Scene { told: explain.opening(election) }
    :count_step(index) => Scene {
      ..count_scene(election, shown.count.steps[index]),
      title: "Step {index + 1} of {shown.count.steps.size}",
    }
    :ending => Scene {
      told: explain.ending(election, shown.count),
      quotients: if shown.count.paused_at is some(tie) { tied(election, tie) } else { [] },
    }
    :term_step(index) => Scene {
      ..term_scene(election, shown.term_steps[index]),
      title: "Departures: step {index + 1} of {shown.term_steps.size}",
    }
    :today => {
      term = shown.term else panic("only a term has a council of today")
      Scene { told: explain_term.today(election, term) }
    }
  }
}

fn count_scene(election: Election, step: Step) -> Scene {
  told = explain.step(election, step)
  match step {
    :awarded(award) => Scene { told, quotients: [award.seat.quotient], seat: award.index }
    :replaced(change) => {
      Scene { told, quotients: [change.after.quotient, change.before.quotient], seat: change.index }
    }
    :exhausted(passed_over) => Scene { told, quotients: [passed_over] }
    :drawn(draw) => Scene { told, quotients: tied(election, draw.tie), draw }
    :left_vacant(_) | :minimum_checked(_) | :minimum_missed(_) => Scene { told }
  }
}

fn term_scene(election: Election, step: TermStep) -> Scene {
  var scene = Scene { told: explain_term.step(election, step) }
  match step {
    :drawn(departure, draw) => {
      scene.seat = departure.vacancy?.index
      scene.quotients = tied(election, draw.tie)
      scene.draw = draw
    }
    :departed(departure) => {
      scene.leaver = departure.leaver
      vacancy = departure.vacancy else return scene
      scene.seat = vacancy.index
      scene.quotients = match vacancy.successor {
        :same_list(_) | :nobody => [vacancy.before.quotient]
        :next_quotient(seat, _) => [seat.quotient, vacancy.before.quotient]
        :undecided(tie) => tied(election, tie)
      }
    }
  }

  scene
}

fn tied(election: Election, tie: Tie) -> List<Quotient> {
  tie.entrants.map(entrant => {
    Quotient { list: election.list_of(entrant), votes: entrant.votes, divisor: entrant.divisor }
  })
}

fn quotients(edit app: App, reached: Progress, scene: Scene) {
  election = app.desk.shown().election
  list = app.list_in_view else scene.quotients.first()?.list else 0
  divisor = app.divisor_in_view else scene.quotients.first()?.divisor else reached.divisor_count()
  row_count = quotient_table.count_rows(app.desk.shown())
  ui.panel("Quotients", width: :percent(58), () => ui.with_size((width, height) => {
    page = quotient_table.page(election, reached, row_count, list, divisor, (width, height))
    ui.canvas((edit frame) => page.draw(edit frame, election, reached, scene.quotients))
    if page.up is some(above) and ui.is_pressed(:char('k'), help: "rows above") {
      app.divisor_in_view = above
    }

    if page.down is some(below) and ui.is_pressed(:char('j'), help: "rows below") {
      app.divisor_in_view = below
    }

    if page.next_list is some(next) and ui.is_pressed(:char('l'), help: "other lists") {
      app.list_in_view = next
    }
  }))
}

fn council(election: Election, reached: Progress, scene: Scene, position: Size) {
  members = reached.members
  sitting = members.count(member => not member.has_departed)
  ui.panel("Council: {sitting} of {election.seats}", () => {
    ui.scroll_list("council", members.size, index => {
      holder = members[index].seat.holder
      candidate = election.candidate(holder)
      color: tui.Color = if members[index].rule is none { :usual } else { :yellow }
      ui.row(gap: 1, style: Style { color, reverse: scene.seat == index }, () => {
        ui.label("{index + 1}".pad_start("{members.size}".size), width: :fit)
        if members[index].has_departed { return ui.label("(vacant)", width: :fill) }

        ui.label(candidate.name, width: :weighted(3))
        ui.label(candidate.gender.name.first_bytes(1), width: :fit)
        ui.label(election.numbered_name(holder.list), width: :weighted(2))
      })
    })

    if ui.has_changed("position", "{position}") and scene.seat is some(seat) {
      (first, end) = ui.visible_items("council")
      if seat < first or seat >= end { ui.scroll_to("council", seat) }
    }
  })
}

// This is the same at each step, so that the tables stay put. In a short window it's less, if that
// leaves room for a row of quotients and a line of the explanation, each inside its border.
fn explanation_height(app: App, height: Size) -> Size {
  banner_height = if app.desk.trial is none { 0 } else { 1 }
  room = height - banner_height - min_table_height
  if room < 3 { usual_explanation_height } else { min(room, usual_explanation_height) }
}

// A long explanation scrolls.
fn explanation(title: Str, told: Explanation, position: Size, height: Size) {
  ui.panel(title, height: :fixed(height), padding: (1, 0), () => {
    ui.scroll("explanation {position}", () => {
      ui.text(told.headline, style: Style { bold: true })
      ui.text(explain.with_divisions_unbroken(told.detail))
    })
  })
}

fn lot_keys(edit app: App, scene: Scene) {
  if app.is_at_end()
      and app.desk.shown().paused_at() is some(tie)
      and ui.is_pressed(:char('d'), help: "enter the draw") {
    app.dialog = :lot(tie, 0)
  }

  if scene.draw is some(draw) and ui.is_pressed(:char('u'), help: "undo the draw") {
    app.dialog = :take_back_draw(draw)
  }
}

fn stepping_keys(edit app: App) {
  if not app.is_at_end() and (ui.is_pressed(:char(' '), help: "next") or ui.is_pressed(:right)) {
    app.step_on()
  }

  if app.stop() is not :opening and ui.is_pressed(:left, help: "back") { app.step_back() }
  if ui.is_pressed(:char('s'), help: "start") { app.go_to(:opening) }
  if ui.is_pressed(:char('e'), help: "end") { app.go_to_end() }
}

fn recount_keys(edit app: App) {
  if not app.desk.shown().election.lists.is_empty()
      and ui.is_pressed(:char('r'), help: "try a recount") {
    app.dialog = :recount(0)
  }

  if app.desk.trial is none { return }
  if ui.is_pressed(:char('a'), help: "adopt") { app.ask_to_adopt() }
  if ui.is_pressed(:escape, help: "real figures") { app.end_trial() }
}

// A key is only offered when it works. At other times it says why it doesn't.
fn departure_keys(edit app: App, scene: Scene) {
  if app.desk.obstacle_to_departure() is some(reason) {
    if ui.is_pressed(:char('x')) { app.notice = reason }
  } else if ui.is_pressed(:char('x'), help: "record a departure") {
    app.dialog = :leaver(0)
  }

  leaver = scene.leaver else return
  if app.desk.trial is not none {
    if ui.is_pressed(:char('u')) { app.notice = "A departure can't be taken back in a trial." }
  } else if ui.is_pressed(:char('u'), help: "undo the departure") {
    app.dialog = :take_back_departure(leaver)
  }
}

fn substitutes_key(edit app: App) {
  if app.desk.shown().term is some(term)
      and term.paused_at() is none
      and ui.is_pressed(:char('b'), help: "substitutes") {
    app.dialog = :substitutes
  }
}
