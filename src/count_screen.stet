// The screen that steps through the count.
import extra/term_ui as ui
import extra/tui { Style }
import ./app { App }
import ./count { Step }
import ./election { Election }
import ./explain { Explanation }
import ./lots { Tie }
import ./progress { Progress, legend }
import ./quotient { Quotient }
import ./quotient_table

const usual_explanation_height = 7
const min_table_height = 5  // Two borders, the headings, one row and the legend.

// What the screen says and points at, at one position in the count.
data Scene { told: Explanation, quotients: List<Quotient> = [], seat: Size? = none }

pub fn show(edit app: App, height: Size) {
  scene = current_scene(app)
  steps = app.desk.count.steps
  reached = Progress.after(steps.first_items(app.position))
  if app.desk.comparison() is some(trial) {
    banner = Style { color: :yellow, bold: true, reverse: true }
    ui.label(" TRIAL RECOUNT: {trial.figures}", style: banner)
  }

  ui.row(() => {
    quotients(edit app, reached, scene)
    council(app.desk.shown(), reached, scene, app.position)
  })

  ui.label(" {legend}", style: ui.theme().muted)
  title = if 1 <= app.position <= steps.size { "Step {app.position} of {steps.size}" } else { "" }
  explanation(title, scene.told, app.position, explanation_height(app, height))
  lot_keys(edit app)
  stepping_keys(edit app)
  recount_keys(edit app)
  if ui.is_pressed(:char('p'), help: "print") { app.wants_printout = true }
}

fn current_scene(app: App) -> Scene {
  election = app.desk.shown()
  if app.position == 0 { return Scene { told: explain.opening(election) } }
  if app.current_step() is some(step) { return scene_of(election, step) }

  var told = explain.ending(election, app.desk.count)
  if app.desk.comparison() is some(trial) { told.detail += " {trial.effect}" }
  Scene {
    told,
    quotients: if app.desk.count.paused_at is some(tie) { tied(election, tie) } else { [] },
  }
}

fn scene_of(election: Election, step: Step) -> Scene {
  told = explain.step(election, step)
  match step {
    :awarded(award) => Scene { told, quotients: [award.seat.quotient], seat: award.index }
    :replaced(change) => {
      Scene { told, quotients: [change.after.quotient, change.before.quotient], seat: change.index }
    }
    :exhausted(passed_over) => Scene { told, quotients: [passed_over] }
    :drawn(draw) => Scene { told, quotients: tied(election, draw.tie) }
    :left_vacant(_) | :minimum_checked(_) | :minimum_missed(_) => Scene { told }
  }
}

fn tied(election: Election, tie: Tie) -> List<Quotient> {
  tie.entrants.map(entrant => {
    Quotient { list: election.list_of(entrant), votes: entrant.votes, divisor: entrant.divisor }
  })
}

fn quotients(edit app: App, reached: Progress, scene: Scene) {
  election = app.desk.shown()
  list = app.list_in_view else scene.quotients.first()?.list else 0
  divisor = app.divisor_in_view else scene.quotients.first()?.divisor else reached.divisor_count()
  row_count = quotient_table.count_rows(election, app.desk.count)
  ui.panel("Quotients", width: :percent(58), () => ui.with_size((width, height) => {
    page = quotient_table.page(election, reached, row_count, list, divisor, (width, height))
    ui.canvas((edit frame) => page.draw(edit frame, election, reached, scene.quotients))
    if page.up is some(above) and ui.is_pressed(:char('k'), help: "rows above") {
      app.divisor_in_view = above
    }

    if page.down is some(below) and ui.is_pressed(:char('j'), help: "rows below") {
      app.divisor_in_view = below
    }

    if page.next_list is some(next) and ui.is_pressed(:char('l'), help: "other lists") {
      app.list_in_view = next
    }
  }))
}

fn council(election: Election, reached: Progress, scene: Scene, position: Size) {
  members = reached.members
  ui.panel("Council: {members.size} of {election.seats}", () => {
    ui.scroll_list("council", members.size, index => {
      holder = members[index].seat.holder
      candidate = election.candidate(holder)
      color: tui.Color = if members[index].rule is none { :usual } else { :yellow }
      ui.row(gap: 1, style: Style { color, reverse: scene.seat == index }, () => {
        ui.label("{index + 1}".pad_start("{members.size}".size), width: :fit)
        ui.label(candidate.name, width: :weighted(3))
        ui.label(candidate.gender.name.first_bytes(1), width: :fit)
        ui.label(election.numbered_name(holder.list), width: :weighted(2))
      })
    })

    if ui.has_changed("position", "{position}") and scene.seat is some(seat) {
      (first, end) = ui.visible_items("council")
      if seat < first or seat >= end { ui.scroll_to("council", seat) }
    }
  })
}

// This is the same at each step, so that the tables stay put. In a short window it's less, if that
// leaves room for a row of quotients and a line of the explanation, each inside its border.
fn explanation_height(app: App, height: Size) -> Size {
  banner_height = if app.desk.trial is none { 0 } else { 1 }
  room = height - banner_height - min_table_height
  if room < 3 { usual_explanation_height } else { min(room, usual_explanation_height) }
}

// A long explanation scrolls.
fn explanation(title: Str, told: Explanation, position: Size, height: Size) {
  ui.panel(title, height: :fixed(height), padding: (1, 0), () => {
    ui.scroll("explanation {position}", () => {
      ui.text(told.headline, style: Style { bold: true })
      ui.text(explain.with_divisions_unbroken(told.detail))
    })
  })
}

fn lot_keys(edit app: App) {
  if app.position == app.last_position()
      and app.desk.count.paused_at is some(tie)
      and ui.is_pressed(:char('d'), help: "enter the draw") {
    app.dialog = :lot(tie, 0)
  }

  if app.current_step() is some(:drawn(draw)) and ui.is_pressed(:char('u'), help: "undo the draw") {
    app.dialog = :confirm(:draw(draw))
  }
}

fn stepping_keys(edit app: App) {
  end = app.last_position()
  if app.position < end and (ui.is_pressed(:char(' '), help: "next") or ui.is_pressed(:right)) {
    app.go_to(app.position + 1)
  }

  if app.position > 0 and ui.is_pressed(:left, help: "back") { app.go_to(app.position - 1) }
  if ui.is_pressed(:char('s'), help: "start") { app.go_to(0) }
  if ui.is_pressed(:char('e'), help: "end") { app.go_to(end) }
}

fn recount_keys(edit app: App) {
  if not app.desk.shown().lists.is_empty() and ui.is_pressed(:char('r'), help: "try a recount") {
    app.dialog = :recount(0)
  }

  if app.desk.trial is not none and ui.is_pressed(:escape, help: "real figures") { app.end_trial() }
}
