// An open election: the interface, and the printing and saving that follow each key.
import extra/term_ui as ui
import ./app { App }
import ./election { Election }
import ./keeper { Keeper, Problem }
import ./printout
import ./storage { ElectionFile }
import ./view

const retry_interval = 1s

pub data Window { app: App, keeper: Keeper }

// It starts a new election if the folder holds none.
pub fn Window.open(folder: Path) -> Window {
  var file = ElectionFile.new(folder)
  saved = file.load() else Election {}
  Window { app: App.new(saved), keeper: Keeper.new(file) }
}

pub fn Window.show(edit self) {
  // Every change of the real election is saved, or else its failed save is remembered.
  claim @keeper.has_seen(@app.desk.official.election)

  view.show(edit @app)
  @print_if_asked()
  @keep_saved()
  if @keeper.failed is some(failed) { warn(failed.problem) }
}

fn Window.print_if_asked(edit self) {
  if replace(edit @app.wants_printout, false) {
    @app.notice = printout.write(@keeper.file.folder, @app.desk)
  }
}

// A change is saved at once, but a save that failed isn't repeated until its retry is due.
fn Window.keep_saved(edit self) {
  // What's saved is the real election, never a trial.
  claim before ElectionFile.save(_, saved) { saved == (old @app).desk.official.election }

  election = @app.desk.official.election
  is_retry_due = @keeper.failed is not none and ui.every("retry", retry_interval)
  if is_retry_due or not @keeper.has_seen(election) {
    @keeper.save_changes(election) catch _ {}  // The keeper remembers it, for the warning.
  }
}

// Advice wraps, so that it can be read in a narrow window. A reason without any may have a path of
// any length, so it's cut to one row.
fn warn(problem: Problem) {
  warning = "NOT SAVED: {problem.reason}"
  match problem.advice {
    some(advice) => ui.text("{warning}. {advice}", style: ui.theme().error)
    none => ui.label(warning, style: ui.theme().error)
  }
}
