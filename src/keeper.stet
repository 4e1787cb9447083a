// Keeps the election's folder up to date with what's on the screen.
import extra/term_ui as ui
import ./app { App }
import ./election { Election }
import ./storage

const retry_interval = 1s

// `latest` is what the folder holds, unless there's a `problem`.
pub type Keeper { folder: Path, latest: Election, problem: Text? = none }

pub fn Keeper.new(take folder: Path, take saved: Election) -> Keeper {
  Keeper { folder, latest: saved }
}

pub fn Keeper.save_changes(edit self, election: Election) {
  if election == @latest and @problem is none { return }

  @latest = election
  storage.save(@folder, election) catch e {
    @problem = "{e}"
    fail e
  }

  @problem = none
}

// Part of the view. It saves each change as it's made, and warns for as long as that fails.
pub fn Keeper.follow(edit self, app: App) {
  is_retry_due = @problem is not none and ui.every("retry", retry_interval)
  if is_retry_due or app.desk.official != @latest {
    @save_changes(app.desk.official) catch _ {}  // The warning below reports it.
  }

  if @problem is some(problem) { ui.label("NOT SAVED: {problem}", style: ui.theme().error) }
}
