// Keeps the election's folder up to date with what's on the screen.
import extra/term_ui as ui
import ./app { App }
import ./desk { Desk }
import ./election { Election }
import ./storage

const retry_interval = 1s

// `latest` is what the folder holds, unless there's a `problem`.
pub type Keeper { folder: Path, latest: Election, problem: Text? = none }

pub fn Keeper.new(take folder: Path, take saved: Election) -> Keeper {
  Keeper { folder, latest: saved }
}

pub fn Keeper.save_changes(edit self, election: Election) {
  claim @latest == election and (@problem is none) == succeeds

  // It only succeeds without saving if there's nothing new to save.
  claim if succeeds and (election != old @latest or (old @problem) is not none) {
    any storage.save(folder, saved) returned _ { folder == @folder and saved == election }
  }

  if election == @latest and @problem is none { return }

  @latest = election
  storage.save(@folder, election) catch e {
    @problem = "{e}"
    fail e
  }

  @problem = none
}

fn Keeper.print(self, desk: Desk) -> Text {
  name = storage.save_working(@folder, desk) catch e { return "NOT PRINTED: {e}" }
  "The full working is ready to print: {name} in {@folder.display()}"
}

// Part of the view. It prints when asked, saves each change as it's made, and warns for as long as
// that fails.
pub fn Keeper.follow(edit self, edit app: App) {
  claim before storage.save(_, saved) { saved == (old app).desk.official }
  claim @latest == app.desk.official

  if replace(edit app.wants_printout, false) { app.notice = @print(app.desk) }

  is_retry_due = @problem is not none and ui.every("retry", retry_interval)
  if is_retry_due or app.desk.official != @latest {
    @save_changes(app.desk.official) catch _ {}  // The warning below reports it.
  }

  if @problem is some(problem) { ui.label("NOT SAVED: {problem}", style: ui.theme().error) }
}
