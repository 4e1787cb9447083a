// Keeps the election's folder up to date with what's on the screen.
import io
import extra/term_ui as ui
import ./app { App }
import ./desk { Desk }
import ./election { Election }
import ./storage { ElectionFile }

const retry_interval = 1s

// `latest` is what we last read or saved, unless there's a `problem`.
pub type Keeper { file: ElectionFile, latest: Election, problem: io.Error? = none }

pub fn Keeper.new(take file: ElectionFile, take saved: Election) -> Keeper {
  Keeper { file, latest: saved }
}

pub fn Keeper.save_changes(edit self, election: Election) {
  claim @latest == election and (@problem is none) == succeeds

  // It only succeeds without saving if there's nothing new to save, and the file is as we left it.
  claim if succeeds {
    (election == old @latest
        and (old @problem) is none
        and ElectionFile.is_as_we_left_it returned true)
      or any ElectionFile.save(file, saved) returned _ {
        file.folder == @file.folder and saved == election
      }
  }

  if election == @latest and @problem is none and @file.is_as_we_left_it() { return }

  @latest = election
  @file.save(election) catch e {
    @problem = e
    fail e
  }

  @problem = none
}

pub fn reason(problem: io.Error) -> LogLine {
  if problem.reason is :changed { "something else changed election.json" } else { "{problem}" }
}

// The advice wraps, so that it can be read in a narrow window. Other reasons have a path of any
// length, so they're cut to one row.
fn warn(problem: io.Error) {
  warning = "NOT SAVED: {reason(problem)}"
  if problem.reason is :changed {
    ui.text("{warning}. Move it away to save ours.", style: ui.theme().error)
  } else {
    ui.label(warning, style: ui.theme().error)
  }
}

fn Keeper.print(self, desk: Desk) -> Text {
  name = storage.save_working(@file.folder, desk) catch e { return "NOT PRINTED: {e}" }
  "The full working is ready to print: {name} in {@file.folder.display()}"
}

// Part of the view. It prints when asked, saves each change as it's made, and warns for as long as
// that fails.
pub fn Keeper.follow(edit self, edit app: App) {
  claim before ElectionFile.save(_, saved) { saved == (old app).desk.official.election }
  claim @latest == app.desk.official.election

  if replace(edit app.wants_printout, false) { app.notice = @print(app.desk) }

  is_retry_due = @problem is not none and ui.every("retry", retry_interval)
  if is_retry_due or app.desk.official.election != @latest {
    @save_changes(app.desk.official.election) catch _ {}  // The warning below reports it.
  }

  if @problem is some(problem) { warn(problem) }
}
