// The files in an election's folder.
import error
import io
import json
import ./desk { Desk }
import ./election { Election }
import ./working

fn election_file(folder: Path) -> Path { "{folder}/election.json" }

// Creates the folder, and keeps out a second copy of the program, which would save over our
// changes.
pub fn reserve(folder: Path) -> io.Lock {
  io.make_folders(folder)
  io.lock("{folder}/", 0s) catch io.Error { reason: :busy, .. } {
    fail error.other("this election is already open in another window")
  }
}

// Returns none if nothing has been saved yet. A file may have been edited by hand, so it has to
// pass the same checks as what's typed.
pub fn load(folder: Path) -> Election? {
  claim if succeeds and result is some(loaded) { loaded.validate() succeeds }

  bytes = io.read(election_file(folder)) catch io.Error { reason: :missing, .. } { return none }
  election = json.decode_saved<Election>(bytes) catch e {
    fail error.other("election.json isn't valid: {e}")
  }

  election.validate() catch e { fail error.other("election.json isn't valid: {e.message}") }
  election
}

pub fn encode(election: Election) -> Text { json.pretty(json.encode(election)) + "\n" }

pub fn save(folder: Path, election: Election) {
  claim if succeeds { io.save returned _ }

  io.save(election_file(folder), encode(election))
}

// Writes the working of the election that's shown, and returns the file's name.
pub fn save_working(folder: Path, desk: Desk) -> Text {
  (name, text) = match desk.comparison() {
    some(comparison) => ("recount.txt", working.trial_text(desk.shown(), comparison))
    none => ("working.txt", working.text(desk.official))
  }

  io.save("{folder}/{name}", text)
  name
}
