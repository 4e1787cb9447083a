// The files in an election's folder.
import error
import file_changes { Snapshot }
import io
import json
import ./desk { Desk }
import ./election { Election }
import ./working

fn election_path(folder: Path) -> Path { "{folder}/election.json" }

// Creates the folder, and keeps out a second copy of the program, which would save over our
// changes.
pub fn reserve(folder: Path) -> io.Lock {
  io.make_folders(folder)
  io.lock("{folder}/", 0s) catch io.Error { reason: :busy, .. } {
    fail error.other("this election is already open in another window")
  }
}

// election.json, which an editor or a backup may change while we have it open.
pub type ElectionFile {
  pub readonly folder: Path,
  // What we last read or wrote.
  known: List<u8>? = none,
  // What we then tried to write. A save can fail after it has replaced the file.
  attempted: List<u8>? = none,
}

pub fn ElectionFile.new(take folder: Path) -> ElectionFile { ElectionFile { folder } }

// Returns none if nothing has been saved yet. A file may have been edited by hand, so it has to
// pass the same checks as what's typed.
pub fn ElectionFile.load(edit self) -> Election? {
  claim if succeeds and result is some(loaded) { loaded.validate() succeeds }
  claim @attempted == old @attempted
    and if succeeds and result is not none {
      any file_changes.snapshot(_, _) returned seen { seen.bytes == @known }
    } else {
      @known == old @known
    }

  bytes = try file_changes.snapshot(election_path(@folder)).bytes
  election = json.decode_saved<Election>(bytes) catch e {
    fail error.other("election.json isn't valid: {e}")
  }

  election.validate() catch e { fail error.other("election.json isn't valid: {e.message}") }
  @known = bytes
  election
}

// This is false if it can't be read, and then a save will say why.
pub fn ElectionFile.is_as_we_left_it(self) -> Bool {
  claim if result {
    any file_changes.snapshot(_, _) returned seen { seen.bytes == @known }
  }

  found = file_changes.snapshot(election_path(@folder)) catch _ { return false }
  found.bytes == @known
}

pub fn encode(election: Election) -> Text { json.pretty(json.encode(election)) + "\n" }

// Fails with the reason `changed` if the file holds what something else has put there.
pub fn ElectionFile.save(edit self, election: Election) {
  claim if succeeds {
    @known == some(copy encode(election).bytes)
      and @attempted is none
      and any Snapshot.replace_if_unchanged(_, target, written, _) returned _ {
        target == election_path(@folder) and @known == some(copy written)
      }
  }

  // A save that fails never makes somebody else's file count as ours.
  claim if fails {
    (@known == old @known or @known == old @attempted)
      and (@attempted == old @attempted or @attempted == some(copy encode(election).bytes))
  }

  // It only replaces what we've read or written ourselves.
  claim never uses files except [file_changes.snapshot, Snapshot.replace_if_unchanged]
  claim before Snapshot.replace_if_unchanged(replaced, _, _, _) {
    replaced.bytes is none or replaced.bytes == old @known or replaced.bytes == old @attempted
  }

  path = election_path(@folder)
  found = file_changes.snapshot(path)
  if found.bytes is not none and found.bytes != @known {
    if found.bytes != @attempted { fail io.error(path, :changed) }
    @known = found.bytes
  }

  bytes = encode(election).into_bytes()
  @attempted = bytes
  found.replace_if_unchanged(path, bytes)
  @known = @attempted.take()
}

// Writes the working of the election that's shown, and returns the file's name.
pub fn save_working(folder: Path, desk: Desk) -> Text {
  (name, text) = match desk.comparison() {
    some(comparison) => ("recount.txt", working.trial_text(desk.shown().election, comparison))
    none => ("working.txt", working.text(desk.official.election))
  }

  io.save("{folder}/{name}", text)
  name
}
