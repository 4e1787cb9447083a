// The saved election, and the folder that it's in.
import error
import file_changes { Snapshot }
import io
import json
import ./election { Election }

fn election_path(folder: Path) -> Path { "{folder}/election.json" }

// Creates the folder, and keeps out a second copy of the program, which would save over our
// changes.
pub fn reserve(folder: Path) -> io.Lock {
  io.make_folders(folder)
  io.lock("{folder}/", 0s) catch io.Error { reason: :busy, .. } {
    fail error.other("this election is already open in another window")
  }
}

// What election.json held at one time. A change of ours shows in the election, and somebody else's
// in the bytes. Before there's a file, it's a new election with no bytes.
data Version { election: Election = Election {}, bytes: List<u8>? = none }

// election.json, which an editor or a backup may change while we have it open.
pub type ElectionFile {
  pub readonly folder: Path,
  // What we last read or wrote.
  known: Version = Version {},
  // What we then tried to write. A save can fail after it has replaced the file.
  attempted: Version? = none,
}

pub fn ElectionFile.new(take folder: Path) -> ElectionFile { ElectionFile { folder } }

// The election that we last read or wrote.
pub fn ElectionFile.election(self) -> read Election { @known.election }

// Returns none if nothing has been saved yet. A file may have been edited by hand, so it has to
// pass the same checks as what's typed.
pub fn ElectionFile.load(edit self) -> Election? {
  claim if succeeds and result is some(loaded) {
    loaded.validate() succeeds and @election() == loaded
  }

  claim @attempted == old @attempted
    and if succeeds and result is not none {
      any file_changes.snapshot(_, _) returned seen { seen.bytes == @known.bytes }
    } else {
      @known == old @known
    }

  bytes = try file_changes.snapshot(election_path(@folder)).bytes
  election = json.decode_saved<Election>(bytes) catch e {
    fail error.other("election.json isn't valid: {e}")
  }

  election.validate() catch e { fail error.other("election.json isn't valid: {e.message}") }
  @known = Version { election, bytes }
  election
}

// This is false if it can't be read, and then a save will say why.
pub fn ElectionFile.is_as_we_left_it(self) -> Bool {
  claim if result {
    any file_changes.snapshot(_, _) returned seen { seen.bytes == @known.bytes }
  }

  found = file_changes.snapshot(election_path(@folder)) catch _ { return false }
  found.bytes == @known.bytes
}

pub fn encode(election: Election) -> Text { json.pretty(json.encode(election)) + "\n" }

// Fails with the reason `changed` if the file holds what something else has put there.
pub fn ElectionFile.save(edit self, election: Election) {
  spec ours = Version { election, bytes: copy encode(election).bytes }
  claim if succeeds {
    @known == ours
      and @attempted is none
      and any Snapshot.replace_if_unchanged(_, target, written, _) returned _ {
        target == election_path(@folder) and @known.bytes == some(copy written)
      }
  }

  // A save that fails never makes somebody else's file count as ours.
  claim if fails {
    (@known == old @known or some(@known) == old @attempted)
      and (@attempted == old @attempted or @attempted == some(ours))
  }

  // It only replaces what we've read or written ourselves.
  claim never uses files except [file_changes.snapshot, Snapshot.replace_if_unchanged]
  claim before Snapshot.replace_if_unchanged(replaced, _, _, _) {
    replaced.bytes is none
      or replaced.bytes == (old @known).bytes
      or ((old @attempted) is some(tried) and replaced.bytes == tried.bytes)
  }

  path = election_path(@folder)
  found = file_changes.snapshot(path)
  if found.bytes is not none and found.bytes != @known.bytes {
    if @attempted is some(tried) and tried.bytes == found.bytes {
      @known = tried
    } else {
      fail io.error(path, :changed)
    }
  }

  bytes = encode(election).into_bytes()
  @attempted = Version { election, bytes }
  found.replace_if_unchanged(path, bytes)
  @known = @attempted.take() else panic("it was just attempted")
}
