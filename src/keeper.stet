// Keeps the saved election up to date, and remembers a save that failed until one succeeds.
import io
import ./election { Election }
import ./storage { ElectionFile }

// Why a save failed, in words for the committee.
pub data Problem { reason: LogLine, advice: Text? = none }

pub data FailedSave { election: Election, problem: Problem }

pub type Keeper { pub readonly file: ElectionFile, pub readonly failed: FailedSave? = none }

pub fn Keeper.new(take file: ElectionFile) -> Keeper { Keeper { file } }

fn problem_of(error: io.Error) -> Problem {
  if error.reason is not :changed { return Problem { reason: "{error}" } }
  Problem { reason: "something else changed election.json", advice: "Move it away to save ours." }
}

// Whether this is the election that's saved or, after a failure, the one that couldn't be.
pub fn Keeper.has_seen(self, election: Election) -> Bool {
  // Other claims rest on this, so it can't pass an election that's neither.
  claim result
    == (@failed?.election == election or (@failed is none and @file.election() == election))

  if @failed is some(failed) { failed.election == election } else { @file.election() == election }
}

pub fn Keeper.save_changes(edit self, election: Election) {
  claim @has_seen(election) and (@failed is none) == succeeds

  // It only succeeds without saving if there's nothing new to save, and the file is as we left it.
  claim if succeeds {
    (election == (old @file).election()
        and (old @failed) is none
        and ElectionFile.is_as_we_left_it returned true)
      or any ElectionFile.save(file, saved) returned _ {
        file.folder == @file.folder and saved == election
      }
  }

  if @failed is none and @file.election() == election and @file.is_as_we_left_it() { return }

  @file.save(election) catch e {
    problem = problem_of(e)
    @failed = FailedSave { election, problem }
    fail problem
  }

  @failed = none
}
