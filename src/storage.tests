import random
import system { FakeDisk }
import ./committee { draw_list, with_random_lots }
import ./lots { Draw }
import ./samples { election_of, random_election }

with Fs, Disk, FileInfo, FileControl = FakeDisk.new()

fn load() -> Election? {
  var file = ElectionFile(".")
  file.load()
}

fn save(election: Election) {
  var file = ElectionFile(".")
  file.save(election)
}

test "an election reads back with its rules and lots" (seed: u64) {
  var rng = random.new(seed)
  election = with_random_lots(random_election(edit rng), edit rng)
  expect load() is none
  save(election)
  expect load() == election
}

test "a file that breaks the rules of entry is refused" {
  ann = `{"name":"Ann","gender":"woman"}`
  io.save(
    "election.json",
    each(
      "shopping list",
      `{"seats":0}`,
      `{"saets":3}`,
      `{"seats":1,"minimum":{"seats":2}}`,
      `{"minimum":{"same_list_rule":" "}}`,
      `{"vacancy_rule":" "}`,
      `{"lists":[{"name":"A","votes":-1}]}`,
      `{"lists":[{"name":"A","candidates":[` + "{ann},{ann}" + `]}]}`,
      `{"draws":[{"tie":{"stake":"wins_seat","places":1,"entrants":[]},"drawn":0}]}`,
    ),
  )
  expect load() fails error.Error { .. }
}

test "a file with two results for one lot is refused" {
  var election = election_of(1, [(9, "w"), (9, "m")])
  draw_list(edit election, "A")
  election.draws.push(Draw { ..election.draws[0], drawn: 1 })
  save(election)
  expect load() fails error.Error { .. }
}

test "a file from before there were departures still opens" {
  io.save("election.json", `{"title":"Old","seats":3,"lists":[],"draws":[]}`)
  expect load() == Election { title: "Old", seats: 3 }
}

test "what a failed save of ours left behind isn't taken for somebody else's" {
  var file = ElectionFile(".")
  file.save(Election { seats: 1 })
  for seats in [2, 3] {
    Fs.failing_changes = [Fs.changes_tried + each(0..12)]
    file.save(Election { seats }) catch e { expect e.reason is not :changed }
  }

  Fs.failing_changes = []
  file.save(Election { seats: 4 })
  expect load() == Election { seats: 4 }
}

test "a file that's put back as we left it can be saved over again" {
  var file = ElectionFile(".")
  file.save(Election { seats: 1 })
  io.save("election.json", "shopping list")
  expect file.save(Election { seats: 2 }) fails io.Error { reason: :changed, .. }
  expect not file.is_as_we_left_it()

  io.save("election.json", encode(Election { seats: 1 }))
  expect file.is_as_we_left_it()
  file.save(Election { seats: 2 })
  expect load() == Election { seats: 2 }
}
