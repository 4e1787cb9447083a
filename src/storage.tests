import random
import system { FakeDisk }
import ./allocation { allocate }
import ./samples { draw_list, election_of, random_election, with_random_lots }

with Fs, Disk, FileInfo, FileControl = FakeDisk.new()

test "an election reads back with its rules and lots" (seed: u64) {
  var rng = random.new(seed)
  election = with_random_lots(random_election(edit rng), edit rng)
  expect load(".") is none
  save(".", election)
  expect load(".") == election
}

test "a file that breaks the rules of entry is refused" {
  ann = `{"name":"Ann","gender":"woman"}`
  io.save(
    "election.json",
    each(
      "shopping list",
      `{"seats":0}`,
      `{"saets":3}`,
      `{"seats":1,"minimum":{"seats":2}}`,
      `{"minimum":{"same_list_rule":" "}}`,
      `{"vacancy_rule":" "}`,
      `{"lists":[{"name":"A","votes":-1}]}`,
      `{"lists":[{"name":"A","candidates":[` + "{ann},{ann}" + `]}]}`,
      `{"draws":[{"tie":{"stake":"wins_seat","places":1,"entrants":[]},"drawn":0}]}`,
    ),
  )
  expect load(".") fails error.Error { .. }
}

test "a file with two results for one lot is refused" {
  var election = election_of(1, [(9, "w"), (9, "m")])
  paused = allocate(election)
  for list in ["A", "B"] { draw_list(edit election, paused, list) }
  save(".", election)
  expect load(".") fails error.Error { .. }
}

test "a file from before there were departures still opens" {
  io.save("election.json", `{"title":"Old","seats":3,"lists":[],"draws":[]}`)
  expect load(".") == Election { title: "Old", seats: 3 }
}
