// Elections for the tests of other modules.
import random
import ./committee { draw_list, with_random_lots }
import ./election { Candidate, CandidateList, Election, Gender, Minimum, SeatCount }
import ./quotient { Votes }

table gender_of(letter: Char) -> Gender {
  'w'  => :woman
  'd'  => :diverse
  else => :man
}

// Each list is its votes and a letter for each candidate's gender, such as (120, "mmw"). The lists
// are called A, B and so on, and their candidates A1, A2 and so on.
pub fn election_of(seats: SeatCount, lists: [(Votes, Str)]) -> Election {
  var election = Election { seats }
  for index, (votes, genders) in lists {
    name = "{Char(u8(65 + index))}"
    var candidates = List<Candidate>()
    for letter in genders.chars {
      candidates.push(Candidate { name: "{name}{candidates.size + 1}", gender: gender_of(letter) })
    }

    election.lists.push(CandidateList { name, votes, candidates })
  }

  election
}

// Adds a minimum for women, with both rules.
pub fn with_minimum(women: Size, election: Election) -> Election {
  minimum = Minimum { seats: women, same_list_rule: "Rule 1", next_quotient_rule: "Rule 2" }
  Election { ..election, minimum }
}

// A small election whose totals make ties and exhausted lists common.
pub fn random_election(edit rng: random.Rng) -> Election {
  totals = [0, 2, 3, 4, 6, 6, 12, 12]
  ballots = ["", "m", "w", "mw", "wm", "mmm", "mww", "dmw", "mmww", "mmmm"]
  var lists = List<(Votes, Str)>()
  for _ in 0..rng.below(6) {
    lists.push((totals[rng.below(totals.size)], ballots[rng.below(ballots.size)]))
  }

  seats = 1 + rng.below(6)
  var election = with_minimum(rng.below(seats + 1), election_of(seats, lists))
  if rng.below(4) == 0 { election.minimum.same_list_rule = none }
  if rng.below(4) == 0 { election.minimum.next_quotient_rule = none }
  if rng.below(4) == 0 {
    election.minimum.group = Gender.all[rng.below(Gender.all.size)]
  }

  election
}

// A small election that's far short of its minimum, so that ties over replacements are common.
pub fn random_shortfall(edit rng: random.Rng) -> Election {
  strong: List<(Votes, Str)> = [(12, "mw"), (12, "mww"), (18, "mmw"), (9, "m"), (18, "mm")]
  weak: List<(Votes, Str)> = [(6, "w"), (6, "w"), (6, "ww"), (4, "w")]
  var lists = List<(Votes, Str)>()
  for _ in 0..2 + rng.below(2) { lists.push(strong[rng.below(strong.size)]) }
  for _ in 0..1 + rng.below(3) {
    lists.insert(rng.below(lists.size + 1), weak[rng.below(weak.size)])
  }

  seats = 2 + rng.below(3)
  with_minimum(seats - rng.below(2), election_of(seats, lists))
}

// Men lead every list and a few women follow, so that level members often both give way, and a list
// often runs out of women.
pub fn random_level_shortfall(edit rng: random.Rng) -> Election {
  totals = [4, 6, 6, 12, 12, 12, 18, 24]
  ballots = ["w", "ww", "m", "mm", "mw", "mww", "mmw", "mmww", "mmmw", "mmwww"]
  var lists = List<(Votes, Str)>()
  for _ in 0..3 + rng.below(3) {
    lists.push((totals[rng.below(totals.size)], ballots[rng.below(ballots.size)]))
  }

  seats = 2 + rng.below(5)
  with_minimum(seats - rng.below(3), election_of(seats, lists))
}

// An election with an exhausted list, a deciding tie and a replacement under each rule.
pub fn eventful_election() -> Election {
  with_minimum(2, election_of(4, [(120, "m"), (80, "mmmw"), (50, "m"), (40, "m"), (25, "w")]))
}

// Three lists are level for two seats. North was drawn first and West second.
pub fn rehearsed_election() -> Election {
  var election = election_of(2, [(10, "m"), (10, "m"), (10, "m"), (1, "m")])
  names: List<(Str, Str)> = [("North", "Nils"), ("South", "Sam"), ("West", "Wim"), ("East", "Ed")]
  for index, (list, candidate) in names {
    election.lists[index].name = list
    election.lists[index].candidates[0].name = candidate
  }

  for list in ["North", "West"] { draw_list(edit election, list) }
  election
}

// Two lists whose names begin alike are level for the last of 15 seats, at 1400 ÷ 14 and 100 ÷ 1.
pub fn lopsided_election() -> Election {
  many = "m".repeat(16)
  var election = election_of(15, [(1400, many[..]), (100, "mm"), (150, "mm")])
  for index, name in ["IG Metall Liste Produktion", "IG Metall Liste Verwaltung", "Unabhängige"] {
    election.lists[index].name = name
  }

  election
}

pub fn ballot(name: Str, votes: Votes, people: [(Str, Char)]) -> CandidateList {
  candidates =
    people.map(((person, letter)) => Candidate { name: person, gender: gender_of(letter) })
  CandidateList { name, votes, candidates }
}

// Names the rule for filling a vacated seat, and has these people depart.
pub fn with_departures(departures: [Text], election: Election) -> Election {
  Election { ..election, vacancy_rule: "Rule 9", departures }
}

// The example, with Shop Floor drawn for seat 7. Jonas, Omar, Aylin, Luca, Felix, Piotr and Marta
// are elected, and Karl gave way for Marta.
pub fn harbor_works(departures: [Text] = []) -> Election {
  var election = Election {
    title: "Harbor Works council election",
    seats: 7,
    minimum: Minimum { seats: 2, same_list_rule: "Rule 5a", next_quotient_rule: "Rule 5b" },
    lists: [
      ballot("Shop Floor", 72, [
        ("Jonas Weber", 'm'),
        ("Aylin Demir", 'w'),
        ("Piotr Nowak", 'm'),
        ("Karl Brandt", 'm'),
        ("Marta Silva", 'w'),
      ]),
      ballot("Drivers", 56, [("Omar Haddad", 'm')]),
      ballot("Warehouse", 36, [("Luca Romano", 'm'), ("Sven Olsen", 'm'), ("Eva Fischer", 'w')]),
      ballot("Office", 25, [("Felix Braun", 'm'), ("Kim Berger", 'd'), ("Nora Klein", 'w')]),
    ],
  }

  draw_list(edit election, "Shop Floor")
  with_departures(departures, election)
}

// Nils has the one seat. South and West are level behind him, and East has no votes.
pub fn one_seat_election(departures: [Text] = []) -> Election {
  lists = [
    ballot("North", 30, [("Nils", 'm')]),
    ballot("South", 10, [("Sam", 'm')]),
    ballot("West", 10, [("Wim", 'm')]),
    ballot("East", 0, [("Ed", 'm')]),
  ]
  with_departures(departures, Election { seats: 1, lists })
}

// Al and Dan are level, and both give way. The lot over who goes first turns out to be needless.
pub fn needless_lot_election() -> Election {
  lists = [
    ballot("Shop", 60, [("Al", 'm'), ("Cara", 'w')]),
    ballot("Office", 60, [("Dan", 'm')]),
    ballot("Yard", 40, [("Yara", 'w')]),
  ]
  with_departures([], with_minimum(2, Election { seats: 2, lists }))
}

// A finished count, after which some of the candidates depart. Their lots aren't drawn yet.
pub fn random_departures(edit rng: random.Rng) -> Election {
  entered = if rng.below(2) == 0 { random_election(edit rng) } else { random_shortfall(edit rng) }
  election = with_random_lots(entered, edit rng)
  var names = election.people().map(person => election.candidate(person).name)
  rng.shuffle(edit names)
  with_departures(names[..rng.below(names.size + 1)], election)
}
