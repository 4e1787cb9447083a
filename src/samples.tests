// Elections for the tests of other modules.
import ./election { Candidate, CandidateList, Election, Gender, SeatCount }
import ./quotient { Votes }

table gender_of(letter: Char) -> Gender {
  'w'  => :woman
  'd'  => :diverse
  else => :man
}

// Each list is its votes and a letter for each candidate's gender, such as (120, "mmw"). The lists
// are called A, B and so on, and their candidates A1, A2 and so on.
pub fn election_of(seats: SeatCount, lists: [(Votes, Str)]) -> Election {
  var election = Election { seats }
  for index, (votes, genders) in lists {
    name = "{Char(u8(65 + index))}"
    var candidates = List<Candidate>()
    for letter in genders.chars {
      candidates.push(Candidate { name: "{name}{candidates.size + 1}", gender: gender_of(letter) })
    }

    election.lists.push(CandidateList { name, votes, candidates })
  }

  election
}
