// What the committee enters. Everything else is worked out from this.
import json { Json }
import ./lots { Draw, Entrant }
import ./names
import ./quotient { Votes }

pub table Gender | singular: Str           | plural: Str {
  woman          | "woman"                 | "women"
  man            | "man"                   | "men"
  diverse        | "gender-diverse person" | "gender-diverse people"
}

pub data Candidate { name: Text, gender: Gender }

// The candidates are in ballot order.
pub data CandidateList { name: Text, votes: Votes = 0, candidates: List<Candidate> = [] }

pub fn CandidateList.has_candidate(self, name: Str) -> Bool {
  @candidates.any(candidate => candidate.name == name)
}

pub type SeatCount = Int where it >= 1

// The ways to find a replacement, in the order that they're tried.
pub type Method = same_list | next_quotient

pub data Rule { method: Method, name: Text }

// There's no minimum if `seats` is 0. A method applies only once the committee has named its rule.
pub data Minimum {
  group: Gender = :woman,
  seats: Size = 0,
  same_list_rule: Text? = none,
  next_quotient_rule: Text? = none,
}

pub fn Minimum.rule(self, method: Method) -> Rule? {
  name = match method {
    :same_list => try @same_list_rule
    :next_quotient => try @next_quotient_rule
  }

  Rule { method, name }
}

pub fn Minimum.rules(self) -> List<Rule> { Method.all.filter_map(method => @rule(method)) }

pub data Election {
  title: Text = "Works council election",
  seats: SeatCount = 1,
  minimum: Minimum = Minimum {},
  lists: List<CandidateList> = [],
  draws: List<Draw> = [],
  // What the committee's rules call filling a vacated seat.
  vacancy_rule: Text? = none,
  // The names of those who declined or left, in the order recorded. No two candidates share a name,
  // and it stays with them when a list is reordered.
  departures: List<Text> = [],
}

pub Election is Json { is_saved = true }

// A candidate, by the position of their list and their position on it.
pub data Person { list: Size, rank: Size }

pub fn Election.candidate(self, person: Person) -> read Candidate {
  @lists[person.list].candidates[person.rank]
}

// The number comes first, so that it tells two lists apart wherever their names are cut.
pub fn Election.numbered_name(self, list: Size) -> Text { "{list + 1} {@lists[list].name}" }

// The position of a list that's in one of the count's ties.
pub fn Election.list_of(self, entrant: Entrant) -> Size {
  @lists.find_where(list => list.name == entrant.list)
    else panic("a count's ties are between its own lists")
}

pub fn Election.is_in_group(self, person: Person) -> Bool {
  @candidate(person).gender == @minimum.group
}

// All the candidates, list by list and in ballot order.
pub fn Election.people(self) -> List<Person> {
  var people = List<Person>()
  for list, entered in @lists {
    for rank in 0..entered.candidates.size { people.push(Person { list, rank }) }
  }

  people
}

// Those who have departed, in the order recorded.
pub fn Election.leavers(self) -> List<Person> {
  claim result.map(leaver => @candidate(leaver).name) == @departures

  by_name = Map.of(@people(), person => (@candidate(person).name, person))
  @departures.map(name => by_name.get(name) else panic("each leaver is a candidate"))
}

pub fn Election.rename_candidate(edit self, person: Person, new_name: Str) {
  if @departures.find(@candidate(person).name) is some(turn) { @departures[turn] = new_name }
  @lists[person.list].candidates[person.rank].name = new_name
}

pub fn Election.remove_candidate(edit self, person: Person) {
  removed = @lists[person.list].candidates.remove(person.rank)
  @departures.retain(name => name != removed.name)
}

pub fn Election.remove_list(edit self, list: Size) {
  removed = @lists.remove(list)
  @departures.retain(name => not removed.has_candidate(name))
}

// The two elections have the same lists.
pub fn Election.with_votes_of(self, other: Election) -> Election {
  require other.lists.size == @lists.size

  lists = List.filled_by(@lists.size, index => {
    CandidateList { ..@lists[index], votes: other.lists[index].votes }
  })

  Election { ..self, lists }
}

// Why an entry is refused, in words for the committee.
pub data Refusal { message: Text }

pub fn Election.validate(self) {
  claim if succeeds { names.are_different(@lists.map(list => list.name)) }
  claim if succeeds {
    names.are_different(@lists.flat_map(list => list.candidates.map(candidate => candidate.name)))
  }

  // The program never has two results of a lot to choose from.
  claim if succeeds {
    every a in @draws {
      every b in @draws { a.tie != b.tie or a.drawn == b.drawn }
    }
  }

  // Departures have a rule, and each is that of a different candidate.
  claim if succeeds { @departures.is_empty() or @vacancy_rule is not none }
  claim if succeeds {
    names.are_different(@departures) and every name in @departures {
      @lists.flat_map(list => list.candidates.map(candidate => candidate.name)).has(name)
    }
  }

  if @minimum.seats > @seats {
    fail Refusal { message: "A minimum of {@minimum.seats} doesn't fit in a council of {@seats}." }
  }

  if @draws.any(a => @draws.any(b => a.tie == b.tie and a.drawn != b.drawn)) {
    fail Refusal { message: "A lot can't have two different results." }
  }

  var rule_names = @minimum.rules().map(rule => rule.name)
  if @vacancy_rule is some(name) { rule_names.push(name) }
  list_names = @lists.map(list => list.name)
  people = @lists.flat_map(list => list.candidates.map(candidate => candidate.name))
  if not ([@title] + rule_names + list_names + people).all(name => names.is_readable(name)) {
    fail Refusal { message: "A name can't be blank or hold control characters." }
  }

  if names.first_repeat(list_names) is some(name) {
    fail Refusal { message: "There's already a list called {name}." }
  }

  if names.first_repeat(people) is some(name) {
    fail Refusal {
      message: "{name} is already a candidate. For a namesake, add something such as a department.",
    }
  }

  @validate_departures(people)
}

fn Election.validate_departures(self, candidates: [Text]) {
  if @departures.is_empty() { return }
  if @vacancy_rule is none {
    fail Refusal {
      message: "While there are departures, the rule for filling a vacated seat needs a name.",
    }
  }

  known = Set.of(candidates)
  if @departures.first_where(name => not known.has(name)) is some(name) {
    fail Refusal { message: "{name} has a departure, but isn't a candidate." }
  }

  if names.first_repeat(@departures) is some(name) {
    fail Refusal { message: "{name} can't depart twice." }
  }
}
