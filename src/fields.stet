// The things that the committee types in, and how each changes the election.
import ./election { Candidate, CandidateList, Election, Gender, Method, Person, Refusal, SeatCount }
import ./explain
import ./lots
import ./names

pub type Field =
  | title
  | seats
  | minimum
  | rule(Method)
  | vacancy_rule
  | new_list
  | list_name(list: Size)
  | votes(list: Size)
  | trial_votes(list: Size)
  | new_candidate(list: Size, gender: Gender)
  | candidate_name(Person)

pub fn Field.question(self, election: Election) -> Text {
  match self {
    :title => "What is this election called?"
    :seats => "How many seats does the council have? (Now {election.seats}.)"
    :minimum => "How many seats must go to {election.minimum.group.plural} at least? "
      + "Enter 0 for no minimum. (Now {election.minimum.seats}.)"
    :rule(method) => "{explain.method(method)}\n"
      + "What do your rules call this? Leave it blank if you have no such rule."
    :vacancy_rule => "What do your rules call filling a vacated seat?"
    :new_list | :list_name(_) => "What is the list called?"
    :votes(list) => "How many votes did {election.lists[list].name} receive? "
      + "(Now {election.lists[list].votes}.)"
    :trial_votes(list) =>
      "Which recount figure do you want to try for {election.lists[list].name}? "
        + "(Now {election.lists[list].votes}.) The real figures stay as they are."
    :new_candidate(list, gender) =>
      "Who is the next {gender.singular} on {election.lists[list].name}?"
    :candidate_name(_) => "What is the candidate's name?"
  }
}

// A name starts as it is, to be corrected. A number starts blank, so that no old digit stays in it.
pub fn Field.initial_text(self, election: Election) -> Text {
  match self {
    :title => election.title
    :rule(method) => election.minimum.rule(method)?.name else ""
    :vacancy_rule => election.vacancy_rule else ""
    :list_name(list) => election.lists[list].name
    :candidate_name(person) => election.candidate(person).name
    :seats | :minimum | :votes(_) | :trial_votes(_) | :new_list | :new_candidate(_, _) => ""
  }
}

pub fn Field.enter(self, edit election: Election, typed: Str) {
  text = names.tidy(typed)
  match self {
    :title => election.title = text
    :seats => {
      election.seats = SeatCount.of(whole_number(text))
        else fail Refusal { message: "A council has at least one seat." }
    }
    :minimum => election.minimum.seats = Size.of(whole_number(text)) else fail too_large
    :rule(method) => {
      name: Text? = if text.is_empty() { none } else { text }
      match method {
        :same_list => election.minimum.same_list_rule = name
        :next_quotient => election.minimum.next_quotient_rule = name
      }
    }
    :vacancy_rule => election.vacancy_rule = if text.is_empty() { none } else { text }
    :new_list => election.lists.push(CandidateList { name: text })
    :list_name(list) => {
      lots.rename_list(edit election.draws, election.lists[list].name, text)
      election.lists[list].name = text
    }
    :votes(list) | :trial_votes(list) => election.lists[list].votes = whole_number(text)
    :new_candidate(list, gender) =>
      election.lists[list].candidates.push(Candidate { name: text, gender })
    :candidate_name(person) => election.rename_candidate(person, text)
  }
}

const too_large = Refusal { message: "That number is too large." }

// A separator is refused, since "1.200" means different things in different countries.
pub fn whole_number(typed: Str) -> Int {
  digits = typed.trim()
  if digits.is_empty() or not digits.bytes.all(byte => byte.is_digit()) {
    fail Refusal { message: "Enter a whole number, in digits only." }
  }

  digits.to_int() else fail too_large
}

expect whole_number(" 120 ") == 120
expect whole_number(each("", "-1", "+1", "1.200", "1,200", "1 200", "ten")) fails Refusal { .. }
expect whole_number("9223372036854775808") fails Refusal { message: "That number is too large." }
