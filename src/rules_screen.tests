import ./election { Minimum }
import ./samples { harbor_works }
import ./typist { Typist, clear_line, down, escape, left }

test "each rule can be entered" {
  var user = Typist(Election {})
  user.press("\r{clear_line} Quarry  vote\r{down}\r7\r{down}\r{down}\r3\r{down}\r5a\r{down}\r5b\r")
  minimum = Minimum { group: :man, seats: 3, same_list_rule: "5a", next_quotient_rule: "5b" }
  expect user.official() == Election { title: "Quarry vote", seats: 7, minimum }

  user.press("\r{clear_line}\r")
  expect user.official().minimum.next_quotient_rule is none
}

test "an answer that's refused says why, and changes nothing" {
  var user = Typist(Election {})
  expect user.see("{down}\r0\r").contains("A council has at least one seat.")
  expect user.see("{escape}{down}{down}\r2\r").contains("doesn't fit in a council of 1")
  expect user.official() == Election {}

  user.press("\x7f1\r")
  expect user.official().minimum.seats == 1
}

test "the rule for a vacated seat can be named, and blanked unless there are departures" {
  var user = Typist(Election {})
  expect user.see("{down.repeat(6)}\rRule 9\r").contains("Fill a vacated seat             Rule 9")
  user.press("\r{clear_line} \r")
  expect user.official() == Election {}

  user = Typist(harbor_works(["Jonas Weber"]))
  expect user.see("{down.repeat(6)}\r{clear_line}\r").contains("While there are departures")
  expect user.official() == harbor_works(["Jonas Weber"])

  user.press("Rule 10\r")
  expect user.official().vacancy_rule == "Rule 10"
}

test "Enter goes round the three groups, and the count follows with no new lot" {
  var user = Typist(harbor_works())
  expect user.see("{down}{down}\r").contains("Smaller gender group            men")
  expect user.see("3e").contains("7 Karl Brandt")
  expect not user.app.desk.shown().count.steps.any(step => step is :replaced(_))

  expect user.see("1\r").contains("Smaller gender group            gender-diverse people")
  result = user.see("3e")
  expect result.contains("minimum NOT met") and result.contains("is 2 seats, and they hold 1")
  replaced = user.see("{left}{left}")
  expect replaced.contains("Seat 7: Kim Berger replaces Karl Brandt, under Rule 5b")
  expect replaced.replace(explain.no_break, " ").contains("25 ÷ 2")

  expect user.see("1\r3e").contains("7 Marta Silva") and user.official() == harbor_works()
}
