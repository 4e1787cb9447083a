fn of(votes: Votes, divisor: Divisor) -> Quotient { Quotient { list: 0, votes, divisor } }

test "equal fractions tie" {
  quotients = [of(100, 3), of(33, 1), of(200, 6), of(66, 2)]
  expect highest(quotients) == [of(100, 3), of(200, 6)]
  expect lowest(quotients) == [of(33, 1), of(66, 2)]
  expect highest([]).is_empty() and lowest([]).is_empty()
}

test "quotients that a float would round to one value don't tie" {
  most = Int.max_value()
  expect highest([of(most - 1, 3), of(most, 3)]) == [of(most, 3)]
  expect lowest([of(most - 1, most - 2), of(most, most - 1)]) == [of(most, most - 1)]
}

test "a value is shown exactly, in lowest terms" {
  expect of(120, 3).division() == "120 ÷ 3 = 40"
  expect exact_value(200, 6) == "33 1/3"
  expect exact_value(2, 4) == "1/2"
  expect exact_value(0, 4) == "0"
}

test "two quotients look the same just when they tie" (a: Quotient, b: Quotient) {
  look_alike = exact_value(a.votes, a.divisor) == exact_value(b.votes, b.divisor)
  expect look_alike == not (a.beats(b) or b.beats(a))
}
