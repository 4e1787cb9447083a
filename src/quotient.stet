// A list's votes divided by a whole number. The division is never carried out to compare two of
// them, so nothing is rounded.
part proofs/quotient

pub type Votes = Int where it >= 0
pub type Divisor = Int where it >= 1

// `list` is the position of the list whose votes these are.
pub data Quotient { list: Size, votes: Votes, divisor: Divisor }

pub fn Quotient.beats(self, other: Quotient) -> Bool {
  // A claim's arithmetic has no limit, so this is the exact order of the two fractions.
  claim result == (@votes * other.divisor > other.votes * @divisor)
  claim never panics

  i128(@votes) * i128(other.divisor) > i128(other.votes) * i128(@divisor)
}

pub spec fn is_at_least(a: Quotient, b: Quotient) -> Bool {
  a.votes * b.divisor >= b.votes * a.divisor
}

pub spec fn is_level(a: Quotient, b: Quotient) -> Bool { is_at_least(a, b) and is_at_least(b, a) }

// Returns all the quotients that share the highest value, in the order given.
pub fn highest(quotients: [Quotient]) -> List<Quotient> {
  claim result.is_empty() == quotients.is_empty()
  claim every top in result { quotients.has(top) }
  claim every top in result {
    every other in quotients { is_at_least(top, other) }
  }

  // No quotient that ties is dropped or repeated.
  claim if result.first() is some(top) { result == quotients.filter(other => is_level(top, other)) }

  var best = quotients.first() else return []
  for at, quotient in quotients {
    invariant quotients.has(best)
    invariant every other in quotients[..at] { is_at_least(best, other) }

    if quotient.beats(best) { best = quotient }
  }

  quotients.filter(quotient => not best.beats(quotient))
}

// Returns all the quotients that share the lowest value, in the order given.
pub fn lowest(quotients: [Quotient]) -> List<Quotient> {
  claim result.is_empty() == quotients.is_empty()
  claim every bottom in result { quotients.has(bottom) }
  claim every bottom in result {
    every other in quotients { is_at_least(other, bottom) }
  }

  // No quotient that ties is dropped or repeated.
  claim if result.first() is some(bottom) {
    result == quotients.filter(other => is_level(bottom, other))
  }

  var worst = quotients.first() else return []
  for at, quotient in quotients {
    invariant quotients.has(worst)
    invariant every other in quotients[..at] { is_at_least(other, worst) }

    if worst.beats(quotient) { worst = quotient }
  }

  quotients.filter(quotient => not quotient.beats(worst))
}

// Such as "33 1/3". Decimals could make two different quotients look tied.
pub fn exact_value(votes: Votes, divisor: Divisor) -> Text {
  whole = votes / divisor
  remainder = votes % divisor
  if remainder == 0 { return "{whole}" }

  common = remainder.gcd(divisor)
  fraction = "{remainder / common}/{divisor / common}"
  if whole == 0 { fraction } else { "{whole} {fraction}" }
}

pub fn division(votes: Votes, divisor: Divisor) -> Text {
  "{votes} ÷ {divisor} = {exact_value(votes, divisor)}"
}

pub fn Quotient.division(self) -> Text { division(@votes, @divisor) }
