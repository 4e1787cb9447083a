// Facts about quotients that the proofs of both stages use.
part of quotient

proof fn order_is_transitive(a: Quotient, b: Quotient, c: Quotient) {
  about is_at_least(a, b), is_at_least(b, c)
  claim if is_at_least(a, b) and is_at_least(b, c) { is_at_least(a, c) }
}

// Both have a quotient for each list, and only differ in that `spent` has made way for its next.
pub spec fn spends(before: [Quotient], after: [Quotient], spent: Quotient) -> Bool {
  spent.list < before.size
    and before.size == after.size
    and before[spent.list] == spent
    and after == before.with_item_at(spent.list, after[spent.list])
    and after[spent.list].list == spent.list
    and after[spent.list].votes == spent.votes
    and after[spent.list].divisor == spent.divisor + 1
}

pub proof fn filter_twice(
  all: [Quotient],
  first: fn(Quotient) -> Bool,
  second: fn(Quotient) -> Bool,
  both: fn(Quotient) -> Bool,
) {
  require every item in all { both(item) == (first(item) and second(item)) }
  claim all.filter(first).filter(second) == all.filter(both)
}
