import ./samples { election_of }

test "one person can't stand twice, however the name is typed" {
  var election = election_of(3, [(10, "ww"), (5, "w")])
  election.lists[0].candidates[1].name = "Zoë Weiß"
  election.validate()

  election.lists[each(0, 1)].candidates[0].name =
    each("Zoë Weiß", "ZOË WEISS", " Zoë \u{a0}Weiß", "Zoe\u{308} Weiß", "Zoë\u{200b} Weiß")
  expect election.validate() fails Refusal { .. }
}

test "a Turkish name can't stand again in capitals" {
  var election = election_of(2, [(20, "w"), (15, "w")])
  election.lists[0].candidates[0].name = "Aylin Yılmaz"
  election.lists[1].candidates[0].name = each("AYLİN YILMAZ", "AYLIN YILMAZ")
  expect election.validate() fails Refusal { .. }
}

test "two lists can't share a name" {
  var election = election_of(3, [(10, "w"), (5, "w")])
  election.lists[1].name = "a"
  expect election.validate() fails Refusal { message: "There's already a list called a." }
}

test "a name has to be readable" {
  var election = election_of(3, [(10, "w")])
  name = each("", "  ", "\u{200b}", "Ann\x1b[2J", "Ann\nLee")
  match each(0..3) {
    0 => election.title = name
    1 => election.lists[0].name = name
    else => election.lists[0].candidates[0].name = name
  }

  expect election.validate() fails Refusal { .. }
}

test "the minimum has to fit in the council" {
  var election = election_of(3, [])
  election.minimum.seats = 3
  election.validate()
  election.seats = 2
  expect election.validate() fails Refusal { .. }
}
