import ./samples { election_of }
import ./typist { Typist, down, escape }

test "a list to choose from has its whole name or its number, at any length" {
  var election = election_of(1, [(9, "w"), (9, "m")])
  name = "x".repeat(each(50..70)) + "A"
  election.lists[0].name = name
  var user = Typist(election)
  for keys in ["3ed{down}", "{escape}r"] {
    selected = ui.highlighted_text(user.frame(keys))
    expect selected.contains(name) or selected.contains("1 x")
  }
}
