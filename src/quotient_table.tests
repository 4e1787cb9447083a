import extra/term_ui as ui
import ./samples { lopsided_election }
import ./typist { Typist, down, left }

test "the table scrolls to both quotients of a tie, and returns with the next step" {
  var user = Typist(lopsided_election())
  paused = user.see("3e")
  top = user.frame("kkkk")
  expect top.text().contains("÷1 ") and top.text().contains("1400 [1]")
  expect ui.highlighted_text(top).lines().has("100") and not top.text().contains("÷14")

  expect paused.contains("k rows above") and not top.text().contains("k rows above")
  expect top.text().contains("j rows below") and user.see("jjjj") == paused
  expect user.see("kkkk{left}").contains("107 9/13 [14]")
}

test "entering a lot or taking it back returns the table to the tie" {
  var user = Typist(lopsided_election())
  for keys in ["d{down}\r", "uy"] {
    expect not user.see("3s{" ".repeat(15)}kkkk").contains("÷14")
    expect user.see(keys).contains("÷14")
  }
}

test "the council and the explanation scroll beside the table" {
  var election = lopsided_election()
  election.lists[0].name += " und Logistik".repeat(12)
  var user = Typist(election)
  paused = user.see("3ekkkk")
  expect not paused.contains("14 A13") and not paused.contains("gets a seat.")

  scrolled = user.see("{down.repeat(5)}\t{down.repeat(5)}")
  expect scrolled.contains("14 A13") and scrolled.contains("gets a seat.")
  expect scrolled.contains("1400 [1]") and not user.see("j").contains("1400 [1]")
}
