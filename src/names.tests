// Which names count as the same, and that no such name is entered twice.
import ./election { Candidate, Election, Refusal }
import ./samples { election_of, harbor_works }
import ./typist { Typist, clear_line, down, right }

// Turkish and Azerbaijani pair i with İ, and ı with I.
fn turkish_upper(name: Str) -> Text { unicode.upper(name.replace("i", "İ")) }
fn turkish_lower(name: Str) -> Text { unicode.lower(name.replace("İ", "i").replace("I", "ı")) }

test "no letter of any alphabet makes a new name by changing its case" {
  for code in 0..0x20000 {
    letter = Char.of(u32(code)) else continue
    if not unicode.is_upper(letter) and not unicode.is_lower(letter) { continue }

    name = "A{letter}a"
    for typed in [
      unicode.upper(name),
      unicode.lower(name),
      turkish_upper(name),
      turkish_lower(name),
    ] {
      expect key(typed) == key(name)
      expect key(unicode.nfd(typed)) == key(name)
    }
  }
}

test "names that differ in a letter, an accent or a department are different people" {
  expect first_repeat(["Ann Muller", "Ann Müller", "Anna Müller", "Ann Müller (Sales)"]) is none
  expect first_repeat(["Żak", "Zak"]) is none
}

const every_apostrophe = "\u{27}\u{60}\u{b4}\u{2bc}\u{2018}\u{2019}"
const every_hyphen = "\u{2d}\u{2010}\u{2011}\u{2012}\u{2013}\u{2014}\u{2212}"

test "two marks make the same name just if both are apostrophes or both hyphens" {
  marks = "{every_apostrophe}{every_hyphen}.,/_\"".chars.map(mark => "{mark}") + [""]
  for a in marks {
    for b in marks {
      are_alike = a == b
        or (a != ""
          and b != ""
          and [every_apostrophe, every_hyphen].any(kind => kind.contains(a) and kind.contains(b)))
      for pattern in ["O*Brien", "*t Hart", "Andre*", "Zoë*İl*Su", "D’Arcy*Meyer–Roth"] {
        (first, second) = (pattern.replace("*", a), pattern.replace("*", b))
        for typed in [second, unicode.upper(second), unicode.nfd(second), " {second}\u{200b}"] {
          expect (first_repeat([first, typed]) is not none) == are_alike
        }
      }
    }
  }
}

test "no space of any kind makes a new name, wherever it's added or left out" {
  spaces = List
    .filled_by(0x10000, code => Char.of(u32(code)))
    .filter_map(char => char)
    .filter(char => char.is_space())
  name = each(
    "Eva Meyer-Roth",
    "E. M. O’Brien (Büro)",
    "山田 花子",
    "Zoe\u{308} I\u{307}lker",
    "ΝΙΚΟΣ ΖΗΣΗΣ",
  )
  for at in 0..=name.char_count() {
    chars = name.char_list().map(char => "{char}")
    (front, back) = (chars[..at].join(""), chars[at..].join(""))
    expect key(front + back.trim_start()) == key(name)
    for space in spaces {
      expect key("{front}{space}{back}") == key(name)
      expect key("{front}{space}{back.trim_start()}") == key(name)
    }
  }
}

test "one person can't stand twice, however the name is typed" {
  var election = election_of(3, [(10, "ww"), (5, "w")])
  election.lists[0].candidates[1].name = "Zoë Weiß"
  election.validate()

  election.lists[each(0, 1)].candidates[0].name =
    each("Zoë Weiß", "ZOË WEISS", " Zoë \u{a0}Weiß", "Zoe\u{308} Weiß", "Zoë\u{200b} Weiß")
  expect election.validate() fails Refusal { .. }
}

test "a Turkish name can't stand again in capitals" {
  var election = election_of(2, [(20, "w"), (15, "w")])
  election.lists[0].candidates[0].name = "Aylin Yılmaz"
  election.lists[1].candidates[0].name = each("AYLİN YILMAZ", "AYLIN YILMAZ")
  expect election.validate() fails Refusal { .. }
}

test "two lists can't share a name" {
  var election = election_of(3, [(10, "w"), (5, "w")])
  election.lists[1].name = "a"
  expect election.validate() fails Refusal { message: "There's already a list called a." }
}

test "a name has to be readable" {
  var election = election_of(3, [(10, "w")])
  name = each("", "  ", "\u{200b}", "Ann\x1b[2J", "Ann\nLee")
  match each(0..3) {
    0 => election.title = name
    1 => election.lists[0].name = name
    else => election.lists[0].candidates[0].name = name
  }

  expect election.validate() fails Refusal { .. }
}

test "somebody who stands on one list is refused on another" {
  election = election_of(1, [(9, "w"), (5, "m")])
  var user = Typist(election)
  expect user.see("2{down}wa1\r").contains("a1 is already a candidate.")
  expect user.official() == election
}

// A has Pat O'Brien and Eva Meyer-Roth, and B has nobody yet.
fn election_with_punctuation() -> Election {
  var election = election_of(2, [(9, "mw"), (5, "")])
  election.lists[0].candidates[0].name = "Pat O'Brien"
  election.lists[0].candidates[1].name = "Eva Meyer-Roth"
  election
}

test "another kind of apostrophe or hyphen doesn't make another candidate" {
  var user = Typist(election_with_punctuation())
  name = each("Pat O’Brien", "PAT O´BRIEN", "Eva Meyer–Roth")
  expect user.see("2{down}w{name}\r").contains("{name} is already a candidate.")
  expect user.official() == election_with_punctuation()
}

test "names that differ in more than that are accepted, and kept as typed" {
  var user = Typist(election_with_punctuation())
  user.press("2{down}")
  for rank, name in ["Pat OBrien", "Jan Müller", "Jan Mueller", "Jo D’Arcy–Lee"] {
    expect user.see("m{name}\r").contains(name)
    expect user.official().lists[1].candidates[rank].name == name
  }
}

test "another kind of apostrophe doesn't make another list" {
  var user = Typist(Election {})
  screen = user.see("2aWorkers' Voice\r9\raWorkers’ Voice\r")
  expect screen.contains("There's already a list called Workers’ Voice.")
  expect user.official().lists.size == 1
}

test "an added or missing space doesn't make another candidate" {
  (first, second) = each(
    ("Eva Meyer-Roth", "Eva Meyer - Roth"),
    ("Eva De Luca", "Eva DeLuca"),
    ("E. M. Roth", "E.M. Roth"),
    ("山田 花子", "山田花子"),
  )
  var user = Typist(harbor_works())
  expect user.see("2w{first}\r").contains(first)

  before = user.official()
  expect user.see("{down}{down}{down}w{second}\r").contains("{second} is already a candidate.")
  expect user.official() == before
}

test "nor does it make another list" {
  var user = Typist(harbor_works())
  expect user.see("2aShopFloor\r").contains("There's already a list called ShopFloor.")
  expect user.official() == harbor_works()
}

test "the spaces in somebody's own name can be corrected" {
  var user = Typist(harbor_works())
  expect user.see("2wEva De Luca\r{right}\r{clear_line}Eva DeLuca\r").contains("Eva DeLuca")
  expect user.official().lists[0].candidates.last()
      == Candidate { name: "Eva DeLuca", gender: :woman }
    and user.app.dialog is :closed
}
