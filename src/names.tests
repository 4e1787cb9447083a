// Turkish and Azerbaijani pair i with İ, and ı with I.
fn turkish_upper(name: Str) -> Text { unicode.upper(name.replace("i", "İ")) }
fn turkish_lower(name: Str) -> Text { unicode.lower(name.replace("İ", "i").replace("I", "ı")) }

test "no letter of any alphabet makes a new name by changing its case" {
  for code in 0..0x20000 {
    letter = Char.of(u32(code)) else continue
    if not unicode.is_upper(letter) and not unicode.is_lower(letter) { continue }

    name = "A{letter}a"
    for typed in [
      unicode.upper(name),
      unicode.lower(name),
      turkish_upper(name),
      turkish_lower(name),
    ] {
      expect key(typed) == key(name)
      expect key(unicode.nfd(typed)) == key(name)
    }
  }
}

test "names that differ in a letter, an accent or a department are different people" {
  expect first_repeat(["Ann Muller", "Ann Müller", "Anna Müller", "Ann Müller (Sales)"]) is none
  expect first_repeat(["Żak", "Zak"]) is none
}

const every_apostrophe = "\u{27}\u{60}\u{b4}\u{2bc}\u{2018}\u{2019}"
const every_hyphen = "\u{2d}\u{2010}\u{2011}\u{2012}\u{2013}\u{2014}\u{2212}"

test "two marks make the same name just if both are apostrophes or both hyphens" {
  marks = "{every_apostrophe}{every_hyphen}.,/_\"".chars.map(mark => "{mark}") + [""]
  for a in marks {
    for b in marks {
      are_alike = a == b
        or (a != ""
          and b != ""
          and [every_apostrophe, every_hyphen].any(kind => kind.contains(a) and kind.contains(b)))
      for pattern in ["O*Brien", "*t Hart", "Andre*", "Zoë*İl*Su", "D’Arcy*Meyer–Roth"] {
        (first, second) = (pattern.replace("*", a), pattern.replace("*", b))
        for typed in [second, unicode.upper(second), unicode.nfd(second), " {second}\u{200b}"] {
          expect (first_repeat([first, typed]) is not none) == are_alike
        }
      }
    }
  }
}

test "no space of any kind makes a new name, wherever it's added or left out" {
  spaces = List
    .filled_by(0x10000, code => Char.of(u32(code)))
    .filter_map(char => char)
    .filter(char => char.is_space())
  name = each(
    "Eva Meyer-Roth",
    "E. M. O’Brien (Büro)",
    "山田 花子",
    "Zoe\u{308} I\u{307}lker",
    "ΝΙΚΟΣ ΖΗΣΗΣ",
  )
  for at in 0..=name.char_count() {
    chars = name.char_list().map(char => "{char}")
    (front, back) = (chars[..at].join(""), chars[at..].join(""))
    expect key(front + back.trim_start()) == key(name)
    for space in spaces {
      expect key("{front}{space}{back}") == key(name)
      expect key("{front}{space}{back.trim_start()}") == key(name)
    }
  }
}
