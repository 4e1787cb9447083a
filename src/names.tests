// Turkish and Azerbaijani pair i with İ, and ı with I.
fn turkish_upper(name: Str) -> Text { unicode.upper(name.replace("i", "İ")) }
fn turkish_lower(name: Str) -> Text { unicode.lower(name.replace("İ", "i").replace("I", "ı")) }

test "no letter of any alphabet makes a new name by changing its case" {
  for code in 0..0x20000 {
    letter = Char.of(u32(code)) else continue
    if not unicode.is_upper(letter) and not unicode.is_lower(letter) { continue }

    name = "A{letter}a"
    for typed in [
      unicode.upper(name),
      unicode.lower(name),
      turkish_upper(name),
      turkish_lower(name),
    ] {
      expect key(typed) == key(name)
      expect key(unicode.nfd(typed)) == key(name)
    }
  }
}

test "names that differ in a letter, an accent or a department are different people" {
  expect first_repeat(["Ann Muller", "Ann Müller", "Anna Müller", "Ann Müller (Sales)"]) is none
  expect first_repeat(["Żak", "Zak"]) is none
}
