// The names that the committee types: of candidates, lists and rules.
import unicode

// Leaves one space between words, and none at the ends.
pub fn tidy(name: Str) -> Text { unicode.words(name).join(" ") }

// Names have the same key if they differ only in case, spaces, invisible characters or the
// apostrophes and hyphens that plain_form lists.
pub fn key(name: Str) -> Text {
  var visible = ""
  for char in name.chars {
    if not char.is_space() and not unicode.is_default_ignorable(char) { visible.push_char(char) }
  }

  // I is the capital of i, but in Turkish of ı, where İ is that of i. So all four count as one.
  letters = unicode.name_key(visible).replace("ı", "i").replace("i\u{307}", "i")

  // This comes last, since a change of case can bring out an apostrophe, as it does from ŉ.
  var plain = ""
  for char in letters.chars { plain.push_char(plain_form(char)) }
  plain
}

table plain_form(char: Char) -> Char {
  '\u{60}' or '\u{b4}' or '\u{2bc}' or '\u{2018}' or '\u{2019}' => '\''
  '\u{2010}'..='\u{2014}' or '\u{2212}' => '-'
  else                                  => char
}

pub fn is_readable(name: Str) -> Bool {
  not key(name).is_empty() and not name.chars.any(char => char.is_unsafe_to_print())
}

pub spec fn are_different(names: [Text]) -> Bool {
  every j in 0..names.size {
    every i in 0..j { key(names[i]) != key(names[j]) }
  }
}

// Returns the first name that repeats an earlier one.
pub fn first_repeat(names: [Text]) -> Text? {
  claim (result is none) == are_different(names)

  var seen = Set<Text>()
  for at, name in names {
    invariant every known: Text {
      seen.has(known) == any earlier in names[..at] { key(earlier) == known }
    }

    if not seen.add(key(name)) { return name }
  }

  none
}
