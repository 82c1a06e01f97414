// When two spellings of a case number or a document are the same name.

// What all the spellings of a name have in common. It's for looking a name up, and is never shown.
pub type NameKey = Text

// Only the letters A to Z have a letter case here.
pub fn key(name: Str) -> NameKey {
  claim result.lower_ascii() == result

  name.lower_ascii()
}

pub fn are_same(a: Str, b: Str) -> Bool {
  claim result == (key(a) == key(b))

  a.equals_no_case_ascii(b)
}

spec fn is_capital_of(capital: u8, small: u8) -> Bool {
  'A' <= capital <= 'Z' and small - 'a' == capital - 'A'
}

// Names are the same just if they agree at every byte, or have one letter there in its two cases.
pub proof fn only_letter_case_is_ignored(a: Str, b: Str) {
  claim are_same(a, b)
    == (a.size == b.size and every i in 0..a.size {
      a[i] == b[i] or is_capital_of(a[i], b[i]) or is_capital_of(b[i], a[i])
    })
}
