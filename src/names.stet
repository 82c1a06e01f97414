// When two spellings of a case number or a document are the same name.

// What all the spellings of a name have in common. Only the letters A to Z have a letter case here.
pub fn key(name: Str) -> Text { name.lower_ascii() }

pub fn are_same(a: Str, b: Str) -> Bool {
  claim result == (key(a) == key(b))

  a.equals_no_case_ascii(b)
}
