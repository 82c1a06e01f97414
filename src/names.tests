test "two characters are the same name just if they're equal, or one letter from A to Z" {
  capitals = "ABCDEFGHIJKLMNOPQRSTUVWXYZ".char_list()
  smalls = "abcdefghijklmnopqrstuvwxyz".char_list()
  characters = List.filled_by(256, code => Char(u8(code))) + "İıſ\u{212a}".char_list()
  start = each("", "A name of some length ")
  for a in characters {
    for b in characters {
      is_one_letter = capitals.find(a) is some(at) and smalls[at] == b
        or smalls.find(a) is some(at) and capitals[at] == b
      expect are_same("{start}{a}", "{start}{b}") == (a == b or is_one_letter)
      expect (key("{start}{a}") == key("{start}{b}")) == (a == b or is_one_letter)
    }
  }
}
