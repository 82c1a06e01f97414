// However a file is laid out, it has to give the records that were written in it.
data Pair { left: Name, right: Name }
Pair is csv.Csv

table Padding | characters: Str {
  nothing     | ""
  space       | " "
  mixed       | " \t "
}

data Style { before: Padding, is_quoted: Bool, after: Padding }

fn Style.write(self, value: Str) -> Text {
  needs_quotes = @is_quoted or value.contains(",") or value.contains("\"")
  cell = if needs_quotes { "\"{value.replace("\"", "\"\"")}\"" } else { copy value }
  "{@before.characters}{cell}{@after.characters}"
}

table Value | content: Str {
  word      | "Answer"
  words     | "Witness  list"
  comma     | "Brief , Opening"
  quotes    | "Exhibit \"A\", \"B\""
}

data Cell { value: Value, style: Style }

fn Cell.write(self) -> Text { @style.write(@value.content) }

// A column that's added to the two. Every record has the same cell in it.
data Extra { name: ExtraName, style: Style, cell: Cell, position: Position }
type Position = Int where 0 <= it <= 3

table ExtraName | heading: Str {
  note          | "note"
  nameless      | ""
  capital       | "Left"
  longer        | "left over"
}

type Line = record(Cell, Cell) | blank(Padding)

data Sheet {
  has_byte_order_mark: Bool,
  blank_lines_first: List<Padding>,
  header: (Style, Style),
  is_right_first: Bool,
  extras: List<Extra>,
  body: List<Line>,
  has_crlf: Bool,
  has_last_newline: Bool,
}

fn Sheet.row(self, left: Text, right: Text, write_extra: fn(Extra) -> Text) -> Text {
  var cells: List<Text> = if @is_right_first { [right, left] } else { [left, right] }
  for extra in @extras {
    cells.insert(min(extra.position, cells.size), write_extra(extra))
  }

  cells.join(",")
}

fn Sheet.header_row(self) -> Text {
  (left, right) = @header
  @row(left.write("left"), right.write("right"), extra => extra.style.write(extra.name.heading))
}

fn Sheet.contents(self) -> Text {
  var lines = @blank_lines_first.map(padding => copy padding.characters)
  lines.push(@header_row())
  for line in @body {
    lines.push(match line {
      :record(left, right) => @row(left.write(), right.write(), extra => extra.cell.write())
      :blank(padding) => copy padding.characters
    })
  }

  if @has_last_newline { lines.push("") }
  start = if @has_byte_order_mark { "\u{feff}" } else { "" }
  start + lines.join(if @has_crlf { "\r\n" } else { "\n" })
}

test "any layout gives the records that were written, each with its line" (sheet: Sheet) {
  var written = List<(Int, Pair)>()
  for at, line in sheet.body {
    if line is :record(left, right) {
      pair = Pair { left: left.value.content, right: right.value.content }
      written.push((sheet.blank_lines_first.size + 2 + at, pair))
    }
  }

  expect read_all<Pair>(sheet.contents()) == written
}

test "a header that names a needed column twice is refused" (sheet: Sheet, style: Style) {
  header = "{sheet.header_row()},{style.write(each("left", "right"))}"
  expect read_all<Pair>(header) fails BadLine { line: 1, .. }
}

data Span { name: Name, until: Name? }
Span is csv.Csv

// What may stray into a heading. A letter or a digit makes it another word.
table Stray       | characters: Str | is_space: Bool = false | is_in_word: Bool = false {
  space           | " "             | true
  tab             | "\t"            | true
  no_break_space  | "\u{a0}"
  form_feed       | "\u{c}"
  vertical_tab    | "\u{b}"
  carriage_return | "\r"
  byte_order_mark | "\u{feff}"
  direction_mark  | "\u{200e}"
  underscore      | "_"
  accented        | "é"
  letter          | "S"             | _                      | true
  digit           | "2"             | _                      | true
}

table Spelling | halves: (Str, Str) {
  small        | ("un", "til")
  capitalized  | ("Un", "til")
  capitals     | ("UN", "TIL")
}

data Heading { before: Stray?, spelling: Spelling, inside: Stray?, after: Stray? }

fn Heading.write(self) -> Text {
  (start, end) = @spelling.halves
  "\"{@before?.characters else ""}{start}{@inside?.characters else ""}{end}{@after?.characters else ""}\""
}

fn Heading.is_another_word(self) -> Bool {
  [@before, @inside, @after].any(stray => stray?.is_in_word else false)
}

fn Heading.is_exact(self) -> Bool {
  @spelling == :small
    and @inside is none
    and [@before, @after].all(stray => stray?.is_space else true)
}

fn read_spans(contents: Str) -> List<(Int, Span)> { read_all<Span>(contents, optional: ["until"]) }

test "a heading that spells an optional column is read or refused, and never ignored" {
  strays: List<Stray?> = [none] + Stray.all.map(stray => some(stray))
  spelling = each(Spelling.all)
  inside = each(strays)
  for before in strays {
    for after in strays {
      heading = Heading { before, spelling, inside, after }
      alone = "\nname,{heading.write()}\na,b"
      beside_the_right_one = "\nuntil,{heading.write()},name\nc,b,a"
      if heading.is_another_word() {
        expect read_spans(alone) == [(3, Span { name: "a", until: none })]
        expect read_spans(beside_the_right_one) == [(3, Span { name: "a", until: "c" })]
      } else if heading.is_exact() {
        expect read_spans(alone) == [(3, Span { name: "a", until: "b" })]
        expect read_spans(beside_the_right_one) fails BadLine { line: 2, .. }
      } else {
        refusal = BadLine {
          line: 2,
          message: "the heading of column 2 has to be exactly \"until\"",
        }

        expect read_spans(alone) fails refusal
        expect read_spans(beside_the_right_one) fails refusal
      }
    }
  }
}

test "a byte-order mark and spaces around an optional column's heading don't hide it" (
  style: Style,
  has_crlf: Bool,
) {
  ending = if has_crlf { "\r\n" } else { "\n" }
  span = Span { name: "a", until: "b" }
  expect read_spans("\u{feff}{style.write("until")},name{ending}b,a") == [(2, span)]
  expect read_spans("name,{style.write("until")}{ending}a,b") == [(2, span)]
}
