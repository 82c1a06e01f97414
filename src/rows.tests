// However a file is laid out, it has to give the records that were written in it.
data Pair { left: Name, right: Name }
Pair is csv.Csv

table Padding | characters: Str {
  nothing     | ""
  space       | " "
  mixed       | " \t "
}

data Style { before: Padding, is_quoted: Bool, after: Padding }

fn Style.write(self, value: Str) -> Text {
  needs_quotes = @is_quoted or value.contains(",") or value.contains("\"")
  cell = if needs_quotes { "\"{value.replace("\"", "\"\"")}\"" } else { copy value }
  "{@before.characters}{cell}{@after.characters}"
}

table Value | content: Str {
  word      | "Answer"
  words     | "Witness  list"
  comma     | "Brief , Opening"
  quotes    | "Exhibit \"A\", \"B\""
}

data Cell { value: Value, style: Style }

fn Cell.write(self) -> Text { @style.write(@value.content) }

// A column that's added to the two. Every record has the same cell in it.
data Extra { name: ExtraName, style: Style, cell: Cell, position: Position }
type Position = Int where 0 <= it <= 3

table ExtraName | heading: Str {
  note          | "note"
  nameless      | ""
  capital       | "Left"
  longer        | "left over"
}

type Line = record(Cell, Cell) | blank(Padding)

data Sheet {
  has_byte_order_mark: Bool,
  blank_lines_first: List<Padding>,
  header: (Style, Style),
  is_right_first: Bool,
  extras: List<Extra>,
  body: List<Line>,
  has_crlf: Bool,
  has_last_newline: Bool,
}

fn Sheet.row(self, left: Text, right: Text, write_extra: fn(Extra) -> Text) -> Text {
  var cells: List<Text> = if @is_right_first { [right, left] } else { [left, right] }
  for extra in @extras {
    cells.insert(min(extra.position, cells.size), write_extra(extra))
  }

  cells.join(",")
}

fn Sheet.header_row(self) -> Text {
  (left, right) = @header
  @row(left.write("left"), right.write("right"), extra => extra.style.write(extra.name.heading))
}

fn Sheet.contents(self) -> Text {
  var lines = @blank_lines_first.map(padding => copy padding.characters)
  lines.push(@header_row())
  for line in @body {
    lines.push(match line {
      :record(left, right) => @row(left.write(), right.write(), extra => extra.cell.write())
      :blank(padding) => copy padding.characters
    })
  }

  if @has_last_newline { lines.push("") }
  start = if @has_byte_order_mark { "\u{feff}" } else { "" }
  start + lines.join(if @has_crlf { "\r\n" } else { "\n" })
}

test "any layout gives the records that were written, each with its line" (sheet: Sheet) {
  var written = List<(Int, Pair)>()
  for at, line in sheet.body {
    if line is :record(left, right) {
      pair = Pair { left: left.value.content, right: right.value.content }
      written.push((sheet.blank_lines_first.size + 2 + at, pair))
    }
  }

  expect read_all<Pair>(sheet.contents()) == written
}

test "a header that names a needed column twice is refused" (sheet: Sheet, style: Style) {
  header = "{sheet.header_row()},{style.write(each("left", "right"))}"
  expect read_all<Pair>(header) fails BadLine { line: 1, .. }
}
