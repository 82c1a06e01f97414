// Reads the CSV that all the inputs are written in: a header, and then one record on each line.
import csv

pub data BadLine { line: Int, message: Text }

// A case number, a document or a zone.
pub type Name = Text where not it.is_empty(), "can't be blank"

const dialect = csv.Options {
  leniency: csv.Leniency { trim_around_quotes: true },
  header_rules: csv.HeaderRules { duplicate_names: :first },  // Only for extra columns.
}

pub unique type RowReader {
  optional: [Str],  // The columns that the header may leave out.
  reader: csv.LineReader = csv.named_line_reader_with(dialect),
  pub readonly line: Int = 0,  // The number of the last line that was read.
  pub readonly has_header: Bool = false,
}

pub fn RowReader.new(optional: [Str] = []) -> RowReader { RowReader { optional } }

// Takes the next line, and returns its record, or none for the header or a blank line. Once there's
// a header, reading can go on after a failure.
pub fn RowReader.read<T: csv.Csv + Owned>(edit self, line: [u8]) -> T? {
  @line += 1
  var outcome = @reader.add_line(line.trim_end())  // So a line of spaces is blank.

  // Ending the row here keeps a stray quote from swallowing the lines after it.
  if @reader.is_mid_row() and @reader.end() is :invalid(reason) { outcome = :invalid(reason) }
  match outcome {
    :invalid(reason) => fail @bad_line("{reason.message()}")
    :need_input => {
      if not @has_header and not @reader.names.is_empty() { @check_header(csv.column_names<T>()) }
      none
    }
    :row => {
      if @reader.row.all(cell => cell.is_blank()) { return none }
      @reader.decode<T>(csv.RecordOptions { allow_missing: @optional, trim_cells: true }) catch e {
        fail @bad_line("{e.column}: {e.message}")
      }
    }
  }
}

// Without this check, a feed with one receipt and no header would pass for an empty one.
fn RowReader.check_header(edit self, columns: [Text]) {
  for column in @optional { @check_optional_heading(column) }
  for column in columns {
    count = @reader.names.count(name => name.trim() == column)
    if count == 0 and not @optional.has(column) {
      needed = columns.filter(each => not @optional.has(each))
      fail @bad_line("expected a header with the columns {needed.join(",")}")
    }

    if count > 1 {
      fail @bad_line("the header has more than one column called {column}")
    }
  }

  @has_header = true
}

// What csv ignores around a heading. `trim` would also take off a form feed or a CR.
const heading_spaces = ascii_set(" \t")

// Only a heading's digits and its letters A to Z count, in either letter case.
fn spells(heading: Str, column: Str) -> Bool {
  heading.bytes.filter(byte => byte.is_letter() or byte.is_digit()).equals_no_case_ascii(column)
}

// An optional column that's misspelled would pass for an extra one, and do nothing.
fn RowReader.check_optional_heading(self, column: Str) {
  for at, heading in @reader.names {
    if spells(heading, column) and heading.trim_chars(heading_spaces) != column {
      fail @bad_line("the heading of column {at + 1} has to be exactly \"{column}\"")
    }
  }
}

pub fn RowReader.last_column(self) -> Str {
  require @has_header

  @reader.names[@reader.names.size - 1].trim()
}

pub fn RowReader.bad_line(self, message: Str) -> BadLine { BadLine { line: @line, message } }

// Returns each record of a whole file with its line number, or fails at the first bad line.
pub fn read_all<T: csv.Csv + Owned>(contents: [u8], optional: [Str] = []) -> List<(Int, T)> {
  var reader = RowReader(optional), records = List<(Int, T)>()
  for line in contents.split('\n') {
    if reader.read<T>(line) is some(record) { records.push((reader.line, record)) }
  }

  if not reader.has_header { fail BadLine { line: 1, message: "the file is empty" } }
  records
}
