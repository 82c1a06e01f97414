import system { FakeDisk }
import ./dealing
import ./docket { Docket, SharedDocket }
import ./problems { ProblemList, current }
import ./samples { moment }
import ./watch { WatchList }

with Fs, Disk, FileInfo, FileControl = FakeDisk.new()

pub fn no_change() {}

// Reads up to three feeds, a, b and c, against an empty docket. One that's none is missing. Returns
// the receipts, and the problems that a ledger would list after `change`, in order of feed.
pub fn read_feeds(contents: [[u8]?], change: fn() = no_change) -> (List<Receipt>, List<Problem>) {
  paths: List<Path> = ["a", "b", "c"]
  for at, feed in contents {
    if feed is some(bytes) { io.save(paths[at], bytes) }
  }

  with SharedDocket = Docket(Map()), Problems = ProblemList(), Watched = WatchList() {
    dealing.ingest_all(paths[..contents.size])
    change()
    (docket.snapshot().unmatched, current().sorted_by(problem => copy problem.feed))
  }
}

fn numbers_of(receipts: [Receipt]) -> List<Text> {
  receipts.map(receipt => copy receipt.case_number).sorted()
}

pub const header = "case,document,filed_at\n"

test "every feed is read, and a receipt in two of them counts once" {
  (receipts, problems) = read_feeds([
    "{header}1,Answer,2027-03-14T12:00:00Z\n2,Answer,2027-03-14T12:00:00Z\n",
    "filed_at,document,case\r\n2027-03-14T08:00:00-04:00, Answer,2\r\n2027-03-14T12:00:00Z,Answer,3\r\n",
    header,
  ])
  expect numbers_of(receipts) == ["1", "2", "3"]
  expect problems == []
}

test "a bad line costs only itself" {
  (receipts, problems) = read_feeds([
    "{header}1,\"Answer,2027-03-14T12:00:00Z\n2,Answer,2027-03-14T12:00:00Z\n",
    "{header}\n3,Answer,2027-03-14T12:00:00\n4,Answer,2027-03-14T12:00:00Z\n",
    concat([header, [0xff], ",Answer,2027-03-14T12:00:00Z\n5,Answer,2027-03-14T12:00:00Z\n6,Ans"]),
  ])
  expect numbers_of(receipts) == ["2", "4", "5"]
  expect problems.map(problem => "{problem.feed}{problem.line else 0}") == ["a2", "b3", "c2", "c4"]
}

test "a feed that's missing or has no header is reported, and the rest are read" {
  (receipts, problems) =
    read_feeds(["1,Answer,2027-03-14T12:00:00Z\n", none, "{header}2,Answer,2027-03-14T12:00:00Z\n"])
  expect numbers_of(receipts) == ["2"]
  expect problems == [
    Problem {
      feed: "a",
      line: 1,
      message: "expected a header with the columns case,document,filed_at, so the feed was skipped",
    },
    Problem { feed: "b", line: none, message: "no such file or folder" },
  ]
}

test "receipts differ by a microsecond, but not by less, by spaces or by a capital letter" {
  (receipts, _) = read_feeds([
    "{header}x,Answer,2027-03-14T12:00:00Z\n x , Answer ,2027-03-14T12:00:00.0000009Z\n",
    "{header}x,Answer,2027-03-14T12:00:00.000001Z\nx,answer,2027-03-14T12:00:00Z\n",
    "{header}X,Answer,2027-03-14T12:00:00Z\n",
  ])
  expect numbers_of(receipts) == ["X", "x"]
}

test "a receipt with a blank case or document is a bad line" {
  (receipts, problems) =
    read_feeds(["{header} ,Answer,2027-03-14T12:00:00Z\n1,,2027-03-14T12:00:00Z\n", header, header])
  expect numbers_of(receipts) == []
  expect problems.map(each => copy each.message)
    == ["case: can't be blank", "document: can't be blank"]
}

test "spaces around a column's name, around quotes or on a line of their own cost no receipt" {
  (receipts, problems) = read_feeds([
    "case, document, filed_at\n1, Answer, 2027-03-14T12:00:00Z\n",
    "{header}2, \"Brief, Opening\" , 2027-03-14T12:00:00Z\n",
    " \n{header}3,Answer,2027-03-14T12:00:00Z\n \n",
  ])
  expect numbers_of(receipts) == ["1", "2", "3"]
  expect problems == []
}

test "extra columns may share a name, but a feed with two filing times is skipped" {
  (receipts, problems) = read_feeds([
    "case,document,filed_at,attorney,attorney\n1,Answer,2027-03-14T12:00:00Z,Ng,Roy\n",
    "case,document,filed_at,filed_at\n2,Answer,2027-03-14T12:00:00Z,2027-03-15T12:00:00Z\n",
    header,
  ])
  expect numbers_of(receipts) == ["1"]
  expect problems.map(problem => "{problem.feed}{problem.line else 0}") == ["b1"]
}

// Each cell begins with something shorter that could pass for a whole one.
table Column | cell: Str {
  case       | "cv-12"
  document   | "Answer to Amended Complaint"
  filed_at   | "2027-03-14T12:00:00.25+05:30"
  note       | "by hand"
}

// A feed with one receipt. `last` is moved to the end of the columns.
data Download { last: Column, is_quoted: Bool, is_spaced: Bool, has_crlf: Bool }

fn Download.line(self, cell_for: fn(Column) -> Text) -> Text {
  columns = Column.all.filter(column => column != @last) + [@last]
  cells =
    columns.map(column => if @is_quoted { "\"{cell_for(column)}\"" } else { cell_for(column) })
  cells.join(if @is_spaced { " , " } else { "," }) + if @has_crlf { "\r\n" } else { "\n" }
}

test "wherever a row is cut, it gives its own receipt or is listed" (download: Download) {
  heading = download.line(column => copy column.name)
  row = download.line(column => copy column.cell)
  written = Receipt {
    case_number: Column.case.cell,
    document: Column.document.cell,
    filed_at: moment(Column.filed_at.cell),
  }

  expect read_feeds([heading + row]) == ([written], [])
  for size in 1..row.size {
    (receipts, problems) = read_feeds([heading + row[..size]])
    if download.last == :filed_at and not download.is_quoted and row[..size].ends_with("+05") {
      // This is a whole time too, and such a feed needs no last line ending (see NOTES.md).
      expect receipts == [Receipt { ..written, filed_at: written.filed_at + 30m }]
      expect problems == []
    } else if problems.is_empty() {
      expect receipts == [written]
    } else {
      expect receipts == [] and problems.map(problem => problem.line) == [2]
    }
  }
}

table Blank | characters: Str {
  space     | " "
  tab       | "\t"
  lf        | "\n"
  crlf      | "\r\n"
}

test "a feed is empty just if it ends before its header" (blanks: List<Blank>, has_mark: Bool) {
  start = (if has_mark { "\u{feff}" } else { "" }) + blanks.map(each => each.characters).join("")
  expect read_feeds([start])
    == ([], [Problem { feed: "a", line: none, message: "the feed is empty" }])
  expect read_feeds(["{start}filed_at,case,document"]) == ([], [])
}

// The number of receipts, and then the problems.
fn outcome(contents: Str) -> Text {
  (receipts, problems) = read_feeds([contents])
  "{receipts.size}" + problems.map(each => "; {each.line else 0}: {each.message}").join("")
}

test outcome {
  "filed_at,document,case\r\n2027-03-14T12:00:00Z,Answer,3"           => "0; 2: {cut_short}"
  "filed_at,document,case\r\n2027-03-14T12:00:00Z,Answer,3\r"         => "0; 2: {cut_short}"
  "filed_at,case, \"document\" \n\n2027-03-14T12:00:00Z,3,\"Answer\"" => "0; 3: {cut_short}"
  "filed_at,case,document\n2027-03-14T12:00:00Z,3,"                   => "0; 2: document: can't be blank"
  "filed_at,case,document\n2027-03-14T12:00:00Z,3,Answer\n "          => "1"
  "filed_at,case,document,note\n2027-03-14T12:00:00Z,3,Answer,by"     => "1"
  "case,document,filed_at\n3,Answer,2027-03-14T12:00:00Z"             => "1"
}
