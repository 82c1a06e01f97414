import system { FakeDisk }
import ./docket { Docket, SharedDocket }
import ./samples { moment }

fn disk_with(files: [(Str, [u8])]) -> FakeDisk {
  var disk = FakeDisk.new()
  for (name, contents) in files { disk.files[name] = contents }
  disk
}

// Reads the feeds a, b and c against an empty docket, and returns the case numbers of the receipts
// that reached it, and the problems.
fn read_feeds(files: [(Str, [u8])]) -> (List<Text>, List<Problem>) {
  with Fs, Disk, FileInfo, FileControl = disk_with(files) {
    with SharedDocket = Docket(Map()), Problems = ProblemList() {
      ingest_all(["a", "b", "c"])
      numbers = docket.snapshot().unmatched.map(receipt => copy receipt.case_number)
      (numbers.sorted(), Problems.all().sorted_by(problem => copy problem.feed))
    }
  }
}

const header = "case,document,filed_at\n"

test "every feed is read, and a receipt in two of them counts once" {
  (numbers, problems) = read_feeds([
    ("a", "{header}1,Answer,2027-03-14T12:00:00Z\n2,Answer,2027-03-14T12:00:00Z\n"),
    (
      "b",
      "filed_at,document,case\r\n2027-03-14T08:00:00-04:00, Answer,2\r\n2027-03-14T12:00:00Z,Answer,3\r\n",
    ),
    ("c", header),
  ])
  expect numbers == ["1", "2", "3"]
  expect problems == []
}

test "a bad line costs only itself" {
  (numbers, problems) = read_feeds([
    ("a", "{header}1,\"Answer,2027-03-14T12:00:00Z\n2,Answer,2027-03-14T12:00:00Z\n"),
    ("b", "{header}\n3,Answer,2027-03-14T12:00:00\n4,Answer,2027-03-14T12:00:00Z\n"),
    (
      "c",
      concat([
        header,
        [0xff],
        ",Answer,2027-03-14T12:00:00Z\n5,Answer,2027-03-14T12:00:00Z\n6,Ans",
      ]),
    ),
  ])
  expect numbers == ["2", "4", "5"]
  expect problems.map(problem => "{problem.feed}{problem.line else 0}") == ["a2", "b3", "c2", "c4"]
}

test "a feed that's missing or has no header is reported, and the rest are read" {
  (numbers, problems) = read_feeds([
    ("a", "1,Answer,2027-03-14T12:00:00Z\n"),
    ("c", "{header}2,Answer,2027-03-14T12:00:00Z\n"),
  ])
  expect numbers == ["2"]
  expect problems == [
    Problem {
      feed: "a",
      line: 1,
      message: "expected a header with the columns case,document,filed_at, so the feed was skipped",
    },
    Problem { feed: "b", line: none, message: "no such file or folder" },
  ]
}

test "receipts differ by a microsecond, but not by less, by spaces or by a capital letter" {
  (numbers, _) = read_feeds([
    ("a", "{header}x,Answer,2027-03-14T12:00:00Z\n x , Answer ,2027-03-14T12:00:00.0000009Z\n"),
    ("b", "{header}x,Answer,2027-03-14T12:00:00.000001Z\nx,answer,2027-03-14T12:00:00Z\n"),
    ("c", "{header}X,Answer,2027-03-14T12:00:00Z\n"),
  ])
  expect numbers == ["X", "x"]
}

test "a receipt with a blank case or document is a bad line" {
  (numbers, problems) = read_feeds([
    ("a", "{header} ,Answer,2027-03-14T12:00:00Z\n1,,2027-03-14T12:00:00Z\n"),
    ("b", header),
    ("c", header),
  ])
  expect numbers == []
  expect problems.map(each => copy each.message)
    == ["case: can't be blank", "document: can't be blank"]
}

test "spaces around a column's name, around quotes or on a line of their own cost no receipt" {
  (numbers, problems) = read_feeds([
    ("a", "case, document, filed_at\n1, Answer, 2027-03-14T12:00:00Z\n"),
    ("b", "{header}2, \"Brief, Opening\" , 2027-03-14T12:00:00Z\n"),
    ("c", " \n{header}3,Answer,2027-03-14T12:00:00Z\n \n"),
  ])
  expect numbers == ["1", "2", "3"]
  expect problems == []
}

test "extra columns may share a name, but a feed with two filing times is skipped" {
  (numbers, problems) = read_feeds([
    ("a", "case,document,filed_at,attorney,attorney\n1,Answer,2027-03-14T12:00:00Z,Ng,Roy\n"),
    ("b", "case,document,filed_at,filed_at\n2,Answer,2027-03-14T12:00:00Z,2027-03-15T12:00:00Z\n"),
    ("c", header),
  ])
  expect numbers == ["1"]
  expect problems.map(problem => "{problem.feed}{problem.line else 0}") == ["b1"]
}

// Reads one feed against an empty docket, and returns all its receipts and problems.
fn read_feed(contents: [u8]) -> (List<Receipt>, List<Problem>) {
  with Fs, Disk, FileInfo, FileControl = disk_with([("a", contents)]) {
    with SharedDocket = Docket(Map()), Problems = ProblemList() {
      ingest_feed("a")
      (docket.snapshot().unmatched, Problems.all())
    }
  }
}

// Each cell begins with something shorter that could pass for a whole one.
table Column | cell: Str {
  case       | "cv-12"
  document   | "Answer to Amended Complaint"
  filed_at   | "2027-03-14T12:00:00.25+05:30"
  note       | "by hand"
}

// A feed with one receipt. `last` is moved to the end of the columns.
data Download { last: Column, is_quoted: Bool, is_spaced: Bool, has_crlf: Bool }

fn Download.line(self, cell_for: fn(Column) -> Text) -> Text {
  columns = Column.all.filter(column => column != @last) + [@last]
  cells =
    columns.map(column => if @is_quoted { "\"{cell_for(column)}\"" } else { cell_for(column) })
  cells.join(if @is_spaced { " , " } else { "," }) + if @has_crlf { "\r\n" } else { "\n" }
}

test "wherever a row is cut, it gives its own receipt or is listed" (download: Download) {
  heading = download.line(column => copy column.name)
  row = download.line(column => copy column.cell)
  written = Receipt {
    case_number: Column.case.cell,
    document: Column.document.cell,
    filed_at: moment(Column.filed_at.cell),
  }

  expect read_feed(heading + row) == ([written], [])
  for size in 1..row.size {
    (receipts, problems) = read_feed(heading + row[..size])
    if download.last == :filed_at and not download.is_quoted and row[..size].ends_with("+05") {
      // This is a whole time too, and such a feed needs no last line ending (see NOTES.md).
      expect receipts == [Receipt { ..written, filed_at: written.filed_at + 30m }]
      expect problems == []
    } else if problems.is_empty() {
      expect receipts == [written]
    } else {
      expect receipts == [] and problems.map(problem => problem.line) == [2]
    }
  }
}

table Blank | characters: Str {
  space     | " "
  tab       | "\t"
  lf        | "\n"
  crlf      | "\r\n"
}

test "a feed is empty just if it ends before its header" (blanks: List<Blank>, has_mark: Bool) {
  start = (if has_mark { "\u{feff}" } else { "" }) + blanks.map(each => each.characters).join("")
  expect read_feed(start) == ([], [Problem { feed: "a", line: none, message: "the feed is empty" }])
  expect read_feed("{start}filed_at,case,document") == ([], [])
}

// The number of receipts, and then the problems.
fn outcome(contents: Str) -> Text {
  (receipts, problems) = read_feed(contents)
  "{receipts.size}" + problems.map(each => "; {each.line else 0}: {each.message}").join("")
}

test outcome {
  "filed_at,document,case\r\n2027-03-14T12:00:00Z,Answer,3"           => "0; 2: {cut_short}"
  "filed_at,document,case\r\n2027-03-14T12:00:00Z,Answer,3\r"         => "0; 2: {cut_short}"
  "filed_at,case, \"document\" \n\n2027-03-14T12:00:00Z,3,\"Answer\"" => "0; 3: {cut_short}"
  "filed_at,case,document\n2027-03-14T12:00:00Z,3,"                   => "0; 2: document: can't be blank"
  "filed_at,case,document\n2027-03-14T12:00:00Z,3,Answer\n "          => "1"
  "filed_at,case,document,note\n2027-03-14T12:00:00Z,3,Answer,by"     => "1"
  "case,document,filed_at\n3,Answer,2027-03-14T12:00:00Z"             => "1"
}

// Reads one feed, and returns the problems that a ledger would list after `change`.
fn problems_after(contents: Str, change: fn()) -> List<Text> {
  io.save("a", contents)
  with SharedDocket = Docket(Map()), Problems = ProblemList() {
    ingest_feed("a")
    change()
    current_problems().map(each => "{each.line else 0}: {each.message}")
  }
}

test "a file that's read to its end is watched, even if it's empty, and one that's skipped isn't"
    with Fs, Disk, FileInfo, FileControl = FakeDisk.new() {
  expect problems_after(header, () => {}) == []
  expect problems_after(header, () => io.remove("a")) == ["0: {changed}"]
  expect problems_after("", () => io.save("a", header)) == ["0: the feed is empty", "0: {changed}"]
  expect problems_after("no header\n", () => io.save("a", header))
    == ["1: expected a header with the columns case,document,filed_at, so the feed was skipped"]
}

test "a file that can't be examined any more is warned of"
    with Fs, Disk, FileInfo, FileControl = FakeDisk.new() {
  expect problems_after(header, () => { Fs.denied = ["a"] })
    == ["0: couldn't tell whether {changed}: access is denied"]
}
