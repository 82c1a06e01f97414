// How the files are read, and what a ledger says of a feed that couldn't be.
import server/scenarios { CommandResult }
import ./runs { ledger, new_york, run_with_files, tables_given }

with scenarios

fn ledger_with_problems(lines: Str) -> CommandResult {
  CommandResult {
    ..ledger(lines),
    exit_code: 1,
    stderr: "ledger: some input couldn't be read, so receipts may be missing\n",
  }
}

test "the files may be a spreadsheet's exports, with their columns in any order" {
  docket = "\u{feff}due,note,document,zone,case\r\n"
    + "2027-04-01,,\"Brief, Opening\",NY,cv-1\r\n"
    + ",,,,\r\n\r\n"
    + "2027-03-12,urgent, Answer ,NY, cv-1\r\n"
  a = "filed_at, document, case\r\n\r\n2027-03-12T23:59:59-05:00, Answer, cv-1\r\n"
  b = """
    case,document,filed_at
    cv-1,Answer,2027-03-13T04:59:59Z
    cv-1,"Brief, Opening",2027-03-15T10:00:00Z

    """
  result = run_with_files(
    [("zones.csv", new_york), ("docket.csv", docket), ("a.csv", a), ("b.csv", b)],
    "{tables_given} --now 2027-03-15T12:00:00Z a.csv b.csv",
  )
  expect result == ledger("""
    Ledger at 2027-03-15T12:00:00Z
    Deadlines: 2 met, 0 missed, 0 pending. Receipts: 0 unmatched, 1 repeated.

    Deadlines
    CASE  DOCUMENT        DUE         STATUS  FILED
    cv-1  Answer          2027-03-12  met     2027-03-12T23:59:59-05:00
    cv-1  Brief, Opening  2027-04-01  met     2027-03-15T06:00:00-04:00

    Next deadlines
    CASE  DOCUMENT   DUE  STATUS
    cv-1  (all met)
    """)
}

test "Opens and From are extra columns in files that don't read them" {
  docket = "case,zone,document,due,From,Reopens\ncv-1,NY,Answer,2027-03-14,clerk,2027-03-20\n"
  feed = "case,document,filed_at,Opens,From\ncv-1,Answer,2027-03-14T15:00:00Z,x,y\n"
  result = run_with_files(
    [("zones.csv", new_york), ("docket.csv", docket), ("a.csv", feed)],
    "{tables_given} --now 2027-03-15T12:00:00Z a.csv a.csv",
  )
  expect result == ledger("""
    Ledger at 2027-03-15T12:00:00Z
    Deadlines: 1 met, 0 missed, 0 pending. Receipts: 0 unmatched, 1 repeated.

    Deadlines
    CASE  DOCUMENT  DUE         STATUS  FILED
    cv-1  Answer    2027-03-14  met     2027-03-14T11:00:00-04:00

    Next deadlines
    CASE  DOCUMENT   DUE  STATUS
    cv-1  (all met)
    """)
}

test "unmatched receipts and unreadable input are listed, and the latter exits with 1" {
  zones = "zone,offset,until\nGuam,+10:00,\n"
  docket = "case,zone,document,due\n1,Guam,Reply,2027-03-15\n"
  feed = """
    case,document,filed_at
    1,Reply,2027-03-15T14:00:00Z
    1,\u{1b}[2JLetter,2027-03-15T01:00:00Z
    1,Reply,yesterday
    1,Reply,2027-03-15T13:59:59.5Z
    """
  result = run_with_files(
    [("zones.csv", zones), ("docket.csv", docket), ("feed", feed)],
    "{tables_given} --now 2027-03-16T00:00:00Z gone feed",
  )
  expect result == ledger_with_problems("""
    Ledger at 2027-03-16T00:00:00Z
    Deadlines: 1 met, 0 missed, 0 pending. Receipts: 2 unmatched, 0 repeated.

    Deadlines
    CASE  DOCUMENT  DUE         STATUS  FILED
    1     Reply     2027-03-15  met     2027-03-15T23:59:59.5+10:00

    Next deadlines
    CASE  DOCUMENT   DUE  STATUS
    1     (all met)

    Receipts that matched nothing
    FILED                 REASON            RECEIPT
    2027-03-15T01:00:00Z  no such deadline  1, \u{fffd}[2JLetter
    2027-03-15T14:00:00Z  already filed     1, Reply

    Input that couldn't be read
    WHERE   PROBLEM
    feed:4  filed_at: must be a date and time, such as 2026-01-02T03:04:05Z
    gone    no such file or folder
    """)
}

test "each bad line and failed feed is listed in order, and costs no other receipt" {
  docket = """
    case,zone,document,due
    cv-1,NY,Answer,2027-03-12
    cv-1,NY,Reply,2027-03-12
    cv-1,NY,Brief,2027-03-12
    """
  with_bad_lines = """
    case,document,filed_at
    cv-1,Reply,2027-03-12T15:00:00
    ,Reply,2027-03-12T15:00:00Z
    cv-1,"Reply,2027-03-12T15:00:00Z
    cv-1,Answer,2027-03-12T15:00:00Z
    """
  headless = "cv-1,Brief,2027-03-12T15:00:00Z\n"
  result = run_with_files(
    [
      ("zones.csv", new_york),
      ("docket.csv", docket),
      ("a.csv", with_bad_lines),
      ("b.csv", headless),
    ],
    "{tables_given} --now 2027-03-15T12:00:00Z gone.csv b.csv a.csv",
  )
  expect result == ledger_with_problems("""
    Ledger at 2027-03-15T12:00:00Z
    Deadlines: 1 met, 2 missed, 0 pending. Receipts: 0 unmatched, 0 repeated.

    Deadlines
    CASE  DOCUMENT  DUE         STATUS  FILED
    cv-1  Answer    2027-03-12  met     2027-03-12T10:00:00-05:00
    cv-1  Reply     2027-03-12  missed
    cv-1  Brief     2027-03-12  missed

    Next deadlines
    CASE  DOCUMENT  DUE         STATUS
    cv-1  Reply     2027-03-12  missed
    cv-1  Brief     2027-03-12  missed

    Input that couldn't be read
    WHERE     PROBLEM
    a.csv:2   filed_at: must be a date and time, such as 2026-01-02T03:04:05Z
    a.csv:3   case: can't be blank
    a.csv:4   a quote isn't closed
    b.csv:1   expected a header with the columns case,document,filed_at, so the feed was skipped
    gone.csv  no such file or folder
    """)
}

test "a feed that's empty, or may end in half a name, is listed" {
  // None of these files has a last line ending.
  docket = """
    case,zone,document,due
    cv-1,NY,Notice,2027-03-01
    cv-1,NY,Reply,2027-03-02
    cv-1,NY,Answer,2027-03-03
    """
  cut = """
    filed_at,case,document
    2027-03-01T15:00:00Z,cv-1,Notice
    2027-03-02T16:00:00Z,cv-1,Answer
    """
  result = run_with_files(
    [
      ("zones.csv", new_york),
      ("docket.csv", docket),
      ("cut.csv", cut),
      ("empty.csv", ""),
      ("quiet.csv", "filed_at,case,document"),
      ("whole.csv", "case,document,filed_at\ncv-1,Reply,2027-03-02T15:00:00Z"),
    ],
    "{tables_given} --now 2027-03-03T12:00:00Z cut.csv empty.csv quiet.csv whole.csv",
  )
  expect result == ledger_with_problems("""
    Ledger at 2027-03-03T12:00:00Z
    Deadlines: 2 met, 0 missed, 1 pending. Receipts: 0 unmatched, 0 repeated.

    Deadlines
    CASE  DOCUMENT  DUE         STATUS   FILED
    cv-1  Notice    2027-03-01  met      2027-03-01T10:00:00-05:00
    cv-1  Reply     2027-03-02  met      2027-03-02T10:00:00-05:00
    cv-1  Answer    2027-03-03  pending

    Next deadlines
    CASE  DOCUMENT  DUE         STATUS
    cv-1  Answer    2027-03-03  pending

    Input that couldn't be read
    WHERE      PROBLEM
    cut.csv:3  the line has no ending, so it may have been cut short
    empty.csv  the feed is empty
    """)
}
