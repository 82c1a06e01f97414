// These tests run the real main on a simulated machine.
import server/scenarios { CommandResult, run_command, start_command, write_file }

const samples = embed "../sample/"
const sample_ledger: [u8] = embed "../sample/ledger.txt"
const sample_ledger_with_orders: [u8] = embed "../sample/ledger_with_orders.txt"
const tables_given = "--zones zones.csv --docket docket.csv"
const new_york_rules = """
  zone,offset,until
  NY,-05:00,2027-03-14T07:00:00Z
  NY,-04:00,2027-11-07T06:00:00Z

  """

fn with_samples(scene: fn()) { scenarios.run(main, autostart: false, files: samples, scene) }

fn run_at(now: Str, feed_names: Str) -> CommandResult {
  run_command("{tables_given} --now {now} {feed_names}")
}

test "the README's example, with the feeds in either order" with scenarios {
  with_samples(() => {
    result = run_at("2027-03-15T12:00:00Z", each("east.csv west.csv", "west.csv east.csv"))
    expect result == CommandResult { stdout: sample_ledger.utf8_lossy() }
  })
}

test "the README's example with orders" with scenarios {
  with_samples(() => {
    expect run_at("2027-03-15T12:00:00Z", "--orders orders.csv east.csv west.csv")
      == CommandResult { stdout: sample_ledger_with_orders.utf8_lossy() }
  })
}

test "a deadline with no filing is missed from the court's midnight" with scenarios {
  with_samples(() => {
    expect run_at("2027-03-15T06:59:59Z", "east.csv").stdout.contains("1 met, 0 missed, 4 pending")
    expect run_at("2027-03-15T07:00:00Z", "east.csv").stdout.contains("1 met, 1 missed, 3 pending")
  })
}

test "without --now, the ledger is for the present" with scenarios {
  with_samples(() => {
    expect run_command("{tables_given} east.csv").stdout.starts_with("Ledger at 2027-03-01T09:0")
  })
}

test "unmatched receipts and unreadable input are listed, and the latter exits with 1"
    with scenarios {
  with_samples(() => {
    write_file("docket.csv", "case,zone,document,due\n1,Pacific/Guam,Reply,2027-03-15\n")
    write_file(
      "feed",
      """
        case,document,filed_at
        1,Reply,2027-03-15T14:00:00Z
        1,\u{1b}[2JLetter,2027-03-15T01:00:00Z
        1,Reply,yesterday
        1,Reply,2027-03-15T13:59:59.5Z
        """,
    )
    expect run_at("2027-03-16T00:00:00Z", "gone feed") == CommandResult {
      exit_code: 1,
      stderr: "ledger: some input couldn't be read, so receipts may be missing\n",
      stdout: """
        Ledger at 2027-03-16T00:00:00Z
        Deadlines: 1 met, 0 missed, 0 pending. Receipts: 2 unmatched, 0 repeated.

        Deadlines
        CASE  DOCUMENT  DUE         STATUS  FILED
        1     Reply     2027-03-15  met     2027-03-15T23:59:59.5+10:00

        Next deadlines
        CASE  DOCUMENT   DUE  STATUS
        1     (all met)

        Receipts that matched nothing
        FILED                 REASON            RECEIPT
        2027-03-15T01:00:00Z  no such deadline  1, \u{fffd}[2JLetter
        2027-03-15T14:00:00Z  already filed     1, Reply

        Input that couldn't be read
        WHERE   PROBLEM
        feed:4  filed_at: must be a date and time, such as 2026-01-02T03:04:05Z
        gone    no such file or folder

        """,
    }
  })
}

test "if reads or writes fail, part of a ledger never passes for a whole one" with scenarios {
  with_samples(() => {
    result = simulate(only: [:error], () => run_at("2027-03-15T12:00:00Z", "east.csv west.csv"))
    match result.exit_code {
      0 => expect result.stdout == sample_ledger.utf8_lossy()
      1 => expect result.stdout.contains("Input that couldn't be read")
      2 => expect result.stdout == ""
      else => expect result.exit_code == 3 and result.stderr.contains("the output is incomplete")
    }
  })
}

test "a ledger that can't be written exits with 3" with scenarios {
  with_samples(() => {
    process = start_command("{tables_given} east.csv")
    process.close_output()
    expect process.wait_for_exit(1m) == 3
  })
}

test "a rule table may begin at the very start of the oldest due date" with scenarios {
  with_samples(() => {
    write_file(
      "zones.csv",
      """
        zone,offset,from,until
        NY,-04:00,2026-10-30T04:00:00Z,2026-11-01T06:00:00Z
        NY,-05:00,2026-11-01T06:00:00Z,2027-03-14T07:00:00Z
        NY,-04:00,,2027-11-07T06:00:00Z

        """,
    )
    write_file(
      "docket.csv",
      """
        case,zone,document,due
        cv-1,NY,Reply,2026-11-02
        cv-1,NY,Answer,2026-10-30

        """,
    )
    write_file(
      "a.csv",
      """
        case,document,filed_at
        cv-1,Answer,2026-10-31T04:30:00Z
        cv-1,Reply,2026-11-03T04:30:00Z

        """,
    )
    expect run_at("2026-11-03T12:00:00Z", "a.csv") == CommandResult {
      stdout: """
        Ledger at 2026-11-03T12:00:00Z
        Deadlines: 1 met, 1 missed, 0 pending. Receipts: 0 unmatched, 0 repeated.

        Deadlines
        CASE  DOCUMENT  DUE         STATUS  FILED
        cv-1  Answer    2026-10-30  missed  2026-10-31T00:30:00-04:00
        cv-1  Reply     2026-11-02  met     2026-11-02T23:30:00-05:00

        Next deadlines
        CASE  DOCUMENT  DUE         STATUS
        cv-1  Answer    2026-10-30  missed

        """,
    }
  })
}

test "a feed that's empty, or may end in half a name, is listed" with scenarios {
  with_samples(() => {
    write_file("zones.csv", new_york_rules)
    write_file(
      "docket.csv",
      """
        case,zone,document,due
        cv-1,NY,Notice,2027-03-01
        cv-1,NY,Reply,2027-03-02
        cv-1,NY,Answer,2027-03-03
        """,
    )
    write_file(
      "cut.csv",
      """
        filed_at,case,document
        2027-03-01T15:00:00Z,cv-1,Notice
        2027-03-02T16:00:00Z,cv-1,Answer
        """,
    )
    write_file("empty.csv", "")
    write_file("quiet.csv", "filed_at,case,document")
    write_file("whole.csv", "case,document,filed_at\ncv-1,Reply,2027-03-02T15:00:00Z")
    expect run_at("2027-03-03T12:00:00Z", "cut.csv empty.csv quiet.csv whole.csv")
      == CommandResult {
        exit_code: 1,
        stderr: "ledger: some input couldn't be read, so receipts may be missing\n",
        stdout: """
          Ledger at 2027-03-03T12:00:00Z
          Deadlines: 2 met, 0 missed, 1 pending. Receipts: 0 unmatched, 0 repeated.

          Deadlines
          CASE  DOCUMENT  DUE         STATUS   FILED
          cv-1  Notice    2027-03-01  met      2027-03-01T10:00:00-05:00
          cv-1  Reply     2027-03-02  met      2027-03-02T10:00:00-05:00
          cv-1  Answer    2027-03-03  pending

          Next deadlines
          CASE  DOCUMENT  DUE         STATUS
          cv-1  Answer    2027-03-03  pending

          Input that couldn't be read
          WHERE      PROBLEM
          cut.csv:3  the line has no ending, so it may have been cut short
          empty.csv  the feed is empty

          """,
      }
  })
}

test "Opens and From are extra columns in files that don't read them" with scenarios {
  with_samples(() => {
    write_file("zones.csv", new_york_rules)
    write_file(
      "docket.csv",
      "case,zone,document,due,From,Reopens\ncv-1,NY,Answer,2027-03-14,clerk,2027-03-20\n",
    )
    write_file("a.csv", "case,document,filed_at,Opens,From\ncv-1,Answer,2027-03-14T15:00:00Z,x,y\n")
    expect run_at("2027-03-15T12:00:00Z", "a.csv a.csv") == CommandResult {
      stdout: """
        Ledger at 2027-03-15T12:00:00Z
        Deadlines: 1 met, 0 missed, 0 pending. Receipts: 0 unmatched, 1 repeated.

        Deadlines
        CASE  DOCUMENT  DUE         STATUS  FILED
        cv-1  Answer    2027-03-14  met     2027-03-14T11:00:00-04:00

        Next deadlines
        CASE  DOCUMENT   DUE  STATUS
        cv-1  (all met)

        """,
    }
  })
}
