// These tests run the real main on a simulated machine.
import server/scenarios { CommandResult, run_command, start_command, write_file }
import ./model { Night, Time }

const samples = embed "../sample/"
const sample_ledger: [u8] = embed "../sample/ledger.txt"
const sample_ledger_with_orders: [u8] = embed "../sample/ledger_with_orders.txt"
const tables_given = "--zones zones.csv --docket docket.csv"
const new_york_rules = """
  zone,offset,until
  NY,-05:00,2027-03-14T07:00:00Z
  NY,-04:00,2027-11-07T06:00:00Z

  """

fn with_samples(scene: fn()) { scenarios.run(main, autostart: false, files: samples, scene) }

fn run_at(now: Str, feed_names: Str) -> CommandResult {
  run_command("{tables_given} --now {now} {feed_names}")
}

test "the README's example, with the feeds in either order" with scenarios {
  with_samples(() => {
    result = run_at("2027-03-15T12:00:00Z", each("east.csv west.csv", "west.csv east.csv"))
    expect result == CommandResult { stdout: sample_ledger.utf8_lossy() }
  })
}

test "the README's example with orders" with scenarios {
  with_samples(() => {
    expect run_at("2027-03-15T12:00:00Z", "--orders orders.csv east.csv west.csv")
      == CommandResult { stdout: sample_ledger_with_orders.utf8_lossy() }
  })
}

fn run_night(
  night: Night,
  zones_file: Str = model.zones_file(),
  orders: List<model.Order>? = none,
) -> CommandResult {
  write_file("zones.csv", zones_file)
  write_file("docket.csv", night.docket_file())
  write_file("first", night.feed_file(is_first: true))
  write_file("second", night.feed_file(is_first: false))
  given = orders else return run_at(night.now_text(), "first second")
  write_file("orders.csv", night.orders_file(given))
  run_at(night.now_text(), "--orders orders.csv first second")
}

fn ledger_lines(night: Night, orders: List<model.Order>? = none) -> List<Text> {
  result = run_night(night, orders: orders)
  expect result.exit_code == 0
  result.stdout.lines().map(line => line.words().list().join(" "))
}

fn expect_ledger_is_the_models(night: Night) {
  expect ledger_lines(night) == night.ledger()
  expect ledger_lines(Night { ..night, filings: night.filings.reversed() }) == night.ledger()
}

test "any docket's ledger is the model's, with the receipts in either order" (night: Night)
    with scenarios {
  with_samples(() => expect_ledger_is_the_models(night.without_opens()))
}

test "whenever deadlines open, a filing answers only one that it belongs to" (night: Night)
    with scenarios {
  with_samples(() => expect_ledger_is_the_models(night.without_impossible_rows()))
}

test "any orders give the model's ledger, with them and the receipts in either order" (
  drawn: Night,
  drawn_orders: List<model.Order>,
) with scenarios {
  with_samples(() => {
    for night in [drawn.without_opens(), drawn.without_impossible_rows()] {
      orders = night.possible_orders(drawn_orders)
      backward = Night { ..night, filings: night.filings.reversed() }
      expect ledger_lines(night, orders) == night.ledger(orders)
      expect ledger_lines(backward, orders.reversed()) == night.ledger(orders)
    }
  })
}

// Generated nights seldom put this much on one document.
test "any two orders for one of two reports give the model's ledger, whenever they're filed"
    with scenarios {
  rulings: List<model.Ruling> = [:moved(0), :moved(2), :vacated, :accepted]
  row = each(0, 1)
  orders: List<model.Order> = [
    model.Order { row, entered: 2, ruling: each(rulings) },
    model.Order { row, entered: 1, ruling: each(rulings) },
  ]

  // These are 00:00 on March 15 and 16, and the second before the 14th, 15th and 16th.
  times = [(1, false), (2, false), (0, true), (1, true), (2, true)].map(
    ((day, is_just_before)) => Time { day, is_by_old_offset: day == 0, is_just_before }
  )
  owed = model.Owed { case: :a, document: :report, due: 0, opens: none }
  with_samples(() => {
    for first in times {
      for second in times {
        night = Night {
          courts: [:new_york, :new_york],
          docket: [model.Owed { ..owed, due: 1 }, owed],
          filings: [first, second].map(at => model.Filing {
            case: :a,
            document: :report,
            at,
            is_in_first_feed: true,
          }),
          now: times[0],
        }

        expect ledger_lines(night, orders) == night.ledger(orders)
      }
    }
  })
}

test "orders are refused just if the model's are, and at the same line" (
  drawn: Night,
  orders: List<model.Order>,
) with scenarios {
  night = drawn.without_impossible_rows()
  if night.docket.is_empty() { return }
  with_samples(() => {
    // A repeated day is refused first, so each of the shorter files gives the moves a chance.
    for count in 1..=min(orders.size, 5) {
      some_orders = copy orders[..count]
      result = run_night(night, orders: some_orders)
      if night.refused_order_line(some_orders) is some(line) {
        expect result.exit_code == 2 and result.stdout == ""
        expect result.stderr.starts_with("ledger: orders.csv:{line}: ")
      } else {
        expect result.exit_code == 0
      }
    }
  })
}

test "a docket is refused just if the model's is, and at the same line" (night: Night)
    with scenarios {
  with_samples(() => {
    result = run_night(night)
    if night.refused_line() is some(line) {
      expect result.exit_code == 2 and result.stdout == ""
      expect result.stderr.starts_with("ledger: docket.csv:{line}: ")
    } else {
      expect result.exit_code == 0
    }
  })
}

test "a docket is refused at its first date that's older than the rule table" (
  drawn: Night,
  start: Time,
) with scenarios {
  night = drawn.without_impossible_rows()
  with_samples(() => {
    result = run_night(night, model.late_zones_file(start))
    if night.docket.find_where(owed => night.is_too_old(owed, start)) is some(at) {
      expect result.exit_code == 2 and result.stdout == ""
      expect result.stderr.starts_with(
        "ledger: docket.csv:{at + 2}: the rule table begins too late"
      )
    } else {
      expect result.exit_code == 0
    }
  })
}

// The rows that show a status, without their filing times.
fn verdicts(ledger: Str) -> List<Text> {
  ledger.lines()
    .filter(line => line.starts_with("a ") or line.starts_with("B "))
    .map(line => { line.words().list().first_items(4).join(" ") })
}

test "what the clocks did before the rule table changes no verdict on a due date that it accepts" (
  drawn: Night,
  start: Time,
) with scenarios {
  night = drawn.without_opens()
  with_samples(() => {
    // Each row is tried alone, so that one that's refused doesn't hide the others.
    for owed in Set.of(night.docket) {
      alone = Night { ..night, docket: [owed] }
      result = run_night(alone, model.late_zones_file(start))
      if result.exit_code != 2 {
        expect verdicts(result.stdout) == verdicts(alone.ledger().join("\n"))
      }
    }
  })
}

test "a deadline with no filing is missed from the court's midnight" with scenarios {
  with_samples(() => {
    expect run_at("2027-03-15T06:59:59Z", "east.csv").stdout.contains("1 met, 0 missed, 4 pending")
    expect run_at("2027-03-15T07:00:00Z", "east.csv").stdout.contains("1 met, 1 missed, 3 pending")
  })
}

test "without --now, the ledger is for the present" with scenarios {
  with_samples(() => {
    expect run_command("{tables_given} east.csv").stdout.starts_with("Ledger at 2027-03-01T09:0")
  })
}

test "unmatched receipts and unreadable input are listed, and the latter exits with 1"
    with scenarios {
  with_samples(() => {
    write_file("docket.csv", "case,zone,document,due\n1,Pacific/Guam,Reply,2027-03-15\n")
    write_file(
      "feed",
      """
        case,document,filed_at
        1,Reply,2027-03-15T14:00:00Z
        1,\u{1b}[2JLetter,2027-03-15T01:00:00Z
        1,Reply,yesterday
        1,Reply,2027-03-15T13:59:59.5Z
        """,
    )
    expect run_at("2027-03-16T00:00:00Z", "gone feed") == CommandResult {
      exit_code: 1,
      stderr: "ledger: some input couldn't be read, so receipts may be missing\n",
      stdout: """
        Ledger at 2027-03-16T00:00:00Z
        Deadlines: 1 met, 0 missed, 0 pending. Receipts: 2 unmatched, 0 repeated.

        Deadlines
        CASE  DOCUMENT  DUE         STATUS  FILED
        1     Reply     2027-03-15  met     2027-03-15T23:59:59.5+10:00

        Next deadlines
        CASE  DOCUMENT   DUE  STATUS
        1     (all met)

        Receipts that matched nothing
        FILED                 REASON            RECEIPT
        2027-03-15T01:00:00Z  no such deadline  1, \u{fffd}[2JLetter
        2027-03-15T14:00:00Z  already filed     1, Reply

        Input that couldn't be read
        WHERE   PROBLEM
        feed:4  filed_at: must be a date and time, such as 2026-01-02T03:04:05Z
        gone    no such file or folder

        """,
    }
  })
}

test "a bad table or command line exits with 2, and prints no ledger" with scenarios {
  with_samples(() => {
    expect run_command(tables_given).exit_code == 2
    expect run_command("{tables_given} --every 0s east.csv").exit_code == 2
    expect run_command("--zones gone --docket docket.csv east.csv")
      == CommandResult { exit_code: 2, stderr: "ledger: gone: no such file or folder\n" }

    write_file("docket.csv", "case,zone,document,due\n1,Mars,Reply,2027-03-15\n")
    expect run_command("{tables_given} east.csv") == CommandResult {
      exit_code: 2,
      stderr: "ledger: docket.csv:2: the rule table has no zone Mars\n",
    }
  })
}

test "if reads or writes fail, part of a ledger never passes for a whole one" with scenarios {
  with_samples(() => {
    result = simulate(only: [:error], () => run_at("2027-03-15T12:00:00Z", "east.csv west.csv"))
    match result.exit_code {
      0 => expect result.stdout == sample_ledger.utf8_lossy()
      1 => expect result.stdout.contains("Input that couldn't be read")
      2 => expect result.stdout == ""
      else => expect result.exit_code == 3 and result.stderr.contains("the output is incomplete")
    }
  })
}

test "a ledger that can't be written exits with 3" with scenarios {
  with_samples(() => {
    process = start_command("{tables_given} east.csv")
    process.close_output()
    expect process.wait_for_exit(1m) == 3
  })
}

test "a deadline can't open after it's due" with scenarios {
  with_samples(() => {
    write_file("zones.csv", new_york_rules)
    write_file("docket.csv", "case,zone,document,due,opens\ncv-1,NY,Answer,2027-01-20,2027-01-21\n")
    write_file("a.csv", "case,document,filed_at\n")
    expect run_at("2027-03-01T12:00:00Z", "a.csv") == CommandResult {
      exit_code: 2,
      stderr: "ledger: docket.csv:2: this opens on 2027-01-21, after it's due on 2027-01-20\n",
    }
  })
}

test "a deadline can't open on the day when an earlier one is due" with scenarios {
  with_samples(() => {
    write_file("zones.csv", new_york_rules)
    write_file(
      "docket.csv",
      """
        case,zone,document,due,opens
        cv-1,NY,Report,2027-01-31,
        cv-1,NY,Report,2027-02-28,2027-01-31

        """,
    )
    write_file("a.csv", "case,document,filed_at\n")
    expect run_at("2027-03-01T12:00:00Z", "a.csv") == CommandResult {
      exit_code: 2,
      stderr: "ledger: docket.csv:3: this has to open after 2027-01-31, when an earlier Report is due\n",
    }
  })
}

test "a deadline from before the rule table begins is refused" with scenarios {
  with_samples(() => {
    write_file(
      "zones.csv",
      """
        zone,offset,from,until
        NY,-05:00,2026-11-01T06:00:00Z,2027-03-14T07:00:00Z
        NY,-04:00,2027-03-14T07:00:00Z,2027-11-07T06:00:00Z

        """,
    )
    write_file(
      "docket.csv",
      """
        case,zone,document,due
        cv-1,NY,Reply,2026-11-02
        cv-1,NY,Answer,2026-10-30

        """,
    )
    write_file("a.csv", "case,document,filed_at\ncv-1,Answer,2026-10-31T04:30:00Z\n")
    expect run_at("2026-11-03T12:00:00Z", "a.csv") == CommandResult {
      exit_code: 2,
      stderr: "ledger: docket.csv:3: the rule table begins too late for 2026-10-30 in NY\n",
    }
  })
}

test "a rule table may begin at the very start of the oldest due date" with scenarios {
  with_samples(() => {
    write_file(
      "zones.csv",
      """
        zone,offset,from,until
        NY,-04:00,2026-10-30T04:00:00Z,2026-11-01T06:00:00Z
        NY,-05:00,2026-11-01T06:00:00Z,2027-03-14T07:00:00Z
        NY,-04:00,,2027-11-07T06:00:00Z

        """,
    )
    write_file(
      "docket.csv",
      """
        case,zone,document,due
        cv-1,NY,Reply,2026-11-02
        cv-1,NY,Answer,2026-10-30

        """,
    )
    write_file(
      "a.csv",
      """
        case,document,filed_at
        cv-1,Answer,2026-10-31T04:30:00Z
        cv-1,Reply,2026-11-03T04:30:00Z

        """,
    )
    expect run_at("2026-11-03T12:00:00Z", "a.csv") == CommandResult {
      stdout: """
        Ledger at 2026-11-03T12:00:00Z
        Deadlines: 1 met, 1 missed, 0 pending. Receipts: 0 unmatched, 0 repeated.

        Deadlines
        CASE  DOCUMENT  DUE         STATUS  FILED
        cv-1  Answer    2026-10-30  missed  2026-10-31T00:30:00-04:00
        cv-1  Reply     2026-11-02  met     2026-11-02T23:30:00-05:00

        Next deadlines
        CASE  DOCUMENT  DUE         STATUS
        cv-1  Answer    2026-10-30  missed

        """,
    }
  })
}

test "the sample table refuses a deadline from before its winter time began" with scenarios {
  with_samples(() => {
    zone = each("America/New_York", "America/Los_Angeles")
    write_file("docket.csv", "case,zone,document,due\n1,{zone},A,2026-11-02\n1,{zone},B,2026-11-01")
    expect run_command("{tables_given} east.csv") == CommandResult {
      exit_code: 2,
      stderr: "ledger: docket.csv:3: the rule table begins too late for 2026-11-01 in {zone}\n",
    }
  })
}

test "a feed that's empty, or may end in half a name, is listed" with scenarios {
  with_samples(() => {
    write_file("zones.csv", new_york_rules)
    write_file(
      "docket.csv",
      """
        case,zone,document,due
        cv-1,NY,Notice,2027-03-01
        cv-1,NY,Reply,2027-03-02
        cv-1,NY,Answer,2027-03-03
        """,
    )
    write_file(
      "cut.csv",
      """
        filed_at,case,document
        2027-03-01T15:00:00Z,cv-1,Notice
        2027-03-02T16:00:00Z,cv-1,Answer
        """,
    )
    write_file("empty.csv", "")
    write_file("quiet.csv", "filed_at,case,document")
    write_file("whole.csv", "case,document,filed_at\ncv-1,Reply,2027-03-02T15:00:00Z")
    expect run_at("2027-03-03T12:00:00Z", "cut.csv empty.csv quiet.csv whole.csv")
      == CommandResult {
        exit_code: 1,
        stderr: "ledger: some input couldn't be read, so receipts may be missing\n",
        stdout: """
          Ledger at 2027-03-03T12:00:00Z
          Deadlines: 2 met, 0 missed, 1 pending. Receipts: 0 unmatched, 0 repeated.

          Deadlines
          CASE  DOCUMENT  DUE         STATUS   FILED
          cv-1  Notice    2027-03-01  met      2027-03-01T10:00:00-05:00
          cv-1  Reply     2027-03-02  met      2027-03-02T10:00:00-05:00
          cv-1  Answer    2027-03-03  pending

          Next deadlines
          CASE  DOCUMENT  DUE         STATUS
          cv-1  Answer    2027-03-03  pending

          Input that couldn't be read
          WHERE      PROBLEM
          cut.csv:3  the line has no ending, so it may have been cut short
          empty.csv  the feed is empty

          """,
      }
  })
}

fn run_with_orders(now: Str, feed_names: Str) -> CommandResult {
  write_file("zones.csv", new_york_rules)
  run_at(now, "--orders orders.csv {feed_names}")
}

test "an order has to name its deadline by the docket's date, even after a move" with scenarios {
  with_samples(() => {
    write_file("docket.csv", "case,zone,document,due\ncv-1,NY,Answer,2027-03-10\n")
    write_file(
      "orders.csv",
      """
        case,document,due,order,entered,new_due
        cv-1,Answer,2027-03-10,moved,2027-03-01,2027-03-24
        cv-1,Answer,2027-03-24,vacated,2027-03-08,

        """,
    )
    write_file("a.csv", "case,document,filed_at\n")
    expect run_with_orders("2027-03-05T12:00:00Z", "a.csv") == CommandResult {
      exit_code: 2,
      stderr: "ledger: orders.csv:3: the docket has no Answer due on 2027-03-24 in case cv-1\n",
    }
  })
}

test "a deadline can't have two orders of one day" with scenarios {
  with_samples(() => {
    write_file("docket.csv", "case,zone,document,due\ncv-1,NY,Answer,2027-03-10\n")
    write_file(
      "orders.csv",
      """
        case,document,due,order,entered,new_due
        cv-1,Answer,2027-03-10,moved,2027-03-01,2027-03-24
        cv-1,Answer,2027-03-10,vacated,2027-03-01,

        """,
    )
    write_file("a.csv", "case,document,filed_at\n")
    expect run_with_orders("2027-03-05T12:00:00Z", "a.csv") == CommandResult {
      exit_code: 2,
      stderr: "ledger: orders.csv:3: another order for this deadline was entered on 2027-03-01\n",
    }
  })
}

test "a deadline can't be moved to the day when a later one opens" with scenarios {
  with_samples(() => {
    write_file(
      "docket.csv",
      """
        case,zone,document,due,opens
        cv-1,NY,Report,2027-01-31,
        cv-1,NY,Report,2027-02-28,2027-02-15

        """,
    )
    write_file(
      "orders.csv",
      """
        case,document,due,order,entered,new_due
        cv-1,Report,2027-01-31,moved,2027-02-05,2027-02-15
        cv-1,Report,2027-01-31,moved,2027-01-25,2027-02-07

        """,
    )
    write_file("a.csv", "case,document,filed_at\n")
    expect run_with_orders("2027-03-05T12:00:00Z", "a.csv") == CommandResult {
      exit_code: 2,
      stderr: "ledger: orders.csv:2: new_due: has to be before 2027-02-15, when a later Report opens\n",
    }
  })
}

test "a move can't mend a docket that's refused by itself" with scenarios {
  with_samples(() => {
    write_file("docket.csv", "case,zone,document,due,opens\n1,NY,Answer,2027-01-20,2027-01-21\n")
    write_file(
      "orders.csv",
      "case,document,due,order,entered,new_due\n1,Answer,2027-01-20,moved,2027-01-05,2027-02-01\n",
    )
    expect run_with_orders("2027-03-01T12:00:00Z", "east.csv") == CommandResult {
      exit_code: 2,
      stderr: "ledger: docket.csv:2: this opens on 2027-01-21, after it's due on 2027-01-20\n",
    }
  })
}

test "a file of orders that's missing gives no ledger" with scenarios {
  with_samples(() => {
    expect run_command("{tables_given} --orders gone east.csv")
      == CommandResult { exit_code: 2, stderr: "ledger: gone: no such file or folder\n" }
  })
}

test "a docket can't spell a case number in two ways" with scenarios {
  with_samples(() => {
    write_file("zones.csv", new_york_rules)
    write_file(
      "docket.csv",
      """
        case,zone,document,due
        cv-1,NY,Answer,2027-03-10
        cv-2,NY,Answer,2027-03-10
        CV-1,NY,Reply,2027-04-01

        """,
    )
    write_file("a.csv", "case,document,filed_at\n")
    expect run_at("2027-03-16T12:00:00Z", "a.csv") == CommandResult {
      exit_code: 2,
      stderr: "ledger: docket.csv:4: CV-1 differs from cv-1 only in letter case\n",
    }
  })
}

test "a case can't spell a document in two ways" with scenarios {
  with_samples(() => {
    write_file("zones.csv", new_york_rules)
    write_file(
      "docket.csv",
      """
        case,zone,document,due
        cv-1,NY,Status report,2027-01-31
        cv-1,NY,Status Report,2027-02-28

        """,
    )
    write_file("a.csv", "case,document,filed_at\n")
    expect run_at("2027-03-16T12:00:00Z", "a.csv") == CommandResult {
      exit_code: 2,
      stderr: "ledger: docket.csv:3: Status Report differs from Status report only in letter case\n",
    }
  })
}

test "an order has to name its deadline in the docket's letter case" with scenarios {
  with_samples(() => {
    write_file("zones.csv", new_york_rules)
    write_file("docket.csv", "case,zone,document,due\ncv-1,NY,Answer,2027-03-10\n")
    write_file(
      "orders.csv",
      """
        case,document,due,order,entered,new_due
        cv-1,ANSWER,2027-03-10,vacated,2027-03-01,

        """,
    )
    write_file("a.csv", "case,document,filed_at\n")
    expect run_at("2027-03-16T12:00:00Z", "--orders orders.csv a.csv") == CommandResult {
      exit_code: 2,
      stderr: "ledger: orders.csv:2: the docket has no ANSWER due on 2027-03-10 in case cv-1\n",
    }
  })
}

// Writes the rule table, a docket with an Answer that's due on March 14, and a feed that meets it.
fn write_timely_answer() {
  write_file("zones.csv", new_york_rules)
  write_file("docket.csv", "case,zone,document,due\ncv-1,NY,Answer,2027-03-14\n")
  write_file("a.csv", "case,document,filed_at\ncv-1,Answer,2027-03-14T15:00:00Z\n")
}

fn expect_refused_as_repeated(result: CommandResult, option: Str) {
  expect result.exit_code == 2 and result.stdout == ""
  expect result.stderr.starts_with("ledger: {option} was given twice")
}

test "a second file of orders is refused, and doesn't drop the first" with scenarios {
  with_samples(() => {
    write_timely_answer()
    header = "case,document,due,order,entered,new_due\n"
    write_file("orders.csv", header)
    write_file("more.csv", "{header}cv-1,Answer,2027-03-14,moved,2027-03-01,2027-03-10\n")
    result = run_command(
      "--orders more.csv {tables_given} --orders orders.csv --now 2027-03-15T12:00:00Z a.csv"
    )
    expect_refused_as_repeated(result, "--orders")
  })
}

test "a second docket is refused, and doesn't drop the first" with scenarios {
  with_samples(() => {
    write_timely_answer()
    write_file("new.csv", "case,zone,document,due\ncv-2,NY,Reply,2027-03-16\n")
    result = run_command("--docket=new.csv {tables_given} --now 2027-03-15T12:00:00Z a.csv")
    expect_refused_as_repeated(result, "--docket")
  })
}

test "no option may be given twice, in either form, even with the same value" with scenarios {
  options: List<(Str, Str)> = [
    ("--zones", "zones.csv"),
    ("--docket", "docket.csv"),
    ("--orders", "orders.csv"),
    ("--now", "2027-03-15T12:00:00Z"),
    ("--every", "10m"),
  ]
  joiner = each(" ", "=")
  once = options.map(((name, value)) => "{name}{joiner}{value}").join(" ") + " east.csv east.csv"
  with_samples(() => {
    expect run_command(once).exit_code == 0
    for (name, value) in options {
      expect_refused_as_repeated(run_command("{name} {value} {once}"), name)
      expect_refused_as_repeated(run_command("{once} {name}={value}"), name)
    }
  })
}

test "a docket with a column headed Opens is refused" with scenarios {
  with_samples(() => {
    write_file("zones.csv", new_york_rules)
    write_file(
      "docket.csv",
      """
        case,zone,document,due,Opens
        cv-1,NY,Report,2027-01-31,
        cv-1,NY,Report,2027-02-28,2027-02-15

        """,
    )
    write_file(
      "a.csv",
      """
        case,document,filed_at
        cv-1,Report,2027-01-30T15:00:00Z
        cv-1,Report,2027-02-02T15:00:00Z

        """,
    )
    expect run_at("2027-03-15T12:00:00Z", "a.csv") == CommandResult {
      exit_code: 2,
      stderr: "ledger: docket.csv:1: the heading of column 5 has to be exactly \"opens\"\n",
    }
  })
}

test "a rule table with a no-break space after its heading from is refused" with scenarios {
  with_samples(() => {
    write_file(
      "zones.csv",
      """
        zone,offset,from\u{a0},until
        NY,-05:00,2026-11-01T06:00:00Z,2027-03-14T07:00:00Z
        NY,-04:00,,2027-11-07T06:00:00Z

        """,
    )
    write_file("docket.csv", "case,zone,document,due\ncv-1,NY,Answer,2026-10-30\n")
    write_file("a.csv", "case,document,filed_at\ncv-1,Answer,2026-10-31T04:30:00Z\n")
    expect run_at("2027-03-15T12:00:00Z", "a.csv") == CommandResult {
      exit_code: 2,
      stderr: "ledger: zones.csv:1: the heading of column 3 has to be exactly \"from\"\n",
    }
  })
}

test "Opens and From are extra columns in files that don't read them" with scenarios {
  with_samples(() => {
    write_file("zones.csv", new_york_rules)
    write_file(
      "docket.csv",
      "case,zone,document,due,From,Reopens\ncv-1,NY,Answer,2027-03-14,clerk,2027-03-20\n",
    )
    write_file("a.csv", "case,document,filed_at,Opens,From\ncv-1,Answer,2027-03-14T15:00:00Z,x,y\n")
    expect run_at("2027-03-15T12:00:00Z", "a.csv a.csv") == CommandResult {
      stdout: """
        Ledger at 2027-03-15T12:00:00Z
        Deadlines: 1 met, 0 missed, 0 pending. Receipts: 0 unmatched, 1 repeated.

        Deadlines
        CASE  DOCUMENT  DUE         STATUS  FILED
        cv-1  Answer    2027-03-14  met     2027-03-14T11:00:00-04:00

        Next deadlines
        CASE  DOCUMENT   DUE  STATUS
        cv-1  (all met)

        """,
    }
  })
}

test "a rule table that ends just after the due date is told how far to reach" with scenarios {
  with_samples(() => {
    write_file("zones.csv", "zone,offset,until\nNY,-05:00,2027-03-14T05:30:00Z\n")
    write_file("docket.csv", "case,zone,document,due\ncv-1,NY,Answer,2027-03-13\n")
    write_file("a.csv", "case,document,filed_at\n")
    expect run_at("2027-03-15T12:00:00Z", "a.csv") == CommandResult {
      exit_code: 2,
      stderr: "ledger: docket.csv:2: the rule table for NY has to reach 01:00 on the day after 2027-03-13\n",
    }
  })
}
