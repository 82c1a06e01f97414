// Input that gives exit code 2 and no ledger: the command line, and then each table in turn.
import server/scenarios { CommandResult }
import ./runs { refusal, run, run_with_files, samples, tables_given }

with scenarios

const sample_zones: [u8] = embed "../../sample/zones.csv"

// The command line

test "a command line needs a feed, and an interval that's longer than 0s" {
  expect run_with_files(samples, tables_given).exit_code == 2
  expect run_with_files(samples, "{tables_given} --every 0s east.csv").exit_code == 2
}

test "a rule table or a file of orders that's missing gives no ledger" {
  arguments = each("--zones gone --docket docket.csv", "{tables_given} --orders gone")
  expect run_with_files(samples, "{arguments} east.csv") == refusal("gone: no such file or folder")
}

fn expect_refused_as_repeated(result: CommandResult, option: Str) {
  expect result.exit_code == 2 and result.stdout == ""
  expect result.stderr.starts_with("ledger: {option} was given twice")
}

test "a second file of orders is refused, and doesn't drop the first" {
  more = """
    case,document,due,order,entered,new_due
    1:27-cv-0101,Answer,2027-03-14,moved,2027-03-01,2027-03-10
    """
  result = run_with_files(
    samples + [("more.csv", more)],
    "--orders more.csv {tables_given} --orders orders.csv east.csv",
  )
  expect_refused_as_repeated(result, "--orders")
}

test "a second docket is refused, and doesn't drop the first" {
  new = "case,zone,document,due\ncv-2,America/New_York,Reply,2027-03-16\n"
  result = run_with_files(samples + [("new.csv", new)], "--docket=new.csv {tables_given} east.csv")
  expect_refused_as_repeated(result, "--docket")
}

test "no option may be given twice, in either form, even with the same value" {
  options: List<(Str, Str)> = [
    ("--zones", "zones.csv"),
    ("--docket", "docket.csv"),
    ("--orders", "orders.csv"),
    ("--now", "2027-03-15T12:00:00Z"),
    ("--every", "10m"),
  ]
  joiner = each(" ", "=")
  once = options.map(((name, value)) => "{name}{joiner}{value}").join(" ") + " east.csv east.csv"
  expect run_with_files(samples, once).exit_code == 0
  for (name, value) in options {
    expect_refused_as_repeated(run_with_files(samples, "{name} {value} {once}"), name)
    expect_refused_as_repeated(run_with_files(samples, "{once} {name}={value}"), name)
  }
}

// The rule table, and the dates that it covers

test "a rule table with a no-break space after its heading from is refused" {
  result = run(
    zones: """
      zone,offset,from\u{a0},until
      NY,-05:00,2026-11-01T06:00:00Z,2027-03-14T07:00:00Z
      NY,-04:00,,2027-11-07T06:00:00Z
      """,
    docket: """
      case,zone,document,due
      cv-1,NY,Answer,2026-10-30
      """,
    feeds: [
      """
        case,document,filed_at
        cv-1,Answer,2026-10-31T04:30:00Z
        """,
    ],
  )
  expect result == refusal("zones.csv:1: the heading of column 3 has to be exactly \"from\"")
}

test "a deadline from before the rule table begins is refused" {
  result = run(
    zones: """
      zone,offset,from,until
      NY,-05:00,2026-11-01T06:00:00Z,2027-03-14T07:00:00Z
      NY,-04:00,2027-03-14T07:00:00Z,2027-11-07T06:00:00Z
      """,
    docket: """
      case,zone,document,due
      cv-1,NY,Reply,2026-11-02
      cv-1,NY,Answer,2026-10-30
      """,
    feeds: [
      """
        case,document,filed_at
        cv-1,Answer,2026-10-31T04:30:00Z
        """,
    ],
  )
  expect result == refusal("docket.csv:3: the rule table begins too late for 2026-10-30 in NY")
}

test "the sample table refuses a deadline from before its winter time began" {
  zone = each("America/New_York", "America/Los_Angeles")
  result = run(zones: sample_zones.utf8_lossy(), docket: """
    case,zone,document,due
    1,{zone},A,2026-11-02
    1,{zone},B,2026-11-01
    """)
  expect result == refusal("docket.csv:3: the rule table begins too late for 2026-11-01 in {zone}")
}

test "a rule table that ends just after the due date is told how far to reach" {
  result = run(
    zones: """
      zone,offset,until
      NY,-05:00,2027-03-14T05:30:00Z
      """,
    docket: """
      case,zone,document,due
      cv-1,NY,Answer,2027-03-13
      """,
  )
  expect result
    == refusal("docket.csv:2: the rule table for NY has to reach 01:00 on the day after 2027-03-13")
}

// The docket

test "a docket with a column headed Opens is refused" {
  result = run(
    docket: """
      case,zone,document,due,Opens
      cv-1,NY,Report,2027-01-31,
      cv-1,NY,Report,2027-02-28,2027-02-15
      """,
    feeds: [
      """
        case,document,filed_at
        cv-1,Report,2027-01-30T15:00:00Z
        cv-1,Report,2027-02-02T15:00:00Z
        """,
    ],
  )
  expect result == refusal("docket.csv:1: the heading of column 5 has to be exactly \"opens\"")
}

test "a docket can't name a zone that the rule table doesn't have" {
  result = run(docket: """
    case,zone,document,due
    1,Mars,Reply,2027-03-15
    """)
  expect result == refusal("docket.csv:2: the rule table has no zone Mars")
}

test "a case can't be in two zones" {
  result = run(
    zones: """
      zone,offset,until
      NY,-05:00,2027-03-14T07:00:00Z
      NY,-04:00,2027-11-07T06:00:00Z
      Guam,+10:00,
      """,
    docket: """
      case,zone,document,due
      cv-1,NY,Answer,2027-03-10
      cv-2,Guam,Answer,2027-03-10
      cv-1,Guam,Reply,2027-04-01
      """,
  )
  expect result == refusal("docket.csv:4: case cv-1 is already in the zone NY")
}

test "a docket can't spell a case number in two ways" {
  result = run(docket: """
    case,zone,document,due
    cv-1,NY,Answer,2027-03-10
    cv-2,NY,Answer,2027-03-10
    CV-1,NY,Reply,2027-04-01
    """)
  expect result == refusal("docket.csv:4: CV-1 differs from cv-1 only in letter case")
}

test "a case can't spell a document in two ways" {
  result = run(docket: """
    case,zone,document,due
    cv-1,NY,Status report,2027-01-31
    cv-1,NY,Status Report,2027-02-28
    """)
  expect result
    == refusal("docket.csv:3: Status Report differs from Status report only in letter case")
}

test "a deadline can't open after it's due" {
  result = run(docket: """
    case,zone,document,due,opens
    cv-1,NY,Answer,2027-01-20,2027-01-21
    """)
  expect result == refusal("docket.csv:2: this opens on 2027-01-21, after it's due on 2027-01-20")
}

test "a deadline can't open on the day when an earlier one is due" {
  result = run(docket: """
    case,zone,document,due,opens
    cv-1,NY,Report,2027-01-31,
    cv-1,NY,Report,2027-02-28,2027-01-31
    """)
  expect result
    == refusal("docket.csv:3: this has to open after 2027-01-31, when an earlier Report is due")
}

// The orders

test "an order has to name its deadline by the docket's date, even after a move" {
  result = run(
    docket: """
      case,zone,document,due
      cv-1,NY,Answer,2027-03-10
      """,
    orders: """
      case,document,due,order,entered,new_due
      cv-1,Answer,2027-03-10,moved,2027-03-01,2027-03-24
      cv-1,Answer,2027-03-24,vacated,2027-03-08,
      """,
  )
  expect result == refusal("orders.csv:3: the docket has no Answer due on 2027-03-24 in case cv-1")
}

test "an order has to name its deadline in the docket's letter case" {
  result = run(
    docket: """
      case,zone,document,due
      cv-1,NY,Answer,2027-03-10
      """,
    orders: """
      case,document,due,order,entered,new_due
      cv-1,ANSWER,2027-03-10,vacated,2027-03-01,
      """,
  )
  expect result == refusal("orders.csv:2: the docket has no ANSWER due on 2027-03-10 in case cv-1")
}

test "a deadline can't have two orders of one day" {
  result = run(
    docket: """
      case,zone,document,due
      cv-1,NY,Answer,2027-03-10
      """,
    orders: """
      case,document,due,order,entered,new_due
      cv-1,Answer,2027-03-10,moved,2027-03-01,2027-03-24
      cv-1,Answer,2027-03-10,vacated,2027-03-01,
      """,
  )
  expect result
    == refusal("orders.csv:3: another order for this deadline was entered on 2027-03-01")
}

test "a deadline can't be moved to the day when a later one opens" {
  result = run(
    docket: """
      case,zone,document,due,opens
      cv-1,NY,Report,2027-01-31,
      cv-1,NY,Report,2027-02-28,2027-02-15
      """,
    orders: """
      case,document,due,order,entered,new_due
      cv-1,Report,2027-01-31,moved,2027-02-05,2027-02-15
      cv-1,Report,2027-01-31,moved,2027-01-25,2027-02-07
      """,
  )
  expect result
    == refusal("orders.csv:2: new_due: has to be before 2027-02-15, when a later Report opens")
}

test "the rule table has to cover the day when a filing is accepted, but not that of a move" {
  result = run(
    docket: """
      case,zone,document,due
      cv-1,NY,Answer,2027-11-01
      """,
    orders: """
      case,document,due,order,entered,new_due
      cv-1,Answer,2027-11-01,moved,2027-11-20,2027-11-06
      cv-1,Answer,2027-11-01,accepted,2027-11-07,
      """,
  )
  expect result
    == refusal("orders.csv:3: the rule table for NY has to reach 01:00 on the day after 2027-11-07")
}

test "a move can't mend a docket that's refused by itself" {
  result = run(
    docket: """
      case,zone,document,due,opens
      1,NY,Answer,2027-01-20,2027-01-21
      """,
    orders: """
      case,document,due,order,entered,new_due
      1,Answer,2027-01-20,moved,2027-01-05,2027-02-01
      """,
  )
  expect result == refusal("docket.csv:2: this opens on 2027-01-21, after it's due on 2027-01-20")
}
