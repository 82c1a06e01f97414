// When a day ends for a court, and which time a ledger is for.
import server/scenarios
import ./runs { ledger, run, run_with_files, samples, tables_given }

with scenarios

test "a deadline with no filing is missed from the court's midnight" {
  before = run_with_files(samples, "{tables_given} --now 2027-03-15T06:59:59Z east.csv")
  expect before.stdout.contains("1 met, 0 missed, 4 pending")

  after = run_with_files(samples, "{tables_given} --now 2027-03-15T07:00:00Z east.csv")
  expect after.stdout.contains("1 met, 1 missed, 3 pending")
}

test "without --now, the ledger is for the present" {
  result = run_with_files(samples, "{tables_given} east.csv")
  expect result.stdout.starts_with("Ledger at 2027-03-01T09:0")
}

test "each court has its own midnight, to the microsecond, on the day when clocks go back" {
  result = run(
    zones: """
      zone,offset,until
      NY,-04:00,2027-11-07T06:00:00Z
      LA,-07:00,2027-11-07T09:00:00Z
      Guam,+10:00,
      NY,-05:00,2028-03-12T07:00:00Z
      LA,-08:00,2028-03-12T10:00:00Z
      """,
    docket: """
      case,zone,document,due
      ny-1,NY,Answer,2027-11-07
      ny-2,NY,Answer,2027-11-07
      ny-3,NY,Answer,2027-11-07
      la-1,LA,Answer,2027-11-07
      gu-1,Guam,Answer,2027-11-07
      """,
    feeds: [
      """
        case,document,filed_at
        ny-1,Answer,2027-11-08T04:59:59.999999Z
        ny-2,Answer,2027-11-08T05:00:00Z
        gu-1,Answer,2027-11-07T09:00:00-05:00
        """,
    ],
    now: "2027-11-08T07:59:59Z",
  )
  expect result == ledger("""
    Ledger at 2027-11-08T07:59:59Z
    Deadlines: 1 met, 3 missed, 1 pending. Receipts: 0 unmatched, 0 repeated.

    Deadlines
    CASE  DOCUMENT  DUE         STATUS   FILED
    ny-1  Answer    2027-11-07  met      2027-11-07T23:59:59.999999-05:00
    ny-2  Answer    2027-11-07  missed   2027-11-08T00:00:00-05:00
    ny-3  Answer    2027-11-07  missed
    la-1  Answer    2027-11-07  pending
    gu-1  Answer    2027-11-07  missed   2027-11-08T00:00:00+10:00

    Next deadlines
    CASE  DOCUMENT   DUE         STATUS
    ny-1  (all met)
    ny-2  Answer     2027-11-07  missed
    ny-3  Answer     2027-11-07  missed
    la-1  Answer     2027-11-07  pending
    gu-1  Answer     2027-11-07  missed
    """)
}

test "when clocks go back across midnight, the date on the court's clock decides" {
  result = run(
    zones: """
      zone,offset,until
      NL,-02:30,2010-11-07T02:31:00Z
      NL,-03:30,
      """,
    docket: """
      case,zone,document,due
      nl-1,NL,Answer,2010-11-06
      nl-2,NL,Answer,2010-11-06
      nl-3,NL,Answer,2010-11-06
      nl-4,NL,Answer,2010-11-06
      """,
    feeds: [
      """
        case,document,filed_at
        nl-1,Answer,2010-11-07T02:29:59Z
        nl-2,Answer,2010-11-07T02:30:00Z
        nl-3,Answer,2010-11-07T02:30:30Z
        nl-3,Answer,2010-11-07T03:29:59Z
        nl-4,Answer,2010-11-07T03:30:00Z
        """,
    ],
    now: "2010-11-08T12:00:00Z",
  )
  expect result == ledger("""
    Ledger at 2010-11-08T12:00:00Z
    Deadlines: 2 met, 2 missed, 0 pending. Receipts: 1 unmatched, 0 repeated.

    Deadlines
    CASE  DOCUMENT  DUE         STATUS  FILED
    nl-1  Answer    2010-11-06  met     2010-11-06T23:59:59-02:30
    nl-2  Answer    2010-11-06  missed  2010-11-07T00:00:00-02:30
    nl-3  Answer    2010-11-06  met     2010-11-06T23:59:59-03:30
    nl-4  Answer    2010-11-06  missed  2010-11-07T00:00:00-03:30

    Next deadlines
    CASE  DOCUMENT   DUE         STATUS
    nl-1  (all met)
    nl-2  Answer     2010-11-06  missed
    nl-3  (all met)
    nl-4  Answer     2010-11-06  missed

    Receipts that matched nothing
    FILED                 REASON         RECEIPT
    2010-11-07T02:30:30Z  already filed  nl-3, Answer
    """)
}

test "a rule table may begin at the very start of the oldest due date" {
  result = run(
    zones: """
      zone,offset,from,until
      NY,-04:00,2026-10-30T04:00:00Z,2026-11-01T06:00:00Z
      NY,-05:00,2026-11-01T06:00:00Z,2027-03-14T07:00:00Z
      NY,-04:00,,2027-11-07T06:00:00Z
      """,
    docket: """
      case,zone,document,due
      cv-1,NY,Reply,2026-11-02
      cv-1,NY,Answer,2026-10-30
      """,
    feeds: [
      """
        case,document,filed_at
        cv-1,Answer,2026-10-31T04:30:00Z
        cv-1,Reply,2026-11-03T04:30:00Z
        """,
    ],
    now: "2026-11-03T12:00:00Z",
  )
  expect result == ledger("""
    Ledger at 2026-11-03T12:00:00Z
    Deadlines: 1 met, 1 missed, 0 pending. Receipts: 0 unmatched, 0 repeated.

    Deadlines
    CASE  DOCUMENT  DUE         STATUS  FILED
    cv-1  Answer    2026-10-30  missed  2026-10-31T00:30:00-04:00
    cv-1  Reply     2026-11-02  met     2026-11-02T23:30:00-05:00

    Next deadlines
    CASE  DOCUMENT  DUE         STATUS
    cv-1  Answer    2026-10-30  missed
    """)
}
