// When a day ends for a court, and which time a ledger is for.
import server/scenarios
import ./runs { ledger, run, run_with_files, samples, tables_given }

with scenarios

test "a deadline with no filing is missed from the court's midnight" {
  before = run_with_files(samples, "{tables_given} --now 2027-03-15T06:59:59Z east.csv")
  expect before.stdout.contains("1 met, 0 missed, 4 pending")

  after = run_with_files(samples, "{tables_given} --now 2027-03-15T07:00:00Z east.csv")
  expect after.stdout.contains("1 met, 1 missed, 3 pending")
}

test "without --now, the ledger is for the present" {
  result = run_with_files(samples, "{tables_given} east.csv")
  expect result.stdout.starts_with("Ledger at 2027-03-01T09:0")
}

test "a rule table may begin at the very start of the oldest due date" {
  result = run(
    zones: """
      zone,offset,from,until
      NY,-04:00,2026-10-30T04:00:00Z,2026-11-01T06:00:00Z
      NY,-05:00,2026-11-01T06:00:00Z,2027-03-14T07:00:00Z
      NY,-04:00,,2027-11-07T06:00:00Z
      """,
    docket: """
      case,zone,document,due
      cv-1,NY,Reply,2026-11-02
      cv-1,NY,Answer,2026-10-30
      """,
    feeds: [
      """
        case,document,filed_at
        cv-1,Answer,2026-10-31T04:30:00Z
        cv-1,Reply,2026-11-03T04:30:00Z
        """,
    ],
    now: "2026-11-03T12:00:00Z",
  )
  expect result == ledger("""
    Ledger at 2026-11-03T12:00:00Z
    Deadlines: 1 met, 1 missed, 0 pending. Receipts: 0 unmatched, 0 repeated.

    Deadlines
    CASE  DOCUMENT  DUE         STATUS  FILED
    cv-1  Answer    2026-10-30  missed  2026-10-31T00:30:00-04:00
    cv-1  Reply     2026-11-02  met     2026-11-02T23:30:00-05:00

    Next deadlines
    CASE  DOCUMENT  DUE         STATUS
    cv-1  Answer    2026-10-30  missed
    """)
}
