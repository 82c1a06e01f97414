// Which deadline a filing answers, when a case owes one document more than once.
import server/scenarios
import ./runs { ledger, run }

with scenarios

test "a correction doesn't meet next month's report, and a skipped one doesn't cost it" {
  result = run(
    docket: """
      case,zone,document,due,opens
      cv-1,NY,Report,2027-01-31,
      cv-1,NY,Report,2027-02-28,2027-02-15
      cv-2,NY,Report,2027-01-31,
      cv-2,NY,Report,2027-02-28,2027-02-15
      """,
    feeds: [
      """
        case,document,filed_at
        cv-1,Report,2027-02-02T15:00:00Z
        cv-2,Report,2027-02-27T15:00:00Z
        """,
      """
        case,document,filed_at
        cv-1,Report,2027-01-30T15:00:00Z
        """,
    ],
    now: "2027-03-01T12:00:00Z",
  )
  expect result == ledger("""
    Ledger at 2027-03-01T12:00:00Z
    Deadlines: 2 met, 2 missed, 0 pending. Receipts: 1 unmatched, 0 repeated.

    Deadlines
    CASE  DOCUMENT  DUE         STATUS  FILED
    cv-1  Report    2027-01-31  met     2027-01-30T10:00:00-05:00
    cv-1  Report    2027-02-28  missed
    cv-2  Report    2027-01-31  missed
    cv-2  Report    2027-02-28  met     2027-02-27T10:00:00-05:00

    Next deadlines
    CASE  DOCUMENT  DUE         STATUS
    cv-1  Report    2027-02-28  missed
    cv-2  Report    2027-01-31  missed

    Receipts that matched nothing
    FILED                 REASON         RECEIPT
    2027-02-02T15:00:00Z  already filed  cv-1, Report
    """)
}

test "a filing counts from the court's midnight on the day that its deadline opens" {
  result = run(
    docket: """
      case,zone,document,due,opens
      cv-1,NY,Reply,2027-03-15,2027-03-15
      cv-2,NY,Reply,2027-03-22,2027-03-15
      """,
    feeds: [
      """
        case,document,filed_at
        cv-1,Reply,2027-03-15T04:00:00Z
        cv-2,Reply,2027-03-15T03:59:59Z
        cv-1,Reply,1970-01-01T00:00:00Z
        cv-2,Reply,2027-03-15T03:59:59Z
        """,
    ],
    now: "2027-03-16T12:00:00Z",
  )
  expect result == ledger("""
    Ledger at 2027-03-16T12:00:00Z
    Deadlines: 1 met, 0 missed, 1 pending. Receipts: 2 unmatched, 1 repeated.

    Deadlines
    CASE  DOCUMENT  DUE         STATUS   FILED
    cv-1  Reply     2027-03-15  met      2027-03-15T00:00:00-04:00
    cv-2  Reply     2027-03-22  pending

    Next deadlines
    CASE  DOCUMENT   DUE         STATUS
    cv-1  (all met)
    cv-2  Reply      2027-03-22  pending

    Receipts that matched nothing
    FILED                 REASON     RECEIPT
    1970-01-01T00:00:00Z  too early  cv-1, Reply
    2027-03-15T03:59:59Z  too early  cv-2, Reply
    """)
}

test "deadlines that open together take their filings in order, and pass none on" {
  result = run(
    docket: """
      case,zone,document,due,opens
      cv-1,NY,Report,2027-04-30,2027-04-01
      cv-1,NY,Report,2027-02-28,2027-02-15
      cv-1,NY,Report,2027-03-31,2027-02-15
      cv-1,NY,Report,2027-01-31,2027-01-15
      """,
    feeds: [
      """
        case,document,filed_at
        cv-1,Report,2027-03-20T16:00:00Z
        cv-1,Report,2027-03-10T15:00:00Z
        cv-1,Report,2027-02-20T15:00:00Z
        cv-1,Report,2027-02-01T05:01:00Z
        """,
    ],
    now: "2027-04-02T12:00:00Z",
  )
  expect result == ledger("""
    Ledger at 2027-04-02T12:00:00Z
    Deadlines: 2 met, 1 missed, 1 pending. Receipts: 1 unmatched, 0 repeated.

    Deadlines
    CASE  DOCUMENT  DUE         STATUS   FILED
    cv-1  Report    2027-01-31  missed   2027-02-01T00:01:00-05:00
    cv-1  Report    2027-02-28  met      2027-02-20T10:00:00-05:00
    cv-1  Report    2027-03-31  met      2027-03-10T10:00:00-05:00
    cv-1  Report    2027-04-30  pending

    Next deadlines
    CASE  DOCUMENT  DUE         STATUS
    cv-1  Report    2027-01-31  missed
    cv-1  Report    2027-04-30  pending

    Receipts that matched nothing
    FILED                 REASON         RECEIPT
    2027-03-20T16:00:00Z  already filed  cv-1, Report
    """)
}
