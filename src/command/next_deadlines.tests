// Which rows "Next deadlines" shows for a case.
import server/scenarios
import ./runs { ledger, run }

with scenarios

test "Next deadlines has all that are due on the earliest unmet or pending day" {
  result = run(
    docket: """
      case,zone,document,due
      cv-1,NY,Motion,2027-03-15
      cv-1,NY,Brief,2027-03-16
      cv-1,NY,Notice,2027-03-15
      cv-1,NY,Answer,2027-03-15
      cv-2,NY,Reply,2027-03-20
      cv-2,NY,Answer,2027-03-01
      cv-2,NY,Notice,2027-03-05
      cv-2,NY,Motion,2027-03-01
      cv-2,NY,Brief,2027-03-20
      cv-2,NY,Report,2027-03-21
      cv-3,NY,Answer,2027-04-01
      cv-3,NY,Answer,2027-04-01
      """,
    feeds: [
      """
        case,document,filed_at
        cv-1,Notice,2027-03-14T15:00:00Z
        cv-2,Motion,2027-03-02T05:00:00Z
        """,
    ],
    now: "2027-03-15T12:00:00Z",
  )
  expect result == ledger("""
    Ledger at 2027-03-15T12:00:00Z
    Deadlines: 1 met, 3 missed, 8 pending. Receipts: 0 unmatched, 0 repeated.

    Deadlines
    CASE  DOCUMENT  DUE         STATUS   FILED
    cv-1  Motion    2027-03-15  pending
    cv-1  Notice    2027-03-15  met      2027-03-14T11:00:00-04:00
    cv-1  Answer    2027-03-15  pending
    cv-1  Brief     2027-03-16  pending
    cv-2  Answer    2027-03-01  missed
    cv-2  Motion    2027-03-01  missed   2027-03-02T00:00:00-05:00
    cv-2  Notice    2027-03-05  missed
    cv-2  Reply     2027-03-20  pending
    cv-2  Brief     2027-03-20  pending
    cv-2  Report    2027-03-21  pending
    cv-3  Answer    2027-04-01  pending
    cv-3  Answer    2027-04-01  pending

    Next deadlines
    CASE  DOCUMENT  DUE         STATUS
    cv-1  Motion    2027-03-15  pending
    cv-1  Answer    2027-03-15  pending
    cv-2  Answer    2027-03-01  missed
    cv-2  Motion    2027-03-01  missed
    cv-2  Reply     2027-03-20  pending
    cv-2  Brief     2027-03-20  pending
    cv-3  Answer    2027-04-01  pending
    cv-3  Answer    2027-04-01  pending
    """)
}

test "Next deadlines goes by the dates as moved, and shows a deadline only once" {
  result = run(
    docket: """
      case,zone,document,due
      cv-1,NY,Reply,2027-04-20
      cv-1,NY,Brief,2027-04-05
      cv-1,NY,Motion,2027-04-05
      cv-1,NY,Notice,2027-04-05
      cv-2,NY,Answer,2027-03-20
      cv-2,NY,Motion,2027-03-20
      cv-2,NY,Brief,2027-03-25
      """,
    orders: """
      case,document,due,order,entered,new_due
      cv-1,Reply,2027-04-20,moved,2027-03-01,2027-04-05
      cv-1,Brief,2027-04-05,vacated,2027-03-02,
      cv-1,Notice,2027-04-05,moved,2027-03-03,2027-04-06
      """,
    feeds: [
      """
        case,document,filed_at
        cv-2,Answer,2027-03-22T15:00:00Z
        """,
    ],
    now: "2027-03-15T12:00:00Z",
  )
  expect result == ledger("""
    Ledger at 2027-03-15T12:00:00Z
    Deadlines: 0 met, 1 missed, 5 pending, 0 accepted, 1 vacated. Receipts: 0 unmatched, 0 repeated.

    Deadlines
    CASE  DOCUMENT  DUE         STATUS   FILED
    cv-1  Reply     2027-04-05  pending
    cv-1  Brief     2027-04-05  vacated
    cv-1  Motion    2027-04-05  pending
    cv-1  Notice    2027-04-06  pending
    cv-2  Answer    2027-03-20  missed   2027-03-22T11:00:00-04:00
    cv-2  Motion    2027-03-20  pending
    cv-2  Brief     2027-03-25  pending

    Next deadlines
    CASE  DOCUMENT  DUE         STATUS
    cv-1  Reply     2027-04-05  pending
    cv-1  Motion    2027-04-05  pending
    cv-2  Answer    2027-03-20  missed
    cv-2  Motion    2027-03-20  pending

    Orders
    CASE  DOCUMENT  DUE         ENTERED     ORDER
    cv-1  Brief     2027-04-05  2027-03-02  vacated
    cv-1  Notice    2027-04-05  2027-03-03  moved to 2027-04-06
    cv-1  Reply     2027-04-20  2027-03-01  moved to 2027-04-05
    """)
}
