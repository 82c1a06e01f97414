// What court orders do to the ledger.
import server/scenarios
import ./runs { ledger, run }

with scenarios

test "the latest move decides, and deadlines that it puts on one day keep the docket's order" {
  result = run(
    docket: """
      case,zone,document,due
      cv-1,NY,Answer,2027-02-26
      cv-1,NY,Disclosures,2027-03-10
      cv-2,NY,Answer,2027-02-26
      cv-2,NY,Reply,2027-04-20
      cv-2,NY,Brief,2027-04-05
      """,
    orders: """
      case,document,due,order,entered,new_due
      cv-1,Answer,2027-02-26,moved,2027-03-03,2027-03-14
      cv-2,Reply,2027-04-20,moved,2027-03-01,2027-04-05
      cv-1,Answer,2027-02-26,moved,2027-02-20,2027-03-05
      cv-2,Answer,2027-02-26,moved,2027-02-20,2027-03-14
      """,
    feeds: [
      """
        case,document,filed_at
        cv-1,Answer,2027-03-15T03:59:59Z
        cv-1,Disclosures,2027-03-09T15:00:00Z
        """,
      """
        case,document,filed_at
        cv-2,Answer,2027-03-15T04:00:00Z
        """,
    ],
    now: "2027-03-16T12:00:00Z",
  )
  expect result == ledger("""
    Ledger at 2027-03-16T12:00:00Z
    Deadlines: 2 met, 1 missed, 2 pending, 0 accepted, 0 vacated. Receipts: 0 unmatched, 0 repeated.

    Deadlines
    CASE  DOCUMENT     DUE         STATUS   FILED
    cv-1  Disclosures  2027-03-10  met      2027-03-09T10:00:00-05:00
    cv-1  Answer       2027-03-14  met      2027-03-14T23:59:59-04:00
    cv-2  Answer       2027-03-14  missed   2027-03-15T00:00:00-04:00
    cv-2  Reply        2027-04-05  pending
    cv-2  Brief        2027-04-05  pending

    Next deadlines
    CASE  DOCUMENT   DUE         STATUS
    cv-1  (all met)
    cv-2  Answer     2027-03-14  missed
    cv-2  Reply      2027-04-05  pending
    cv-2  Brief      2027-04-05  pending

    Orders
    CASE  DOCUMENT  DUE         ENTERED     ORDER
    cv-1  Answer    2027-02-26  2027-02-20  moved to 2027-03-05
    cv-1  Answer    2027-02-26  2027-03-03  moved to 2027-03-14
    cv-2  Answer    2027-02-26  2027-02-20  moved to 2027-03-14
    cv-2  Reply     2027-04-20  2027-03-01  moved to 2027-04-05
    """)
}

test "an order accepts a late filing until the court's midnight on its own day" {
  result = run(
    docket: """
      case,zone,document,due
      cv-1,NY,Answer,2027-03-10
      cv-1,NY,Reply,2027-04-01
      cv-2,NY,Answer,2027-03-10
      cv-3,NY,Answer,2027-03-10
      cv-4,NY,Answer,2027-03-10
      """,
    orders: """
      case,document,due,order,entered,new_due
      cv-4,Answer,2027-03-10,accepted,2027-03-15,
      cv-3,Answer,2027-03-10,accepted,2027-03-15,
      cv-2,Answer,2027-03-10,accepted,2027-03-15,
      cv-1,Answer,2027-03-10,accepted,2027-03-15,
      """,
    feeds: [
      """
        case,document,filed_at
        cv-1,Answer,2027-03-16T03:59:59Z
        cv-2,Answer,2027-03-16T04:00:00Z
        cv-4,Answer,2027-03-10T15:00:00Z
        cv-1,Answer,2027-03-16T03:59:59Z
        """,
    ],
    now: "2027-03-17T12:00:00Z",
  )
  expect result == ledger("""
    Ledger at 2027-03-17T12:00:00Z
    Deadlines: 1 met, 2 missed, 1 pending, 1 accepted, 0 vacated. Receipts: 0 unmatched, 1 repeated.

    Deadlines
    CASE  DOCUMENT  DUE         STATUS    FILED
    cv-1  Answer    2027-03-10  accepted  2027-03-15T23:59:59-04:00
    cv-1  Reply     2027-04-01  pending
    cv-2  Answer    2027-03-10  missed    2027-03-16T00:00:00-04:00
    cv-3  Answer    2027-03-10  missed
    cv-4  Answer    2027-03-10  met       2027-03-10T10:00:00-05:00

    Next deadlines
    CASE  DOCUMENT   DUE         STATUS
    cv-1  Reply      2027-04-01  pending
    cv-2  Answer     2027-03-10  missed
    cv-3  Answer     2027-03-10  missed
    cv-4  (all met)

    Orders
    CASE  DOCUMENT  DUE         ENTERED     ORDER
    cv-1  Answer    2027-03-10  2027-03-15  accepted
    cv-2  Answer    2027-03-10  2027-03-15  accepted
    cv-3  Answer    2027-03-10  2027-03-15  accepted
    cv-4  Answer    2027-03-10  2027-03-15  accepted
    """)
}

test "a vacated deadline keeps its turn until the court's midnight on the order's day" {
  result = run(
    docket: """
      case,zone,document,due
      cv-1,NY,Report,2027-01-31
      cv-1,NY,Report,2027-02-28
      cv-2,NY,Report,2027-01-31
      cv-2,NY,Report,2027-02-28
      cv-3,NY,Report,2027-01-31
      cv-3,NY,Report,2027-02-28
      cv-4,NY,Brief,2027-02-28
      """,
    orders: """
      case,document,due,order,entered,new_due
      cv-1,Report,2027-01-31,vacated,2027-02-05,
      cv-2,Report,2027-01-31,vacated,2027-02-05,
      cv-3,Report,2027-01-31,vacated,2027-02-05,
      cv-4,Brief,2027-02-28,vacated,2027-02-05,
      """,
    feeds: [
      """
        case,document,filed_at
        cv-1,Report,2027-01-30T15:00:00Z
        cv-2,Report,2027-02-06T04:59:59Z
        cv-3,Report,2027-02-06T05:00:00Z
        cv-4,Brief,2027-02-10T15:00:00Z
        """,
    ],
    now: "2027-02-20T12:00:00Z",
  )
  expect result == ledger("""
    Ledger at 2027-02-20T12:00:00Z
    Deadlines: 2 met, 0 missed, 2 pending, 0 accepted, 3 vacated. Receipts: 1 unmatched, 0 repeated.

    Deadlines
    CASE  DOCUMENT  DUE         STATUS   FILED
    cv-1  Report    2027-01-31  met      2027-01-30T10:00:00-05:00
    cv-1  Report    2027-02-28  pending
    cv-2  Report    2027-01-31  vacated  2027-02-05T23:59:59-05:00
    cv-2  Report    2027-02-28  pending
    cv-3  Report    2027-01-31  vacated
    cv-3  Report    2027-02-28  met      2027-02-06T00:00:00-05:00
    cv-4  Brief     2027-02-28  vacated

    Next deadlines
    CASE  DOCUMENT       DUE         STATUS
    cv-1  Report         2027-02-28  pending
    cv-2  Report         2027-02-28  pending
    cv-3  (nothing due)
    cv-4  (nothing due)

    Orders
    CASE  DOCUMENT  DUE         ENTERED     ORDER
    cv-1  Report    2027-01-31  2027-02-05  vacated
    cv-2  Report    2027-01-31  2027-02-05  vacated
    cv-3  Report    2027-01-31  2027-02-05  vacated
    cv-4  Brief     2027-02-28  2027-02-05  vacated

    Receipts that matched nothing
    FILED                 REASON   RECEIPT
    2027-02-10T15:00:00Z  vacated  cv-4, Brief
    """)
}

test "one deadline may have several orders, and one order several deadlines" {
  result = run(
    docket: """
      case,zone,document,due
      cv-1,NY,Brief,2027-02-01
      cv-2,NY,Answer,2027-02-01
      cv-3,NY,Notice,2027-03-01
      cv-3,NY,Notice,2027-03-01
      cv-4,NY,Report,2027-01-31
      cv-4,NY,Report,2027-02-28
      """,
    orders: """
      case,document,due,order,entered,new_due
      cv-1,Brief,2027-02-01,moved,2027-02-15,2027-03-01
      cv-1,Brief,2027-02-01,vacated,2027-01-20,
      cv-2,Answer,2027-02-01,accepted,2027-02-18,
      cv-2,Answer,2027-02-01,moved,2027-01-25,2027-02-15
      cv-3,Notice,2027-03-01,vacated,2027-03-09,
      cv-4,Report,2027-01-31,moved,2027-01-25,2027-03-15
      """,
    feeds: [
      """
        case,document,filed_at
        cv-1,Brief,2027-02-26T15:00:00Z
        cv-2,Answer,2027-02-17T15:00:00Z
        """,
      """
        case,document,filed_at
        cv-4,Report,2027-02-26T15:00:00Z
        cv-2,Answer,2027-02-16T15:00:00Z
        """,
    ],
    now: "2027-03-05T12:00:00Z",
  )
  expect result == ledger("""
    Ledger at 2027-03-05T12:00:00Z
    Deadlines: 2 met, 0 missed, 1 pending, 1 accepted, 2 vacated. Receipts: 1 unmatched, 0 repeated.

    Deadlines
    CASE  DOCUMENT  DUE         STATUS    FILED
    cv-1  Brief     2027-03-01  met       2027-02-26T10:00:00-05:00
    cv-2  Answer    2027-02-15  accepted  2027-02-16T10:00:00-05:00
    cv-3  Notice    2027-03-01  vacated
    cv-3  Notice    2027-03-01  vacated
    cv-4  Report    2027-02-28  met       2027-02-26T10:00:00-05:00
    cv-4  Report    2027-03-15  pending

    Next deadlines
    CASE  DOCUMENT       DUE         STATUS
    cv-1  (all met)
    cv-2  (nothing due)
    cv-3  (nothing due)
    cv-4  Report         2027-03-15  pending

    Orders
    CASE  DOCUMENT  DUE         ENTERED     ORDER
    cv-1  Brief     2027-02-01  2027-01-20  vacated
    cv-1  Brief     2027-02-01  2027-02-15  moved to 2027-03-01
    cv-2  Answer    2027-02-01  2027-01-25  moved to 2027-02-15
    cv-2  Answer    2027-02-01  2027-02-18  accepted
    cv-3  Notice    2027-03-01  2027-03-09  vacated
    cv-4  Report    2027-01-31  2027-01-25  moved to 2027-03-15

    Receipts that matched nothing
    FILED                 REASON         RECEIPT
    2027-02-17T15:00:00Z  already filed  cv-2, Answer
    """)
}

test "a move can make a filing late or undo a vacating, but doesn't take back an acceptance" {
  result = run(
    docket: """
      case,zone,document,due
      cv-1,NY,Answer,2027-03-10
      cv-2,NY,Answer,2027-03-01
      cv-3,NY,Brief,2027-03-01
      """,
    orders: """
      case,document,due,order,entered,new_due
      cv-3,Brief,2027-03-01,vacated,2027-02-20,
      cv-1,Answer,2027-03-10,moved,2027-03-09,2027-03-05
      cv-2,Answer,2027-03-01,moved,2027-03-06,2027-03-02
      cv-2,Answer,2027-03-01,accepted,2027-03-05,
      cv-3,Brief,2027-03-01,vacated,2027-02-01,
      cv-3,Brief,2027-03-01,moved,2027-02-10,2027-04-01
      """,
    feeds: [
      """
        case,document,filed_at
        cv-1,Answer,2027-03-08T15:00:00Z
        cv-2,Answer,2027-03-04T15:00:00Z
        cv-3,Brief,2027-02-15T15:00:00Z
        """,
    ],
    now: "2027-03-15T12:00:00Z",
  )
  expect result == ledger("""
    Ledger at 2027-03-15T12:00:00Z
    Deadlines: 1 met, 1 missed, 0 pending, 1 accepted, 0 vacated. Receipts: 0 unmatched, 0 repeated.

    Deadlines
    CASE  DOCUMENT  DUE         STATUS    FILED
    cv-1  Answer    2027-03-05  missed    2027-03-08T10:00:00-05:00
    cv-2  Answer    2027-03-02  accepted  2027-03-04T10:00:00-05:00
    cv-3  Brief     2027-04-01  met       2027-02-15T10:00:00-05:00

    Next deadlines
    CASE  DOCUMENT       DUE         STATUS
    cv-1  Answer         2027-03-05  missed
    cv-2  (nothing due)
    cv-3  (all met)

    Orders
    CASE  DOCUMENT  DUE         ENTERED     ORDER
    cv-1  Answer    2027-03-10  2027-03-09  moved to 2027-03-05
    cv-2  Answer    2027-03-01  2027-03-05  accepted
    cv-2  Answer    2027-03-01  2027-03-06  moved to 2027-03-02
    cv-3  Brief     2027-03-01  2027-02-01  vacated
    cv-3  Brief     2027-03-01  2027-02-10  moved to 2027-04-01
    cv-3  Brief     2027-03-01  2027-02-20  vacated
    """)
}

test "a file with no orders gives five counts, and no section" {
  result = run(
    docket: """
      case,zone,document,due
      cv-1,NY,Answer,2027-03-10
      """,
    orders: "case,document,due,order,entered,new_due",
    now: "2027-03-05T12:00:00Z",
  )
  expect result == ledger("""
    Ledger at 2027-03-05T12:00:00Z
    Deadlines: 0 met, 0 missed, 1 pending, 0 accepted, 0 vacated. Receipts: 0 unmatched, 0 repeated.

    Deadlines
    CASE  DOCUMENT  DUE         STATUS   FILED
    cv-1  Answer    2027-03-10  pending

    Next deadlines
    CASE  DOCUMENT  DUE         STATUS
    cv-1  Answer    2027-03-10  pending
    """)
}
