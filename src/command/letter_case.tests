// How receipts are matched and shown when their letter case isn't the docket's.
import server/scenarios
import ./runs { ledger, run }

with scenarios

test "a receipt answers its deadline whatever its letter case, and the docket's spelling is shown" {
  result = run(
    docket: """
      case,zone,document,due
      1:27-cv-0103,NY,Answer,2027-03-14
      1:27-cv-0103,NY,Witness list,2027-04-02
      1:27-CR-0200,NY,ANSWER,2027-03-14
      """,
    feeds: [
      """
        case,document,filed_at
        1:27-CV-0103,ANSWER,2027-03-15T03:59:59Z
        """,
      """
        case,document,filed_at
        1:27-cr-0200,answer,2027-03-15T04:00:00Z
        """,
    ],
    now: "2027-03-16T12:00:00Z",
  )
  expect result == ledger("""
    Ledger at 2027-03-16T12:00:00Z
    Deadlines: 1 met, 1 missed, 1 pending. Receipts: 0 unmatched, 0 repeated.

    Deadlines
    CASE          DOCUMENT      DUE         STATUS   FILED
    1:27-cv-0103  Answer        2027-03-14  met      2027-03-14T23:59:59-04:00
    1:27-cv-0103  Witness list  2027-04-02  pending
    1:27-CR-0200  ANSWER        2027-03-14  missed   2027-03-15T00:00:00-04:00

    Next deadlines
    CASE          DOCUMENT      DUE         STATUS
    1:27-cv-0103  Witness list  2027-04-02  pending
    1:27-CR-0200  ANSWER        2027-03-14  missed
    """)
}

test "an unmatched receipt gets its reason whatever its letter case, and keeps its own spelling" {
  result = run(
    docket: """
      case,zone,document,due,opens
      cv-1,NY,Answer,2027-03-10,
      cv-1,NY,Reply,2027-04-01,2027-03-20
      """,
    feeds: [
      """
        case,document,filed_at
        cv-1,answer,2027-03-09T15:00:00Z
        CV-1,ANSWER,2027-03-10T15:00:00Z
        CV-1,reply,2027-03-11T15:00:00Z
        Cv-1,NOTICE,2027-03-12T15:00:00Z
        cv-8,Answer,2027-03-13T15:00:00Z
        CV-9,Answer,2027-03-13T15:00:00Z
        """,
    ],
    now: "2027-03-16T12:00:00Z",
  )
  expect result == ledger("""
    Ledger at 2027-03-16T12:00:00Z
    Deadlines: 1 met, 0 missed, 1 pending. Receipts: 5 unmatched, 0 repeated.

    Deadlines
    CASE  DOCUMENT  DUE         STATUS   FILED
    cv-1  Answer    2027-03-10  met      2027-03-09T10:00:00-05:00
    cv-1  Reply     2027-04-01  pending

    Next deadlines
    CASE  DOCUMENT  DUE         STATUS
    cv-1  Reply     2027-04-01  pending

    Receipts that matched nothing
    FILED                 REASON            RECEIPT
    2027-03-10T15:00:00Z  already filed     CV-1, ANSWER
    2027-03-11T15:00:00Z  too early         CV-1, reply
    2027-03-12T15:00:00Z  no such deadline  Cv-1, NOTICE
    2027-03-13T15:00:00Z  unknown case      CV-9, Answer
    2027-03-13T15:00:00Z  unknown case      cv-8, Answer
    """)
}

test "only the letters A to Z match in another case" {
  result = run(
    docket: """
      case,zone,document,due
      cv-1,NY,Witness list,2027-04-02
      cv-1,NY,Réplica,2027-04-05
      cv-2,NY,Réplica,2027-04-05
      """,
    feeds: [
      """
        case,document,filed_at
        CV-1,WITNESS  LIST,2027-03-09T15:00:00Z
        CV-1,RÉPLICA,2027-03-10T15:00:00Z
        CV-2,RéPLICA,2027-03-11T15:00:00Z
        CV1,Witness list,2027-03-12T15:00:00Z
        """,
    ],
    now: "2027-03-16T12:00:00Z",
  )
  expect result == ledger("""
    Ledger at 2027-03-16T12:00:00Z
    Deadlines: 1 met, 0 missed, 2 pending. Receipts: 3 unmatched, 0 repeated.

    Deadlines
    CASE  DOCUMENT      DUE         STATUS   FILED
    cv-1  Witness list  2027-04-02  pending
    cv-1  Réplica       2027-04-05  pending
    cv-2  Réplica       2027-04-05  met      2027-03-11T10:00:00-05:00

    Next deadlines
    CASE  DOCUMENT      DUE         STATUS
    cv-1  Witness list  2027-04-02  pending
    cv-2  (all met)

    Receipts that matched nothing
    FILED                 REASON            RECEIPT
    2027-03-09T15:00:00Z  no such deadline  CV-1, WITNESS  LIST
    2027-03-10T15:00:00Z  no such deadline  CV-1, RÉPLICA
    2027-03-12T15:00:00Z  unknown case      CV1, Witness list
    """)
}

test "orders apply to a receipt whatever its letter case" {
  result = run(
    docket: """
      case,zone,document,due
      cv-1,NY,Report,2027-01-31
      cv-1,NY,Report,2027-02-28
      cv-2,NY,Brief,2027-02-28
      """,
    orders: """
      case,document,due,order,entered,new_due
      cv-1,Report,2027-01-31,accepted,2027-02-05,
      cv-1,Report,2027-02-28,moved,2027-02-20,2027-03-05
      cv-2,Brief,2027-02-28,vacated,2027-02-05,
      """,
    feeds: [
      """
        case,document,filed_at
        CV-1,REPORT,2027-02-02T15:00:00Z
        cv-1,report,2027-03-04T15:00:00Z
        """,
      """
        case,document,filed_at
        CV-2,BRIEF,2027-02-10T15:00:00Z
        """,
    ],
    now: "2027-03-16T12:00:00Z",
  )
  expect result == ledger("""
    Ledger at 2027-03-16T12:00:00Z
    Deadlines: 1 met, 0 missed, 0 pending, 1 accepted, 1 vacated. Receipts: 1 unmatched, 0 repeated.

    Deadlines
    CASE  DOCUMENT  DUE         STATUS    FILED
    cv-1  Report    2027-01-31  accepted  2027-02-02T10:00:00-05:00
    cv-1  Report    2027-03-05  met       2027-03-04T10:00:00-05:00
    cv-2  Brief     2027-02-28  vacated

    Next deadlines
    CASE  DOCUMENT       DUE  STATUS
    cv-1  (nothing due)
    cv-2  (nothing due)

    Orders
    CASE  DOCUMENT  DUE         ENTERED     ORDER
    cv-1  Report    2027-01-31  2027-02-05  accepted
    cv-1  Report    2027-02-28  2027-02-20  moved to 2027-03-05
    cv-2  Brief     2027-02-28  2027-02-05  vacated

    Receipts that matched nothing
    FILED                 REASON   RECEIPT
    2027-02-10T15:00:00Z  vacated  CV-2, BRIEF
    """)
}

test "spellings from several feeds are one receipt, whether or not it's matched" {
  result = run(
    docket: """
      case,zone,document,due
      cv-1,NY,Report,2027-01-31
      cv-1,NY,Report,2027-02-28
      """,
    feeds: [
      """
        case,document,filed_at
        cv-1,Report,2027-01-20T15:00:00Z
        cv-9,REPORT,2027-01-21T15:00:00Z
        CV-9,report,2027-01-21T15:00:00Z
        """,
      """
        case,document,filed_at
        CV-9,Report,2027-01-21T15:00:00Z
        CV-1,REPORT,2027-01-20T15:00:00Z
        """,
    ],
    now: "2027-03-01T12:00:00Z",
  )
  expect result == ledger("""
    Ledger at 2027-03-01T12:00:00Z
    Deadlines: 1 met, 1 missed, 0 pending. Receipts: 1 unmatched, 3 repeated.

    Deadlines
    CASE  DOCUMENT  DUE         STATUS  FILED
    cv-1  Report    2027-01-31  met     2027-01-20T10:00:00-05:00
    cv-1  Report    2027-02-28  missed

    Next deadlines
    CASE  DOCUMENT  DUE         STATUS
    cv-1  Report    2027-02-28  missed

    Receipts that matched nothing
    FILED                 REASON        RECEIPT
    2027-01-21T15:00:00Z  unknown case  CV-9, Report
    """)
}

// Case cv-1 owes two reports. Each receipt is its names and a day in January. The answer has the
// totals, and then the receipts that matched nothing.
fn after_receipts(receipts: [(Str, Int)]) -> List<Text> {
  rows = receipts.map(((names, day)) => "{names},2027-01-{day}T15:00:00Z")
  result = run(
    docket: """
      case,zone,document,due
      cv-1,NY,Report,2027-01-31
      cv-1,NY,Report,2027-02-28
      """,
    feeds: ["case,document,filed_at\n{rows.join("\n")}"],
    now: "2027-03-01T12:00:00Z",
  )
  lines = result.stdout.lines()
  [copy lines[1]] + lines.filter(line => line.starts_with("2027-")).map(line => copy line)
}

test "one filing in two spellings meets only one deadline" {
  expect after_receipts([("cv-1,Report", 20), (each("CV-1,Report", "cv-1,REPORT"), 20)])
    == ["Deadlines: 1 met, 1 missed, 0 pending. Receipts: 0 unmatched, 1 repeated."]
}

test "a receipt that loses its place to an earlier one keeps its own spelling" {
  expect after_receipts([("CV-1,report", 22), ("cv-1,Report", 21), ("Cv-1,REPORT", 20)]) == [
    "Deadlines: 2 met, 0 missed, 0 pending. Receipts: 1 unmatched, 0 repeated.",
    "2027-01-22T15:00:00Z  already filed  CV-1, report",
  ]
}

test "an unmatched receipt in several spellings is listed once, the same in any order" {
  var receipts: List<(Str, Int)> = [("cv-9,REPORT", 20), ("CV-9,report", 20), ("CV-9,Report", 20)]
  receipts.swap(0, each(0..3))
  receipts.swap(1, each(1..3))
  expect after_receipts(receipts) == [
    "Deadlines: 0 met, 2 missed, 0 pending. Receipts: 1 unmatched, 2 repeated.",
    "2027-01-20T15:00:00Z  unknown case  CV-9, Report",
  ]
}
