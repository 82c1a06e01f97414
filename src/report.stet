// Lays out the ledger for the clerk.
import time { Timestamp }
import unicode
import ./cases { Case, Deadline, Status }
import ./docket { Receipt, Snapshot }
import ./feeds { Problem }
import ./zones { Zone }

type Row = List<Text>

// A section with no rows is left out.
fn section(title: Str, header: Row, rows: List<Row>) -> Text {
  if rows.is_empty() { return "" }
  "\n{title}\n{unicode.format_table([header] + rows, [])}"
}

fn court_time(zone: Zone, moment: Moment) -> Text {
  Timestamp.of(moment).format_with_offset(zone.offset_at(moment))
}

fn deadline_row(number: Str, case: Case, deadline: Deadline, now: Moment) -> Row {
  [number, deadline.document, "{deadline.due}", deadline.status(case.zone, now).name]
}

fn deadlines_section(by_number: Map<Text, Case>, now: Moment) -> Text {
  var rows = List<Row>()
  for number, case in by_number {
    for deadline in case.deadlines {
      var row = deadline_row(number, case, deadline, now)
      if deadline.filed_at is some(moment) { row.push(court_time(case.zone, moment)) }
      rows.push(row)
    }
  }

  section("Deadlines", ["CASE", "DOCUMENT", "DUE", "STATUS", "FILED"], rows)
}

fn next_rows(number: Str, case: Case, now: Moment) -> List<Row> {
  next = case.next_deadline() else return [[number, "(all met)"]]
  var rows: List<Row> = [deadline_row(number, case, next, now)]

  // A missed deadline stays next, and mustn't hide one that can still be met.
  if next.status(case.zone, now) is :missed
      and case.deadlines.first_where(each => each.status(case.zone, now) is :pending)
        is some(upcoming) {
    rows.push(deadline_row(number, case, upcoming, now))
  }

  rows
}

fn next_section(by_number: Map<Text, Case>, now: Moment) -> Text {
  rows = by_number.map((number, case) => next_rows(number, case, now)).flatten()
  section("Next deadlines", ["CASE", "DOCUMENT", "DUE", "STATUS"], rows)
}

fn unmatched_reason(by_number: Map<Text, Case>, receipt: Receipt) -> Text {
  case = by_number.get(receipt.case_number) else return "unknown case"
  is_owed = case.deadlines.any(deadline => deadline.document == receipt.document)
  if is_owed { "already filed" } else { "no such deadline" }
}

// A feed's own text goes in the last column, where one huge cell doesn't widen every row.
fn unmatched_section(snapshot: Snapshot) -> Text {
  in_order =
    snapshot.unmatched.sorted_by(each => (each.filed_at, each.case_number[..], each.document[..]))
  rows: List<Row> = in_order.map(receipt => [
    "{Timestamp.of(receipt.filed_at)}",
    unmatched_reason(snapshot.cases, receipt),
    "{receipt.case_number}, {receipt.document}",
  ])
  section("Receipts that matched nothing", ["FILED", "REASON", "RECEIPT"], rows)
}

fn problems_section(problems: [Problem]) -> Text {
  rows: List<Row> = problems.sorted_by(each => (each.feed[..], each.line else 0)).map(problem => [
    if problem.line is some(line) { "{problem.feed}:{line}" } else { problem.feed },
    problem.message,
  ])
  section("Input that couldn't be read", ["WHERE", "PROBLEM"], rows)
}

fn totals(snapshot: Snapshot, now: Moment) -> Text {
  var counts = [0; 3]
  for _, case in snapshot.cases {
    for deadline in case.deadlines { counts[Int(deadline.status(case.zone, now))] += 1 }
  }

  by_status = Status.all.map(status => "{counts[Int(status)]} {status.name}").join(", ")
  "Deadlines: {by_status}. Receipts: {snapshot.unmatched.size} unmatched, {snapshot.repeat_count} repeated.\n"
}

// What feeds added is sorted, so that the ledger doesn't show which of them ran first.
pub fn ledger(snapshot: Snapshot, problems: [Problem], now: Moment) -> Text {
  "Ledger at {Timestamp.of(now.round_down(1s))}\n"
    + totals(snapshot, now)
    + deadlines_section(snapshot.cases, now)
    + next_section(snapshot.cases, now)
    + unmatched_section(snapshot)
    + problems_section(problems)
}
