// Lays out the ledger for the clerk.
import time { Timestamp }
import unicode
import ./cases { Case }
import ./deadlines { Deadline, Status }
import ./docket { Receipt, Snapshot }
import ./names { NameKey }
import ./orders { Order }
import ./problems { Problem }
import ./zones { Zone }

type Row = List<Text>

// A section with no rows is left out.
fn section(title: Str, header: Row, rows: List<Row>) -> Text {
  if rows.is_empty() { return "" }
  "\n{title}\n{unicode.format_table([header] + rows, [])}"
}

fn court_time(zone: Zone, moment: Moment) -> Text {
  Timestamp.of(moment).format_with_offset(zone.offset_at(moment))
}

spec fn can_still_be_met(case: Case, deadline: Deadline, now: Moment) -> Bool {
  deadline.vacated_on() is none
    and deadline.filed_at is none
    and case.zone.is_timely(now, deadline.due)
}

fn deadline_row(case: Case, deadline: Deadline, now: Moment) -> Row {
  claim result.size == 4 and result[..3] == [case.number, deadline.document, "{deadline.due}"]
  claim (result[3] == "met") == deadline.is_met(case.zone)
  claim (result[3] == "accepted") == (deadline.status(case.zone, now) == :accepted)
  claim (result[3] == "vacated") == (deadline.status(case.zone, now) == :vacated)
  claim (result[3] == "pending") == can_still_be_met(case, deadline, now)

  [case.number, deadline.document, "{deadline.due}", deadline.status(case.zone, now).name]
}

fn deadlines_section(by_key: Map<NameKey, Case>, now: Moment) -> Text {
  var rows = List<Row>()
  for _, case in by_key {
    for deadline in case.deadlines {
      var row = deadline_row(case, deadline, now)
      if deadline.filed_at is some(moment) { row.push(court_time(case.zone, moment)) }
      rows.push(row)
    }
  }

  section("Deadlines", ["CASE", "DOCUMENT", "DUE", "STATUS", "FILED"], rows)
}

// Several deadlines may be first, if they're due on one day.
spec fn is_first_unmet(case: Case, deadline: Deadline) -> Bool {
  deadline.is_unmet(case.zone)
    and every other in case.deadlines { not other.is_unmet(case.zone) or deadline.due <= other.due }
}

spec fn is_first_pending(case: Case, deadline: Deadline, now: Moment) -> Bool {
  can_still_be_met(case, deadline, now) and every other in case.deadlines {
    not can_still_be_met(case, other, now) or deadline.due <= other.due
  }
}

fn next_rows(case: Case, now: Moment) -> List<Row> {
  spec first_unmet = case.deadlines.find_where(each => each.is_unmet(case.zone))

  // A case says "(all met)" exactly when it's so.
  claim if case.is_up_to_date() {
    (result == [[case.number, "(all met)"]]) == case.deadlines.all(each => each.is_met(case.zone))
  }

  // It says "(nothing due)" exactly when some aren't met, and yet none is unmet.
  claim if case.is_up_to_date() {
    (result == [[case.number, "(nothing due)"]])
      == (first_unmet is none and case.deadlines.any(each => not each.is_met(case.zone)))
  }

  // Otherwise it shows those that are due on its earliest unmet or pending day, each once and in
  // order, and nothing else.
  claim if case.is_up_to_date() and first_unmet is not none {
    result
      == case.deadlines
        .filter(each => is_first_unmet(case, each) or is_first_pending(case, each, now))
        .map(each => deadline_row(case, each, now))
  }

  // The harm to rule out: a deadline that can still be met is hidden, though no other is sooner.
  claim every deadline in case.deadlines {
    if case.is_up_to_date() and is_first_pending(case, deadline, now) {
      result.has(deadline_row(case, deadline, now))
    }
  }

  next = case.next_deadline() else {
    are_all_met = case.deadlines.all(each => each.is_met(case.zone))
    return [[case.number, if are_all_met { "(all met)" } else { "(nothing due)" }]]
  }

  // A missed deadline stays next, and mustn't hide one that can still be met.
  upcoming = case.deadlines.first_where(each => each.status(case.zone, now) is :pending)

  prove every each in case.deadlines {
    is_first_pending(case, each, now)
      == (each.due == upcoming?.due and each.status(case.zone, now) is :pending)
  }

  shown = case.deadlines.filter(each => {
    each.due == next.due and each.is_unmet(case.zone)
      or each.due == upcoming?.due and each.status(case.zone, now) is :pending
  })

  prove if case.is_up_to_date() {
    shown == case.deadlines.filter(
      each => is_first_unmet(case, each) or is_first_pending(case, each, now)
    )
  }

  shown.map(each => deadline_row(case, each, now))
}

fn next_section(by_key: Map<NameKey, Case>, now: Moment) -> Text {
  // No case is left out.
  claim section.calls.size == 1
  claim before section(_, _, shown) {
    every _, case in by_key {
      every row in next_rows(case, now) { shown.has(row) }
    }
  }

  rows = by_key.map((_, case) => next_rows(case, now)).flatten()
  section("Next deadlines", ["CASE", "DOCUMENT", "DUE", "STATUS"], rows)
}

fn order_row(order: Order) -> Row {
  ruling: Text = match order.ruling {
    :moved(new_due) => "moved to {new_due}"
    :vacated => "vacated"
    :accepted => "accepted"
  }

  [order.target.case, order.target.document, "{order.target.due}", "{order.entered}", ruling]
}

fn orders_section(orders: [Order]) -> Text {
  section("Orders", ["CASE", "DOCUMENT", "DUE", "ENTERED", "ORDER"], orders.map(order_row).sorted())
}

fn unmatched_reason(by_key: Map<NameKey, Case>, receipt: Receipt) -> Text {
  case = by_key.get(names.key(receipt.case_number)) else return "unknown case"
  is_owed = case.deadlines.any(deadline => deadline.is_for(receipt.document))
  if not is_owed { return "no such deadline" }
  if case.has_vacated_place_for(receipt.document, receipt.filed_at) { return "vacated" }
  is_open = case.deadlines.any(
    deadline => deadline.is_open_to(case.zone, receipt.document, receipt.filed_at)
  )
  if is_open { "already filed" } else { "too early" }
}

// A feed's own text goes in the last column, where one huge cell doesn't widen every row.
fn unmatched_section(snapshot: Snapshot) -> Text {
  in_order =
    snapshot.unmatched.sorted_by(each => (each.filed_at, each.case_number[..], each.document[..]))
  rows: List<Row> = in_order.map(receipt => [
    "{Timestamp.of(receipt.filed_at)}",
    unmatched_reason(snapshot.cases, receipt),
    "{receipt.case_number}, {receipt.document}",
  ])
  section("Receipts that matched nothing", ["FILED", "REASON", "RECEIPT"], rows)
}

fn problems_section(problems: [Problem]) -> Text {
  rows: List<Row> = problems.sorted_by(each => (each.feed[..], each.line else 0)).map(problem => [
    if problem.line is some(line) { "{problem.feed}:{line}" } else { problem.feed },
    problem.message,
  ])
  section("Input that couldn't be read", ["WHERE", "PROBLEM"], rows)
}

fn totals(snapshot: Snapshot, has_orders: Bool, now: Moment) -> Text {
  var counts = [0; 5]
  for _, case in snapshot.cases {
    for deadline in case.deadlines { counts[Int(deadline.status(case.zone, now))] += 1 }
  }

  shown = Status.all.filter(status => has_orders or status is not :accepted | :vacated)
  by_status = shown.map(status => "{counts[Int(status)]} {status.name}").join(", ")
  "Deadlines: {by_status}. Receipts: {snapshot.unmatched.size} unmatched, {snapshot.repeat_count} repeated.\n"
}

// What feeds added is sorted, so that the ledger doesn't show which of them ran first. `orders`
// is none if no file of them was given.
pub fn ledger(snapshot: Snapshot, orders: List<Order>?, problems: [Problem], now: Moment) -> Text {
  "Ledger at {Timestamp.of(now.round_down(1s))}\n"
    + totals(snapshot, orders is not none, now)
    + deadlines_section(snapshot.cases, now)
    + next_section(snapshot.cases, now)
    + (orders.map(given => orders_section(given)) else "")
    + unmatched_section(snapshot)
    + problems_section(problems)
}
