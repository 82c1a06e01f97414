// The court's orders: reading them, and what they do to the docket.
import csv
import time { Date }
import ./cases { Deadline, Relief }
import ./rows { BadLine, Name }
import ./tables { Draft }

data OrderRow { case: Name, document: Name, due: Date, order: Text, entered: Date, new_due: Date? }
OrderRow is csv.Csv

// A deadline as the docket has it, even once it has been moved.
pub data Target { case: Text, document: Text, due: Date }

pub type Ruling = moved(Date) | vacated | accepted
pub data Order { target: Target, entered: Date, ruling: Ruling }

// Returns the orders as they're listed, if they all make sense for this docket.
pub fn parse_orders(contents: [u8], drafts: Map<Text, Draft>) -> List<Order> {
  table = rows.read_all<OrderRow>(contents).map(((line, row)) => (line, order_of(line, row)))
  check_orders(table, drafts)
  table.map(((_, order)) => order)
}

fn order_of(line: Int, row: OrderRow) -> Order {
  ruling: Ruling = match row.order {
    "moved" => :moved(row.new_due else fail BadLine { line, message: "new_due: a move needs one" })
    "vacated" => :vacated
    "accepted" => :accepted
    else => fail BadLine { line, message: "order: expected moved, vacated or accepted" }
  }

  if row.new_due is not none and ruling is not :moved(_) {
    fail BadLine { line, message: "new_due: has to be blank, unless the order is a move" }
  }

  target = Target { case: row.case, document: row.document, due: row.due }
  Order { target, entered: row.entered, ruling }
}

// `deadline` is one of the target's case, as the docket has it.
fn Target.names(self, deadline: Deadline) -> Bool {
  @due == deadline.due and @document == deadline.document
}

fn check_orders(table: [(Int, Order)], drafts: Map<Text, Draft>) {
  var days_taken = Set<(Target, Date)>()
  var last_moved = Map<Target, Date>()
  for (line, Order { target, entered, ruling }) in table {
    if not (drafts.get(target.case) is some(draft) and draft.owed.any(each => target.names(each))) {
      fail BadLine {
        line,
        message: "the docket has no {target.document} due on {target.due} in case {target.case}",
      }
    }

    if not days_taken.add((target, entered)) {
      fail BadLine { line, message: "another order for this deadline was entered on {entered}" }
    }

    if ruling is :moved(_) {
      last_moved[target] = max(last_moved.get(target) else entered, entered)
    } else {
      draft = drafts[target.case]
      tables.check_covered(line, draft.zone_name, draft.zone, entered, entered)
    }
  }

  for (line, Order { target, entered, ruling }) in table {
    if ruling is :moved(new_due) and last_moved[target] == entered {
      check_move(line, drafts[target.case], target, new_due)
    }
  }
}

// No move changes an `opens`, so whether this one fits doesn't depend on the others.
fn check_move(line: Int, draft: Draft, target: Target, new_due: Date) {
  tables.check_covered(line, draft.zone_name, draft.zone, new_due, new_due)
  for moved in draft.owed {
    if not target.names(moved) { continue }
    if moved.opens is some(opens) and new_due < opens {
      fail BadLine { line, message: "new_due: can't be before {opens}, when this deadline opens" }
    }

    for other in draft.owed {
      if other.opens is some(opens)
          and opens <= new_due
          and moved.first_day() < other.first_day()
          and other.document == moved.document {
        fail BadLine {
          line,
          message: "new_due: has to be before {opens}, when a later {other.document} opens",
        }
      }
    }
  }
}

// An order is matched to the docket's own dates, so no move can bring a deadline under another's.
pub fn apply(edit drafts: Map<Text, Draft>, orders: [Order]) {
  by_target = orders.group_by(order => order.target)
  for case, edit draft in drafts {
    for edit deadline in draft.owed {
      target = Target { case, document: deadline.document, due: deadline.due }
      if by_target.get(target) is some(own) { deadline = amended(deadline, own) }
    }
  }
}

// The deadline after its own orders, which may be listed in any order.
fn amended(listed: Deadline, own: [Order]) -> Deadline {
  var due = listed.due, relief = Relief {}
  for order in own.sorted_by(order => order.entered) {
    match order.ruling {
      :moved(new_due) => {
        due = new_due
        relief.vacated_on = none
      }
      :vacated => relief.vacated_on = relief.vacated_on else order.entered
      :accepted => relief.accepted_on = order.entered
    }
  }

  Deadline { ..listed, due, relief: Frozen.of(relief) }
}
