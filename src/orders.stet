// The court's orders: reading them, and what they do to the docket.
import csv
import time { Date }
import ./cases { Case }
import ./deadlines { Deadline, Relief }
import ./drafts { Draft }
import ./rows { BadLine, Name }
import ./rule_table

data OrderRow { case: Name, document: Name, due: Date, order: Text, entered: Date, new_due: Date? }
OrderRow is csv.Csv

// A deadline as the docket has it, even once it has been moved.
pub data Target { case: Text, document: Text, due: Date }

pub type Ruling = moved(Date) | vacated | accepted
pub data Order { target: Target, entered: Date, ruling: Ruling }

// No deadline has two different orders from one day.
pub spec fn have_their_own_days(orders: [Order]) -> Bool {
  every a in orders {
    every b in orders {
      a.target != b.target or a.entered != b.entered or a.ruling == b.ruling
    }
  }
}

// Returns the orders as they're listed, if they all make sense for this docket.
pub fn parse_orders(contents: [u8], drafts: Map<Text, Draft>) -> List<Order> {
  claim if succeeds { have_their_own_days(result) }

  table = rows.read_all<OrderRow>(contents).map(((line, row)) => (line, order_of(line, row)))
  check_orders(table, drafts)
  table.map(((_, order)) => order)
}

fn order_of(line: Int, row: OrderRow) -> Order {
  claim succeeds
    == if row.new_due is none { row.order is "vacated" | "accepted" } else { row.order == "moved" }

  claim if succeeds {
    result.target == Target { case: row.case, document: row.document, due: row.due }
      and result.entered == row.entered
      and match result.ruling {
        :moved(new_due) => row.new_due == new_due
        :vacated => row.order == "vacated"
        :accepted => row.order == "accepted"
      }
  }

  ruling: Ruling = match row.order {
    "moved" => :moved(row.new_due else fail BadLine { line, message: "new_due: a move needs one" })
    "vacated" => :vacated
    "accepted" => :accepted
    else => fail BadLine { line, message: "order: expected moved, vacated or accepted" }
  }

  if row.new_due is not none and ruling is not :moved(_) {
    fail BadLine { line, message: "new_due: has to be blank, unless the order is a move" }
  }

  target = Target { case: row.case, document: row.document, due: row.due }
  Order { target, entered: row.entered, ruling }
}

// `deadline` is one of the target's case, as the docket has it.
fn Target.names(self, deadline: Deadline) -> Bool {
  @due == deadline.due and @document == deadline.document
}

// The date is covered, and is from the deadline's own opening until before any later one's.
spec fn can_be_due(draft: Draft, target: Target, date: Date) -> Bool {
  draft.zone.covers(date) and every moved in draft.owed {
    if moved.document == target.document and moved.due == target.due {
      not (moved.opens is some(ours) and date < ours) and every other in draft.owed {
        if other.document == moved.document and other.opens is some(theirs) {
          date < theirs or moved.opens is some(ours) and theirs <= ours
        }
      }
    }
  }
}

// The order at `at` names a deadline, and none above it does on the same day. Unless it's a move,
// the rule table covers its day.
spec fn is_valid(table: [(Int, Order)], at: Int, drafts: Map<Text, Draft>) -> Bool {
  order = table.get(at)?.1 else return false
  draft = drafts.get(order.target.case) else return false
  (any each in draft.owed {
    each.document == order.target.document and each.due == order.target.due
  })
    and (order.ruling is :moved(_) or draft.zone.covers(order.entered))
    and every i in 0..at {
      table[i].1.target != order.target or table[i].1.entered != order.entered
    }
}

// If the order is its deadline's latest move, the docket could have that date.
spec fn fits_if_final(order: Order, table: [(Int, Order)], drafts: Map<Text, Draft>) -> Bool {
  :moved(new_due) = order.ruling else return true
  draft = drafts.get(order.target.case) else return false
  can_be_due(draft, order.target, new_due) or any (_, other) in table {
    other.target == order.target and other.ruling is :moved(_) and order.entered < other.entered
  }
}

fn check_orders(table: [(Int, Order)], drafts: Map<Text, Draft>) {
  claim succeeds == every at in 0..table.size {
    is_valid(table, at, drafts) and fits_if_final(table[at].1, table, drafts)
  }

  var days_taken = Set<(Target, Date)>()
  var last_moved = Map<Target, Date>()
  for at, (line, Order { target, entered, ruling }) in table {
    invariant every i in 0..at { is_valid(table, i, drafts) }
    invariant every taken: (Target, Date) {
      days_taken.has(taken) == any i in 0..at { (table[i].1.target, table[i].1.entered) == taken }
    }

    invariant every i in 0..at {
      if table[i].1.ruling is :moved(_) {
        last_moved.get(table[i].1.target) is some(day) and table[i].1.entered <= day
      }
    }

    invariant every moved, day in last_moved {
      any i in 0..at {
        table[i].1.target == moved and table[i].1.entered == day and table[i].1.ruling is :moved(_)
      }
    }

    if not (drafts.get(target.case) is some(draft) and draft.owed.any(each => target.names(each))) {
      fail BadLine {
        line,
        message: "the docket has no {target.document} due on {target.due} in case {target.case}",
      }
    }

    if not days_taken.add((target, entered)) {
      fail BadLine { line, message: "another order for this deadline was entered on {entered}" }
    }

    if ruling is :moved(_) {
      last_moved[target] = max(last_moved.get(target) else entered, entered)
    } else {
      draft = drafts[target.case]
      rule_table.check_covered(line, draft.zone_name, draft.zone, entered, entered)
    }
  }

  for at, (line, Order { target, entered, ruling }) in table {
    invariant every i in 0..at { fits_if_final(table[i].1, table, drafts) }

    if ruling is :moved(new_due) and last_moved[target] == entered {
      check_move(line, drafts[target.case], target, new_due)
    }
  }
}

// No move changes an `opens`, so whether this one fits doesn't depend on the others.
fn check_move(line: Int, draft: Draft, target: Target, new_due: Date) {
  claim succeeds == can_be_due(draft, target, new_due)

  rule_table.check_covered(line, draft.zone_name, draft.zone, new_due, new_due)
  for moved in draft.owed {
    if not target.names(moved) { continue }
    if moved.opens is some(opens) and new_due < opens {
      fail BadLine { line, message: "new_due: can't be before {opens}, when this deadline opens" }
    }

    for other in draft.owed {
      if other.opens is some(opens)
          and opens <= new_due
          and moved.first_day() < other.first_day()
          and other.document == moved.document {
        fail BadLine {
          line,
          message: "new_due: has to be before {opens}, when a later {other.document} opens",
        }
      }
    }
  }
}

spec fn own_orders(orders: [Order], case: Text, listed: Deadline) -> [Order] {
  orders.filter(
    order => order.target == Target { case, document: listed.document, due: listed.due }
  )
}

spec fn obeys(deadline: Deadline, listed: Deadline, case: Text, orders: [Order]) -> Bool {
  own = own_orders(orders, case, listed)
  if own.size == 0 { deadline == listed } else { follows(deadline, listed, own) }
}

spec fn is_amended(draft: Draft, listed: Draft, case: Text, orders: [Order]) -> Bool {
  draft.zone_name == listed.zone_name
    and draft.zone == listed.zone
    and draft.owed.size == listed.owed.size
    and every i in 0..listed.owed.size { obeys(draft.owed[i], listed.owed[i], case, orders) }
}

// An order is matched to the docket's own dates, so no move can bring a deadline under another's.
pub fn apply(take drafts: Map<Text, Draft>, orders: [Order]) -> Map<Text, Draft> {
  proved require have_their_own_days(orders)

  // Each deadline keeps its place, and is changed only by the orders that name it.
  claim result.keys() == (old drafts).keys()
  claim every case, listed in old drafts {
    result.get(case) is some(draft) and is_amended(draft, listed, case, orders)
  }

  by_target = orders.group_by(order => order.target)
  for case, edit draft in drafts {
    invariant every number, listed in old drafts {
      drafts.get(number) is some(now)
        and if _rest.has(number) { now == listed } else { is_amended(now, listed, number, orders) }
    }

    spec listed = draft
    for at, edit deadline in draft.owed {
      invariant every i in at..draft.owed.size { draft.owed[i] == listed.owed[i] }
      invariant every i in 0..at { obeys(draft.owed[i], listed.owed[i], case, orders) }

      target = Target { case, document: deadline.document, due: deadline.due }
      if by_target.get(target) is some(own) {
        prove own == own_orders(orders, case, deadline)
        deadline = amended(deadline, own)
      } else {
        prove own_orders(orders, case, deadline).size == 0
      }
    }

    prove is_amended(draft, listed, case, orders)
  }

  drafts
}

spec fn is_moved_after(own: [Order], day: Date) -> Bool {
  any order in own { order.ruling is :moved(_) and day < order.entered }
}

// It's the date of the latest move, or the docket's if there's none.
spec fn is_due_date(due: Date, listed: Date, own: [Order]) -> Bool {
  (due == listed and every order in own { order.ruling is not :moved(_) }) or any order in own {
    order.ruling == :moved(due) and not is_moved_after(own, order.entered)
  }
}

// It's the day of the first order that vacates the deadline and that no move follows, if any does.
spec fn is_vacating_day(day: Date?, own: [Order]) -> Bool {
  (day is none or any order in own {
    order.ruling is :vacated and day == order.entered and not is_moved_after(own, order.entered)
  })
    and every order in own {
      if order.ruling is :vacated and not is_moved_after(own, order.entered) {
        day is some(first) and first <= order.entered
      }
    }
}

// It's the day of the last order that accepts a filing, if any does.
spec fn is_accepting_day(day: Date?, own: [Order]) -> Bool {
  (day is none or any order in own { order.ruling is :accepted and day == order.entered })
    and every order in own {
      if order.ruling is :accepted { day is some(last) and order.entered <= last }
    }
}

// `deadline` is what its own orders make of the docket's `listed`.
spec fn follows(deadline: Deadline, listed: Deadline, own: [Order]) -> Bool {
  deadline.document == listed.document
    and deadline.opens == listed.opens
    and deadline.filed_at == listed.filed_at
    and is_due_date(deadline.due, listed.due, own)
    and is_vacating_day(deadline.vacated_on(), own)
    and is_accepting_day(deadline.accepted_on(), own)
}

// The deadline after its own orders, which may be listed in any order.
fn amended(listed: Deadline, own: [Order]) -> Deadline {
  proved require have_their_own_days(own), every order in own { order.target == own[0].target }

  claim follows(result, listed, own)

  var due = listed.due, accepted_on: Date? = none, vacated_on: Date? = none
  in_turn = own.sorted_by(order => order.entered)
  for at, order in in_turn {
    invariant is_due_date(due, listed.due, in_turn[..at])
    invariant is_vacating_day(vacated_on, in_turn[..at])
    invariant is_accepting_day(accepted_on, in_turn[..at])

    match order.ruling {
      :moved(new_due) => {
        due = new_due
        vacated_on = none
      }
      :vacated => vacated_on = vacated_on else order.entered
      :accepted => accepted_on = order.entered
    }
  }

  if accepted_on is none and vacated_on is none { return Deadline { ..listed, due, relief: none } }
  Deadline { ..listed, due, relief: Frozen.of(Relief { accepted_on, vacated_on }) }
}

// The harm to rule out: a deadline is let off with no order for it, or for a filing from after that
// order's day. `deadline` is what became of the row at `at`, whatever has been filed since.
pub proof fn only_its_own_order_lets_a_deadline_off(
  drafts: Map<Text, Draft>,
  orders: [Order],
  number: Text,
  at: Int,
  case: Case,
  deadline: Deadline,
  now: Moment,
) {
  require have_their_own_days(orders), case.deadlines.has(deadline)
  require drafts.has(number), 0 <= at < drafts[number].owed.size
  require drafts[number].owed[at].relief is none

  spec listed = drafts[number].owed[at]
  spec status = deadline.status(case.zone, now)
  claim if apply(drafts, orders) returns after
      and deadline.has_the_terms_of(after[number].owed[at])
      and status is :accepted | :vacated {
    any order in orders {
      order.target.case == number
        and order.target.document == listed.document
        and order.target.due == listed.due
        and (if status is :accepted { order.ruling is :accepted } else { order.ruling is :vacated })
        and if deadline.filed_at is some(filed_at) {
          case.zone.clock_since(order.entered, filed_at) < 24 * 3600 * 1_000_000
        } else {
          status is :vacated
        }
    }
  }
}

// The same orders, listed in any order, give the same deadlines in the same places.
pub proof fn listing_does_not_matter(
  drafts: Map<Text, Draft>,
  one_way: [Order],
  other_way: [Order],
) {
  require have_their_own_days(one_way)
  require every order: Order { one_way.has(order) == other_way.has(order) }

  claim if apply(drafts, one_way) returns a and apply(drafts, other_way) returns b {
    a.keys() == b.keys() and a == b
  }

  if apply(drafts, one_way) returns a and apply(drafts, other_way) returns b {
    prove every case, listed in drafts { a[case] == b[case] } by {
      prove every i in 0..listed.owed.size { a[case].owed[i] == b[case].owed[i] } by {
        outcomes_agree(a[case].owed[i], b[case].owed[i], listed.owed[i], case, one_way, other_way)
      }
    }
  }
}

proof fn outcomes_agree(
  a: Deadline,
  b: Deadline,
  listed: Deadline,
  case: Text,
  one_way: [Order],
  other_way: [Order],
) {
  require have_their_own_days(one_way)
  require every order: Order { one_way.has(order) == other_way.has(order) }
  require obeys(a, listed, case, one_way), obeys(b, listed, case, other_way)

  claim a == b

  ours = own_orders(one_way, case, listed)
  theirs = own_orders(other_way, case, listed)
  prove every order in ours { theirs.has(order) }
  prove every order in theirs { ours.has(order) }
  prove every day: Date { is_moved_after(ours, day) == is_moved_after(theirs, day) }
  prove a.due == b.due
  prove a.vacated_on() == b.vacated_on()
  prove a.accepted_on() == b.accepted_on()
}
