// A night's input with few enough values that things clash, and the ledger that it should give.
// The model takes all the receipts at once, and shares no code with the program.
import time { Timestamp }

const march_13 = 20_890 * 86_400  // Times are in seconds since 1970, and this is 00:00 UTC in 2027.

// Offsets are in minutes, and the change is in minutes after `march_13`. In St. John's, the 13th
// ends twice, and in Havana its midnight is skipped.
pub table Court | before: Int | change: Int  | after: Int | rows: (Str, Str) {
  new_york      | -300        | 31 * 60      | -240       | ("-05:00", "-04:00")
  havana        | -300        | 29 * 60      | -240       | ("-05:00", "-04:00")
  st_johns      | -150        | 26 * 60 + 31 | -210       | ("-02:30", "-03:30")
  guam          | 600         | 0            | 600        | ("+10:00", "+10:00")
}

// `listed` is how the docket and the orders spell each name.
pub table CaseName | listed: Str {
  a                | "a"
  b                | "B"
}

pub table Document | listed: Str {
  answer           | "answer"
  report           | "Report"
}

pub type Spelling = as_listed | capitals | small
pub type Day = Int where 0 <= it <= 2  // In days after March 13.

pub data Owed { case: CaseName, document: Document, due: Day, opens: Day? }

// A moment when a day ends by one of a court's two offsets, or the second before.
pub data Time { day: Day, is_by_old_offset: Bool, is_just_before: Bool }

pub data Filing {
  case: CaseName,
  document: Document,
  at: Time,
  is_in_first_feed: Bool,
  case_spelling: Spelling = :as_listed,
  document_spelling: Spelling = :as_listed,
}

pub data Night { courts: [Court; 2], docket: List<Owed>, filings: List<Filing>, now: Time }

pub type Ruling = moved(Day) | vacated | accepted
pub type OrderDay = Int where 0 <= it <= 3
pub type RowNumber = Int where 0 <= it <= 5

// An order names a row of the docket, counting on from the top again if there are too few.
pub data Order { row: RowNumber, entered: OrderDay, ruling: Ruling }

data Receipt { case: CaseName, document: Document, at: Int }

fn Spelling.of(self, listed: Str) -> Text {
  match self {
    :as_listed => copy listed
    :capitals => listed.upper_ascii()
    :small => listed.lower_ascii()
  }
}

fn Filing.names(self) -> (Text, Text) {
  (@case_spelling.of(@case.listed), @document_spelling.of(@document.listed))
}

fn Time.seconds(self, court: Court) -> Int {
  offset = if @is_by_old_offset { court.before } else { court.after }
  march_13 + (@day + 1) * 86_400 - offset * 60 - Int(@is_just_before)
}

fn Court.offset(self, at: Int) -> Int {
  if at < march_13 + @change * 60 { @before } else { @after }
}

fn Court.day(self, at: Int) -> Int { (at + @offset(at) * 60 - march_13) / 86_400 }

fn Court.clock(self, at: Int) -> Text {
  utc(at + @offset(at) * 60).trim_suffix("Z")
    + if @offset(at) == @before { @rows.0 } else { @rows.1 }
}

fn utc(at: Int) -> Text { "{Timestamp.of(Moment.from_seconds(at))}" }

fn date(day: Int) -> Text { "2027-03-{13 + day}" }

// A blank is earlier than any date.
fn Owed.first_day(self) -> Int {
  if @opens is some(day) { day } else { -1 }
}

// Whether the row opens after it's due, or before one that opens earlier is past due.
fn Owed.is_impossible(self, docket: [Owed]) -> Bool {
  @first_day() > @due or docket.any(other => {
    other.case == @case
      and other.document == @document
      and other.first_day() < @first_day() <= other.due
  })
}

// The first line of the docket's file that gets it refused.
pub fn Night.refused_line(self) -> Int? {
  @docket.find_where(owed => owed.is_impossible(@docket)).map(at => at + 2)
}

pub fn Night.without_opens(self) -> Night {
  Night { ..self, docket: @docket.map(owed => Owed { ..owed, opens: none }) }
}

// Leaves out each row that would get the docket refused.
pub fn Night.without_impossible_rows(self) -> Night {
  var docket = List<Owed>()
  for owed in @docket {
    longer = docket + [owed]
    if not longer.any(each => each.is_impossible(longer)) { docket.push(owed) }
  }

  Night { ..self, docket }
}

fn Night.named_by(self, order: Order) -> Owed { @docket[order.row % @docket.size] }

fn Night.orders_for(self, owed: Owed, orders: [Order]) -> List<Order> {
  orders.filter(order => Owed { ..@named_by(order), opens: owed.opens } == owed)
}

fn Night.last_move(self, owed: Owed, orders: [Order]) -> Order? {
  @orders_for(owed, orders)
    .filter(order => order.ruling is :moved(_))
    .sorted_by(order => order.entered)
    .last()
}

fn Night.moved_due(self, owed: Owed, orders: [Order]) -> Day {
  if @last_move(owed, orders)?.ruling is some(:moved(day)) { day } else { owed.due }
}

// The day of the first order that vacates the deadline, and that no later one undoes by a move.
fn Night.vacated_on(self, owed: Owed, orders: [Order]) -> OrderDay? {
  moved_on = @last_move(owed, orders).map(order => Int(order.entered)) else -1
  @orders_for(owed, orders)
    .filter(order => order.ruling is :vacated and order.entered > moved_on)
    .map(order => order.entered)
    .min()
}

// Whether the docket would be refused, if it had the dates as moved.
fn Night.is_impossible_after(self, orders: [Order]) -> Bool {
  moved = @docket.map(owed => Owed { ..owed, due: @moved_due(owed, orders) })
  moved.any(owed => owed.is_impossible(moved))
}

// The line of the orders' file that gets it refused: the first that repeats a deadline's day, or
// else the first move that's final and doesn't fit.
pub fn Night.refused_order_line(self, orders: [Order]) -> Int? {
  for at, order in orders {
    if @orders_for(@named_by(order), orders[..at]).any(other => other.entered == order.entered) {
      return at + 2
    }
  }

  if not @is_impossible_after(orders) { return none }
  at = orders.find_where(order => {
    @last_move(@named_by(order), orders) == order and @is_impossible_after([order])
  }) else panic("some move is to blame")

  at + 2
}

// Leaves out each order that would get the file refused.
pub fn Night.possible_orders(self, drawn: [Order]) -> List<Order> {
  var orders = List<Order>()
  for order in drawn {
    if not @docket.is_empty() and @refused_order_line(orders + [order]) is none {
      orders.push(order)
    }
  }

  orders
}

fn Night.court(self, case: CaseName) -> Court { @courts[Int(case)] }

fn Night.receipt(self, filing: Filing) -> Receipt {
  Receipt {
    case: filing.case,
    document: filing.document,
    at: filing.at.seconds(@court(filing.case)),
  }
}

pub fn Night.now_text(self) -> Text { utc(@now.seconds(@courts[0])) }

pub fn zones_file() -> Text {
  "zone,offset,until\n"
    + Court.all
      .map(court => {
        "{court.name},{court.rows.0},{utc(march_13 + court.change * 60)}\n{court.name},{court.rows.1},\n"
      })
      .join("")
}

// A rule table that knows nothing from before `start`.
pub fn late_zones_file(start: Time) -> Text {
  var file = "zone,offset,from,until\n"
  for court in Court.all {
    from = start.seconds(court)
    change = march_13 + court.change * 60
    if from < change {
      file.add("{court.name},{court.rows.0},{utc(from)},{utc(change)}\n")
    }

    file.add("{court.name},{court.rows.1},{utc(max(from, change))},\n")
  }

  file
}

// Whether either of the row's days begins before that table does, going by its first offset.
pub fn Night.is_too_old(self, owed: Owed, start: Time) -> Bool {
  from = start.seconds(@court(owed.case))
  offset = @court(owed.case).offset(from)
  [owed.due, owed.opens else owed.due].any(day => march_13 + day * 86_400 - offset * 60 < from)
}

pub fn Night.docket_file(self) -> Text {
  "case,zone,document,due,opens\n"
    + @docket
      .map(owed => {
        opens = owed.opens.map(day => date(day)) else ""
        "{owed.case.listed},{@court(owed.case).name},{owed.document.listed},{date(owed.due)},{opens}\n"
      })
      .join("")
}

pub fn Night.orders_file(self, orders: [Order]) -> Text {
  var file = "case,document,due,order,entered,new_due\n"
  for order in orders {
    owed = @named_by(order)
    entered = date(order.entered)
    file.add("{owed.case.listed},{owed.document.listed},{date(owed.due)},")
    file.add(match order.ruling {
      :moved(day) => "moved,{entered},{date(day)}\n"
      :vacated => "vacated,{entered},\n"
      :accepted => "accepted,{entered},\n"
    })
  }

  file
}

pub fn Night.feed_file(self, is_first: Bool) -> Text {
  "case,document,filed_at\n"
    + @filings
      .filter(each => each.is_in_first_feed == is_first)
      .map(each => {
        "{each.names().0},{each.names().1},{utc(@receipt(each).at)}\n"
      })
      .join("")
}

// The deadlines for the receipt's case and document that have the latest opening on or before its
// date.
fn Night.owners(self, receipt: Receipt) -> List<Owed> {
  open = @docket.filter(each => {
    each.case == receipt.case
      and each.document == receipt.document
      and each.first_day() <= @court(receipt.case).day(receipt.at)
  })

  open.filter(each => open.all(other => other.first_day() <= each.first_day()))
}

data Verdict { owed: Owed, due: Day, row: Text, status: Text, filed: Text }

// Takes the case's receipts out of `left`, and judges its deadlines.
fn Night.judge(self, case: CaseName, orders: [Order], edit left: List<Receipt>) -> List<Verdict> {
  court = @court(case)
  var judged = List<Verdict>()
  for owed in @docket
      .filter(each => each.case == case)
      .sorted_by(each => @moved_due(each, orders)) {
    due = @moved_due(owed, orders)
    vacated_on = @vacated_on(owed, orders)
    found = left.find_where(each => {
      @owners(each).has(owed) and not (vacated_on is some(day) and court.day(each.at) > day)
    })

    filed_at = if found is some(at) { some(left.remove(at).at) } else { none }
    status = if filed_at is some(at) and court.day(at) <= due {
      "met"
    } else if filed_at is some(at)
        and @orders_for(owed, orders)
          .any(order => order.ruling is :accepted and court.day(at) <= order.entered) {
      "accepted"
    } else if vacated_on is not none {
      "vacated"
    } else if filed_at is none and court.day(@now.seconds(@courts[0])) <= due {
      "pending"
    } else {
      "missed"
    }

    row = "{case.listed} {owed.document.listed} {date(due)} {status}"
    judged.push(Verdict {
      owed,
      due,
      row,
      status,
      filed: filed_at.map(at => court.clock(at)) else "",
    })
  }

  judged
}

// Of the ways in which the feeds spelled the receipt, the one that sorts first.
fn Night.shown(self, receipt: Receipt) -> (Text, Text) {
  @filings.filter(each => @receipt(each) == receipt).map(each => each.names()).sorted()[0]
}

fn Night.unmatched_line(self, receipt: Receipt, all: [Verdict]) -> Text {
  owed = @docket.filter(each => each.case == receipt.case)
  reason = if owed.is_empty() {
    "unknown case"
  } else if all.any(
    each => each.status == "vacated" and each.filed == "" and @owners(receipt).has(each.owed)
  ) {
    "vacated"
  } else if owed.any(each => each.document == receipt.document) {
    if @owners(receipt).is_empty() { "too early" } else { "already filed" }
  } else {
    "no such deadline"
  }

  "{utc(receipt.at)} {reason} {@shown(receipt).0}, {@shown(receipt).1}"
}

fn Night.order_line(self, order: Order) -> Text {
  owed = @named_by(order)
  "{owed.case.listed} {owed.document.listed} {date(owed.due)} {date(order.entered)} "
    + match order.ruling {
      :moved(day) => "moved to {date(day)}"
      :vacated => "vacated"
      :accepted => "accepted"
    }
}

fn section(title: Str, header: Str, lines: List<Text>) -> List<Text> {
  if lines.is_empty() { [] } else { ["", copy title, copy header] + lines }
}

// The ledger's lines, with one space between cells.
pub fn Night.ledger(self, given: List<Order>? = none) -> List<Text> {
  distinct = Set.of(@filings.map(filing => @receipt(filing))).keys()
  var left = distinct.sorted_by(each => (@court(each.case).day(each.at), each.at))
  orders = given else []
  var all = List<Verdict>(), next = List<Text>()
  for case in Set.of(@docket.map(owed => owed.case)) {
    judged = @judge(case, orders, edit left)
    unmet = judged.filter(each => each.status is "missed" | "pending")
    pending = judged.filter(each => each.status == "pending")
    why_none = if judged.all(each => each.status == "met") { "all met" } else { "nothing due" }
    if unmet.is_empty() { next.push("{case.listed} ({why_none})") }
    for verdict in unmet {
      if unmet.all(other => verdict.due <= other.due)
          or verdict.status == "pending" and pending.all(other => verdict.due <= other.due) {
        next.push(verdict.row)
      }
    }

    all.append(judged)
  }

  totals = ["met", "missed", "pending", "accepted", "vacated"].first_items(
    if given is none { 3 } else { 5 }
  ).map(status => "{all.count(each => each.status == status)} {status}")
  left.sort_by(each => (each.at, @shown(each)))
  repeats = @filings.size - distinct.size
  [
    "Ledger at {@now_text()}",
    "Deadlines: {totals.join(", ")}. Receipts: {left.size} unmatched, {repeats} repeated.",
  ]
    + section(
      "Deadlines",
      "CASE DOCUMENT DUE STATUS FILED",
      all.map(each => copy "{each.row} {each.filed}".trim()),
    )
    + section("Next deadlines", "CASE DOCUMENT DUE STATUS", next)
    + section(
      "Orders",
      "CASE DOCUMENT DUE ENTERED ORDER",
      orders.map(order => @order_line(order)).sorted(),
    )
    + section(
      "Receipts that matched nothing",
      "FILED REASON RECEIPT",
      left.map(each => @unmatched_line(each, all)),
    )
}
