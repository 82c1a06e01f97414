// Generated nights, whose ledgers and refusals have to be the model's.
import server/scenarios { CommandResult }
import ../model { Night, Time }
import ./runs { run }

with scenarios

fn run_night(
  night: Night,
  zones_file: Str = model.zones_file(),
  orders: List<model.Order>? = none,
) -> CommandResult {
  orders_file = orders.map(given => night.orders_file(given))
  feed_files = [true, false].map(is_first => night.feed_file(is_first))
  run(
    zones: zones_file.trim_end(),
    docket: night.docket_file().trim_end(),
    orders: orders_file?.trim_end(),
    feeds: feed_files.map(file => file.trim_end()),
    now: night.now_text(),
  )
}

fn ledger_lines(night: Night, orders: List<model.Order>? = none) -> List<Text> {
  result = run_night(night, orders: orders)
  expect result.exit_code == 0
  result.stdout.lines().map(line => line.words().list().join(" "))
}

fn expect_ledger_is_the_models(night: Night) {
  expect ledger_lines(night) == night.ledger()
  expect ledger_lines(Night { ..night, filings: night.filings.reversed() }) == night.ledger()
}

test "any docket's ledger is the model's, with the receipts in either order" (night: Night) {
  expect_ledger_is_the_models(night.without_opens())
}

test "whenever deadlines open, a filing answers only one that it belongs to" (night: Night) {
  expect_ledger_is_the_models(night.without_impossible_rows())
}

test "any orders give the model's ledger, with them and the receipts in either order" (
  drawn: Night,
  drawn_orders: List<model.Order>,
) {
  for night in [drawn.without_opens(), drawn.without_impossible_rows()] {
    orders = night.possible_orders(drawn_orders)
    backward = Night { ..night, filings: night.filings.reversed() }
    expect ledger_lines(night, orders) == night.ledger(orders)
    expect ledger_lines(backward, orders.reversed()) == night.ledger(orders)
  }
}

// Generated nights seldom put this much on one document.
test "any two orders for one of two reports give the model's ledger, whenever they're filed" {
  rulings: List<model.Ruling> = [:moved(0), :moved(2), :vacated, :accepted]
  row = each(0, 1)
  orders: List<model.Order> = [
    model.Order { row, entered: 2, ruling: each(rulings) },
    model.Order { row, entered: 1, ruling: each(rulings) },
  ]

  // These are 00:00 on March 15 and 16, and the second before the 14th, 15th and 16th.
  times = [(1, false), (2, false), (0, true), (1, true), (2, true)].map(
    ((day, is_just_before)) => Time { day, is_by_old_offset: day == 0, is_just_before }
  )
  owed = model.Owed { case: :a, document: :report, due: 0, opens: none }
  for first in times {
    for second in times {
      night = Night {
        courts: [:new_york, :new_york],
        docket: [model.Owed { ..owed, due: 1 }, owed],
        filings: [first, second].map(at => model.Filing {
          case: :a,
          document: :report,
          at,
          is_in_first_feed: true,
        }),
        now: times[0],
      }

      expect ledger_lines(night, orders) == night.ledger(orders)
    }
  }
}

test "orders are refused just if the model's are, and at the same line" (
  drawn: Night,
  orders: List<model.Order>,
) {
  night = drawn.without_impossible_rows()
  if night.docket.is_empty() { return }

  // A repeated day is refused first, so each of the shorter files gives the moves a chance.
  for count in 1..=min(orders.size, 5) {
    some_orders = copy orders[..count]
    result = run_night(night, orders: some_orders)
    if night.refused_order_line(some_orders) is some(line) {
      expect result.exit_code == 2 and result.stdout == ""
      expect result.stderr.starts_with("ledger: orders.csv:{line}: ")
    } else {
      expect result.exit_code == 0
    }
  }
}

test "a docket is refused just if the model's is, and at the same line" (night: Night) {
  result = run_night(night)
  if night.refused_line() is some(line) {
    expect result.exit_code == 2 and result.stdout == ""
    expect result.stderr.starts_with("ledger: docket.csv:{line}: ")
  } else {
    expect result.exit_code == 0
  }
}

test "a docket is refused at its first date that's older than the rule table" (
  drawn: Night,
  start: Time,
) {
  night = drawn.without_impossible_rows()
  result = run_night(night, model.late_zones_file(start))
  if night.docket.find_where(owed => night.is_too_old(owed, start)) is some(at) {
    expect result.exit_code == 2 and result.stdout == ""
    expect result.stderr.starts_with("ledger: docket.csv:{at + 2}: the rule table begins too late")
  } else {
    expect result.exit_code == 0
  }
}

// The rows that show a status, without their filing times.
fn verdicts(ledger: Str) -> List<Text> {
  ledger.lines()
    .filter(line => line.starts_with("a ") or line.starts_with("B "))
    .map(line => { line.words().list().first_items(4).join(" ") })
}

test "what the clocks did before the rule table changes no verdict on a due date that it covers" (
  drawn: Night,
  start: Time,
) {
  night = drawn.without_opens()

  // Each row is tried alone, so that one that's refused doesn't hide the others.
  for owed in Set.of(night.docket) {
    alone = Night { ..night, docket: [owed] }
    result = run_night(alone, model.late_zones_file(start))
    if result.exit_code != 2 {
      expect verdicts(result.stdout) == verdicts(alone.ledger().join("\n"))
    }
  }
}
