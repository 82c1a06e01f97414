// ledger --zones FILE --docket FILE [--orders FILE] [--now TIME] [--every DURATION] FEED...
import cli
import io
import system
import tasks
import time { Timestamp }
import ./dealing
import ./docket { Docket, SharedDocket }
import ./docket_table
import ./drafts { cases_of }
import ./orders { Order }
import ./problems { ProblemList, Problems }
import ./report
import ./rows { BadLine }
import ./rule_table
import ./watch { WatchList, Watched }

// Nothing marks a deadline without also advancing its case.
claim never uses SharedDocket.mark except [docket.ingest]

type Feeds = List<cli.File> where it.size > 0
type Interval = Duration where it > 0s, "has to be longer than 0s"

// Matches filing receipts to a docket's deadlines, and prints the ledger.
data Options {
  zones: cli.File,      // the rule table, with the columns zone,offset,until[,from]
  docket: cli.File,     // the deadlines, with the columns case,zone,document,due[,opens]
  orders: cli.File?,    // court orders, with the columns case,document,due,order,entered,new_due
  now: Timestamp?,      // judge deadlines that have no filing at this time, not the present
  interval: Interval?,  // also print the ledger this often, such as 10m, while feeds are open
  feeds: Feeds,         // files or pipes of receipts, with the columns case,document,filed_at
}

Options is cli.Cli {
  now as "--now TIME", interval as "--every DURATION", feeds as "FEED"
}

type BadTable { message: Text }

fn read_table<T: Owned>(file: cli.File, parse: fn([u8]) -> T fails BadLine) -> T {
  contents = io.reader(file.path()).read_all() catch e { fail BadTable { message: e.unquoted() } }
  parse(contents) catch e {
    fail BadTable { message: "{file.text()}:{e.line}: {e.message}" }
  }
}

// Returns the docket with the orders applied, and the orders if a file of them was given.
fn read_docket(options: Options) -> (Docket, List<Order>?) {
  zones = read_table(options.zones, rule_table.parse_zones)
  drafts = read_table(options.docket, contents => docket_table.parse_docket(contents, zones))
  file = options.orders else return (Docket(cases_of(drafts)), none)
  court_orders = read_table(file, contents => orders.parse_orders(contents, drafts))
  (Docket(cases_of(orders.apply(drafts, court_orders))), court_orders)
}

// Returns whether the ledger lists input that couldn't be read. Ends the program if the output
// fails, since there's then no point in reading the feeds.
fn print_ledger(options: Options, court_orders: List<Order>?, ending: Str) -> Bool {
  now = options.now.map(given => given.moment()) else Clock.now()
  snapshot = docket.snapshot()
  unread = problems.current()
  io.write_stdout(report.ledger(snapshot, court_orders, unread, now) + ending) catch e {
    tasks.quit(io.report(3, "ledger: the output is incomplete: {e}"))
  }

  not unread.is_empty()
}

fn print_now_and_then(options: Options, court_orders: List<Order>?) {
  while tasks.sleep(options.interval else forever) is :woke {
    // The end of the feeds cancels this task, and mustn't spoil a ledger that it has begun.
    _ = tasks.uncanceled(forever, () => print_ledger(options, court_orders, ending: "\n"))
  }
}

fn main() -> u8 {
  options = cli.read<Options>("ledger", reject_repeats: true) catch e { return cli.report(e) }
  (start, court_orders) = read_docket(options) catch e {
    return io.report(2, "ledger: {system.unquoted_line(e.message)}")
  }

  with SharedDocket = start, Problems = ProblemList(), Watched = WatchList() {
    paths = options.feeds.map(feed => feed.path())
    tasks.cancel_when(
      () => dealing.ingest_all(paths),
      () => print_now_and_then(options, court_orders),
    )
    has_problems = print_ledger(options, court_orders, ending: "")
    if not has_problems { return 0 }
    io.report(1, "ledger: some input couldn't be read, so receipts may be missing")
  }
}
