// ledger --zones FILE --docket FILE [--now TIME] FEED...
import cli
import io
import system
import time { Timestamp }
import ./docket { Docket, SharedDocket }
import ./feeds { ProblemList, Problems }
import ./report
import ./rows { BadLine }
import ./tables

type Feeds = List<cli.File> where it.size > 0

// Matches filing receipts to a docket's deadlines, and prints the ledger.
data Options {
  zones: cli.File,   // the rule table, with the columns zone,offset,until
  docket: cli.File,  // the deadlines, with the columns case,zone,document,due
  now: Timestamp?,   // judge deadlines that have no filing at this time, not the present
  feeds: Feeds,      // files or pipes of receipts, with the columns case,document,filed_at
}

Options is cli.Cli { now as "--now TIME", feeds as "FEED" }

type BadTable { message: Text }

fn read_table<T: Owned>(file: cli.File, parse: fn([u8]) -> T fails BadLine) -> T {
  contents = io.reader(file.path()).read_all() catch e { fail BadTable { message: e.unquoted() } }
  parse(contents) catch e {
    fail BadTable { message: "{file.text()}:{e.line}: {e.message}" }
  }
}

fn read_docket(options: Options) -> Docket {
  zones = read_table(options.zones, tables.parse_zones)
  Docket(read_table(options.docket, contents => tables.parse_docket(contents, zones)))
}

fn print_ledger(options: Options) {
  now = options.now.map(given => given.moment()) else Clock.now()
  io.write_stdout(report.ledger(docket.snapshot(), Problems.all(), now))
}

fn main() -> u8 {
  options = cli.read<Options>("ledger") catch e { return cli.report(e) }
  start = read_docket(options) catch e {
    return io.report(2, "ledger: {system.unquoted_line(e.message)}")
  }

  with SharedDocket = start, Problems = ProblemList() {
    feeds.ingest_all(options.feeds.map(feed => feed.path()))
    print_ledger(options) catch e { return io.report(3, "ledger: the output is incomplete: {e}") }
    if Problems.all().is_empty() { return 0 }
    io.report(1, "ledger: some input couldn't be read, so receipts may be missing")
  }
}
