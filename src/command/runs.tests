// Runs the real main on a simulated machine. The tests beside this file are grouped by rule.
import server/scenarios { CommandResult, run_command }
import ../main

pub const samples = embed "../../sample/"

pub const new_york = """
  zone,offset,until
  NY,-05:00,2027-03-14T07:00:00Z
  NY,-04:00,2027-11-07T06:00:00Z
  """

pub const tables_given = "--zones zones.csv --docket docket.csv"

// Runs a command line on a machine that has just these files, byte for byte.
pub fn run_with_files(files: [(Str, [u8])], arguments: Str) -> CommandResult {
  var result = CommandResult {}
  scenarios.run(main.main, autostart: false, files: files, () => {
    result = run_command(arguments)
  })

  result
}

// Saves each table with a last line ending, and runs the command on them all. The files are
// zones.csv, docket.csv, orders.csv, and feed1.csv and so on.
pub fn run(
  zones: Str = new_york,
  docket: Str,
  orders: Str? = none,
  feeds: [Str] = ["case,document,filed_at"],
  now: Str = "2027-03-15T12:00:00Z",
) -> CommandResult {
  var files: List<(Text, Text)> = [("zones.csv", "{zones}\n"), ("docket.csv", "{docket}\n")]
  var arguments = "{tables_given} --now {now}"
  if orders is some(table) {
    files.push(("orders.csv", "{table}\n"))
    arguments.add(" --orders orders.csv")
  }

  for at, feed in feeds {
    files.push(("feed{at + 1}.csv", "{feed}\n"))
    arguments.add(" feed{at + 1}.csv")
  }

  run_with_files(files.map(((name, contents)) => (name[..], contents.bytes)), arguments)
}

pub fn ledger(lines: Str) -> CommandResult { CommandResult { stdout: "{lines}\n" } }

pub fn refusal(message: Str) -> CommandResult {
  CommandResult { exit_code: 2, stderr: "ledger: {message}\n" }
}
