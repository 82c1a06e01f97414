// The samples, on a simulated machine that may fail. The tests of each rule are in command/.
import server/scenarios { CommandResult, run_command, start_command }
import ./command/runs { run_with_files, samples, tables_given }

with scenarios

const sample_ledger: [u8] = embed "../sample/ledger.txt"
const sample_ledger_with_orders: [u8] = embed "../sample/ledger_with_orders.txt"
const sample_options = "{tables_given} --now 2027-03-15T12:00:00Z"

test "the README's example, with the feeds in either order" {
  feed_names = each("east.csv west.csv", "west.csv east.csv")
  expect run_with_files(samples, "{sample_options} {feed_names}")
    == CommandResult { stdout: sample_ledger.utf8_lossy() }
}

test "the README's example with orders" {
  expect run_with_files(samples, "{sample_options} --orders orders.csv east.csv west.csv")
    == CommandResult { stdout: sample_ledger_with_orders.utf8_lossy() }
}

test "if reads or writes fail, part of a ledger never passes for a whole one" {
  scenarios.run(main, autostart: false, files: samples, () => {
    result = simulate(only: [:error], () => run_command("{sample_options} east.csv west.csv"))
    match result.exit_code {
      0 => expect result.stdout == sample_ledger.utf8_lossy()
      1 => expect result.stdout.contains("Input that couldn't be read")
      2 => expect result.stdout == ""
      else => expect result.exit_code == 3 and result.stderr.contains("the output is incomplete")
    }
  })
}

test "a ledger that can't be written exits with 3" {
  scenarios.run(main, autostart: false, files: samples, () => {
    process = start_command("{tables_given} east.csv")
    process.close_output()
    expect process.wait_for_exit(1m) == 3
  })
}
