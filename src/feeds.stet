// Reads one court feed, and passes its receipts to the docket.
import csv
import io
import tasks
import ./docket { Receipt }
import ./problems { Problem, Problems }
import ./rows { BadLine, Name, RowReader }
import ./watch { FinishedFile, Watched }

data ReceiptRow { case: Name, document: Name, filed_at: Moment }
ReceiptRow is csv.Csv

const cut_short = "the line has no ending, so it may have been cut short"

// Any part of a name could pass for a whole one.
fn can_hide_a_cut(last_column: Str) -> Bool { last_column is "case" | "document" }

// Passes on the feed's receipts, and notes its bad lines. Fails if it can't read any further.
fn ingest_lines(feed: Str, take input: io.Reader) {
  var reader = RowReader()
  loop {
    start = input.position()
    line = input.read_line() else break
    row = reader.read<ReceiptRow>(line) catch e {
      if not reader.has_header { fail e }
      Problems.add(Problem { feed, line: e.line, message: e.message })
      none
    }

    if row is some(ReceiptRow { case, document, filed_at }) {
      has_ending = input.position() - start > line.size
      if not has_ending and can_hide_a_cut(reader.last_column()) {
        Problems.add(Problem { feed, line: reader.line, message: cut_short })
      } else {
        docket.ingest(Receipt { case_number: case, document, filed_at })
      }
    }

    _ = tasks.yield_now()  // A long feed mustn't hold up the other tasks on its core.
  }

  if not reader.has_header {
    Problems.add(Problem { feed, line: none, message: "the feed is empty" })
  }
}

// A bad line or a failed feed is noted, and doesn't cost any other receipt its place in the ledger.
pub fn ingest_feed(path: Path) {
  feed = path.display()
  {
    input = io.reader(path)
    length = input.size()  // Reading stops there, even if the file grows. A pipe has none.
    ingest_lines(feed, input)
    if length is some(size) { Watched.add(FinishedFile { path, length: size }) }
  } catch e {
    Problems.add(match e {
      BadLine(bad) => Problem {
        feed,
        line: bad.line,
        message: "{bad.message}, so the feed was skipped",
      }
      io.Error(error) => Problem { feed, line: none, message: "{error.reason}" }
    })
  }
}
