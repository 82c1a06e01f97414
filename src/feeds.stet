// Reads the court feeds, all at once, and passes their receipts to the docket.
import cores
import csv
import io
import tasks
import ./docket { Receipt }
import ./rows { BadLine, Name, RowReader }

data ReceiptRow { case: Name, document: Name, filed_at: Moment }
ReceiptRow is csv.Csv

// Input that couldn't be read. With no line, the feed itself failed.
pub data Problem { feed: Text, line: Int?, message: Text }

pub type ProblemList { problems: List<Problem> = [] }

pub fn ProblemList.new() -> ProblemList { ProblemList {} }

fn ProblemList.add(edit self, take problem: Problem) { @problems.push(problem) }

fn ProblemList.all(self) -> List<Problem> { @problems }

pub locked port Problems = ProblemList { add, all }

// A bad line or a failed feed is noted, and doesn't cost any other receipt its place in the ledger.
fn ingest_feed(path: Path) {
  feed = path.display()
  var reader = RowReader()
  io.reader(path).each_line(line => {
    row = reader.read<ReceiptRow>(line) catch e {
      if not reader.has_header { fail e }
      Problems.add(Problem { feed, line: e.line, message: e.message })
      none
    }

    if row is some(ReceiptRow { case, document, filed_at }) {
      docket.ingest(Receipt { case_number: case, document, filed_at })
    }

    _ = tasks.yield_now()  // A long feed mustn't hold up the other tasks on its core.
  }) catch e {
    Problems.add(match e {
      BadLine(bad) => Problem {
        feed,
        line: bad.line,
        message: "{bad.message}, so the feed was skipped",
      }
      io.Error(error) => Problem { feed, line: none, message: "{error.reason}" }
    })
  }
}

// Returns once every feed has ended. Each feed has a task of its own, since a pipe may stay open
// all night, and one that waited for a free core would never be read.
pub fn ingest_all(paths: [Path]) {
  core_count = min(cores.count(), paths.size)
  cores.each(core_count, core => {
    share = List.filled_by(paths.size, at => at).filter(at => at % core_count == core)
    _ = tasks.map(share, at => ingest_feed(paths[at]))
  })
}
