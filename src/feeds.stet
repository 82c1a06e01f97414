// Reads the court feeds, all at once, and passes their receipts to the docket.
import cores
import csv
import io
import tasks
import ./docket { Receipt }
import ./rows { BadLine, Name, RowReader }

data ReceiptRow { case: Name, document: Name, filed_at: Moment }
ReceiptRow is csv.Csv

// Input that couldn't be read. With no line, the feed itself failed.
pub data Problem { feed: Text, line: Int?, message: Text }

// A file that was read to its end. It becomes a problem if it doesn't keep that length.
data FinishedFile { path: Path, length: Size }

pub type ProblemList { problems: List<Problem> = [], finished: List<FinishedFile> = [] }

pub fn ProblemList.new() -> ProblemList { ProblemList {} }

fn ProblemList.add(edit self, take problem: Problem) { @problems.push(problem) }

fn ProblemList.all(self) -> List<Problem> { @problems }

fn ProblemList.watch(edit self, take file: FinishedFile) { @finished.push(file) }

fn ProblemList.watched(self) -> List<FinishedFile> { @finished }

pub locked port Problems = ProblemList { add, all, watch, watched }

const changed = "the feed changed after it was read"

// A file that can't be examined may have changed too, so that gets a warning of its own.
fn FinishedFile.warning(self) -> Text? {
  stat = io.stat(@path) catch e { return "couldn't tell whether {changed}: {e.reason}" }
  if stat is some(found) and found.kind is :file and found.size == @length { none } else { changed }
}

// What a ledger has to list now: the problems that reading found, and the files that have changed
// since. A file that was given twice by one name is listed as changed only once.
pub fn current_problems() -> List<Problem> {
  var changes = Set<Problem>()
  for file in Problems.watched() {
    _ = tasks.yield_now()  // Looking at many files mustn't hold up the feeds on this core.
    message = file.warning() else continue
    _ = changes.add(Problem { feed: file.path.display(), line: none, message })
  }

  Problems.all() + changes.keys()
}

const cut_short = "the line has no ending, so it may have been cut short"

// Any part of a name could pass for a whole one.
fn can_hide_a_cut(last_column: Str) -> Bool { last_column is "case" | "document" }

// Passes on the feed's receipts, and notes its bad lines. Fails if it can't read any further.
fn ingest_lines(feed: Str, take input: io.Reader) {
  var reader = RowReader()
  loop {
    start = input.position()
    line = input.read_line() else break
    row = reader.read<ReceiptRow>(line) catch e {
      if not reader.has_header { fail e }
      Problems.add(Problem { feed, line: e.line, message: e.message })
      none
    }

    if row is some(ReceiptRow { case, document, filed_at }) {
      has_ending = input.position() - start > line.size
      if not has_ending and can_hide_a_cut(reader.last_column()) {
        Problems.add(Problem { feed, line: reader.line, message: cut_short })
      } else {
        docket.ingest(Receipt { case_number: case, document, filed_at })
      }
    }

    _ = tasks.yield_now()  // A long feed mustn't hold up the other tasks on its core.
  }

  if not reader.has_header {
    Problems.add(Problem { feed, line: none, message: "the feed is empty" })
  }
}

// A bad line or a failed feed is noted, and doesn't cost any other receipt its place in the ledger.
fn ingest_feed(path: Path) {
  feed = path.display()
  {
    input = io.reader(path)
    length = input.size()  // Reading stops there, even if the file grows. A pipe has none.
    ingest_lines(feed, input)
    if length is some(size) { Problems.watch(FinishedFile { path, length: size }) }
  } catch e {
    Problems.add(match e {
      BadLine(bad) => Problem {
        feed,
        line: bad.line,
        message: "{bad.message}, so the feed was skipped",
      }
      io.Error(error) => Problem { feed, line: none, message: "{error.reason}" }
    })
  }
}

// Identifies a pipe, whatever name it's given by, or is none for a file. A feed that can't be
// examined counts as a file, and is reported when it can't be read either.
fn pipe_id(path: Path) -> (Int, Int)? {
  stat = io.stat(path) catch _ { return none }
  if stat is some(found) and found.kind is not :file { (found.device, found.inode) } else { none }
}

// The feeds that one core reads.
type Share { files: List<Path> = [], pipes: List<Path> = [] }

// A pipe may stay open all night, so each has a task of its own. Files take turns, since there may
// be more of them than can be open at once.
fn ingest_together(share: Share) {
  _ = tasks.all(
    () => tasks.map(share.files, max_tasks: 1, ingest_feed),
    () => tasks.map(share.pipes, ingest_feed),
  )
}

// Deals the feeds out to the cores, and returns once they've all ended.
pub fn ingest_all(paths: [Path]) {
  var shares = List.filled(min(cores.count(), paths.size), Share {})
  var dealt_pipes = Set<(Int, Int)>()
  for at, path in paths {
    edit share = shares[at % shares.size]
    if pipe_id(path) is some(id) {
      // Two readers of one pipe would each get only some of its bytes.
      if dealt_pipes.add(id) { share.pipes.push(path) }
    } else {
      share.files.push(path)
    }
  }

  cores.each(shares.size, core => ingest_together(shares[core]))
}
