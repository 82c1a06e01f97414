// What a ledger lists under "Input that couldn't be read".
import ./watch

// With no line, it's about the whole feed.
pub data Problem { feed: Text, line: Int?, message: Text }

// The problems that reading has found. They're private, so that no ledger or exit code can go by
// them alone, and leave out the files that have changed.
pub type ProblemList { found: List<Problem> = [] }

pub fn ProblemList.new() -> ProblemList { ProblemList {} }

fn ProblemList.add(edit self, take problem: Problem) { @found.push(problem) }

fn ProblemList.snapshot(self) -> ProblemList { self }

pub locked port Problems = ProblemList { add, snapshot }

// The problems that reading has found, and then the files that have changed since.
pub fn current() -> List<Problem> {
  changes = watch.warnings().map(((feed, message)) => Problem { feed, line: none, message })
  Problems.snapshot().found + changes
}
