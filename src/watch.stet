// Keeps watch on the feeds that are files. Each is read only once, so a change may hide receipts.
import io
import tasks

// A file that was read to its end, and the length that it had then.
pub data FinishedFile { path: Path, length: Size }

pub type WatchList { files: List<FinishedFile> = [] }

pub fn WatchList.new() -> WatchList { WatchList {} }

fn WatchList.add(edit self, take file: FinishedFile) { @files.push(file) }

fn WatchList.all(self) -> List<FinishedFile> { @files }

pub locked port Watched = WatchList { add, all }

const changed = "the feed changed after it was read"

// A file that can't be examined may have changed too, so that gets a warning of its own.
fn FinishedFile.warning(self) -> Text? {
  stat = io.stat(@path) catch e { return "couldn't tell whether {changed}: {e.reason}" }
  if stat is some(found) and found.kind is :file and found.size == @length { none } else { changed }
}

// Each name of a file that has changed, with its warning. A name that was given twice is here once.
pub fn warnings() -> Set<(Text, Text)> {
  var found = Set<(Text, Text)>()
  for file in Watched.all() {
    _ = tasks.yield_now()  // Looking at many files mustn't hold up the feeds on this core.
    message = file.warning() else continue
    _ = found.add((file.path.display(), message))
  }

  found
}
