// Deals the feeds out to the cores, so that they're all read at once.
import cores
import io
import tasks
import ./feeds { ingest_feed }

// Identifies a pipe, whatever name it's given by, or is none for a file. A feed that can't be
// examined counts as a file, and is reported when it can't be read either.
fn pipe_id(path: Path) -> (Int, Int)? {
  stat = io.stat(path) catch _ { return none }
  if stat is some(found) and found.kind is not :file { (found.device, found.inode) } else { none }
}

// The feeds that one core reads.
type Share { files: List<Path> = [], pipes: List<Path> = [] }

// A pipe may stay open all night, so each has a task of its own. Files take turns, since there may
// be more of them than can be open at once.
fn ingest_together(share: Share) {
  _ = tasks.all(
    () => tasks.map(share.files, max_tasks: 1, ingest_feed),
    () => tasks.map(share.pipes, ingest_feed),
  )
}

// Deals the feeds out to the cores, and returns once they've all ended.
pub fn ingest_all(paths: [Path]) {
  var shares = List.filled(min(cores.count(), paths.size), Share {})
  var dealt_pipes = Set<(Int, Int)>()
  for at, path in paths {
    edit share = shares[at % shares.size]
    if pipe_id(path) is some(id) {
      // Two readers of one pipe would each get only some of its bytes.
      if dealt_pipes.add(id) { share.pipes.push(path) }
    } else {
      share.files.push(path)
    }
  }

  cores.each(shares.size, core => ingest_together(shares[core]))
}
