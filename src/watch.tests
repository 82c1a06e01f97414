import system { FakeDisk }
import ./feeds { header, read_feeds }

with Fs, Disk, FileInfo, FileControl = FakeDisk.new()

// What a ledger would list if `change` came after the feed was read.
fn problems_after(contents: Str, change: fn()) -> List<Text> {
  (_, listed) = read_feeds([contents], change)
  listed.map(each => "{each.line else 0}: {each.message}")
}

test "a file that's read to its end is watched, even if it's empty, and one that's skipped isn't" {
  expect problems_after(header, () => {}) == []
  expect problems_after(header, () => io.remove("a")) == ["0: {changed}"]
  expect problems_after("", () => io.save("a", header)) == ["0: the feed is empty", "0: {changed}"]
  expect problems_after("no header\n", () => io.save("a", header))
    == ["1: expected a header with the columns case,document,filed_at, so the feed was skipped"]
}

test "a file that can't be examined any more is warned of" {
  expect problems_after(header, () => { Fs.denied = ["a"] })
    == ["0: couldn't tell whether {changed}: access is denied"]
}
