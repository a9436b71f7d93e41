import system { FakeDisk }
import ./samples { drawn }

with Fs, Disk, FileInfo, FileControl = FakeDisk.new()

fn entry(test: Str, picture: Str) -> Entry { Entry { test, history: drawn(picture) } }

fn add_overlapping_batches() {
  add("db", [entry("b", "PP.P"), entry("c", "F")])
  add("db", [entry("a", ".s"), entry("b", "..P.F")])
  add("db", [entry("b", "....P"), entry("d", "P")])
}

fn merged_batches() -> List<Entry> {
  [entry("a", ".s"), entry("b", "PPPPM"), entry("c", "F"), entry("d", "P")]
}

test "streaks are stitched across files" {
  add_overlapping_batches()
  snapshot = open("db")
  for each_entry in merged_batches() { expect snapshot.find(each_entry.test) == each_entry.history }
  expect snapshot.find("bb") is none
  expect snapshot.scan().list() == merged_batches()
}

test "a folder with no sealed file isn't a store" {
  expect open("db") fails NoResults {}
  Fs.files["db/notes.txt"] = []
  expect open("db") fails NoResults {}
}

test "a lost file is reported, and isn't read as builds that weren't run" {
  add_overlapping_batches()
  io.remove("db/000002-000002.streaks")
  expect open("db") fails layout.MissingBatches { span: Span { first: 2, last: 2 } }
}
