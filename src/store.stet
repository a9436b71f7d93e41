// A folder of sealed files. Any number of them may have results for the same test and build, and
// a test's history is the merge of them all.
//
// Writers take turns by a lock on the folder. A reader holds it just while it opens the files.
import file_changes
import io
import ./history { Entry, History, merge }
import ./layout { Layout, Span }
import ./sealed

pub type NoResults {}

// Seals entries, which are in the order of their tests' names, as the next batch.
pub fn add(folder: Path, take entries: List<Entry>) {
  io.make_folders(folder)
  _lock = io.lock("{folder}/")
  batch = layout.newest_batch(settled_layout(folder).live) + 1
  entries.reverse()
  sealed.write(path_of(folder, Span { first: batch, last: batch }), next: () => entries.pop())
}

pub type Extent = if_due | everything

// Merges the newest files into one. Its name marks them as replaced the moment that it appears,
// so it's safe to stop at any point, and the next merge tidies up.
pub fn compact(folder: Path, extent: Extent) {
  _lock = lock_existing(folder, shared: false)
  live = settled_layout(folder).live
  if live.is_empty() { fail NoResults {} }
  chosen = match extent {
    :if_due => live.last_items(layout.count_to_merge(live.map(span => size_of(folder, span))))
    :everything => live[..]
  }

  if chosen.size > 1 {
    merged = Span { first: chosen[0].first, last: layout.newest_batch(chosen) }
    var entries = open_files(folder, chosen).scan()
    sealed.write(path_of(folder, merged), next: () => entries.next())
  }

  for span in read_layout(folder).replaced { io.remove(path_of(folder, span), durable: false) }
  _ = file_changes.remove_temps(folder)
  io.sync(folder)
}

fn size_of(folder: Path, span: Span) -> Size { io.open(path_of(folder, span)).size() }

fn lock_existing(folder: Path, shared: Bool) -> io.Lock {
  io.lock("{folder}/", shared: shared) catch io.Error { reason: :missing, .. } { fail NoResults {} }
}

// A writer that was killed may have left a file whose name isn't durable yet. That has to be made
// so before anything is built on it.
fn settled_layout(folder: Path) -> Layout {
  io.sync(folder)
  read_layout(folder)
}

fn read_layout(folder: Path) -> Layout {
  layout.arrange(io.list_names(folder).filter_map(name => Span.of_file(name)))
}

fn path_of(folder: Path, span: Span) -> Path { "{folder}/{span.file_name()}" }

// The store as it was at one moment.
pub type Snapshot { readers: List<sealed.Reader> }

pub fn open(folder: Path) -> Snapshot {
  _lock = lock_existing(folder, shared: true)
  live = read_layout(folder).live
  if live.is_empty() { fail NoResults {} }
  open_files(folder, live)
}

fn open_files(folder: Path, spans: [Span]) -> Snapshot {
  Snapshot { readers: spans.map(span => sealed.open(path_of(folder, span))) }
}

// Returns none if no result was ever added for the test.
pub fn Snapshot.find(self, test: Str) -> History? {
  var found: History? = none
  for reader in @readers { include(edit found, reader.find(test) else continue) }
  found
}

fn include(edit merged: History?, take part: History) {
  merged = if merged is some(so_far) { merge(so_far, part) } else { part }
}

// Gives each test's whole history, in the order of their names. `heads` has the entry that each
// reader is at.
pub type Scan { readers: List<sealed.Reader>, heads: List<Entry?> }

pub fn Snapshot.scan(take self) -> Scan {
  var readers = take @readers, heads = List<Entry?>()
  for edit reader in readers { heads.push(reader.next()) }
  Scan { readers, heads }
}

pub Scan is Iterator {
  fn next(edit self) -> Entry? fails io.Error | sealed.Damaged {
    test: Text = try @first_test()
    var merged: History? = none
    for at in 0..@heads.size {
      if @heads[at]?.test != test { continue }
      if replace(edit @heads[at], @readers[at].next()) is some(head) {
        include(edit merged, head.history)
      }
    }

    Entry { test, history: merged else panic("the name came from one of the heads") }
  }
}

fn Scan.first_test(self) -> Str? {
  var first: Str? = none
  for head in @heads {
    entry = head else continue
    if first is not some(test) or entry.test < test { first = entry.test }
  }

  first
}

pub data Summary { files: Int, bytes: Int, tests: Int = 0, streaks: Int = 0 }

// Reads every byte of every file, so it finds any damage.
pub fn Snapshot.check(take self) -> Summary {
  var summary = Summary { files: @readers.size, bytes: @readers.sum(reader => reader.size()) }
  for entry in @scan() {
    summary.tests += 1
    summary.streaks += entry.history.streaks.size
  }

  summary
}
