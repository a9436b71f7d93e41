// A folder of sealed files. Any number of them may have results for the same test and build, and
// a test's history is the merge of them all.
//
// Writers take turns by a lock on the folder. A reader holds it just while it opens the files.
part store_contents

import file_changes
import io
import ./history { Build, Entry, History, merge }
import ./layout { Layout, MergePlan, Span }
import ./marker { Seal }
import ./outcome { Outcome, combine }
import ./sealed { Contents }

pub type NoResults {}

// The file isn't the one that the store had under that name.
pub data Replaced { file: Text }

// Seals entries, which are in the order of their tests' names, as the next batch.
pub fn add(folder: Path, take entries: List<Entry>) {
  claim never uses files except [
    files.read,
    io.make_folders,
    io.lock,
    io.sync,
    sealed.write,
    marker.raise,
  ]
  claim if succeeds { sealed.write returned _ }
  claim before read_layout(_) { has_settled(folder) }

  // It never saves over an earlier batch.
  claim before sealed.write(path, _, _) {
    last read_layout(folder) returned (found, _) and any span: Span {
      span.first == span.last == layout.newest_batch(found.live) + 1
        and path == path_of(folder, span)
    }
  }

  // The batch is marked before it counts as added, but not before it's been saved.
  claim before marker.raise(_, marked, _) { has_sealed(folder, marked) }
  claim if succeeds { has_marked_new_file(folder) }

  // It can't make a replaced file pass for sound.
  claim before marker.raise(_, _, seals) {
    last read_layout(folder) returned (found, marked) and every seal in marked {
      if found.has(seal.span) { seals.has(seal) }
    }
  }

  io.make_folders(folder)
  _lock = io.lock(lock_path(folder))
  (found, marked) = settled_layout(folder)
  batch = layout.next_batch(found.live)
  var seals = seals_for(folder, found.files(), marked)
  span = Span { first: batch, last: batch }
  entries.reverse()
  fingerprint = sealed.write(path_of(folder, span), next: () => entries.pop())
  seals.push(Seal { span, fingerprint })
  marker.raise(folder, batch, seals)
}

pub type Extent = if_due | everything

// Merges the newest files into one. A result that's in two files reads as it does in one, so it's
// safe to stop at any point, and the next merge takes in what's left.
pub fn compact(folder: Path, extent: Extent) {
  claim never uses files except [
    files.read,
    io.lock,
    io.sync,
    sealed.write,
    marker.raise,
    io.remove,
    file_changes.remove_temps,
  ]
  claim before read_layout(_) { has_settled(folder) }

  // The new file has a name of its own, which stands for the files that were opened for it.
  claim before sealed.write(path, _, _) {
    last read_layout(folder) returned (found, _)
      and last open_files(folder, spans) returned _
      and any plan: MergePlan {
        found.allows(plan) and spans == plan.sources and path == path_of(folder, plan.target)
      }
  }

  // A name is no evidence of what's in a file. So one only goes once it's been read into a new one.
  claim before io.remove(path, _) {
    sealed.write returned _
      and sealed.write never failed
      and last open_files(folder, spans) returned _
      and any span in spans { path == path_of(folder, span) }
  }

  // The marker is never ahead of the files, nor behind one that has become the only copy.
  claim before marker.raise(_, marked, _) {
    has_sealed(folder, marked)
      or (last read_layout(folder) returned (found, _)
        and marked == layout.newest_batch(found.live))
  }

  claim before io.remove(_, _) { has_marked_new_file(folder) }
  claim if succeeds { marker.raise(folder, _) returned _ }

  // A replaced file is never merged, and one that's spared keeps its seal.
  claim before open_files(_, spans, seals) {
    last read_layout(folder) returned (_, marked) and every seal in marked {
      if spans.has(seal.span) { seals.has(seal) }
    }
  }

  claim before marker.raise(_, _, seals) {
    last read_layout(folder) returned (found, marked) and every seal in marked {
      if found.has(seal.span) and not seals.has(seal) {
        last open_files(folder, spans) returned _ and spans.has(seal.span)
      }
    }
  }

  _lock = lock_existing(folder, shared: false)
  (found, marked) = settled_layout(folder)
  if found.live.is_empty() { fail NoResults {} }
  count = match extent {
    :if_due => layout.count_to_merge(found.live.map(span => size_of(folder, span)))
    :everything => found.live.size
  }

  var batch = layout.newest_batch(found.live), seals = seals_for(folder, found.files(), marked)
  if found.plan_merge(count) is some(plan) {
    var entries = open_files(folder, plan.sources, seals).scan()

    // If the marker still had a lost file of the same name, a kill could leave the new one looking
    // replaced.
    marker.raise(folder, batch, seals)
    fingerprint = sealed.write(path_of(folder, plan.target), next: () => entries.next())
    batch = plan.target.last
    seals.push(Seal { span: plan.target, fingerprint })

    // The sources stay in the marker until their removal has been synced.
    marker.raise(folder, batch, seals)
    for span in plan.sources { io.remove(path_of(folder, span), durable: false) }
    seals.retain(seal => not plan.sources.has(seal.span))
  } else if extent == :everything {
    // There's nothing to merge, but success still has to mean that the store is sound.
    _ = open_files(folder, found.files(), seals).check()
  }

  _ = file_changes.remove_temps(folder)
  io.sync(folder)
  marker.raise(folder, batch, seals)
}

// A file that's marked keeps its seal, whatever is under its name now. Any other is taken as it is,
// unless it's too damaged to have a fingerprint.
fn seals_for(folder: Path, files: [Span], marked: [Seal]) -> List<Seal> {
  claim if succeeds {
    every seal in marked {
      if files.has(seal.span) { result.has(seal) }
    }
  }

  var seals = marked.filter(seal => files.has(seal.span))
  for span in files {
    if marked.any(seal => seal.span == span) { continue }
    reader = sealed.open(path_of(folder, span)) catch sealed.Damaged(_) { continue }
    seals.push(Seal { span, fingerprint: reader.fingerprint })
  }

  seals
}

fn size_of(folder: Path, span: Span) -> Size { io.open(path_of(folder, span)).size() }

// Without the slash, locking a missing folder would make a file in its place.
fn lock_path(folder: Path) -> Path { "{folder}/" }

fn lock_existing(folder: Path, shared: Bool) -> io.Lock {
  io.lock(lock_path(folder), shared: shared) catch io.Error { reason: :missing, .. } {
    fail NoResults {}
  }
}

// A writer that was killed may have left a file whose name isn't durable yet. That has to be made
// so before anything is built on it.
fn settled_layout(folder: Path) -> (Layout, List<Seal>) {
  io.sync(folder)
  read_layout(folder)
}

spec fn has_settled(folder: Path) -> Bool {
  io.lock(lock_path(folder), shared: false) returned _
    and after io.lock(_, _, _) returned _ { io.sync(folder) returned _ }
}

// A file that ends with this batch has been saved.
spec fn has_sealed(folder: Path, batch: Int) -> Bool {
  last sealed.write(path, _, _) returned _
    and any span: Span { span.last == batch and path == path_of(folder, span) }
}

spec fn has_marked_new_file(folder: Path) -> Bool {
  last marker.raise(folder, marked, seals) returned _
    and has_sealed(folder, marked)
    and last sealed.write(path, _, _) returned fingerprint
    and any seal in seals {
      path == path_of(folder, seal.span) and seal.fingerprint == fingerprint
    }
}

// Also returns the marker's seals.
fn read_layout(folder: Path) -> (Layout, List<Seal>) {
  // No sealed file in the folder is overlooked.
  claim if succeeds {
    last io.list_names(folder) returned names and every name in names {
      if Span.of_file(name) returns some(span) { result.0.has(span) }
    }
  }

  claim if succeeds { result.0.is_whole() }
  claim if succeeds { reaches_marker(folder, result.0) }
  claim if succeeds {
    last marker.load(folder) returned marked and result.1 == marked.seals
  }

  // The live files are really there, and are never taken for covered ones.
  claim if succeeds {
    last io.list_names(folder) returned names and every span in result.0.live {
      names.has(span.file_name()) and not result.0.covered.has(span)
    }
  }

  files = io.list_names(folder).filter_map(name => Span.of_file(name))
  marked = marker.load(folder)
  (layout.arrange(files, marked.batch), marked.seals)
}

spec fn reaches_marker(folder: Path, found: Layout) -> Bool {
  last marker.load(folder) returned marked and marked.batch <= layout.newest_batch(found.live)
}

fn path_of(folder: Path, span: Span) -> Path { "{folder}/{span.file_name()}" }

// The store as it was at one moment. The last `covered_count` readers are those of covered files.
pub type Snapshot { readers: List<sealed.Reader>, covered_count: Size = 0 }
  claim @covered_count <= @readers.size

pub fn open(folder: Path) -> Snapshot {
  claim before read_layout(_) { io.lock(lock_path(folder)) returned _ }

  // A query reads every sealed file in the folder.
  claim before open_files(_, spans) {
    last io.list_names(folder) returned names and every name in names {
      if Span.of_file(name) returns some(span) { spans.has(span) }
    }
  }

  claim if succeeds {
    last read_layout(folder) returned (found, _) and reaches_marker(folder, found)
  }

  // It never answers from a file that the marker has another fingerprint for.
  claim before open_files(_, _, seals) {
    last marker.load(folder) returned marked and seals == marked.seals
  }

  claim if succeeds {
    last marker.load(folder) returned marked
      and last open_files(folder, spans) returned _
      and match_seals(result.readers, spans, marked.seals)
  }

  _lock = lock_existing(folder, shared: true)
  (found, marked) = read_layout(folder)
  if found.live.is_empty() { fail NoResults {} }
  Snapshot { ..open_files(folder, found.files(), marked), covered_count: found.covered.size }
}

fn open_files(folder: Path, spans: [Span], seals: [Seal]) -> Snapshot {
  claim never uses files except [files.read]
  claim if succeeds { are_named(result.readers, folder, spans) }
  claim if succeeds { match_seals(result.readers, spans, seals) }
  claim every files: List<Contents> {
    if are_saved(files, folder, spans) and are_expected(files, spans, seals) {
      fails io.Error or (succeeds and are_at_start(result.readers, files))
    }
  }

  var readers = List<sealed.Reader>()
  for at, span in spans {
    invariant every files: List<Contents> {
      if are_saved(files, folder, spans) { are_at_start(readers, files[..at]) }
    }

    path = path_of(folder, span)
    reader = sealed.open(path)
    if seals.any(seal => seal.span == span and seal.fingerprint != reader.fingerprint) {
      fail Replaced { file: path.display() }
    }

    readers.push(reader)
  }

  Snapshot { readers }
}

// Returns none if no result was ever added for the test.
pub fn Snapshot.find(self, test: Str) -> History? {
  claim never uses files except [files.read]
  claim every files: List<Contents> {
    if are_for(@readers, files) and are_intact(@readers, files) {
      fails io.Error or (succeeds and is_whole_history(result, files, test))
    }
  }

  var found: History? = none
  for at, reader in @readers {
    invariant every files: List<Contents> {
      if are_for(@readers, files) and are_intact(@readers, files) {
        is_whole_history(found, files[..at], test)
      }
    }

    include(edit found, reader.find(test) else continue)
  }

  found
}

fn include(edit merged: History?, take part: History) {
  claim merged is not none
  claim every build: Build {
    outcome_in(merged, build) == combine(outcome_in(old merged, build), (old part).at(build))
  }

  merged = if merged is some(so_far) { merge(so_far, part) } else { part }
}

// Gives each test's whole history, in the order of their names. `heads` has the entry that each
// reader is at.
pub type Scan { readers: List<sealed.Reader>, heads: List<Entry?> }
  claim @heads.size == @readers.size

pub fn Snapshot.scan(take self) -> Scan {
  claim never uses files except [files.read]
  claim if succeeds { have_same_names(result.readers, old @readers) }
  claim every files: List<Contents> {
    if are_at_start(old @readers, files) and are_intact(old @readers, files) {
      fails io.Error or (succeeds and result.is_after(files, ""))
    }
  }

  var readers = take @readers, heads = List<Entry?>()
  for at in 0..readers.size {
    invariant heads.size == at and have_same_names(readers, old @readers)
    invariant every files: List<Contents> {
      if are_at_start(old @readers, files) and are_intact(old @readers, files) {
        every i in 0..files.size {
          if i < at {
            is_head_after(heads[i], readers[i], files[i], "")
          } else {
            readers[i].is_at(files[i], 0)
          }
        }
      }
    }

    heads.push(readers[at].next())
  }

  Scan { readers, heads }
}

pub Scan is Iterator {
  fn next(edit self) -> Entry? fails io.Error | sealed.Damaged {
    claim never uses files except [files.read]
    claim have_same_names(@readers, old @readers)
    claim every files: List<Contents> {
      every done: Text {
        if (old self).is_after(files, done) and are_intact(old @readers, files) {
          fails io.Error
            or (succeeds
              and is_next_entry(result, files, done)
              and @is_after(files, if result is some(entry) { entry.test } else { done }))
        }
      }
    }

    test: Text = try @first_test()
    prove every files: List<Contents> {
      every done: Text {
        if @is_after(files, done) {
          done < test
            and @is_from(files, test)
            and none_between(files, done, test)
            and any file in files { file.history_of(test) is not none }
        }
      }
    }

    var merged: History? = none
    for at in 0..@heads.size {
      invariant @heads.size == @readers.size and have_same_names(@readers, old @readers)
      invariant every files: List<Contents> {
        if (old self).is_from(files, test) and are_intact(old @readers, files) {
          is_whole_history(merged, files[..at], test)
            and (every i in 0..at { is_head_after(@heads[i], @readers[i], files[i], test) })
            and every i in at..files.size { is_head_from(@heads[i], @readers[i], files[i], test) }
        }
      }

      include(edit merged, take_test(edit @heads[at], edit @readers[at], test) else continue)
    }

    Entry { test, history: merged else panic("the name came from one of the heads") }
  }
}

// Whether any result was added for the test, wherever the scan has got to.
pub fn Scan.has(edit self, test: Str) -> Bool {
  claim never uses files except [files.read]
  claim have_same_names(@readers, old @readers)
  claim every files: List<Contents> {
    every done: Text {
      if (old self).is_after(files, done) and are_intact(old @readers, files) {
        fails io.Error
          or (succeeds
            and @is_after(files, done)
            and result == any file in files { file.history_of(test) is not none })
      }
    }
  }

  for at in 0..@readers.size {
    invariant have_same_names(@readers, old @readers)
    invariant every files: List<Contents> {
      every done: Text {
        if (old self).is_after(files, done) and are_intact(old @readers, files) {
          @is_after(files, done) and every file in files[..at] { file.history_of(test) is none }
        }
      }
    }

    if @readers[at].has(test) { return true }
  }

  false
}

// Moves a reader past `test`, and returns its history if the file has one.
inline fn take_test(edit head: Entry?, edit reader: sealed.Reader, test: Str) -> History? {
  claim reader.name() == (old reader).name()
  claim every file: Contents {
    if is_head_from(old head, old reader, file, test) and sealed.holds(reader.name(), file) {
      fails io.Error
        or (succeeds
          and result == file.history_of(test)
          and is_head_after(head, reader, file, test))
    }
  }

  if head?.test != test { return none }
  (try replace(edit head, reader.next())).history
}

fn Scan.first_test(self) -> Str? {
  claim if result is some(test) {
    any head in @heads { head?.test == test }
  }

  claim every head in @heads {
    if head is some(entry) { result is some(test) and test <= entry.test }
  }

  var first: Str? = none
  for head in @heads {
    entry = head else continue
    if first is not some(test) or entry.test < test { first = entry.test }
  }

  first
}

pub data Summary { files: Int, bytes: Int, tests: Int = 0, streaks: Int = 0 }

// Reads every byte of every file, so it finds any damage. The files that are covered don't add to
// the store's size, since the next add or merge takes them in.
pub fn Snapshot.check(take self) -> Summary {
  live = @readers[..@readers.size - @covered_count]
  bytes = Int.of(live.sum(reader => i128(reader.size()))) else panic("no store has 2^63 bytes")
  var summary = Summary { files: live.size, bytes }
  for entry in @scan() {
    summary.tests += 1
    summary.streaks = summary.streaks.checked_add(entry.history.streaks.size)
      else panic("no store has 2^63 streaks")
  }

  summary
}
