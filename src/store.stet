// A folder of sealed files. Any number of them may have results for the same test and build, and
// a test's history is the merge of them all.
//
// Writers take turns by a lock on the folder. A reader holds it just while it opens the files.
import file_changes
import io
import ./history { Entry }
import ./layout { Layout, MergePlan, Span }
import ./marker { Marker, Seal }
import ./sealed { Contents }
import ./snapshot { Snapshot, are_at_start }

pub type NoResults {}

// The file isn't the one that the store had under that name.
pub data Replaced { file: Text }

// Seals entries, which are in the order of their tests' names, as the next batch.
pub fn add(folder: Path, take entries: List<Entry>) {
  claim never uses files except [
    files.read,
    io.make_folders,
    io.lock,
    io.sync,
    sealed.write,
    marker.raise,
  ]
  claim if succeeds { sealed.write returned _ }
  claim before read_layout(_) { has_settled(folder) }

  // It never saves over an earlier batch.
  claim before sealed.write(path, _, _) {
    last read_layout(folder) returned (found, _) and any span: Span {
      span.first == span.last == layout.newest_batch(found.live) + 1
        and path == path_of(folder, span)
    }
  }

  // The batch is marked before it counts as added, but not before it's been saved.
  claim before marker.raise(_, wanted) { has_sealed(folder, wanted.batch) }
  claim if succeeds { has_marked_new_file(folder) }

  // It can't make a replaced file pass for sound.
  claim before marker.raise(_, wanted) {
    last read_layout(folder) returned (found, marked) and every seal in marked {
      if found.has(seal.span) { wanted.seals.has(seal) }
    }
  }

  io.make_folders(folder)
  _lock = io.lock(lock_path(folder))
  (found, marked) = settled_layout(folder)
  batch = layout.next_batch(found.live)
  current = marker_for(folder, found, marked)
  span = Span { first: batch, last: batch }
  entries.reverse()
  fingerprint = sealed.write(path_of(folder, span), next: () => entries.pop())
  marker.raise(folder, current.with_newest(span, fingerprint))
}

pub type Extent = if_due | everything

// Merges the newest files into one. A result that's in two files reads as it does in one, so it's
// safe to stop at any point, and the next merge takes in what's left.
pub fn compact(folder: Path, extent: Extent) {
  claim never uses files except [
    files.read,
    io.lock,
    io.sync,
    sealed.write,
    marker.raise,
    io.remove,
    file_changes.remove_temps,
  ]
  claim before read_layout(_) { has_settled(folder) }

  // The new file has a name of its own, which stands for the files that were opened for it.
  claim before sealed.write(path, _, _) {
    last read_layout(folder) returned (found, _)
      and last open_files(folder, spans) returned _
      and any plan: MergePlan {
        found.allows(plan) and spans == plan.sources and path == path_of(folder, plan.target)
      }
  }

  // A name is no evidence of what's in a file. So one only goes once it's been read into a new one.
  claim before io.remove(path, _) {
    sealed.write returned _
      and sealed.write never failed
      and last open_files(folder, spans) returned _
      and any span in spans { path == path_of(folder, span) }
  }

  // The marker is never ahead of the files, nor behind one that has become the only copy.
  claim before marker.raise(_, wanted) {
    has_sealed(folder, wanted.batch)
      or (last read_layout(folder) returned (found, _)
        and wanted.batch == layout.newest_batch(found.live))
  }

  claim before io.remove(_, _) { has_marked_new_file(folder) }
  claim if succeeds { marker.raise(folder, _) returned _ }

  // A replaced file is never merged, and one that's spared keeps its seal.
  claim before open_files(_, spans, seals) {
    last read_layout(folder) returned (_, marked) and every seal in marked {
      if spans.has(seal.span) { seals.has(seal) }
    }
  }

  claim before marker.raise(_, wanted) {
    last read_layout(folder) returned (found, marked) and every seal in marked {
      if found.has(seal.span) and not wanted.seals.has(seal) {
        last open_files(folder, spans) returned _ and spans.has(seal.span)
      }
    }
  }

  _lock = lock_existing(folder, shared: false)
  (found, marked) = settled_layout(folder)
  if found.live.is_empty() { fail NoResults {} }
  count = count_to_merge(folder, found.live, extent)
  current = marker_for(folder, found, marked)
  if extent == :everything { check_lone_file(folder, found.files(), current) }
  remaining = match found.plan_merge(count) {
    some(plan) => merge_files(folder, plan, current)
    none => current
  }

  clear_up(folder, remaining)
}

// How many of the newest live files to merge.
fn count_to_merge(folder: Path, live: [Span], extent: Extent) -> Size {
  match extent {
    :if_due => layout.count_to_merge(live.map(span => size_of(folder, span)))
    :everything => live.size
  }
}

// A store's only file is never merged, but success still has to mean that the store is sound.
fn check_lone_file(folder: Path, files: [Span], current: Marker) {
  if files.size == 1 {
    _ = Snapshot.new(open_files(folder, files, current.seals)).check()
  }
}

// Replaces the plan's sources with its target. Each step is durable before the next begins.
// Returns the marker to save once the last step is durable too.
fn merge_files(folder: Path, plan: MergePlan, current: Marker) -> Marker {
  var entries = Snapshot.new(open_files(folder, plan.sources, current.seals)).scan()

  // 1. Forget any lost file that had the target's name, or the target would look replaced.
  marker.raise(folder, current)

  // 2. Save the target beside its sources.
  fingerprint = sealed.write(path_of(folder, plan.target), next: () => entries.next())

  // 3. Mark the target before it's the only copy, so that its loss would be noticed.
  with_target = current.with_newest(plan.target, fingerprint)
  marker.raise(folder, with_target)

  // 4. Remove the sources. They stay marked for now, since a power cut could bring them back.
  for span in plan.sources { io.remove(path_of(folder, span), durable: false) }
  with_target.without(plan.sources)
}

// Removes what killed writers left half written. Once every removal is durable, the marker can
// forget the files that have gone.
fn clear_up(folder: Path, remaining: Marker) {
  _ = file_changes.remove_temps(folder)
  io.sync(folder)
  marker.raise(folder, remaining)
}

// The marker for just the files that were found. One that's marked keeps its seal, whatever is
// under its name now. Any other is taken as it is, unless it's too damaged to have a fingerprint.
fn marker_for(folder: Path, found: Layout, marked: [Seal]) -> Marker {
  claim if succeeds { result.batch == layout.newest_batch(found.live) }
  claim if succeeds {
    every seal in marked {
      if found.has(seal.span) { result.seals.has(seal) }
    }
  }

  files = found.files()
  var seals = marked.filter(seal => files.has(seal.span))
  for span in files {
    if marked.any(seal => seal.span == span) { continue }
    reader = sealed.open(path_of(folder, span)) catch sealed.Damaged(_) { continue }
    seals.push(Seal { span, fingerprint: reader.fingerprint })
  }

  Marker { batch: layout.newest_batch(found.live), seals }
}

fn size_of(folder: Path, span: Span) -> Size { io.open(path_of(folder, span)).size() }

// Without the slash, locking a missing folder would make a file in its place.
fn lock_path(folder: Path) -> Path { "{folder}/" }

fn lock_existing(folder: Path, shared: Bool) -> io.Lock {
  io.lock(lock_path(folder), shared: shared) catch io.Error { reason: :missing, .. } {
    fail NoResults {}
  }
}

// A writer that was killed may have left a file whose name isn't durable yet. That has to be made
// so before anything is built on it.
fn settled_layout(folder: Path) -> (Layout, List<Seal>) {
  io.sync(folder)
  read_layout(folder)
}

spec fn has_settled(folder: Path) -> Bool {
  io.lock(lock_path(folder), shared: false) returned _
    and after io.lock(_, _, _) returned _ { io.sync(folder) returned _ }
}

// A file that ends with this batch has been saved.
spec fn has_sealed(folder: Path, batch: Int) -> Bool {
  last sealed.write(path, _, _) returned _
    and any span: Span { span.last == batch and path == path_of(folder, span) }
}

spec fn has_marked_new_file(folder: Path) -> Bool {
  last marker.raise(folder, wanted) returned _
    and has_sealed(folder, wanted.batch)
    and last sealed.write(path, _, _) returned fingerprint
    and any seal in wanted.seals {
      path == path_of(folder, seal.span) and seal.fingerprint == fingerprint
    }
}

// Also returns the marker's seals.
fn read_layout(folder: Path) -> (Layout, List<Seal>) {
  // No sealed file in the folder is overlooked.
  claim if succeeds {
    last io.list_names(folder) returned names and every name in names {
      if Span.of_file(name) returns some(span) { result.0.has(span) }
    }
  }

  claim if succeeds { result.0.is_whole() }
  claim if succeeds { reaches_marker(folder, result.0) }
  claim if succeeds {
    last marker.load(folder) returned marked and result.1 == marked.seals
  }

  // The live files are really there, and are never taken for covered ones.
  claim if succeeds {
    last io.list_names(folder) returned names and every span in result.0.live {
      names.has(span.file_name()) and not result.0.covered.has(span)
    }
  }

  files = io.list_names(folder).filter_map(name => Span.of_file(name))
  marked = marker.load(folder)
  (layout.arrange(files, marked.batch), marked.seals)
}

spec fn reaches_marker(folder: Path, found: Layout) -> Bool {
  last marker.load(folder) returned marked and marked.batch <= layout.newest_batch(found.live)
}

fn path_of(folder: Path, span: Span) -> Path { "{folder}/{span.file_name()}" }

pub fn open(folder: Path) -> Snapshot {
  claim before read_layout(_) { io.lock(lock_path(folder)) returned _ }

  // A query reads every sealed file in the folder.
  claim before open_files(_, spans) {
    last io.list_names(folder) returned names and every name in names {
      if Span.of_file(name) returns some(span) { spans.has(span) }
    }
  }

  claim if succeeds {
    last read_layout(folder) returned (found, _) and reaches_marker(folder, found)
  }

  // It never answers from a file that the marker has another fingerprint for.
  claim before open_files(_, _, seals) {
    last marker.load(folder) returned marked and seals == marked.seals
  }

  claim if succeeds {
    last marker.load(folder) returned marked
      and last open_files(folder, spans) returned _
      and match_seals(result.readers, spans, marked.seals)
  }

  _lock = lock_existing(folder, shared: true)
  (found, marked) = read_layout(folder)
  if found.live.is_empty() { fail NoResults {} }
  Snapshot.new(open_files(folder, found.files(), marked), covered_count: found.covered.size)
}

fn open_files(folder: Path, spans: [Span], seals: [Seal]) -> List<sealed.Reader> {
  claim never uses files except [files.read]
  claim if succeeds { are_named(result, folder, spans) }
  claim if succeeds { match_seals(result, spans, seals) }
  claim every files: List<Contents> {
    if are_saved(files, folder, spans) and are_expected(files, spans, seals) {
      fails io.Error or (succeeds and are_at_start(result, files))
    }
  }

  var readers = List<sealed.Reader>()
  for at, span in spans {
    invariant every files: List<Contents> {
      if are_saved(files, folder, spans) { are_at_start(readers, files[..at]) }
    }

    path = path_of(folder, span)
    reader = sealed.open(path)
    if seals.any(seal => seal.span == span and seal.fingerprint != reader.fingerprint) {
      fail Replaced { file: path.display() }
    }

    readers.push(reader)
  }

  readers
}

// The disk gives back just what was written under each name.
spec fn are_saved(files: [Contents], folder: Path, spans: [Span]) -> Bool {
  files.size == spans.size
    and every at, span in spans { sealed.holds(path_of(folder, span).display(), files[at]) }
}

// Each file is the one that the seals have for its name, if they have any.
spec fn are_expected(files: [Contents], spans: [Span], seals: [Seal]) -> Bool {
  files.size == spans.size and every at, span in spans {
    every seal in seals {
      if seal.span == span { seal.fingerprint == files[at].fingerprint() }
    }
  }
}

// The same, for files that are open.
spec fn match_seals(readers: [sealed.Reader], spans: [Span], seals: [Seal]) -> Bool {
  readers.size == spans.size and every at, span in spans {
    every seal in seals {
      if seal.span == span { seal.fingerprint == readers[at].fingerprint }
    }
  }
}

spec fn are_named(readers: [sealed.Reader], folder: Path, spans: [Span]) -> Bool {
  readers.size == spans.size
    and every at, span in spans { readers[at].name() == path_of(folder, span).display() }
}
