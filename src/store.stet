// A folder of sealed files. Any number of them may have results for the same test and build, and
// a test's history is the merge of them all.
//
// Writers take turns by a lock on the folder. A reader holds it just while it opens the files.
import file_changes
import io
import ./history { Entry }
import ./layout { Layout, MergePlan, Span }
import ./marker { FileFingerprint, Marker }
import ./sealed { Contents }
import ./snapshot { Snapshot, are_at_start }

pub type NoResults {}

// The file isn't the one that the store had under that name.
pub data Replaced { file: Text }

// What's in a store's folder.
data Inventory { layout: Layout, marker: Marker }

// Seals entries, which are in the order of their tests' names, as the next batch.
pub fn add(folder: Path, take entries: List<Entry>) {
  claim never uses files except [
    files.read,
    io.make_folders,
    io.lock,
    io.sync,
    sealed.write,
    marker.update,
  ]
  claim if succeeds { sealed.write returned _ }
  claim before take_inventory(_) { has_settled(folder) }

  // It never saves over an earlier batch.
  claim before sealed.write(path, _, _) {
    last take_inventory(folder) returned found and any span: Span {
      span.first == span.last == layout.newest_batch(found.layout.live) + 1
        and path == path_of(folder, span)
    }
  }

  // The batch is marked before it counts as added, but not before it's been saved.
  claim before marker.update(_, wanted) { has_sealed(folder, wanted.batch) }
  claim if succeeds { has_marked_new_file(folder) }

  // It can't make a replaced file pass for sound.
  claim before marker.update(_, wanted) {
    last take_inventory(folder) returned found and every recorded in found.marker.fingerprints {
      if found.layout.has(recorded.span) { wanted.fingerprints.has(recorded) }
    }
  }

  io.make_folders(folder)
  _lock = io.lock(lock_path(folder))
  found = settled_inventory(folder)
  batch = layout.next_batch(found.layout.live)
  current = marker_for(folder, found)
  span = Span { first: batch, last: batch }
  entries.reverse()
  fingerprint = sealed.write(path_of(folder, span), next: () => entries.pop())
  marker.update(folder, current.with_newest(span, fingerprint))
}

pub type Extent = if_due | everything

// Merges the newest files into one. A result that's in two files reads as it does in one, so it's
// safe to stop at any point, and the next merge takes in what's left.
pub fn compact(folder: Path, extent: Extent) {
  claim never uses files except [
    files.read,
    io.lock,
    io.sync,
    sealed.write,
    marker.update,
    io.remove,
    file_changes.remove_temps,
  ]
  claim before take_inventory(_) { has_settled(folder) }

  // The new file has a name of its own, which stands for the files that were opened for it.
  claim before sealed.write(path, _, _) {
    last take_inventory(folder) returned found
      and last open_files(folder, spans) returned _
      and any plan: MergePlan {
        found.layout.allows(plan) and spans == plan.sources and path == path_of(folder, plan.target)
      }
  }

  // A name is no evidence of what's in a file. So one only goes once it's been read into a new one.
  claim before io.remove(path, _) {
    sealed.write returned _
      and sealed.write never failed
      and last open_files(folder, spans) returned _
      and any span in spans { path == path_of(folder, span) }
  }

  // The marker is never ahead of the files, nor behind one that has become the only copy.
  claim before marker.update(_, wanted) {
    has_sealed(folder, wanted.batch)
      or (last take_inventory(folder) returned found
        and wanted.batch == layout.newest_batch(found.layout.live))
  }

  claim before io.remove(_, _) { has_marked_new_file(folder) }
  claim if succeeds { marker.update(folder, _) returned _ }

  // A replaced file is never merged, and one that's spared keeps its fingerprint.
  claim before open_files(_, spans, fingerprints) {
    last take_inventory(folder) returned found and every recorded in found.marker.fingerprints {
      if spans.has(recorded.span) { fingerprints.has(recorded) }
    }
  }

  claim before marker.update(_, wanted) {
    last take_inventory(folder) returned found and every recorded in found.marker.fingerprints {
      if found.layout.has(recorded.span) and not wanted.fingerprints.has(recorded) {
        last open_files(folder, spans) returned _ and spans.has(recorded.span)
      }
    }
  }

  _lock = lock_existing(folder, shared: false)
  found = settled_inventory(folder)
  if found.layout.live.is_empty() { fail NoResults {} }
  count = count_to_merge(folder, found.layout.live, extent)
  current = marker_for(folder, found)
  if extent == :everything { check_lone_file(folder, found.layout.files(), current) }
  remaining = match found.layout.plan_merge(count) {
    some(plan) => merge_files(folder, plan, current)
    none => current
  }

  clear_up(folder, remaining)
}

// How many of the newest live files to merge.
fn count_to_merge(folder: Path, live: [Span], extent: Extent) -> Size {
  match extent {
    :if_due => layout.count_to_merge(live.map(span => size_of(folder, span)))
    :everything => live.size
  }
}

// A store's only file is never merged, but success still has to mean that the store is sound.
fn check_lone_file(folder: Path, files: [Span], current: Marker) {
  if files.size == 1 {
    _ = Snapshot.new(open_files(folder, files, current.fingerprints)).check()
  }
}

// Replaces the plan's sources with its target. Each step is durable before the next begins.
// Returns the marker to save once the last step is durable too.
fn merge_files(folder: Path, plan: MergePlan, current: Marker) -> Marker {
  var entries = Snapshot.new(open_files(folder, plan.sources, current.fingerprints)).scan()

  // 1. Forget any lost file that had the target's name, or the target would look replaced.
  marker.update(folder, current)

  // 2. Save the target beside its sources.
  fingerprint = sealed.write(path_of(folder, plan.target), next: () => entries.next())

  // 3. Mark the target before it's the only copy, so that its loss would be noticed.
  with_target = current.with_newest(plan.target, fingerprint)
  marker.update(folder, with_target)

  // 4. Remove the sources. They stay marked for now, since a power cut could bring them back.
  for span in plan.sources { io.remove(path_of(folder, span), durable: false) }
  with_target.without(plan.sources)
}

// Removes what killed writers left half written. Once every removal is durable, the marker can
// forget the files that have gone.
fn clear_up(folder: Path, remaining: Marker) {
  _ = file_changes.remove_temps(folder)
  io.sync(folder)
  marker.update(folder, remaining)
}

// The marker for just the files that were found. A name keeps the fingerprint that's recorded for
// it, whatever is under it now. Any other file is taken as it is, unless it's too damaged to open.
fn marker_for(folder: Path, found: Inventory) -> Marker {
  claim if succeeds { result.batch == layout.newest_batch(found.layout.live) }
  claim if succeeds {
    every recorded in found.marker.fingerprints {
      if found.layout.has(recorded.span) { result.fingerprints.has(recorded) }
    }
  }

  files = found.layout.files()
  var fingerprints = found.marker.fingerprints.filter(recorded => files.has(recorded.span))
  for span in files {
    if found.marker.fingerprints.any(recorded => recorded.span == span) { continue }
    reader = sealed.open(path_of(folder, span)) catch sealed.Damaged(_) { continue }
    fingerprints.push(FileFingerprint { span, fingerprint: reader.fingerprint })
  }

  Marker { batch: layout.newest_batch(found.layout.live), fingerprints }
}

fn size_of(folder: Path, span: Span) -> Size { io.open(path_of(folder, span)).size() }

// Without the slash, locking a missing folder would make a file in its place.
fn lock_path(folder: Path) -> Path { "{folder}/" }

fn lock_existing(folder: Path, shared: Bool) -> io.Lock {
  io.lock(lock_path(folder), shared: shared) catch io.Error { reason: :missing, .. } {
    fail NoResults {}
  }
}

// A writer that was killed may have left a file whose name isn't durable yet. That has to be made
// so before anything is built on it.
fn settled_inventory(folder: Path) -> Inventory {
  io.sync(folder)
  take_inventory(folder)
}

spec fn has_settled(folder: Path) -> Bool {
  io.lock(lock_path(folder), shared: false) returned _
    and after io.lock(_, _, _) returned _ { io.sync(folder) returned _ }
}

// A file that ends with this batch has been saved.
spec fn has_sealed(folder: Path, batch: Int) -> Bool {
  last sealed.write(path, _, _) returned _
    and any span: Span { span.last == batch and path == path_of(folder, span) }
}

spec fn has_marked_new_file(folder: Path) -> Bool {
  last marker.update(folder, wanted) returned _
    and has_sealed(folder, wanted.batch)
    and last sealed.write(path, _, _) returned fingerprint
    and any recorded in wanted.fingerprints {
      path == path_of(folder, recorded.span) and recorded.fingerprint == fingerprint
    }
}

fn take_inventory(folder: Path) -> Inventory {
  // No sealed file in the folder is overlooked.
  claim if succeeds {
    last io.list_names(folder) returned names and every name in names {
      if Span.of_file(name) returns some(span) { result.layout.has(span) }
    }
  }

  claim if succeeds { result.layout.is_whole() }
  claim if succeeds { reaches_marker(folder, result) }
  claim if succeeds {
    last marker.load(folder) returned loaded and result.marker == loaded
  }

  // The live files are really there, and are never taken for covered ones.
  claim if succeeds {
    last io.list_names(folder) returned names and every span in result.layout.live {
      names.has(span.file_name()) and not result.layout.covered.has(span)
    }
  }

  files = io.list_names(folder).filter_map(name => Span.of_file(name))
  loaded = marker.load(folder)
  Inventory { layout: layout.arrange(files, loaded.batch), marker: loaded }
}

spec fn reaches_marker(folder: Path, found: Inventory) -> Bool {
  last marker.load(folder) returned loaded
    and loaded.batch <= layout.newest_batch(found.layout.live)
}

fn path_of(folder: Path, span: Span) -> Path { "{folder}/{span.file_name()}" }

pub fn open(folder: Path) -> Snapshot {
  claim before take_inventory(_) { io.lock(lock_path(folder)) returned _ }

  // A query reads every sealed file in the folder.
  claim before open_files(_, spans) {
    last io.list_names(folder) returned names and every name in names {
      if Span.of_file(name) returns some(span) { spans.has(span) }
    }
  }

  claim if succeeds {
    last take_inventory(folder) returned found and reaches_marker(folder, found)
  }

  // It never answers from a file that the marker has another fingerprint for.
  claim before open_files(_, _, fingerprints) {
    last marker.load(folder) returned loaded and fingerprints == loaded.fingerprints
  }

  claim if succeeds {
    last marker.load(folder) returned loaded
      and last open_files(folder, spans) returned _
      and match_fingerprints(result.readers, spans, loaded.fingerprints)
  }

  _lock = lock_existing(folder, shared: true)
  found = take_inventory(folder)
  if found.layout.live.is_empty() { fail NoResults {} }
  readers = open_files(folder, found.layout.files(), found.marker.fingerprints)
  Snapshot.new(readers, covered_count: found.layout.covered.size)
}

fn open_files(folder: Path, spans: [Span], fingerprints: [FileFingerprint]) -> List<sealed.Reader> {
  claim never uses files except [files.read]
  claim if succeeds { are_named(result, folder, spans) }
  claim if succeeds { match_fingerprints(result, spans, fingerprints) }
  claim every files: List<Contents> {
    if are_saved(files, folder, spans) and are_expected(files, spans, fingerprints) {
      fails io.Error or (succeeds and are_at_start(result, files))
    }
  }

  var readers = List<sealed.Reader>()
  for at, span in spans {
    invariant every files: List<Contents> {
      if are_saved(files, folder, spans) { are_at_start(readers, files[..at]) }
    }

    path = path_of(folder, span)
    reader = sealed.open(path)
    if fingerprints.any(
      recorded => recorded.span == span and recorded.fingerprint != reader.fingerprint
    ) {
      fail Replaced { file: path.display() }
    }

    readers.push(reader)
  }

  readers
}

// The disk gives back just what was written under each name.
spec fn are_saved(files: [Contents], folder: Path, spans: [Span]) -> Bool {
  files.size == spans.size
    and every at, span in spans { sealed.holds(path_of(folder, span).display(), files[at]) }
}

// Each file has the fingerprint that's recorded for its name, if one is.
spec fn are_expected(files: [Contents], spans: [Span], fingerprints: [FileFingerprint]) -> Bool {
  files.size == spans.size and every at, span in spans {
    every recorded in fingerprints {
      if recorded.span == span { recorded.fingerprint == files[at].fingerprint() }
    }
  }
}

// The same, for files that are open.
spec fn match_fingerprints(
  readers: [sealed.Reader],
  spans: [Span],
  fingerprints: [FileFingerprint],
) -> Bool {
  readers.size == spans.size and every at, span in spans {
    every recorded in fingerprints {
      if recorded.span == span { recorded.fingerprint == readers[at].fingerprint }
    }
  }
}

spec fn are_named(readers: [sealed.Reader], folder: Path, spans: [Span]) -> Bool {
  readers.size == spans.size
    and every at, span in spans { readers[at].name() == path_of(folder, span).display() }
}
