// Which files make up a store. Batches are numbered from 1 as they're sealed, and a file is named
// for the batches that it holds. So the names alone say which files are current, and whether one
// is missing.

// The batches from `first` to `last`.
pub data Span { first: Int, last: Int } where 1 <= first <= last

pub spec fn Span.holds(self, batch: Int) -> Bool { @first <= batch <= @last }

pub fn Span.file_name(self) -> Text { "{@first.zero_pad(6)}-{@last.zero_pad(6)}.streaks" }

// Returns none for a file that isn't the store's.
pub fn Span.of_file(name: Str) -> Span? {
  (from, to) = (try name.strip_suffix(".streaks")).cut('-')
  first = try from.to_int()
  last = try (try to).to_int()
  if not (1 <= first <= last) { return none }
  span = Span { first, last }
  if span.file_name() == name { span } else { none }
}

// No file that the store writes is taken for someone else's, or for other batches.
pub proof fn names_read_back(span: Span) { claim Span.of_file(span.file_name()) == span }

// `live` is oldest first. `replaced` has the files whose batches are all in live ones too.
pub data Layout { live: List<Span>, replaced: List<Span> }

pub data MissingBatches { span: Span }

pub fn newest_batch(live: [Span]) -> Int { live.last()?.last else 0 }

// Only a file that someone has renamed could use the numbers up.
pub data OutOfNumbers {}

pub fn next_batch(live: [Span]) -> Int {
  newest_batch(live).checked_add(1) else fail OutOfNumbers {}
}

pub spec fn has_every_batch(live: [Span]) -> Bool {
  every batch in 1..=newest_batch(live) {
    any file in live { file.holds(batch) }
  }
}

// Each file starts and ends later than the one before it, and there's no gap between them.
pub spec fn is_unbroken(files: [Span]) -> Bool {
  every at in 1..files.size {
    files[at - 1].first < files[at].first <= files[at - 1].last + 1
      and files[at - 1].last < files[at].last
  }
}

pub fn arrange(files: [Span]) -> Layout {
  // No batch up to the newest is left out, so the replaced files can go.
  claim if succeeds {
    every file in files { file.last <= newest_batch(result.live) }
  }

  claim if succeeds { has_every_batch(result.live) and is_unbroken(result.live) }
  claim if succeeds {
    every file in result.live { files.has(file) and not result.replaced.has(file) }
  }

  // It only refuses a store in which a batch is really missing.
  claim if fails MissingBatches(gap) {
    (every file in files { not file.holds(gap.span.first) })
      and any file in files { gap.span.first < file.first }
  }

  in_order = files.sorted_by(file => (file.first, -file.last))
  var live = List<Span>()
  for at, file in in_order {
    invariant every seen in in_order[..at] { seen.last <= newest_batch(live) }
    invariant every kept in live { files.has(kept) }
    invariant is_unbroken(live) and every kept in live { in_order[..at].has(kept) }

    newest = newest_batch(live)
    if file.first - 1 > newest {
      fail MissingBatches { span: Span { first: newest + 1, last: file.first - 1 } }
    }

    if file.last > newest { live.push(file) }
  }

  Layout { replaced: files.filter(file => not live.has(file)), live }
}

// The span that a merge of these files is named for.
pub fn merged_span(files: [Span]) -> Span {
  require not files.is_empty()
  proved require is_unbroken(files)

  // If it had a batch that they don't, that batch's own file would be removed without being merged.
  claim every batch: Int {
    result.holds(batch) == any file in files { file.holds(batch) }
  }

  proof ends_enclose(files)
  Span { first: files[0].first, last: newest_batch(files) }
}

proof fn ends_enclose(files: [Span]) {
  require files.size > 0, is_unbroken(files)

  claim every file in files {
    files[0].first <= file.first and file.last <= files[files.size - 1].last
  }

  claim every batch in files[0].first..=files[files.size - 1].last {
    any file in files { file.holds(batch) }
  }

  if files.size > 1 { ends_enclose(files[..files.size - 1]) }
}

// A query reads every live file, so merges keep them to this many.
pub const max_live_files = 8

// Given the sizes of the live files, oldest first, returns how many of the newest are due to be
// merged. The oldest are spared while each is larger than all the newer ones together, so that a
// long history isn't rewritten for each few builds.
pub fn count_to_merge(sizes: [Size]) -> Size {
  claim if sizes.size <= max_live_files {
    result == 0
  } else {
    2 <= result <= sizes.size and sizes.size - result + 1 <= max_live_files
  }

  if sizes.size <= max_live_files { return 0 }
  var spared = 0
  while spared < max_live_files - 1
      and sizes[spared] > sizes[spared + 1..].sum(size => i128(size)) {
    spared += 1
  }

  sizes.size - spared
}
