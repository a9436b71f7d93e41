// Which files make up a store. Batches are numbered from 1 as they're sealed, and a file is named
// for the batches that it holds. So where a file is missing, the names show a gap or stop short of
// the marker. They don't show that a file can be spared, since anyone can rename or restore one.

// The batches from `first` to `last`.
pub data Span { first: Int, last: Int } where 1 <= first <= last

pub spec fn Span.holds(self, batch: Int) -> Bool { @first <= batch <= @last }

pub fn Span.file_name(self) -> Text { "{@first.zero_pad(6)}-{@last.zero_pad(6)}.streaks" }

// Returns none for a file that isn't the store's.
pub fn Span.of_file(name: Str) -> Span? {
  (from, to) = (try name.strip_suffix(".streaks")).cut('-')
  first = try from.to_int()
  last = try (try to).to_int()
  if not (1 <= first <= last) { return none }
  span = Span { first, last }
  if span.file_name() == name { span } else { none }
}

// No file that the store writes is taken for someone else's, or for other batches.
pub proof fn names_read_back(span: Span) { claim Span.of_file(span.file_name()) == span }

// `live` is oldest first. `covered` has the files whose numbers are all in live ones too, as a
// killed merge leaves, or a file that's put back from a backup.
pub data Layout { live: List<Span>, covered: List<Span> }

pub fn Layout.files(self) -> List<Span> { @live + @covered }

pub spec fn Layout.has(self, file: Span) -> Bool { @live.has(file) or @covered.has(file) }

// The live files run from the first batch to the newest that any file has.
pub spec fn Layout.is_whole(self) -> Bool {
  has_every_batch(@live)
    and is_unbroken(@live)
    and every file in @live + @covered { file.last <= newest_batch(@live) }
}

pub data MissingBatches { span: Span }

pub fn newest_batch(live: [Span]) -> Int { live.last()?.last else 0 }

// Only a file that someone has renamed could use the numbers up.
pub data OutOfNumbers {}

pub fn next_batch(live: [Span]) -> Int {
  newest_batch(live).checked_add(1) else fail OutOfNumbers {}
}

pub spec fn has_every_batch(live: [Span]) -> Bool {
  every batch in 1..=newest_batch(live) {
    any file in live { file.holds(batch) }
  }
}

// Each file starts and ends later than the one before it, and there's no gap between them.
pub spec fn is_unbroken(files: [Span]) -> Bool {
  every at in 1..files.size {
    files[at - 1].first < files[at].first <= files[at - 1].last + 1
      and files[at - 1].last < files[at].last
  }
}

// `marked_batch` is a batch that the store is known to have had, or 0.
pub fn arrange(files: [Span], marked_batch: Int) -> Layout {
  claim if succeeds {
    result.is_whole() and marked_batch <= newest_batch(result.live)
  }

  // No file is left out, or made up.
  claim if succeeds {
    every file: Span { result.has(file) == files.has(file) }
  }

  claim if succeeds {
    every file in result.live { not result.covered.has(file) }
  }

  // It only refuses a store in which a batch is really missing.
  claim if fails MissingBatches(gap) {
    (every file in files { file.last < gap.span.first or gap.span.last < file.first })
      and (gap.span.last == marked_batch or any file in files { gap.span.last + 1 == file.first })
  }

  in_order = files.sorted_by(file => (file.first, -file.last))
  var live = List<Span>()
  for at, file in in_order {
    invariant every seen in in_order[..at] { seen.last <= newest_batch(live) }
    invariant is_unbroken(live) and every kept in live { in_order[..at].has(kept) }

    newest = newest_batch(live)
    if file.first - 1 > newest {
      fail MissingBatches { span: Span { first: newest + 1, last: file.first - 1 } }
    }

    if file.last > newest { live.push(file) }
  }

  if newest_batch(live) < marked_batch {
    fail MissingBatches { span: Span { first: newest_batch(live) + 1, last: marked_batch } }
  }

  Layout { covered: files.filter(file => not live.has(file)), live }
}

pub data MergePlan { sources: List<Span>, target: Span }

// Plans a merge of the newest `count` live files. If any file is covered, they're all merged, and
// the result takes one more number, since the name for just their batches may be in use.
pub fn Layout.plan_merge(self, count: Size) -> MergePlan? {
  proved require @is_whole()

  claim if succeeds and result is some(plan) { @allows(plan) }
  claim if succeeds {
    (result is none) == (@covered.is_empty() and min(count, @live.size) < 2)
  }

  if not @covered.is_empty() {
    return MergePlan { sources: @files(), target: Span { first: 1, last: next_batch(@live) } }
  }

  chosen = @live.last_items(count)
  if chosen.size < 2 { return none }

  // The newest live files have no gap between them either.
  prove is_unbroken(chosen)
  MergePlan { sources: chosen, target: merged_span(chosen) }
}

// The merge saves over no file, and the removal of its sources leaves no gap and hides none.
pub spec fn Layout.allows(self, plan: MergePlan) -> Bool {
  not @has(plan.target)
    and (every source in plan.sources { @has(source) })
    and every batch in 1..=newest_batch(@live) {
      plan.target.holds(batch) == any source in plan.sources { source.holds(batch) }
    }
}

// The span that a merge of these files is named for.
fn merged_span(files: [Span]) -> Span {
  require not files.is_empty()
  proved require is_unbroken(files)

  // If it had a batch that they don't, the loss of that batch's own file would leave no gap.
  claim every batch: Int {
    result.holds(batch) == any file in files { file.holds(batch) }
  }

  proof ends_enclose(files)
  Span { first: files[0].first, last: newest_batch(files) }
}

proof fn ends_enclose(files: [Span]) {
  require files.size > 0, is_unbroken(files)

  claim every file in files {
    files[0].first <= file.first and file.last <= files[files.size - 1].last
  }

  claim every batch in files[0].first..=files[files.size - 1].last {
    any file in files { file.holds(batch) }
  }

  if files.size > 1 { ends_enclose(files[..files.size - 1]) }
}

// A query reads every live file, so merges keep them to this many.
pub const max_live_files = 8

// Given the sizes of the live files, oldest first, returns how many of the newest are due to be
// merged. The oldest are spared while each is larger than all the newer ones together, so that a
// long history isn't rewritten for each few builds.
pub fn count_to_merge(sizes: [Size]) -> Size {
  claim if sizes.size <= max_live_files {
    result == 0
  } else {
    2 <= result <= sizes.size and sizes.size - result + 1 <= max_live_files
  }

  if sizes.size <= max_live_files { return 0 }
  var spared = 0
  while spared < max_live_files - 1
      and sizes[spared] > sizes[spared + 1..].sum(size => i128(size)) {
    spared += 1
  }

  sizes.size - spared
}
