// What a store's files hold between them. Only claims and proofs use this.
part of snapshot

// What all the files say about a test on one build.
spec fn outcome_across(files: [Contents], test: Str, build: Int) -> Outcome {
  last = files.last() else return :not_run
  combine(
    outcome_across(files[..files.size - 1], test, build),
    outcome_in(last.history_of(test), build),
  )
}

spec fn outcome_in(history: History?, build: Int) -> Outcome {
  if history is some(known) { known.at(build) } else { :not_run }
}

// It has all that the files have for the test. It's none just when none of them has the test.
spec fn is_whole_history(history: History?, files: [Contents], test: Str) -> Bool {
  (history is none) == (every file in files { file.history_of(test) is none })
    and every build: Build {
      outcome_in(history, build) == outcome_across(files, test, build)
    }
}

// It's the whole entry of the first test after `done`, in any file, or none if there isn't one.
spec fn is_next_entry(next: Entry?, files: [Contents], done: Str) -> Bool {
  match next {
    some(entry) => done < entry.test
      and none_between(files, done, entry.test)
      and is_whole_history(entry.history, files, entry.test)
    none => every file in files {
      every entry in file.entries { entry.test <= done }
    }
  }
}

spec fn none_between(files: [Contents], low: Str, high: Str) -> Bool {
  every file in files {
    every entry in file.entries { entry.test <= low or high <= entry.test }
  }
}

// No file's report is hidden by another's, and none is made up.
pub proof fn files_keep_every_report(files: [Contents], test: Str, build: Int) {
  spec outcome = outcome_across(files, test, build)
  claim outcome.has_pass()
    == any file in files { outcome_in(file.history_of(test), build).has_pass() }
  claim outcome.has_failure()
    == any file in files { outcome_in(file.history_of(test), build).has_failure() }
  claim (outcome == :not_run)
    == every file in files { outcome_in(file.history_of(test), build) == :not_run }

  if files.size > 0 {
    files_keep_every_report(files[..files.size - 1], test, build)
  }
}

// A file that has what a scan of some files gave can take their place, and no outcome changes.
pub proof fn merging_changes_no_outcome(
  spared: [Contents],
  chosen: [Contents],
  merged: Contents,
  test: Str,
  build: Build,
) {
  require is_scan_of(merged.entries, chosen), test != ""

  claim outcome_across(spared + [merged], test, build)
    == outcome_across(spared + chosen, test, build)

  scan_has_test(merged, chosen, test, merged.entries.size)
  outcomes_join(spared, chosen, test, build)
}

// The entries are what calls of `Scan.next` returned, until one returned none.
spec fn is_scan_of(entries: [Entry], files: [Contents]) -> Bool {
  every at in 0..=entries.size {
    is_next_entry(entries.get(at), files, name_before(entries, at))
  }
}

spec fn name_before(entries: [Entry], at: Int) -> Str { entries.get(at - 1)?.test else "" }

proof fn scan_has_test(merged: Contents, files: [Contents], test: Str, at: Int) {
  require is_scan_of(merged.entries, files), test != "", 0 <= at <= merged.entries.size
  require at == merged.entries.size or test <= merged.entries[at].test

  claim is_whole_history(merged.history_of(test), files, test)

  if at > 0 and test <= merged.entries[at - 1].test {
    scan_has_test(merged, files, test, at - 1)
  } else if merged.history_of(test) is none {
    prove is_next_entry(merged.entries.get(at), files, name_before(merged.entries, at))
    prove every file in files { file.history_of(test) is none }
  }
}

proof fn outcomes_join(a: [Contents], b: [Contents], test: Str, build: Int) {
  claim outcome_across(a + b, test, build)
    == combine(outcome_across(a, test, build), outcome_across(b, test, build))

  if b.size > 0 { outcomes_join(a, b[..b.size - 1], test, build) }
}

// Each reader was opened on the file that's in the same place in `files`.
spec fn are_for(readers: [sealed.Reader], files: [Contents]) -> Bool {
  readers.size == files.size and every at, reader in readers { reader.is_for(files[at]) }
}

pub spec fn are_at_start(readers: [sealed.Reader], files: [Contents]) -> Bool {
  readers.size == files.size and every at, reader in readers { reader.is_at(files[at], 0) }
}

// The disk has given back just what was written.
spec fn are_intact(readers: [sealed.Reader], files: [Contents]) -> Bool {
  readers.size == files.size
    and every at, reader in readers { sealed.holds(reader.name(), files[at]) }
}

spec fn have_same_names(a: [sealed.Reader], b: [sealed.Reader]) -> Bool {
  a.size == b.size and every at, reader in a { reader.name() == b[at].name() }
}

// The scan has given the tests up to `done`, and no others.
spec fn Scan.is_after(self, files: [Contents], done: Str) -> Bool {
  @readers.size == files.size
    and @heads.size == files.size
    and every at, file in files { is_head_after(@heads[at], @readers[at], file, done) }
}

// The scan has given the tests before `test`, and no others.
spec fn Scan.is_from(self, files: [Contents], test: Str) -> Bool {
  @readers.size == files.size
    and @heads.size == files.size
    and every at, file in files { is_head_from(@heads[at], @readers[at], file, test) }
}

spec fn is_head_after(head: Entry?, reader: sealed.Reader, file: Contents, done: Str) -> Bool {
  is_head(head, reader, file) and every at, entry in file.entries {
    (at < head_position(head, reader, file)) == (entry.test <= done)
  }
}

spec fn is_head_from(head: Entry?, reader: sealed.Reader, file: Contents, test: Str) -> Bool {
  is_head(head, reader, file) and every at, entry in file.entries {
    (at < head_position(head, reader, file)) == (entry.test < test)
  }
}

// `head` is what the reader last returned from the file.
spec fn is_head(head: Entry?, reader: sealed.Reader, file: Contents) -> Bool {
  at = head_position(head, reader, file)
  reader.is_for(file) and 0 <= at <= file.entries.size and head == file.entries.get(at)
}

spec fn head_position(head: Entry?, reader: sealed.Reader, file: Contents) -> Int {
  reader.position_in(file) - Int(head is not none)
}
