// Reads several open sealed files as one, by stitching together what each has for a test.
part snapshot_contents

import io
import ./history { Build, Entry, History, merge }
import ./outcome { Outcome, combine }
import ./sealed { Contents }

pub trait StoredNames {
  // Whether any result was added for the test.
  has_test(edit self, test: Str) -> Bool fails io.Error | sealed.Damaged
}

// The store as it was at one moment. The last `covered_count` readers are those of covered files.
pub type Snapshot { pub readonly readers: List<sealed.Reader>, covered_count: Size }
  claim @covered_count <= @readers.size

pub fn Snapshot.new(take readers: List<sealed.Reader>, covered_count: Size = 0) -> Snapshot {
  proved require covered_count <= readers.size

  Snapshot { readers, covered_count }
}

// Returns none if no result was ever added for the test.
pub fn Snapshot.find(self, test: Str) -> History? {
  claim never uses files except [files.read]
  claim every files: List<Contents> {
    if are_for(@readers, files) and are_intact(@readers, files) {
      fails io.Error or (succeeds and is_whole_history(result, files, test))
    }
  }

  var found: History? = none
  for at, reader in @readers {
    invariant every files: List<Contents> {
      if are_for(@readers, files) and are_intact(@readers, files) {
        is_whole_history(found, files[..at], test)
      }
    }

    include(edit found, reader.find(test) else continue)
  }

  found
}

pub Snapshot is StoredNames {
  fn has_test(edit self, test: Str) -> Bool fails io.Error | sealed.Damaged {
    @find(test) is not none
  }
}

fn include(edit merged: History?, take part: History) {
  claim merged is not none
  claim every build: Build {
    outcome_in(merged, build) == combine(outcome_in(old merged, build), (old part).at(build))
  }

  merged = if merged is some(so_far) { merge(so_far, part) } else { part }
}

// Gives each test's whole history, in the order of their names. `heads` has the entry that each
// reader is at.
pub type Scan { readers: List<sealed.Reader>, heads: List<Entry?> }
  claim @heads.size == @readers.size

pub fn Snapshot.scan(take self) -> Scan {
  claim never uses files except [files.read]
  claim if succeeds { have_same_names(result.readers, old @readers) }
  claim every files: List<Contents> {
    if are_at_start(old @readers, files) and are_intact(old @readers, files) {
      fails io.Error or (succeeds and result.is_after(files, ""))
    }
  }

  var readers = take @readers, heads = List<Entry?>()
  for at in 0..readers.size {
    invariant heads.size == at and have_same_names(readers, old @readers)
    invariant every files: List<Contents> {
      if are_at_start(old @readers, files) and are_intact(old @readers, files) {
        every i in 0..files.size {
          if i < at {
            is_head_after(heads[i], readers[i], files[i], "")
          } else {
            readers[i].is_at(files[i], 0)
          }
        }
      }
    }

    heads.push(readers[at].next())
  }

  Scan { readers, heads }
}

pub Scan is Iterator {
  fn next(edit self) -> Entry? fails io.Error | sealed.Damaged {
    claim never uses files except [files.read]
    claim have_same_names(@readers, old @readers)
    claim every files: List<Contents> {
      every done: Text {
        if (old self).is_after(files, done) and are_intact(old @readers, files) {
          fails io.Error
            or (succeeds
              and is_next_entry(result, files, done)
              and @is_after(files, if result is some(entry) { entry.test } else { done }))
        }
      }
    }

    test: Text = try @first_test()
    prove every files: List<Contents> {
      every done: Text {
        if @is_after(files, done) {
          done < test
            and @is_from(files, test)
            and none_between(files, done, test)
            and any file in files { file.history_of(test) is not none }
        }
      }
    }

    var merged: History? = none
    for at in 0..@heads.size {
      invariant @heads.size == @readers.size and have_same_names(@readers, old @readers)
      invariant every files: List<Contents> {
        if (old self).is_from(files, test) and are_intact(old @readers, files) {
          is_whole_history(merged, files[..at], test)
            and (every i in 0..at { is_head_after(@heads[i], @readers[i], files[i], test) })
            and every i in at..files.size { is_head_from(@heads[i], @readers[i], files[i], test) }
        }
      }

      include(edit merged, take_test(edit @heads[at], edit @readers[at], test) else continue)
    }

    Entry { test, history: merged else panic("the name came from one of the heads") }
  }
}

// A scan answers for every test, wherever it has got to, and keeps its place.
pub Scan is StoredNames {
  fn has_test(edit self, test: Str) -> Bool fails io.Error | sealed.Damaged {
    claim never uses files except [files.read]
    claim have_same_names(@readers, old @readers)
    claim every files: List<Contents> {
      every done: Text {
        if (old self).is_after(files, done) and are_intact(old @readers, files) {
          fails io.Error
            or (succeeds
              and @is_after(files, done)
              and result == any file in files { file.history_of(test) is not none })
        }
      }
    }

    for at in 0..@readers.size {
      invariant have_same_names(@readers, old @readers)
      invariant every files: List<Contents> {
        every done: Text {
          if (old self).is_after(files, done) and are_intact(old @readers, files) {
            @is_after(files, done) and every file in files[..at] { file.history_of(test) is none }
          }
        }
      }

      if @readers[at].has(test) { return true }
    }

    false
  }
}

// Moves a reader past `test`, and returns its history if the file has one.
inline fn take_test(edit head: Entry?, edit reader: sealed.Reader, test: Str) -> History? {
  claim reader.name() == (old reader).name()
  claim every file: Contents {
    if is_head_from(old head, old reader, file, test) and sealed.holds(reader.name(), file) {
      fails io.Error
        or (succeeds
          and result == file.history_of(test)
          and is_head_after(head, reader, file, test))
    }
  }

  if head?.test != test { return none }
  (try replace(edit head, reader.next())).history
}

fn Scan.first_test(self) -> Str? {
  claim if result is some(test) {
    any head in @heads { head?.test == test }
  }

  claim every head in @heads {
    if head is some(entry) { result is some(test) and test <= entry.test }
  }

  var first: Str? = none
  for head in @heads {
    entry = head else continue
    if first is not some(test) or entry.test < test { first = entry.test }
  }

  first
}

pub data Summary { files: Int, bytes: Int, tests: Int = 0, streaks: Int = 0 }

// Reads every byte of every file, so it finds any damage. The files that are covered don't add to
// the store's size, since the next add or merge takes them in.
pub fn Snapshot.check(take self) -> Summary {
  live = @readers[..@readers.size - @covered_count]
  bytes = Int.of(live.sum(reader => i128(reader.size()))) else panic("no store has 2^63 bytes")
  var summary = Summary { files: live.size, bytes }
  for entry in @scan() {
    summary.tests += 1
    summary.streaks = summary.streaks.checked_add(entry.history.streaks.size)
      else panic("no store has 2^63 streaks")
  }

  summary
}
