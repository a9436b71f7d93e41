import sim
import system { FakeDisk }
import tasks
import ./samples { drawn }

with Fs, Disk, FileInfo, FileControl = FakeDisk.new()

fn entry(test: Str, picture: Str) -> Entry { Entry { test, history: drawn(picture) } }

fn add_overlapping_batches() {
  add("db", [entry("b", "PP.P"), entry("c", "F")])
  add("db", [entry("a", ".s"), entry("b", "..P.F")])
  add("db", [entry("b", "....P"), entry("d", "P")])
}

fn merged_batches() -> List<Entry> {
  [entry("a", ".s"), entry("b", "PPPPM"), entry("c", "F"), entry("d", "P")]
}

fn sealed_names() -> List<Text> {
  io.list_names("db").filter(name => name.ends_with(".streaks"))
}

// Each of these tests has just that history. The store may have other tests too.
fn has_entries(expected: [Entry]) -> Bool {
  snapshot = open("db")
  expected.all(one => snapshot.find(one.test) == one.history)
}

fn reports_replaced_file() -> Bool {
  _ = open("db") catch Replaced(_) { return true }
  false
}

// Takes the `lost` files away for a moment. The store has to say so, or still have the results.
fn expect_no_silent_loss(lost: [Text], reported: [Entry]) {
  for name in lost { io.rename("db/{name}", "./{name}") }
  expect has_entries(reported) catch layout.MissingBatches(_) { true }
  for name in lost { io.rename("./{name}", "db/{name}") }
}

// Puts a sealed file in the folder, durably, and leaves the marker as it is.
fn plant_file(name: Str, take entries: List<Entry>) {
  entries.reverse()
  _ = sealed.write("db/{name}", next: () => entries.pop())
}

// What a writer leaves if it's killed between naming its file and syncing the folder.
fn seal_and_get_killed(name: Str, take entries: List<Entry>) {
  plant_file("pending", entries)
  io.rename("db/pending", "db/{name}", durable: false)
}

// A fault comes after at most this many changes to the disk. That has to outlast a whole merge, or
// its last steps would never meet one, so `finishes` checks that it does.
const max_changes = 40

type Changes = Int where 0 <= it <= max_changes
type Fault = power_cut(Changes, seed: Size) | failed_change(Changes)

// Returns true if the work got to its end.
fn finishes<E>(fault: Fault?, work: fn() fails E | io.Error) -> Bool {
  if fault is some(:power_cut(changes, _)) { Disk.power_loss_after = changes }
  if fault is some(:failed_change(changes)) { Disk.failing_changes = [changes] }
  changes_before = Disk.changes_tried
  var has_finished = true
  work() catch io.Error(_) { has_finished = false }
  expect Disk.changes_tried - changes_before <= max_changes
  if fault is some(:power_cut(_, seed)) { Disk.restart(seed) }
  Disk.failing_changes = []
  expect has_finished or fault is not none
  has_finished
}

fn each_fault() -> Fault {
  changes = each(0..=max_changes)
  if each(false, true) { :failed_change(changes) } else { :power_cut(changes, each(0..4)) }
}

test "streaks are stitched across files" {
  add_overlapping_batches()
  snapshot = open("db")
  for each_entry in merged_batches() { expect snapshot.find(each_entry.test) == each_entry.history }
  expect snapshot.find("bb") is none
  expect snapshot.scan().list() == merged_batches()
}

test "a scan knows which tests are stored, both behind it and ahead, and keeps its place" {
  add_overlapping_batches()
  var scan = open("db").scan()
  add("db", [entry("e", "P")])
  for expected in merged_batches() {
    expect scan.next() == expected
    for test in ["d", "a", "c", "b"] { expect scan.has_test(test) }
    for test in ["", "bb", "e"] { expect not scan.has_test(test) }
  }
}

test "a folder with no sealed file isn't a store" {
  expect open("db") fails NoResults {}
  Fs.files["db/notes.txt"] = []
  expect open("db") fails NoResults {}
}

test "a lost file is reported, and isn't read as builds that weren't run" {
  add_overlapping_batches()
  io.remove("db/000002-000002.streaks")
  expect open("db") fails layout.MissingBatches { span: Span { first: 2, last: 2 } }
}

test "a merge leaves one file with the same histories, and spares other people's files" {
  add_overlapping_batches()
  Fs.files["db/notes.txt"] = []
  compact("db", :everything)
  expect io.list_names("db") == ["000001-000003.streaks", "newest-batch", "notes.txt"]
  expect open("db").scan().list() == merged_batches()
}

test "a merge that's due leaves a large old file as it is" {
  add("db", [entry("a", "PF".repeat(200))])
  for build in 400..408 { add("db", [entry("a", ".".repeat(build) + "s")]) }
  compact("db", :if_due)
  expect io.list_names("db") == ["000001-000001.streaks", "000002-000009.streaks", "newest-batch"]
  expect open("db").find("a") == drawn("PF".repeat(200) + "s".repeat(8))
}

test "writers that add and merge at the same time each see their own results, and lose none" {
  names = ["a", "b", "c"]
  simulate(only: [], () => {
    _ = tasks.map(names, name => {
      add("db", [entry(name, "P")])
      compact("db", :everything)
      add("db", [entry(name, ".F")])
      expect open("db").find(name) == drawn("PF")
    })
  })

  expect open("db").scan().list() == names.map(name => entry(name, "PF"))
}

test "a snapshot outlives a merge of its files" {
  add_overlapping_batches()
  snapshot = open("db")
  add("db", [entry("e", "P")])
  compact("db", :everything)
  expect snapshot.scan().list() == merged_batches()
}

test "a merge that meets damage removes nothing" {
  add_overlapping_batches()
  Fs.files["db/000003-000003.streaks"][2] ^= 1
  names = io.list_names("db")
  expect compact("db", :everything) fails sealed.Damaged { .. }
  expect io.list_names("db") == names
}

test "builds on which nothing changes take no more room" {
  var sizes = List<Int>()
  for build in 0..100 {
    add("db", [entry("a", ".".repeat(build) + "P")])
    compact("db", :if_due)
    expect io.list_names("db").count(name => name != "newest-batch") <= 8
    if build is 9 | 99 {
      compact("db", :everything)
      sizes.push(open("db").check().bytes)
    }
  }

  expect sizes[0] == sizes[1]
  expect open("db").find("a") == drawn("P".repeat(100))
}

test "a power cut in the add after a killed one leaves no gap" {
  add("db", [entry("a", "P")])
  seal_and_get_killed("000002-000002.streaks", [entry("b", "P")])
  _ = finishes(:power_cut(each(0..=max_changes), each(0..20)), () => add("db", [entry("c", "P")]))
  expect open("db").find("a") == drawn("P")
}

test "a power cut in the merge after a killed one loses nothing" {
  add_overlapping_batches()
  seal_and_get_killed("000001-000003.streaks", merged_batches())
  _ = finishes(:power_cut(each(0..=max_changes), each(0..20)), () => compact("db", :everything))
  expect open("db").scan().list() == merged_batches()
}

test "the next merge clears away what a killed one left" {
  add_overlapping_batches()
  seal_and_get_killed("000001-000003.streaks", merged_batches())
  _ = file_changes.create_temp("db")
  expect io.list_names("db").size == 6
  compact("db", :if_due)
  expect io.list_names("db") == ["000001-000004.streaks", "newest-batch"]
  expect open("db").scan().list() == merged_batches()
}

test "results that were added while a file was away survive its return" {
  add_overlapping_batches()
  compact("db", :everything)
  io.rename("db/000001-000003.streaks", "backup")
  expect add("db", [entry("e", "F")]) fails layout.MissingBatches { .. }
  io.remove("db/newest-batch")
  add("db", [entry("e", "F")])
  io.rename("backup", "db/000001-000003.streaks")

  if each(false, true) { compact("db", each(Extent.all)) }
  expect open("db").scan().list() == merged_batches() + [entry("e", "F")]
}

test "what a killed merge left is kept if the merged file is damaged" {
  add_overlapping_batches()
  seal_and_get_killed("000001-000003.streaks", merged_batches())
  Fs.files["db/000001-000003.streaks"][2] ^= 1
  expect compact("db", each(Extent.all)) fails sealed.Damaged { file: "db/000001-000003.streaks" }

  io.remove("db/000001-000003.streaks")
  expect open("db").scan().list() == merged_batches()
}

test "damage in a covered file is reported too" {
  add_overlapping_batches()
  seal_and_get_killed("000001-000003.streaks", merged_batches())
  Fs.files["db/000002-000002.streaks"][2] ^= 1
  expect open("db").check() fails sealed.Damaged { file: "db/000002-000002.streaks" }
}

test "a merge that takes a new number is marked before it removes a file" {
  (a, b) = (entry("a", "F"), entry("b", "F"))
  add("db", [a])
  plant_file("000001-000002.streaks", [b])
  _ = finishes(:power_cut(each(0..=max_changes), each(0..4)), () => compact("db", :everything))
  expect has_entries([a, b])
  if io.exists("db/000001-000003.streaks") {
    expect_no_silent_loss(["000001-000003.streaks"], [a, b])
  }
}

type BatchNumber = Int where 1 <= it <= 12

test "however the files' numbers overlap, every result in them is read and kept" (
  batches: BatchNumber,
  strays: List<(BatchNumber, BatchNumber)>,
  extent: Extent,
) {
  var spans = Set.of(List.filled_by(batches, at => Span { first: at + 1, last: at + 1 }))
  for (a, b) in strays {
    spans.add(Span { first: min(min(a, b), batches + 1), last: max(a, b) })
  }

  // Each file has a test of its own, with the same name.
  names = spans.map(span => span.file_name()).sorted()
  io.make_folders("db")
  for name in names { plant_file(name, [entry(name, "P")]) }

  entries = names.map(name => entry(name, "P"))
  expect open("db").scan().list() == entries
  compact("db", extent)
  expect open("db").scan().list() == entries
  expect io.list_names("db").count(name => name != "newest-batch")
    <= if extent == :everything { 1 } else { 8 }
}

type Write = add | merge(Extent)
type Steps = List<(Write, Fault?)> where it.size <= 20

// Each batch has an entry for a test of its own. Returns those that were reported as added.
fn take_steps(steps: Steps) -> List<Entry> {
  var reported: List<Entry> = [entry("first", "F")]
  add("db", reported)
  for at, (write, fault) in steps {
    match write {
      :add => {
        added = entry("{at}", "F")
        if finishes(fault, () => add("db", [added])) { reported.push(added) }
      }
      :merge(extent) => _ = finishes(fault, () => compact("db", extent))
    }

    expect has_entries(reported)
  }

  reported
}

test "whatever writers did, reported results are all there unless a file is reported as lost" (
  steps: Steps,
) {
  reported = take_steps(steps)

  // Any run of neighboring files is lost, from one to all of them.
  names = sealed_names()
  for end in 1..=names.size {
    for start in 0..end { expect_no_silent_loss(names[start..end], reported) }
  }

  expect has_entries(reported)
}

test "whatever writers did before or after, a replaced file never hides reported results" (
  steps: Steps,
  target: u8,
  source: u8,
  later: List<Write>,
) {
  reported = take_steps(steps)
  add("other", [entry("first", "P")])
  names = sealed_names()
  copies = names.map(name => io.read("db/{name}")) + [io.read("other/000001-000001.streaks")]
  path: Path = "db/{names[target % names.size]}"
  backup = io.read(path)
  io.save(path, copies[source % copies.size])

  // No reported result depends on a file that a stopped writer left. To replace that is just to
  // copy in a backup, whose results are read along with the others.
  is_foreign = source % copies.size == names.size
  expected =
    reported.map(one => if is_foreign and one.test == "first" { entry("first", "M") } else { one })
  is_refused = reports_replaced_file()
  expect is_refused or has_entries(expected)
  for write in later {
    {
      match write {
        :add => add("db", [entry("later", "F")])
        :merge(extent) => compact("db", extent)
      }
    } catch Replaced(_) {
      expect is_refused
    }

    expect reports_replaced_file() == is_refused
    expect is_refused or has_entries(expected)
  }

  if is_refused {
    io.save(path, backup)
    expect has_entries(reported)
  }
}

test "a backup that takes the place of a killed add's file is read" {
  add("db", [entry("first", "F")])
  add("other", [entry("first", "P")])
  seal_and_get_killed("000002-000002.streaks", [entry("unreported", "F")])
  io.copy_file("other/000001-000001.streaks", "db/000002-000002.streaks")
  expect open("db").scan().list() == [entry("first", "M")]
}

test "a merge that's stopped as it takes a lost file's name leaves nothing looking replaced" {
  for test in ["a", "b"] { add("db", [entry(test, "P")]) }
  compact("db", :everything)
  io.remove("db/000001-000002.streaks")
  (a, b) = (entry("a", "F"), entry("b", "F"))
  plant_file("000001-000001.streaks", [a])
  plant_file("000002-000002.streaks", [b])

  _ = finishes(each_fault(), () => compact("db", :everything))
  expect has_entries([a, b])
}

test "the sources that a stopped merge leaves are still protected" {
  add_overlapping_batches()
  add("other", [entry("b", "F")])
  sources = sealed_names()
  _ = finishes(each_fault(), () => compact("db", :everything))
  for name in sealed_names().filter(name => sources.has(name)) {
    backup = io.read("db/{name}")
    io.copy_file("other/000001-000001.streaks", "db/{name}")
    expect open("db") fails Replaced { file: "db/{name}" }
    io.save("db/{name}", backup)
  }
}

test "a merge that spares a replaced file doesn't make it pass for sound" {
  add("db", [entry("a", "PF".repeat(200))])
  add("other", [entry("a", "FP".repeat(200))])
  io.copy_file("other/000001-000001.streaks", "db/000001-000001.streaks")
  for _ in 2..=9 { add("db", [entry("b", "F")]) }
  compact("db", :if_due)
  expect sealed_names() == ["000001-000001.streaks", "000002-000009.streaks"]
  expect open("db") fails Replaced { file: "db/000001-000001.streaks" }
}
