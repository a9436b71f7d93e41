// Stores whose files are damaged, lost, replaced or an earlier version's, through the real main.
import crc
import server/scenarios { remove_file, run_command, write_file }
import ./tool {
  bytes_of, complaint, files_on_disk, move_file, old_file, printed, query_commands, store_commands,
  two_blocks, with_tool,
}

fn expect_store_refused(message: Str) {
  before = files_on_disk()
  for command in store_commands { expect run_command(command) == complaint(3, message) }
  expect files_on_disk() == before
}

fn expect_replaced(path: Str) {
  before = files_on_disk()
  for command in query_commands + ["db merge"] {
    expect run_command(command) == complaint(3, "\"{path}\" has been replaced by another file")
  }

  expect files_on_disk() == before
}

// Leaves a store of one batch as either of the earlier versions would have.
fn add_without_fingerprints() {
  _ = printed("db add nightly")
  remove_file("db/newest-batch")
  if each(false, true) {
    number = u64(1).le_bytes()
    write_file("db/newest-batch", concat([number, crc.crc32c(0, number).le_bytes()]))
  }
}

test "a file that an earlier version wrote is read, and its names are quoted" with scenarios {
  with_tool(() => {
    write_file("db/000001-000001.streaks", old_file)
    expect printed("db flips") == `1 "old\u{9}14"` + "\n"
    expect printed("db add", "1 passed a\n") == "added 1 result of 1 test\n"
    expect printed("db check") == "2 tests, 5 streaks, 2 files, 82 bytes\n"
  })
}

test "a damaged or missing file is reported" with scenarios {
  with_tool(() => {
    _ = printed("db add nightly")
    write_file("db/000002-000002.streaks", "something else altogether")
    expect run_command("db build 1") == complaint(3, "\"db/000002-000002.streaks\" is damaged")
    write_file("db/000005-000005.streaks", "")
    expect run_command("db history a")
      == complaint(3, "a sealed file is missing: none has batch 3-4")
  })
}

test "a lost newest file is reported until it's put back" with scenarios {
  with_tool(() => {
    for line in ["1 passed a\n", "2 failed a\n"] { _ = printed("db add", line) }
    backup = bytes_of("db/000002-000002.streaks")
    remove_file("db/000002-000002.streaks")
    expect_store_refused("a sealed file is missing: none has batch 2")
    expect printed("db add") == "added 0 results of 0 tests\n"

    write_file("db/000002-000002.streaks", backup)
    expect printed("db began a") == "began at build 2, last seen at 2: a\n"
    for command in store_commands { _ = printed(command) }
  })
}

test "the loss of every sealed file is reported" with scenarios {
  with_tool(() => {
    for build in 1..=9 { _ = printed("db add", "{build} passed a\n") }
    remove_file("db/000001-000009.streaks")
    expect_store_refused("a sealed file is missing: none has batch 1-9")
  })
}

test "with no backup, a store carries on once a file is renamed, or the marker is deleted"
    with scenarios {
  with_tool(() => {
    for file in ["nightly", "late", "rerun"] { _ = printed("db add {file}") }
    for name in ["000002-000002", "000003-000003"] { remove_file("db/{name}.streaks") }
    expect_store_refused("a sealed file is missing: none has batch 2-3")
    if each(false, true) {
      move_file("db/000001-000001.streaks", "db/000001-000003.streaks")
    } else {
      remove_file("db/newest-batch")
    }

    _ = printed("db add late rerun")
    expect printed("db history a") == "1-3 passed\n4 not-run\n5 mixed\n6 failed\n"
  })
}

test "a store with no marker opens, and gets one from its next add or merge" with scenarios {
  with_tool(() => {
    (batches, command, newest_file, lost) = each(
      (1, "db add late", "000002-000002", "2"),
      (1, "db merge", "000001-000001", "1"),
      (2, "db merge", "000001-000002", "1-2"),
    )
    for _ in 0..batches { _ = printed("db add nightly") }
    remove_file("db/newest-batch")
    before = files_on_disk()
    for query in query_commands + ["db add"] { _ = printed(query) }
    expect files_on_disk() == before

    _ = printed(command)
    remove_file("db/{newest_file}.streaks")
    expect_store_refused("a sealed file is missing: none has batch {lost}")
  })
}

test "a damaged marker is reported" with scenarios {
  with_tool(() => {
    _ = printed("db add nightly")
    write_file("db/newest-batch", each("", "something else altogether"))
    expect_store_refused("\"db/newest-batch\" is damaged")
  })
}

test "a file that's overwritten by a sound one is reported until it's put back" with scenarios {
  with_tool(() => {
    for line in ["1 passed a\n", "2 failed a\n"] { _ = printed("db add", line) }
    for line in ["1 passed a\n", "2 passed a\n"] { _ = printed("other add", line) }
    path = "db/000002-000002.streaks"
    backup = bytes_of(path)
    write_file(path, bytes_of(each("db/000001-000001.streaks", "other/000002-000002.streaks")))
    expect_replaced(path)

    // The ninth batch sets off a merge.
    for batch in 3..=9 {
      expect run_command("db add", "{batch} passed b\n").exit_code == if batch < 9 { 0 } else { 3 }
      expect_replaced(path)
    }

    write_file(path, backup)
    expect printed("db began a") == "began at build 2, last seen at 2: a\n"
    expect printed("db history b") == "3-9 passed\n"
    for command in store_commands { _ = printed(command) }
  })
}

test "a store that's moved still opens, and still notices a replaced file" with scenarios {
  with_tool(() => {
    for file in ["nightly", "late"] { _ = printed("first add {file}") }
    for name in ["000001-000001.streaks", "000002-000002.streaks", "newest-batch"] {
      move_file("first/{name}", "db/{name}")
    }

    expect printed("db history a") == "1-3 passed\n4 not-run\n5 mixed\n"
    write_file("db/000001-000001.streaks", bytes_of("db/000002-000002.streaks"))
    expect_replaced("db/000001-000001.streaks")
  })
}

test "an earlier version's files are protected from the next add or merge" with scenarios {
  with_tool(() => {
    add_without_fingerprints()
    for query in query_commands { _ = printed(query) }
    _ = printed(each("db add late", "db merge"))
    write_file("db/000001-000001.streaks", old_file)
    expect_replaced("db/000001-000001.streaks")
  })
}

test "a file that was damaged before it had a fingerprint can be put back after an add"
    with scenarios {
  with_tool(() => {
    add_without_fingerprints()
    whole = bytes_of("db/000001-000001.streaks")
    var damaged = copy whole
    damaged[each(0..whole.size)] ^= 1
    write_file("db/000001-000001.streaks", damaged)
    _ = printed("db add late")
    expect run_command("db check") == complaint(3, "\"db/000001-000001.streaks\" is damaged")

    write_file("db/000001-000001.streaks", whole)
    expect printed("db history a") == "1-3 passed\n4 not-run\n5 mixed\n"
  })
}

test "a backup is read under the next free batch, or a name that a merge has freed" with scenarios {
  with_tool(() => {
    _ = printed("backup add rerun")
    for command in ["db add nightly", "db add late", "db merge"] { _ = printed(command) }
    path = each("db/000001-000001.streaks", "db/000003-000003.streaks")
    move_file("backup/000001-000001.streaks", path)
    _ = printed(each("db check", "db merge", "db add late"))
    expect printed("db history a") == "1-3 passed\n4 not-run\n5 mixed\n6 failed\n"
  })
}

test "a file that's renamed to just a lost file's name needs one more number" with scenarios {
  with_tool(() => {
    _ = printed("backup add nightly")
    for command in ["db add nightly", "db add late", "db merge"] { _ = printed(command) }
    move_file("backup/000001-000001.streaks", "db/000001-000002.streaks")
    expect_replaced("db/000001-000002.streaks")

    move_file("db/000001-000002.streaks", "db/000001-000003.streaks")
    _ = printed("db add late")
    expect printed("db history a") == "1-3 passed\n4 not-run\n5 mixed\n"
  })
}

test "an add is refused if a renamed file has taken the last batch number" with scenarios {
  with_tool(() => {
    _ = printed("db add nightly")
    whole = bytes_of("db/000001-000001.streaks")
    write_file("db/000002-{Int.max_value()}.streaks", whole)
    expect run_command("db add late")
      == complaint(3, "the sealed files' names leave no number for another batch")
    expect printed("db history a") == "1-2 passed\n3-4 not-run\n5 failed\n"
  })
}

test "damage in a later block stops each command that needs it, and loses no file" with scenarios {
  with_tool(() => {
    _ = printed("db add", two_blocks())
    _ = printed("db add nightly")
    commands = ["db history b", "db began b", "db build 4", "db began", "db flips", "db check"]
    answers = commands.map(command => printed(command))

    whole = bytes_of("db/000001-000001.streaks")
    var damaged = copy whole
    damaged[whole.find('b') else panic("the second block starts with b")] = 'c'
    write_file("db/000001-000001.streaks", damaged)
    for at, command in commands[..] + ["db merge"] {
      outcome = run_command(command)
      expect outcome.exit_code == 3
      expect outcome.stderr == "streaks: \"db/000001-000001.streaks\" is damaged\n"
      expect (answers.get(at) else "").starts_with(outcome.stdout)
    }

    expect run_command("db triage 5") == complaint(3, "\"db/000001-000001.streaks\" is damaged")
    expect printed("db history a") == "1-2 passed\n3-4 not-run\n5 failed\n"
    write_file("db/000001-000001.streaks", whole)
    expect commands.map(command => printed(command)) == answers
  })
}

test "damage where a short name could be stored is reported, and not taken for no such test"
    with scenarios {
  with_tool(() => {
    _ = printed("db add", two_blocks() + "1 passed t/a\n")
    var damaged = bytes_of("db/000001-000001.streaks")
    damaged[damaged.find('a') else panic("the first block starts with a")] = 'A'
    write_file("db/000001-000001.streaks", damaged)
    expect printed("db began t/a") == "not failing: t/a\n"
    expect run_command("db began {each("a", "t/a")} --trim t/")
      == complaint(3, "\"db/000001-000001.streaks\" is damaged")
  })
}

test "a merge reports damage in a store's only file" with scenarios {
  with_tool(() => {
    _ = printed("db add", "1 failed a\n")
    write_file("db/000001-000001.streaks", bytes_of("db/000001-000001.streaks")[..10])
    expect run_command("db merge") == complaint(3, "\"db/000001-000001.streaks\" is damaged")

    // This store has no marker, and only a block is damaged.
    var damaged = copy old_file.bytes
    damaged[damaged.find('l') else panic("the block's one name starts with old")] = 'd'
    write_file("old/000001-000001.streaks", damaged)
    expect run_command("old merge") == complaint(3, "\"old/000001-000001.streaks\" is damaged")
  })
}

type FileCount = Int where 1 <= it <= 3
type Damage = flip_from_start(u16) | flip_from_end(u16) | cut(u16) | overwrite

test "a merge refuses any damage as check does, and changes nothing" (
  count: FileCount,
  target: u8,
  damage: Damage,
) with scenarios {
  with_tool(() => {
    _ = printed("other add nightly")
    for _ in 0..count { _ = printed("db add", two_blocks()) }
    paths = files_on_disk().keys().filter(path => path.starts_with("db/")).sorted()
    path = paths[target % paths.size]
    var bytes = bytes_of(path)
    match damage {
      :flip_from_start(at) => bytes[at % bytes.size] ^= 1
      :flip_from_end(at) => bytes[bytes.size - 1 - at % bytes.size] ^= 1
      :cut(size) => bytes.truncate(size % bytes.size)
      :overwrite => bytes = bytes_of("other/000001-000001.streaks")
    }

    write_file(path, bytes)
    before = files_on_disk()
    checked = run_command("db check")
    expect checked.exit_code == 3 and checked.stderr.contains(path)
    expect run_command("db merge") == checked
    expect files_on_disk() == before
  })
}
