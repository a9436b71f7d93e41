// Adds and merges that meet a kill, a power cut, a failure or each other, through the real main.
import server/scenarios {
  CommandResult, check_all_or_nothing, check_concurrent, remove_file, run_command, start_command,
  write_file,
}
import ./tool { bytes_of, complaint, printed, two_blocks, with_tool }

const reads: List<Text> = ["db history a", "db history b", "db history c"]

// An add or a merge that's run again may take one more batch number, which the marker then has.
const renumbered: List<Text> = ["db/newest-batch"]

// The next batch after these sets off a merge.
fn add_eight_batches() {
  for build in 1..=8 { _ = printed("db add", "{build} passed a\n") }
}

test "whatever fails, a store's first batch is added whole or not at all" with scenarios {
  with_tool(() => check_all_or_nothing("db add nightly", reads: reads, ignored_files: renumbered))
}

test "whatever fails, a later batch is added whole or not at all" with scenarios {
  with_tool(() => {
    _ = printed("db add nightly")
    check_all_or_nothing("db add late rerun", reads: reads, ignored_files: renumbered)
  })
}

test "whatever fails, a batch that sets off a merge loses nothing" with scenarios {
  with_tool(() => {
    add_eight_batches()
    check_all_or_nothing("db add late rerun", reads: reads, ignored_files: renumbered)
  })
}

test "a batch is kept if the merge that it sets off fails" with scenarios {
  with_tool(() => {
    add_eight_batches()
    whole = bytes_of("db/000008-000008.streaks")
    write_file("db/000008-000008.streaks", whole[1..])
    expect run_command("db add", "9 failed a\n") == CommandResult {
      ..complaint(3, "\"db/000008-000008.streaks\" is damaged"),
      stdout: "added 1 result of 1 test\n",
    }

    write_file("db/000008-000008.streaks", whole)
    expect printed("db history a") == "1-8 passed\n9 failed\n"
  })
}

test "a merge that's due is done even if nobody reads the report" with scenarios {
  with_tool(() => {
    add_eight_batches()
    adding = start_command("db add", piped_input: "9 passed a\n".bytes, has_piped_output: true)
    adding.close_output()
    exit_code = adding.wait_for_exit(10s)
    expect printed("db check") == "1 test, 2 streaks, 1 file, 35 bytes\n"
    expect printed("db history a") == "1-9 passed\n"
    expect exit_code == 3
  })
}

test "whatever fails, a merge that spares an old file loses nothing" with scenarios {
  with_tool(() => {
    _ = printed("db add", two_blocks())
    for build in 2..=8 { _ = printed("db add", "{build} passed a\n") }
    check_all_or_nothing("db add late rerun", reads: reads, ignored_files: renumbered)
  })
}

test "whatever fails, a merge of several blocks loses nothing" with scenarios {
  with_tool(() => {
    _ = printed("db add", two_blocks())
    _ = printed("db add late")
    check_all_or_nothing("db merge", reads: reads + ["db check"], ignored_files: renumbered)
  })
}

test "whatever fails, a merge loses nothing" with scenarios {
  with_tool(() => {
    for file in ["nightly", "late", "rerun"] { _ = printed("db add {file}") }
    check_all_or_nothing("db merge", reads: reads + ["db check"], ignored_files: renumbered)
  })
}

test "whatever fails, a merge of a file that was put back loses nothing" with scenarios {
  with_tool(() => {
    _ = printed("backup add nightly")
    _ = printed("db add late")
    kept = bytes_of("backup/000001-000001.streaks")
    write_file("db/000001-000002.streaks", kept)
    expect printed("db history a") == "1-3 passed\n4 not-run\n5 mixed\n"
    check_all_or_nothing("db merge", reads: reads, ignored_files: renumbered)
  })
}

test "whatever fails, a store that's being given a marker stays sound" with scenarios {
  with_tool(() => {
    for _ in 0..each(1, 2) { _ = printed("db add nightly") }
    remove_file("db/newest-batch")
    check_all_or_nothing("db merge", reads: reads + ["db check"], ignored_files: renumbered)
  })
}

table Concurrent | arguments: Str {
  add_late       | "db add late"
  add_rerun      | "db add rerun"
  merge          | "db merge"
  read           | "db build 5"
}

test "two commands at once act as if one ran after the other" (
  first: Concurrent,
  second: Concurrent,
) with scenarios {
  with_tool(() => {
    add_eight_batches()
    check_concurrent(first.arguments, second.arguments, reads: reads)
  })
}
