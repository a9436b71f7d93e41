// How `add` tells bad input from a failing disk, through the real main.
import server/scenarios { CommandResult, run_command, write_file }
import ./tool { complaint, late, nightly, printed, rerun, with_tool }

fn fail_disk_call(at: Int) {
  scenarios.main_host().edit_disk(disk => { disk.failing_calls = [at] })
}

test "one bad line or file refuses the whole batch" with scenarios {
  with_tool(() => {
    write_file("bad", "1 passed a\n2 broke a\n")
    expect run_command("db add nightly bad")
      == complaint(1, "bad, line 2: the outcome has to be passed, failed or skipped")
    expect run_command("db add", "1 passed a\n1 passed ab") == complaint(
      1,
      "standard input, line 2: the line has no newline, so the input may have been cut short",
    )
    expect run_command("db add nightly lost") == complaint(1, "\"lost\": no such file or folder")
    expect printed("db add") == "added 0 results of 0 tests\n"
    expect run_command("db build 1") == complaint(1, "no results are stored in \"db\"")
  })
}

test "a failing disk under an input file isn't bad input" with scenarios {
  with_tool(() => {
    fail_disk_call(0)
    expect run_command("db add nightly")
      == complaint(3, "\"nightly\": the system reported an error")
    expect run_command("db check") == complaint(1, "no results are stored in \"db\"")
  })
}

test "a failing disk under standard input isn't bad input" with scenarios {
  with_tool(() => {
    Stdin.read_into.answer_next(:failed(:other))
    expect run_command("db add", nightly)
      == complaint(3, "\"standard input\": the system reported an error")
    expect run_command("db check") == complaint(1, "no results are stored in \"db\"")
  })
}

test "whichever call the disk fails, a script that retries on 3 stores its batch" with scenarios {
  with_tool(() => {
    fail_disk_call(each(0..100))
    var outcome = run_command("db add nightly late")
    scenarios.main_host().edit_disk(disk => disk.failing_calls.clear())
    if outcome.exit_code == 3 { outcome = run_command("db add nightly late") }
    expect outcome == CommandResult { stdout: "added 8 results of 3 tests\n" }
    expect printed("db history a") == "1-3 passed\n4 not-run\n5 mixed\n"
  })
}

test "an input that's missing, forbidden or a folder is bad input" with scenarios {
  with_tool(() => {
    write_file("folder/file", late)
    scenarios.main_host().edit_disk(disk => disk.denied.push("rerun"))
    expect run_command("db add nightly {each("lost", "late/lost", "rerun", "folder")}").exit_code
      == 1
    expect run_command("db check") == complaint(1, "no results are stored in \"db\"")
  })
}
