// How main reads the store's path. tool.tests has the helpers for every test that runs main.
import server/scenarios { run_command, write_file }
import ./tool { printed, store_commands, with_tool }

test "a store's path may end in a dot" with scenarios {
  with_tool(() => {
    expect run_command("new/. check").exit_code == 1
    expect printed("new/. add", "1 failed a\n") == "added 1 result of 1 test\n"
    expect printed("new/. check") == "1 test, 2 streaks, 1 file, 35 bytes\n"
    _ = printed("db add", "1 passed rejects  \n2 failed rejects  \n")
    expect printed("db/. began 'rejects  '") == "began at build 2, last seen at 2: \"rejects  \"\n"
  })
}

type PathEnding = List<Bool> where it.size <= 6

test "every command gives the same answer, however the store's path is spelled" (ending: PathEnding)
    with scenarios {
  start = each("", "./", "/here/", "/here/./", "db/../")
  path = "{start}new" + ending.map(has_dot => if has_dot { "/." } else { "/" }).join("")
  with_tool(() => {
    write_file("db/notes.txt", "")

    // The first time around, there's no store until the last command.
    for command in store_commands + ["db add nightly"] + store_commands {
      plain = run_command(command)
      spelled = run_command(path + command.trim_prefix("db"))
      expect (spelled.exit_code, spelled.stdout) == (plain.exit_code, plain.stdout)
    }

    expect printed("new check") == printed("db check")
  })
}
