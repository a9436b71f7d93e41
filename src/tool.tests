// Helpers for the tests that run the real main on a simulated machine, with its store in db.
import server/scenarios { CommandResult, read_file_bytes, remove_file, run_command, write_file }
import ./main

// Input files that every scene starts with.
pub const nightly = "1 passed a\n2 passed a\n5 failed a\n1 passed b\n2 skipped b\n"
pub const late = "3 passed a\n5 passed a\n3 failed c\n"
pub const rerun = "1 failed b\n6 failed a\n"

// The long name fills a block, so that a and b are in different ones.
pub fn two_blocks() -> Text { "1 passed a\n1 passed a{"x".repeat(16 << 10)}\n4 failed b\n" }

// A sealed file that an earlier version wrote. Its one test is named old, tab, 14.
pub const old_file =
  "\0\u{6}old\t14\u{3}\0\0\u{2}\0\u{3}\0\u{f}%pAK\u{6}old\t14\u{c}\0\0\0\0\0\0\0y2\0nSTREAKS1"

pub const query_commands: List<Text> = [
  "db history a", "db build 1", "db began a", "db began", "db flips", "db triage 1", "db check",
]

pub const store_commands: List<Text> = query_commands + ["db merge", "db add late"]

pub fn with_tool(scene: fn()) {
  scenarios.run(
    main.main,
    autostart: false,
    files: [("nightly", nightly), ("late", late), ("rerun", rerun)],
    scene,
  )
}

// What a command prints, if it succeeds as it's expected to.
pub fn printed(arguments: Str, input: Str = "") -> Text {
  outcome = run_command(arguments, input)
  expect outcome.exit_code == 0 and outcome.stderr == ""
  outcome.stdout
}

pub fn complaint(exit_code: Int, message: Str) -> CommandResult {
  CommandResult { exit_code, stderr: "streaks: {message}\n" }
}

pub fn expect_lines(arguments: Str, lines: [Str]) {
  expect printed("db {arguments}") == lines.join("\n") + "\n"
}

pub fn expect_triage(arguments: Str, exit_code: Int, lines: [Str]) {
  expect run_command("db triage {arguments}")
    == CommandResult { exit_code, stdout: lines.join("\n") + "\n" }
}

pub fn files_on_disk() -> Map<Text, List<u8>> {
  scenarios.main_host().edit_disk(disk => disk.files)
}

pub fn bytes_of(path: Str) -> List<u8> {
  read_file_bytes(path) else panic("the test made that file")
}

pub fn move_file(from: Str, to: Str) {
  write_file(to, bytes_of(from))
  remove_file(from)
}
