// A simulated machine that runs the real main, for main.tests and the main_*.tests files.
import file_details
import io
import system { FileTime }
import server/scenarios { CommandResult, main_host, run_command, wait, write_file }
import ./main

pub const command = "tree --runs runs --history history"
pub const folders_command = "tree --runs runs --history history --folders-only"
pub const files_command = "tree --runs runs --history history --files-only"

pub fn log_run(kind: Str) {
  wait(1m)
  main_host().run_function(() => io.append_lines("runs", "{Clock.now()} {kind}\n"))
  wait(1m)
}

// Starts with a tree that has been backed up in full, and then surveyed.
pub fn with_tree(scene: fn()) {
  files: [(Str, [u8])] = [("tree/lot/x", "1"), ("tree/other/y", "2")]
  scenarios.run(main.main, autostart: false, files: files, () => {
    log_run("full")
    expect run_command(folders_command) == CommandResult {}
    wait(1m)
    scene()
  })
}

pub fn wait_until(time: Moment) { wait(max(0s, time - Clock.now())) }

// Starts with just these results, and no log or history. A log that's dated 2026 is in the past.
pub fn in_january_2027(results: [Str], scene: fn()) {
  scenarios.run(main.main, autostart: false, () => {
    wait_until(Moment.from_seconds(1_800_000_000))
    for path in results { write_file(path, "0.31\n") }
    scene()
  })
}

pub fn rename_lot() {
  main_host().run_function(() => io.rename("tree/lot", "tree/shipped"))
  wait(1m)
}

pub fn set_date(path: Path, from_now: Duration) {
  main_host().run_function(() => {
    date = FileTime.from_seconds((Clock.now() + from_now).seconds())
    file_details.set_times(path, date, date)
  })

  wait(1m)
}

pub fn refusal(message: Str) -> CommandResult {
  CommandResult { exit_code: 2, stderr: "backup-misses: {message}\n" }
}

// A report without its first line, which has the survey's time.
pub fn undated(report: Str?) -> Text {
  (first, some(rest)) = (report else "").cut('\n') else panic("there's no report")
  expect first.starts_with("Survey of /here/tree at ")
  rest
}

// Only the first survey knows the folder's old name, so this shows that it hasn't been lost.
pub fn remembers_old_name() -> Bool {
  run_command(command).stdout.contains("./lot/ became ./shipped/")
}
