// These tests run the real main on a simulated machine.
import file_details
import server/scenarios {
  CommandResult, check_concurrent, main_host, read_file, read_file_bytes, run_command, wait,
  write_file,
}
import sim
import system { FileTime }

const command = "tree --runs runs --history history"
const list_command = "tree --runs runs --history history --folders-only"
const files_command = "tree --runs runs --history history --files-only"

fn log_run(kind: Str) {
  wait(1m)
  main_host().run_function(() => io.append_lines("runs", "{Clock.now()} {kind}\n"))
  wait(1m)
}

// Starts with a tree that has been backed up in full, and then surveyed.
fn with_tree(scene: fn()) {
  files: [(Str, [u8])] = [("tree/lot/x", "1"), ("tree/other/y", "2")]
  scenarios.run(main, autostart: false, files: files, () => {
    log_run("full")
    expect run_command(list_command) == CommandResult {}
    wait(1m)
    scene()
  })
}

fn rename_lot() {
  main_host().run_function(() => io.rename("tree/lot", "tree/shipped"))
  wait(1m)
}

fn set_date(path: Path, from_now: Duration) {
  main_host().run_function(() => {
    date = FileTime.from_seconds((Clock.now() + from_now).seconds())
    file_details.set_times(path, date, date)
  })

  wait(1m)
}

fn refusal(message: Str) -> CommandResult {
  CommandResult { exit_code: 2, stderr: "backup-misses: {message}\n" }
}

test "a renamed folder is reported night after night, until it's copied again" with scenarios {
  with_tree(() => {
    rename_lot()
    for _ in 0..2 {
      expect run_command(command).stdout.contains("missing   ./shipped/x  (folder ./lot/ became")
      expect run_command(list_command) == CommandResult { exit_code: 1, stdout: "./shipped/\n" }
      log_run("")
    }

    log_run("copied ./shipped/")
    expect run_command(list_command) == CommandResult {}
  })
}

test "a missing, an outdated and a doubtful file each get a folder and exit code 1" with scenarios {
  with_tree(() => {
    status = each("missing", "outdated", "in doubt")
    main_host().run_function(() => match status {
      "missing" => io.rename("tree/lot/x", "tree/lot/z")
      else => file_details.chmod("tree/lot/x", 0o600)
    })

    if status == "outdated" { set_date("tree/lot/x", -48h) }

    report = run_command(command)
    expect report.exit_code == 1 and report.stdout.contains("at risk: 1 {status}.")
    expect report.stdout.ends_with(
      "Folders to copy again (1):\n  ./lot/  (1 file, 1 B, 1 at risk)\n"
    )
    expect run_command(list_command) == CommandResult { exit_code: 1, stdout: "./lot/\n" }

    name = if status == "missing" { "z" } else { "x" }
    expect run_command(files_command) == CommandResult { exit_code: 1, stdout: "./lot/{name}\0" }
  })
}

test "setting folders' dates between runs raises no alarm" with scenarios {
  with_tree(() => {
    set_date("tree/lot", -1h)
    set_date("tree", -1h)
    expect run_command(list_command) == CommandResult {}
  })
}

fn wait_until(time: Moment) { wait(time - Clock.now()) }

test "a folder that's away for a run is in doubt, if the logged time may be just after a survey"
    with scenarios {
  with_tree(() => {
    second = Moment.from_seconds(1_900_000_000)
    wait_until(second + 100ms)
    expect run_command(list_command) == CommandResult {}
    main_host().run_function(() => io.rename("tree/lot", "away"))
    wait_until(second + 2.5s)
    main_host().run_function(() => io.rename("away", "tree/lot"))
    wait(1m)

    (logged, is_safe) = each(
      ("2030-03-17T17:46:40,500000000+00:00", false),
      ("2030-03-17T17:46:40+00:00", false),
      ("2030-03-17T17:46+00:00", false),
      ("2030-03-17T17+00:00", false),
      ("2030-03-17T17:46:39+00:00", true),
      ("2030-03-17T17:46:40,000000000+00:00", true),
    )
    main_host().run_function(() => io.append_lines("runs", "{logged} full\n"))
    report = run_command(command)
    expect report.exit_code == if is_safe { 0 } else { 1 }
    expect report.stdout.contains("in doubt  ./lot/x") == not is_safe
  })
}

test "a file that's dated in the future is listed, with no folder and exit code 0" with scenarios {
  with_tree(() => {
    set_date("tree/lot/x", each(1h, 20_000 * 365 * 24h))
    report = run_command(command)
    expect report.exit_code == 0 and report.stdout.contains("over and over (1):\n  ./lot/x  (until")
    expect run_command(list_command) == CommandResult {}
    expect run_command(files_command) == CommandResult {}
  })
}

test "a future file that a run left out is at risk until a logged run copies it" with scenarios {
  files: [(Str, [u8])] = [("tree/bench/a.sor", "1"), ("tree/bench/early.sor", "2")]
  scenarios.run(main, autostart: false, files: files, () => {
    until_2099 = Moment.from_seconds(4_070_908_800) - Clock.now()
    set_date("tree/bench/early.sor", until_2099)
    write_file("lists/full", "./bench/a.sor\n")
    log_run("full list full")
    report = run_command("{command} --lists lists")
    expect report.exit_code == 1
    for part in [
      "\nAfter tonight's run, 1 of 2 files will be at risk: 1 missing.\n",
      "\nLeft out by a run (1):\n  missing   ./bench/early.sor  (not in the list of the run at ",
      "over and over (1):\n  ./bench/early.sor  (until 2099-01-01 00:00:00)\n",
      "\nFolders to copy again (1):\n  ./bench/  (2 files, 2 B, 1 at risk)\n",
    ] {
      expect report.stdout.contains(part)
    }

    with_lists = "{files_command} --lists lists"
    expect run_command(with_lists) == CommandResult { exit_code: 1, stdout: "./bench/early.sor\0" }

    write_file("lists/extra", "./bench/early.sor\n")
    log_run("extra list extra")
    write_file("lists/empty", "")
    log_run("incremental list empty")
    expect run_command(with_lists) == CommandResult {}

    write_file("tree/bench/later.sor", "3")
    set_date("tree/bench/later.sor", until_2099)
    expect run_command(with_lists) == CommandResult {}
  })
}

test "a folder that can't be read makes the survey incomplete" with scenarios {
  with_tree(() => {
    main_host().run_function(() => file_details.chmod("tree/lot", 0))
    expect run_command(command).stdout.contains("THE SURVEY IS INCOMPLETE")
    expect run_command(each(list_command, files_command)) == CommandResult {
      exit_code: 3,
      stderr: "backup-misses: couldn't read ./lot: \"access is denied\"\n",
    }
  })
}

test "each mistake is refused, and the history is left as it was" with scenarios {
  with_tree(() => {
    before = read_file_bytes("history/surveys")
    write_file("bad", "\nlast night\n")
    write_file("empty", "")
    expect run_command("tree --runs bad --history history")
      == refusal("bad, line 2: expected a time with its offset, such as 2027-01-04T22:00:00+01:00")
    expect run_command("tree --runs empty --history history")
      == refusal("empty has no full run for a restore to start from. Add a line `TIME full`")
    expect run_command("gone --runs runs --history history")
      == refusal("\"gone\": no such file or folder")
    expect run_command("tree --runs runs --history tree/history")
      == refusal("the history has to be kept outside the tree")
    expect run_command("tree/lot --runs runs --history history")
      == refusal("the history in history is of another tree, /here/tree")
    expect run_command("{command} --max-folders 0").exit_code == 2
    both = run_command("{files_command} --folders-only")
    expect both.exit_code == 2 and both.stdout == "" and both.stderr.contains("but not both")
    expect read_file_bytes("history/surveys") == before

    write_file("history/surveys", "garbage")
    expect run_command(command)
      == refusal("the history in history is damaged. Move it away to start afresh")
    expect read_file("history/surveys") == "garbage"
  })
}

test "a log that a full disk cut short doesn't pass the whole tree as copied" with scenarios {
  with_tree(() => {
    rename_lot()
    log = read_file("runs") else panic("a full run was logged")
    write_file("runs", "{log}{Clock.now()} copied ./")  // It was to go on with "shipped/\n".
    wait(1m)
    expect run_command(command)
      == refusal("runs, line 2: this line has no newline at its end, so it may have been cut short")
  })
}

test "lines may be added to the log late and out of order, but only whole" with scenarios {
  scenarios.run(main, autostart: false, () => {
    wait(max(0s, Moment.from_seconds(1_800_000_000) - Clock.now()))  // That's in January 2027.
    write_file("tree/bench-1/lot-1/a.sor", "0.31\n")
    write_file("tree/bench-2/b.sor", "0.29\n")
    var log = "2026-01-04T22:00:00+01:00 full\n2026-01-06T22:00:00+01:00\n"
    write_file("runs", log)
    expect run_command(list_command) == CommandResult {}

    write_file("tree/bench-1/lot-2/c.sor", "0.30\n")
    log.add("2026-01-05T22:00:00+01:00\n")
    write_file("runs", log)
    expect run_command(list_command) == CommandResult {}

    log.add("2026-01-07T09:30:00+01:00 copied ./")
    write_file("runs", log)
    expect run_command(list_command)
      == refusal("runs, line 4: this line has no newline at its end, so it may have been cut short")

    write_file("runs", "{log}bench-2/\n")
    expect run_command(list_command) == CommandResult {}
  })
}

test "lists are read from the latest full run on, and a bad one leaves the history alone"
    with scenarios {
  scenarios.run(main, autostart: false, () => {
    wait(max(0s, Moment.from_seconds(1_800_000_000) - Clock.now()))  // That's in January 2027.
    write_file("tree/bench-1/a.sor", "0.31\n")
    write_file("tree/bench-2/b.sor", "0.29\n")
    write_file("tree/bench-2/new.sor", "0.30\n")
    log = """
      2025-12-21T22:00:00+01:00 full list ../never/read
      2025-12-28T22:00:00+01:00 full list deleted.txt
      2026-01-04T22:00:00+01:00 full list sunday.txt
      2026-01-05T22:00:00+01:00 incremental list monday.txt
      2026-01-06T09:30:00+01:00 extra list by hand\n
      """
    write_file("runs", log)
    write_file("lists/sunday.txt", "./\n./bench-1/\n./bench-1/a.sor\n\nbench-9/gone..sor\n")
    write_file("lists/monday.txt", "")
    write_file("lists/by hand", "./bench-2/b.sor\0")
    with_lists = "{files_command} --lists lists"
    expect run_command(with_lists) == CommandResult {}

    before = read_file_bytes("history/surveys")
    wait(1m)
    expect run_command(files_command) == refusal(
      "list sunday.txt: it's named in the log, so give the folder that it's in with --lists"
    )
    for (contents, message) in [
      ("./bench-1/a.sor\n./bench-2/b", "its last entry isn't ended, so it may have been cut short"),
      ("./bench-1/../bench-2/b.sor\n", "it has a path with a `..` step"),
      ("/bench-2/b.sor\n", "it has an absolute path, and not one from the top of the tree"),
    ] {
      write_file("lists/monday.txt", contents)
      expect run_command(with_lists) == refusal("list monday.txt: {message}")
    }

    write_file("runs", log.replace("monday.txt", "./sunday.txt"))
    expect run_command(with_lists) == refusal("list ./sunday.txt: its name can't have a slash")
    for name in ["gone.txt", ".", ".."] {
      write_file("runs", log.replace("monday.txt", name))
      refused = run_command(with_lists)
      expect refused.exit_code == 2 and refused.stderr.contains("list {name} can't be read: ")
    }

    expect read_file_bytes("history/surveys") == before
  })
}

test "the files that are printed drop out once they're logged as an extra run" with scenarios {
  with_tree(() => {
    rename_lot()
    with_lists = "{files_command} --lists lists"
    printed = run_command(with_lists)
    expect printed == CommandResult { exit_code: 1, stdout: "./shipped/x\0" }
    write_file("lists/again", printed.stdout)
    log_run("extra list again")
    expect run_command(with_lists) == CommandResult {}

    // Each report goes by the list as it then stands.
    write_file("lists/again", "./shipped/\n./shipped\n")
    expect run_command(with_lists) == printed
  })
}

test "a file whose path is on a list is in doubt, and not missing" with scenarios {
  with_tree(() => {
    write_file("lists/early", "shipped/x\n")
    log_run("incremental list early")
    rename_lot()
    report = run_command("{command} --lists lists").stdout
    expect report.contains("at risk: 1 in doubt.")
    expect report.contains("Moved or renamed (1):\n  in doubt  ./shipped/x  (folder ./lot/ became")
  })
}

// A report without its first line, which has the survey's time.
fn undated(report: Str?) -> Text {
  (first, some(rest)) = (report else "").cut('\n') else panic("there's no report")
  expect first.starts_with("Survey of /here/tree at ")
  rest
}

test "the report is saved as it would be printed, beside a list or its verdict" with scenarios {
  with_tree(() => {
    (state, exit_code, verdict) = each(
      ("safe", 0, "0 of 2 files will be at risk."),
      ("renamed", 1, "1 of 2 files will be at risk: 1 missing."),
      ("locked", 3, "0 of 1 file will be at risk. THE SURVEY IS INCOMPLETE."),
    )
    if state == "renamed" { rename_lot() }
    if state == "locked" {
      main_host().run_function(() => file_details.chmod("tree/lot", 0))
    }

    printed = undated(run_command(command).stdout)
    stdout = "After tonight's run, {verdict}\n"
    expect run_command("{command} --report verdict") == CommandResult { exit_code, stdout }
    expect run_command("{list_command} --report folders") == run_command(list_command)
    expect run_command("{files_command} --report /here/files") == run_command(files_command)
    for name in ["verdict", "folders", "files"] { expect undated(read_file(name)) == printed }
  })
}

test "a saved report is replaced by each survey, unless that's refused" with scenarios {
  scenarios.run(main, autostart: false, () => {
    wait(max(0s, Moment.from_seconds(1_800_000_000) - Clock.now()))  // That's in January 2027.
    write_file("tree/bench-1/a.sor", "0.31\n")
    write_file("tree/bench-2/b.sor", "0.29\n")
    log = "2026-01-04T22:00:00+01:00 full\n2026-01-05T22:00:00+01:00\n"
    write_file("runs", log)
    write_file("reports/tonight.txt", "last night's report\n")
    runs =
      "The last backup ran at 2026-01-05 21:00:00, and the last full one at 2026-01-04 21:00:00.\n"
    of_two = "After tonight's run, 0 of 2 files will be at risk.\n"
    expect run_command("{command} --report reports/tonight.txt") == CommandResult { stdout: of_two }
    expect undated(read_file("reports/tonight.txt")) == "{runs}{of_two}"

    write_file("tree/bench-2/c.sor", "0.30\n")
    of_three = "After tonight's run, 0 of 3 files will be at risk.\n"
    expect run_command("{files_command} --report reports/tonight.txt") == CommandResult {}
    saved = read_file("reports/tonight.txt")
    expect undated(saved) == "{runs}{of_three}"

    wait(1m)
    expect run_command("{command} --report nowhere/tonight.txt")
      == refusal("the report can't be saved to nowhere/tonight.txt: no such file or folder")
    expect not main_host().run_function(() => io.exists("nowhere"))
    expect run_command("{command} --report reports")
      == refusal("the report can't be saved to reports: it's a folder")

    write_file("runs", "{log}2026-01-06T22:00:00+01:00")
    expect run_command("{command} --report reports/tonight.txt")
      == refusal("runs, line 3: this line has no newline at its end, so it may have been cut short")
    expect read_file("reports/tonight.txt") == saved

    write_file("runs", "{log}2026-01-06T22:00:00+01:00\n")
    expect run_command("{command} --report 'second copy.txt'") == CommandResult { stdout: of_three }
    expect undated(read_file("second copy.txt")) == "{runs.replace("01-05", "01-06")}{of_three}"
  })
}

test "nothing is printed if the report can't be saved, though files are at risk" with scenarios {
  with_tree(() => {
    rename_lot()
    surveying = each(command, list_command, files_command)
    for (file, reason) in [
      ("nowhere/report", "no such file or folder"),
      ("tree/report", "it has to be kept outside the tree"),
      ("history/surveys", "that's the history's own file"),
    ] {
      expect run_command("{surveying} --report {file}")
        == refusal("the report can't be saved to {file}: {reason}")
    }

    expect read_file("tree/report") is none and remembers_old_name()
  })
}

test "the report isn't saved over the run log or a list in use, but may replace an old list"
    with scenarios {
  scenarios.run(main, autostart: false, () => {
    wait(max(0s, Moment.from_seconds(1_800_000_000) - Clock.now()))  // That's in January 2027.
    write_file("tree/bench-1/a.sor", "0.31\n")
    write_file("tree/bench-2/b.sor", "0.29\n")
    log = """
      2025-12-28T22:00:00+01:00 full list old.txt
      2026-01-04T22:00:00+01:00 full list sunday.txt\n
      """
    sunday = "./bench-1/a.sor\n./bench-2/b.sor\n"
    write_file("runs", log)
    write_file("lists/old.txt", "./bench-1/a.sor\n")
    write_file("lists/sunday.txt", sunday)
    for (surveying, file) in [
      (command, "runs"),
      (files_command, "./lists/sunday.txt"),
      (list_command, "lists/../runs"),
    ] {
      expect run_command("{surveying} --lists lists --report {file}")
        == refusal("the report can't be saved to {file}: that's the run log, or a list in use")
    }

    verdict = "After tonight's run, 0 of 2 files will be at risk.\n"
    expect run_command("{command} --lists lists --report lists/old.txt")
      == CommandResult { stdout: verdict }
    expect undated(read_file("lists/old.txt")).ends_with(verdict)
    expect read_file("runs") == log and read_file("lists/sunday.txt") == sunday
  })
}

test "a history file that's a link into the tree is refused" with scenarios {
  with_tree(() => {
    main_host().run_function(() => file_details.make_symlink("tree/planted", "surveys"))
    expect run_command("tree --runs runs --history .")
      == refusal("\"surveys\": it's a symbolic link, which isn't followed")
    expect read_file_bytes("tree/planted") is none
  })
}

// Only the first survey knows the folder's old name, so this shows that it hasn't been lost.
fn remembers_old_name() -> Bool {
  run_command(command).stdout.contains("./lot/ became ./shipped/")
}

test "a kill, a power cut or a failing disk loses no earlier survey" with scenarios {
  with_tree(() => {
    rename_lot()
    simulate(() => { _ = run_command(command) })
    expect remembers_old_name()
  })
}

// The whole report after `rename_lot`, if a failing disk kept these paths from the survey.
fn incomplete_report(runs: Str, unread: [Str]) -> Text {
  section = "Couldn't be read, so not checked ({unread.size}):\n{unread.join("\n")}\n"
  if unread.any(line => line.starts_with("  ./shipped")) {
    seen = if unread.any(line => line.starts_with("  ./other")) { "0 files" } else { "1 file" }
    return "{runs}\nAfter tonight's run, 0 of {seen} will be at risk. THE SURVEY IS INCOMPLETE.\n\n{section}"
  }

  """
    {runs}
    After tonight's run, 1 of 1 file will be at risk: 1 missing. THE SURVEY IS INCOMPLETE.

    Moved or renamed (1):
      missing   ./shipped/x  (folder ./lot/ became ./shipped/)

    {section}
    Folders to copy again (1):
      ./shipped/  (1 file, 1 B, 1 at risk)\n
    """
}

test "a kill, a power cut or a failing disk leaves the old report or a whole new one"
    with scenarios {
  with_tree(() => {
    expect run_command("{command} --report report").exit_code == 0
    earlier = read_file("report")
    rename_lot()
    complete = undated(run_command(command).stdout)
    simulate(() => {
      ended = run_command("{command} --report report")
      if ended.stdout == "" and read_file("report") == earlier { return }

      saved = undated(read_file("report"))
      lines = saved.lines()
      if ended.stdout != "" { expect ended.stdout == "{lines[1]}\n" }
      expect saved == match lines.find_where(line => line.starts_with("Couldn't be read")) {
        some(at) => {
          section = lines[at + 1..]
          incomplete_report(complete.lines()[0], section[..section.find("") else section.size])
        }
        none => complete
      }
    })
  })
}

test "surveys at the same time take turns" with scenarios {
  with_tree(() => {
    rename_lot()
    check_concurrent(list_command, list_command, reads: [list_command])
    expect remembers_old_name()
  })
}

const max_file_operations = 100

// Pauses a survey before each of its file operations in turn, and calls `meanwhile` there.
fn during_a_survey(surveying: Str = command, meanwhile: concurrent fn()) {
  operation = each(1..=max_file_operations)
  (_, paused) =
    sim.pause_at_file_operation(operation, 5s, () => run_command(surveying), _ => meanwhile())
  if operation == max_file_operations { expect paused is none }  // So none was left out.
  if paused is none { meanwhile() }
  wait(1m)
}

test "a slow survey doesn't save over what a later one saw" with scenarios {
  set_time_limit(120s)
  with_tree(() => {
    during_a_survey(() => {
      write_file("tree/other/late", "3")
      expect run_command(list_command) == CommandResult {}
    })

    log_run("")
    main_host().run_function(() => io.rename("tree/other/late", "tree/other/renamed"))
    expect run_command(command).stdout.contains("./other/renamed  (was ./other/late)")
  })
}

test "folders that swap names during one survey are found by the next" with scenarios {
  with_tree(() => {
    during_a_survey(() => main_host().run_function(() => {
      io.rename("tree/lot", "tree/aside")
      io.rename("tree/other", "tree/lot")
      io.rename("tree/aside", "tree/other")
    }))

    log_run("")
    report = run_command(command).stdout
    expect report.contains("missing   ./lot/y") and report.contains("missing   ./other/x")
  })
}

test "two surveys that save to one file leave a whole report" with scenarios {
  set_time_limit(120s)
  with_tree(() => {
    before = undated(run_command(command).stdout)
    during_a_survey(surveying: "{command} --report report", meanwhile: () => {
      write_file("tree/other/late", "3")
      expect run_command("{command} --report report")
        == CommandResult { stdout: "After tonight's run, 0 of 3 files will be at risk.\n" }
    })

    expect [before, before.replace("2 files", "3 files")].has(undated(read_file("report")))
  })
}
