// Runs the real main with --report.
import file_details
import io
import server/scenarios { CommandResult, main_host, read_file, run_command, wait, write_file }
import ./machine {
  command, files_command, folders_command, in_january_2027, refusal, remembers_old_name, rename_lot,
  undated, with_tree,
}

test "the report is saved as it would be printed, beside a list or its verdict" with scenarios {
  with_tree(() => {
    (state, exit_code, verdict) = each(
      ("safe", 0, "0 of 2 files will be at risk."),
      ("renamed", 1, "1 of 2 files will be at risk: 1 missing."),
      ("locked", 3, "0 of 1 file will be at risk. THE SURVEY IS INCOMPLETE."),
    )
    if state == "renamed" { rename_lot() }
    if state == "locked" {
      main_host().run_function(() => file_details.chmod("tree/lot", 0))
    }

    printed = undated(run_command(command).stdout)
    stdout = "After tonight's run, {verdict}\n"
    expect run_command("{command} --report verdict") == CommandResult { exit_code, stdout }
    expect run_command("{folders_command} --report folders") == run_command(folders_command)
    expect run_command("{files_command} --report /here/files") == run_command(files_command)
    for name in ["verdict", "folders", "files"] { expect undated(read_file(name)) == printed }
  })
}

test "a saved report is replaced by each survey, unless that's refused" with scenarios {
  in_january_2027(["tree/bench-1/a.sor", "tree/bench-2/b.sor"], () => {
    log = "2026-01-04T22:00:00+01:00 full\n2026-01-05T22:00:00+01:00\n"
    write_file("runs", log)
    write_file("reports/tonight.txt", "last night's report\n")
    runs =
      "The last backup ran at 2026-01-05 21:00:00, and the last full one at 2026-01-04 21:00:00.\n"
    of_two = "After tonight's run, 0 of 2 files will be at risk.\n"
    expect run_command("{command} --report reports/tonight.txt") == CommandResult { stdout: of_two }
    expect undated(read_file("reports/tonight.txt")) == "{runs}{of_two}"

    write_file("tree/bench-2/c.sor", "0.30\n")
    of_three = "After tonight's run, 0 of 3 files will be at risk.\n"
    expect run_command("{files_command} --report reports/tonight.txt") == CommandResult {}
    saved = read_file("reports/tonight.txt")
    expect undated(saved) == "{runs}{of_three}"

    wait(1m)
    expect run_command("{command} --report nowhere/tonight.txt")
      == refusal("the report can't be saved to nowhere/tonight.txt: no such file or folder")
    expect not main_host().run_function(() => io.exists("nowhere"))
    expect run_command("{command} --report reports")
      == refusal("the report can't be saved to reports: it's a folder")

    write_file("runs", "{log}2026-01-06T22:00:00+01:00")
    expect run_command("{command} --report reports/tonight.txt")
      == refusal("runs, line 3: this line has no newline at its end, so it may have been cut short")
    expect read_file("reports/tonight.txt") == saved

    write_file("runs", "{log}2026-01-06T22:00:00+01:00\n")
    expect run_command("{command} --report 'second copy.txt'") == CommandResult { stdout: of_three }
    expect undated(read_file("second copy.txt")) == "{runs.replace("01-05", "01-06")}{of_three}"
  })
}

test "nothing is printed if the report can't be saved, though files are at risk" with scenarios {
  with_tree(() => {
    rename_lot()
    surveying = each(command, folders_command, files_command)
    for (file, reason) in [
      ("nowhere/report", "no such file or folder"),
      ("tree/report", "it has to be kept outside the tree"),
      ("history/surveys", "that's the history's own file"),
    ] {
      expect run_command("{surveying} --report {file}")
        == refusal("the report can't be saved to {file}: {reason}")
    }

    expect read_file("tree/report") is none and remembers_old_name()
  })
}

test "the report isn't saved over the run log or a list in use, but may replace an old list"
    with scenarios {
  in_january_2027(["tree/bench-1/a.sor", "tree/bench-2/b.sor"], () => {
    log = """
      2025-12-28T22:00:00+01:00 full list old.txt
      2026-01-04T22:00:00+01:00 full list sunday.txt\n
      """
    sunday = "./bench-1/a.sor\n./bench-2/b.sor\n"
    write_file("runs", log)
    write_file("lists/old.txt", "./bench-1/a.sor\n")
    write_file("lists/sunday.txt", sunday)
    for (surveying, file) in [
      (command, "runs"),
      (files_command, "./lists/sunday.txt"),
      (folders_command, "lists/../runs"),
    ] {
      expect run_command("{surveying} --lists lists --report {file}")
        == refusal("the report can't be saved to {file}: that's the run log, or a list in use")
    }

    verdict = "After tonight's run, 0 of 2 files will be at risk.\n"
    expect run_command("{command} --lists lists --report lists/old.txt")
      == CommandResult { stdout: verdict }
    expect undated(read_file("lists/old.txt")).ends_with(verdict)
    expect read_file("runs") == log and read_file("lists/sunday.txt") == sunday
  })
}
