// Runs the real main on logs whose runs have lists of what they copied.
import server/scenarios { CommandResult, read_file_bytes, run_command, wait, write_file }
import ./machine {
  command, files_command, in_january_2027, log_run, refusal, rename_lot, set_date, with_tree,
}
import ./main

test "lists are read from the latest full run on, and a bad one leaves the history alone"
    with scenarios {
  in_january_2027(["tree/bench-1/a.sor", "tree/bench-2/b.sor", "tree/bench-2/new.sor"], () => {
    log = """
      2025-12-21T22:00:00+01:00 full list ../never/read
      2025-12-28T22:00:00+01:00 full list deleted.txt
      2026-01-04T22:00:00+01:00 full list sunday.txt
      2026-01-05T22:00:00+01:00 incremental list monday.txt
      2026-01-06T09:30:00+01:00 extra list by hand\n
      """
    write_file("runs", log)
    write_file("lists/sunday.txt", "./\n./bench-1/\n./bench-1/a.sor\n\nbench-9/gone..sor\n")
    write_file("lists/monday.txt", "")
    write_file("lists/by hand", "./bench-2/b.sor\0")
    with_lists = "{files_command} --lists lists"
    expect run_command(with_lists) == CommandResult {}

    before = read_file_bytes("history/surveys")
    wait(1m)
    expect run_command(files_command) == refusal(
      "list sunday.txt: it's named in the log, so give the folder that it's in with --lists"
    )
    for (contents, message) in [
      ("./bench-1/a.sor\n./bench-2/b", "its last entry isn't ended, so it may have been cut short"),
      ("./bench-1/../bench-2/b.sor\n", "it has a path with a `..` step"),
      ("/bench-2/b.sor\n", "it has an absolute path, and not one from the top of the tree"),
    ] {
      write_file("lists/monday.txt", contents)
      expect run_command(with_lists) == refusal("list monday.txt: {message}")
    }

    write_file("runs", log.replace("monday.txt", "./sunday.txt"))
    expect run_command(with_lists) == refusal("list ./sunday.txt: its name can't have a slash")
    for name in ["gone.txt", ".", ".."] {
      write_file("runs", log.replace("monday.txt", name))
      refused = run_command(with_lists)
      expect refused.exit_code == 2 and refused.stderr.contains("list {name} can't be read: ")
    }

    expect read_file_bytes("history/surveys") == before
  })
}

test "the files that are printed drop out once they're logged as an extra run" with scenarios {
  with_tree(() => {
    rename_lot()
    with_lists = "{files_command} --lists lists"
    printed = run_command(with_lists)
    expect printed == CommandResult { exit_code: 1, stdout: "./shipped/x\0" }
    write_file("lists/again", printed.stdout)
    log_run("extra list again")
    expect run_command(with_lists) == CommandResult {}

    // Each report goes by the list as it then stands.
    write_file("lists/again", "./shipped/\n./shipped\n")
    expect run_command(with_lists) == printed
  })
}

test "a file whose path is on a list is in doubt, and not missing" with scenarios {
  with_tree(() => {
    write_file("lists/early", "shipped/x\n")
    log_run("incremental list early")
    rename_lot()
    report = run_command("{command} --lists lists").stdout
    expect report.contains("at risk: 1 in doubt.")
    expect report.contains("Moved or renamed (1):\n  in doubt  ./shipped/x  (folder ./lot/ became")
  })
}

test "a future file that a run left out is at risk until a logged run copies it" with scenarios {
  files: [(Str, [u8])] = [("tree/bench/a.sor", "1"), ("tree/bench/early.sor", "2")]
  scenarios.run(main.main, autostart: false, files: files, () => {
    until_2099 = Moment.from_seconds(4_070_908_800) - Clock.now()
    set_date("tree/bench/early.sor", until_2099)
    write_file("lists/full", "./bench/a.sor\n")
    log_run("full list full")
    report = run_command("{command} --lists lists")
    expect report.exit_code == 1
    for part in [
      "\nAfter tonight's run, 1 of 2 files will be at risk: 1 missing.\n",
      "\nLeft out by a run (1):\n  missing   ./bench/early.sor  (not in the list of the run at ",
      "over and over (1):\n  ./bench/early.sor  (until 2099-01-01 00:00:00)\n",
      "\nFolders to copy again (1):\n  ./bench/  (2 files, 2 B, 1 at risk)\n",
    ] {
      expect report.stdout.contains(part)
    }

    with_lists = "{files_command} --lists lists"
    expect run_command(with_lists) == CommandResult { exit_code: 1, stdout: "./bench/early.sor\0" }

    write_file("lists/extra", "./bench/early.sor\n")
    log_run("extra list extra")
    write_file("lists/empty", "")
    log_run("incremental list empty")
    expect run_command(with_lists) == CommandResult {}

    write_file("tree/bench/later.sor", "3")
    set_date("tree/bench/later.sor", until_2099)
    expect run_command(with_lists) == CommandResult {}
  })
}
