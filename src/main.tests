// Runs the real main, to see what a survey reports and what it refuses. The main_*.tests files do
// the same for the log, the lists, saving the report, and faults.
import file_details
import server/scenarios {
  CommandResult, main_host, read_file, read_file_bytes, run_command, write_file,
}
import ./machine {
  command, files_command, folders_command, in_january_2027, log_run, refusal, rename_lot, set_date,
  with_tree,
}

test "a renamed folder is reported night after night, until it's copied again" with scenarios {
  with_tree(() => {
    rename_lot()
    for _ in 0..2 {
      expect run_command(command).stdout.contains("missing   ./shipped/x  (folder ./lot/ became")
      expect run_command(folders_command) == CommandResult { exit_code: 1, stdout: "./shipped/\n" }
      log_run("")
    }

    log_run("copied ./shipped/")
    expect run_command(folders_command) == CommandResult {}
  })
}

test "a missing, an outdated and a doubtful file each get a folder and exit code 1" with scenarios {
  with_tree(() => {
    status = each("missing", "outdated", "in doubt")
    main_host().run_function(() => match status {
      "missing" => io.rename("tree/lot/x", "tree/lot/z")
      else => file_details.chmod("tree/lot/x", 0o600)
    })

    if status == "outdated" { set_date("tree/lot/x", -48h) }

    report = run_command(command)
    expect report.exit_code == 1 and report.stdout.contains("at risk: 1 {status}.")
    expect report.stdout.ends_with(
      "Folders to copy again (1):\n  ./lot/  (1 file, 1 B, 1 at risk)\n"
    )
    expect run_command(folders_command) == CommandResult { exit_code: 1, stdout: "./lot/\n" }

    name = if status == "missing" { "z" } else { "x" }
    expect run_command(files_command) == CommandResult { exit_code: 1, stdout: "./lot/{name}\0" }
  })
}

test "setting folders' dates between runs raises no alarm" with scenarios {
  with_tree(() => {
    set_date("tree/lot", -1h)
    set_date("tree", -1h)
    expect run_command(folders_command) == CommandResult {}
  })
}

test "a file that's dated in the future is listed, with no folder and exit code 0" with scenarios {
  with_tree(() => {
    set_date("tree/lot/x", each(1h, 20_000 * 365 * 24h))
    report = run_command(command)
    expect report.exit_code == 0 and report.stdout.contains("over and over (1):\n  ./lot/x  (until")
    expect run_command(folders_command) == CommandResult {}
    expect run_command(files_command) == CommandResult {}
  })
}

test "a folder that can't be read makes the survey incomplete" with scenarios {
  with_tree(() => {
    main_host().run_function(() => file_details.chmod("tree/lot", 0))
    expect run_command(command).stdout.contains("THE SURVEY IS INCOMPLETE")
    expect run_command(each(folders_command, files_command)) == CommandResult {
      exit_code: 3,
      stderr: "backup-misses: couldn't read ./lot: \"access is denied\"\n",
    }
  })
}

test "each mistake is refused, and the history is left as it was" with scenarios {
  with_tree(() => {
    before = read_file_bytes("history/surveys")
    write_file("bad", "\nlast night\n")
    write_file("empty", "")
    expect run_command("tree --runs bad --history history")
      == refusal("bad, line 2: expected a time with its offset, such as 2027-01-04T22:00:00+01:00")
    expect run_command("tree --runs empty --history history")
      == refusal("empty has no full run for a restore to start from. Add a line `TIME full`")
    expect run_command("gone --runs runs --history history")
      == refusal("\"gone\": no such file or folder")
    expect run_command("tree --runs runs --history tree/history")
      == refusal("the history has to be kept outside the tree")
    expect run_command("tree/lot --runs runs --history history")
      == refusal("the history in history is of another tree, /here/tree")
    expect run_command("{command} --max-folders 0").exit_code == 2
    both = run_command("{files_command} --folders-only")
    expect both.exit_code == 2 and both.stdout == "" and both.stderr.contains("but not both")
    expect read_file_bytes("history/surveys") == before

    write_file("history/surveys", "garbage")
    expect run_command(command)
      == refusal("the history in history is damaged. Move it away to start afresh")
    expect read_file("history/surveys") == "garbage"
  })
}

test "a history file that's a link into the tree is refused" with scenarios {
  with_tree(() => {
    main_host().run_function(() => file_details.make_symlink("tree/planted", "surveys"))
    expect run_command("tree --runs runs --history .")
      == refusal("\"surveys\": it's a symbolic link, which isn't followed")
    expect read_file_bytes("tree/planted") is none
  })
}

test "a survey that's refused adds nothing to the tree, and prints nothing" with scenarios {
  in_january_2027(["tree/bench-1/a.sor", "other/b.sor"], () => {
    write_file("runs", "2026-01-04T22:00:00+01:00 full\n")
    expect run_command(folders_command) == CommandResult {}
    expect run_command("other --runs runs --history history")
      == refusal("the history in history is of another tree, /here/tree")
    expect run_command("tree --runs runs --history tree/bench-1/history")
      == refusal("the history has to be kept outside the tree")
    expect main_host().run_function(() => io.list_names("tree/bench-1")) == ["a.sor"]

    write_file("history/surveys", "not a history\n")
    expect run_command(folders_command)
      == refusal("the history in history is damaged. Move it away to start afresh")
    expect read_file("history/surveys") == "not a history\n"
  })
}
