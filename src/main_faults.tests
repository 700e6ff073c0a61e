// Runs the real main despite kills, power cuts, a failing disk and other work at the same time.
import io
import sim
import server/scenarios {
  CommandResult, check_concurrent, main_host, read_file, run_command, wait, write_file,
}
import ./machine {
  command, folders_command, log_run, remembers_old_name, rename_lot, undated, with_tree,
}

test "a kill, a power cut or a failing disk loses no earlier survey" with scenarios {
  with_tree(() => {
    rename_lot()
    simulate(() => { _ = run_command(command) })
    expect remembers_old_name()
  })
}

// The whole report after `rename_lot`, if a failing disk kept these paths from the survey.
fn incomplete_report(runs: Str, unread: [Str]) -> Text {
  section = "Couldn't be read, so not checked ({unread.size}):\n{unread.join("\n")}\n"
  if unread.any(line => line.starts_with("  ./shipped")) {
    seen = if unread.any(line => line.starts_with("  ./other")) { "0 files" } else { "1 file" }
    return "{runs}\nAfter tonight's run, 0 of {seen} will be at risk. THE SURVEY IS INCOMPLETE.\n\n{section}"
  }

  """
    {runs}
    After tonight's run, 1 of 1 file will be at risk: 1 missing. THE SURVEY IS INCOMPLETE.

    Moved or renamed (1):
      missing   ./shipped/x  (folder ./lot/ became ./shipped/)

    {section}
    Folders to copy again (1):
      ./shipped/  (1 file, 1 B, 1 at risk)\n
    """
}

test "a kill, a power cut or a failing disk leaves the old report or a whole new one"
    with scenarios {
  with_tree(() => {
    expect run_command("{command} --report report").exit_code == 0
    earlier = read_file("report")
    rename_lot()
    complete = undated(run_command(command).stdout)
    simulate(() => {
      ended = run_command("{command} --report report")
      if ended.stdout == "" and read_file("report") == earlier { return }

      saved = undated(read_file("report"))
      lines = saved.lines()
      if ended.stdout != "" { expect ended.stdout == "{lines[1]}\n" }
      expect saved == match lines.find_where(line => line.starts_with("Couldn't be read")) {
        some(at) => {
          section = lines[at + 1..]
          incomplete_report(complete.lines()[0], section[..section.find("") else section.size])
        }
        none => complete
      }
    })
  })
}

test "surveys at the same time take turns" with scenarios {
  with_tree(() => {
    rename_lot()
    check_concurrent(folders_command, folders_command, reads: [folders_command])
    expect remembers_old_name()
  })
}

const max_file_operations = 100

// Pauses a survey before each of its file operations in turn, and calls `meanwhile` there.
fn during_a_survey(surveying: Str = command, meanwhile: concurrent fn()) {
  operation = each(1..=max_file_operations)
  (_, paused) =
    sim.pause_at_file_operation(operation, 5s, () => run_command(surveying), _ => meanwhile())
  if operation == max_file_operations { expect paused is none }  // So none was left out.
  if paused is none { meanwhile() }
  wait(1m)
}

test "a slow survey doesn't save over what a later one saw" with scenarios {
  set_time_limit(120s)
  with_tree(() => {
    during_a_survey(() => {
      write_file("tree/other/late", "3")
      expect run_command(folders_command) == CommandResult {}
    })

    log_run("")
    main_host().run_function(() => io.rename("tree/other/late", "tree/other/renamed"))
    expect run_command(command).stdout.contains("./other/renamed  (was ./other/late)")
  })
}

test "folders that swap names during one survey are found by the next" with scenarios {
  with_tree(() => {
    during_a_survey(() => main_host().run_function(() => {
      io.rename("tree/lot", "tree/aside")
      io.rename("tree/other", "tree/lot")
      io.rename("tree/aside", "tree/other")
    }))

    log_run("")
    report = run_command(command).stdout
    expect report.contains("missing   ./lot/y") and report.contains("missing   ./other/x")
  })
}

test "two surveys that save to one file leave a whole report" with scenarios {
  set_time_limit(120s)
  with_tree(() => {
    before = undated(run_command(command).stdout)
    during_a_survey(surveying: "{command} --report report", meanwhile: () => {
      write_file("tree/other/late", "3")
      expect run_command("{command} --report report")
        == CommandResult { stdout: "After tonight's run, 0 of 3 files will be at risk.\n" }
    })

    expect [before, before.replace("2 files", "3 files")].has(undated(read_file("report")))
  })
}
