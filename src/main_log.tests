// Runs the real main on logs that are late, out of order or faulty.
import io
import server/scenarios { CommandResult, main_host, read_file, run_command, wait, write_file }
import ./machine {
  command, folders_command, in_january_2027, refusal, rename_lot, undated, wait_until, with_tree,
}

test "a log that a full disk cut short doesn't pass the whole tree as copied" with scenarios {
  with_tree(() => {
    rename_lot()
    log = read_file("runs") else panic("a full run was logged")
    write_file("runs", "{log}{Clock.now()} copied ./")  // It was to go on with "shipped/\n".
    wait(1m)
    expect run_command(command)
      == refusal("runs, line 2: this line has no newline at its end, so it may have been cut short")
  })
}

test "lines may be added to the log late and out of order, but only whole" with scenarios {
  in_january_2027(["tree/bench-1/lot-1/a.sor", "tree/bench-2/b.sor"], () => {
    var log = "2026-01-04T22:00:00+01:00 full\n2026-01-06T22:00:00+01:00\n"
    write_file("runs", log)
    expect run_command(folders_command) == CommandResult {}

    write_file("tree/bench-1/lot-2/c.sor", "0.30\n")
    log.add("2026-01-05T22:00:00+01:00\n")
    write_file("runs", log)
    expect run_command(folders_command) == CommandResult {}

    log.add("2026-01-07T09:30:00+01:00 copied ./")
    write_file("runs", log)
    expect run_command(folders_command)
      == refusal("runs, line 4: this line has no newline at its end, so it may have been cut short")

    write_file("runs", "{log}bench-2/\n")
    expect run_command(folders_command) == CommandResult {}
  })
}

test "a folder that's away for a run is in doubt, if the logged time may be just after a survey"
    with scenarios {
  with_tree(() => {
    second = Moment.from_seconds(1_900_000_000)
    wait_until(second + 100ms)
    expect run_command(folders_command) == CommandResult {}
    main_host().run_function(() => io.rename("tree/lot", "away"))
    wait_until(second + 2.5s)
    main_host().run_function(() => io.rename("away", "tree/lot"))
    wait(1m)

    (logged, is_safe) = each(
      ("2030-03-17T17:46:40,500000000+00:00", false),
      ("2030-03-17T17:46:40+00:00", false),
      ("2030-03-17T17:46+00:00", false),
      ("2030-03-17T17+00:00", false),
      ("2030-03-17T17:46:39+00:00", true),
      ("2030-03-17T17:46:40,000000000+00:00", true),
    )
    main_host().run_function(() => io.append_lines("runs", "{logged} full\n"))
    report = run_command(command)
    expect report.exit_code == if is_safe { 0 } else { 1 }
    expect report.stdout.contains("in doubt  ./lot/x") == not is_safe
  })
}

test "the report gives the latest runs, however the log orders and spells them" with scenarios {
  in_january_2027(["tree/bench-1/a.sor"], () => {
    log = """
      # the nightly job
      2026-01-06T22+01:00 incremental

      2026-01-04T21:00:00,250000000Z full\r
      2026-01-05T22:00+01:00
      2026-01-07T09:30:00+01:00 copied bench-1\n
      """
    write_file("runs", log)
    verdict = "After tonight's run, 0 of 1 file will be at risk.\n"
    runs =
      "The last backup ran at 2026-01-06 21:00:00, and the last full one at 2026-01-04 21:00:00.\n"
    expect run_command("{command} --report tonight.txt") == CommandResult { stdout: verdict }
    expect undated(read_file("tonight.txt")) == "{runs}{verdict}"
  })
}

test "a log is refused if it has no full run, a time with no offset or a future run"
    with scenarios {
  in_january_2027(["tree/bench-1/a.sor"], () => {
    for (log, message) in [
      (
        "2026-01-05T22:00:00+01:00\n2026-01-06T09:30:00+01:00 copied ./\n",
        "runs has no full run for a restore to start from. Add a line `TIME full`",
      ),
      (
        "# the nightly job\n2026-01-04T22:00:00+01:00 full\n2026-01-05T22:00:00\n",
        "runs, line 3: expected a time with its offset, such as 2027-01-04T22:00:00+01:00",
      ),
      (
        "2026-01-04T22:00:00+01:00 full\n2099-01-05T22:00:00+01:00\n",
        "runs, line 2: this run starts in the future, so its time or this machine's clock is wrong",
      ),
    ] {
      write_file("runs", log)
      expect run_command(command) == refusal(message)
    }
  })
}
