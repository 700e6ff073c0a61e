fn at(seconds: u16) -> Moment { Moment.from_seconds(seconds) }

// The log is out of order, and has a full run that a later one replaces.
fn sample() -> Backup {
  Backup([
    Entry { started: at(400), kind: :incremental },
    Entry { started: at(200), kind: :full },
    Entry { started: at(100), kind: :full },
    Entry { started: at(500), kind: :recopy("./a/") },
    Entry { started: at(300), kind: :incremental },
  ])
}

test "a restore starts from the latest full run, and a recopy doesn't move the cutoff" {
  expect sample().runs.map(run => run.scope)
    == [:everything, :modified_after(at(200)), :modified_after(at(300)), :folder("./a/")]
  expect sample().copies_tonight(at(401)) and not sample().copies_tonight(at(400))
}

test "a tie counts as not copied" {
  expect sample().copied_between("./x", at(301), after: at(399), until: at(999))
  expect not sample().copied_between("./x", at(300), after: at(399), until: at(999))
  expect not sample().copied_between("./x", at(301), after: at(400), until: at(999))
}

test "a recopy takes what's in its folder at the time, whatever the date" {
  expect sample().copied_between("./a/b/x", at(0), after: at(450), until: at(999))
  expect not sample().copied_between("./ab/x", at(0), after: at(450), until: at(999))
  expect not sample().copied_between("./a/b/x", at(0), after: at(450), until: at(499))
}

test "there's no restore without a full run" {
  expect Backup([]) fails NoFullRun {}
  expect Backup([Entry { started: at(1), kind: :incremental }]) fails NoFullRun {}
}

fn listed_log() -> List<Entry> {
  [
    Entry { started: at(400), kind: :extra, list: "by hand" },
    Entry { started: at(300), kind: :incremental, list: "monday" },
    Entry { started: at(200), kind: :extra, list: "tie" },
    Entry { started: at(200), kind: :full, list: "sunday" },
    Entry { started: at(199), kind: :extra, list: "deleted" },
  ]
}

expect lists_in_use(listed_log()) == ["by hand", "monday", "tie", "sunday"]

test "a run with a list copies just that, and an extra one doesn't move the cutoff" {
  lists =
    Map.of(lists_in_use(listed_log()), name => (name, Frozen.of(Set.of(["./{name}", "./a/"]))))
  backup = Backup(listed_log(), lists)
  expect backup.cutoff == at(300)
  expect backup.copied_between("./monday", at(0), after: at(299), until: at(300))
  expect not backup.copied_between("./monday", at(0), after: at(300), until: at(999))
  expect not backup.copied_between("./a/x", at(250), after: at(0), until: at(999))
}

test "of two incremental runs at one time, the one with a list reaches back, in either order" {
  plain = Entry { started: at(300), kind: :incremental }
  var log = [Entry { started: at(200), kind: :full }, plain, Entry { ..plain, list: "monday" }]
  if each(false, true) { log.reverse() }
  backup = Backup(log, Map.of_pairs([("monday", Frozen.of(Set<Text>()))]))
  expect not backup.copied_between("./x", at(250), after: at(250), until: at(999))
  expect backup.runs.any(run => run.leaves_out("./x", at(250)))
}
