import ./site { Site }

fn traced(edit site: Site) -> List<(Text, Evidence)> {
  (_, found) = site.survey_and_assess()
  found.at_risk.map(risk => (risk.file.path, risk.evidence))
}

test "a move is traced to the outermost folder that explains it, or else to the file" {
  var site = Site(["./a/b/x", "./a/b/y"])
  site.tree.move("./a/b/y", "./a/b/z")
  site.tree.write("./a/b/never-surveyed")
  site.run_incremental()
  site.tree.move("./a/", "./c/")
  expect traced(edit site) == [
    ("./c/b/never-surveyed", :folder_moved("./a/", "./c/")),
    ("./c/b/x", :folder_moved("./a/", "./c/")),
    ("./c/b/z", :file_moved("./a/b/y")),
  ]
}

test "a file or a folder that comes from outside has an old date" {
  var site = Site([])
  site.tree.write("outside/lot/x")
  site.run_incremental()
  _ = site.survey()
  site.tree.move("outside/lot/", "./lot/")
  site.tree.write("./y", age: 900h)
  copied_in = site.tree.now
  expect traced(edit site)
    == [("./lot/x", :folder_brought_in("./lot/")), ("./y", :arrived_old(copied_in))]
}

test "a slightly slow bench loses only what it writes just after a run" {
  var site = Site([])
  for name in ["x", "y", "z"] {
    site.tree.write("./bench/{name}", age: 10m)
    site.tree.now += 1h
  }

  expect traced(edit site) == [("./bench/x", :slow_clock(10m))]
}

test "a clock that was never set, and a file server's slow clock, are bad clocks" {
  var site = Site([])
  site.tree.write_dated("./x", Moment.epoch() + 5m)
  _ = site.survey()
  site.run_incremental()
  site.tree.now -= 3m + 30s
  site.tree.write("./y")
  site.tree.now += 3m + 30s
  expect traced(edit site) == [("./x", :unset_clock), ("./y", :slow_disk_clock)]
}

test "a folder that may have been renamed unseen is unconfirmed" {
  var site = Site([])
  site.tree.write("./draft/x")
  site.run_incremental()
  site.tree.move("./draft/", "./final/")
  renamed = site.tree.now
  expect traced(edit site) == [("./final/x", :folder_unseen("./final/", renamed))]
}

test "a trip during a run is blamed for old files and new, and a later harmless one isn't" {
  var site = Site(["./a/b/old"])
  _ = site.survey()
  site.tree.write("./a/b/new")
  site.run_incremental()
  stamped = site.tree.now + 1m
  for _ in 0..2 {
    for folder in ["./a/", "./"] { site.tree.chmod(folder) }
    expect traced(edit site)
      == [("./a/b/new", :folder_unseen("./a/", stamped)), ("./a/b/old", :touched(stamped))]
  }
}

test "a renamed folder explains its files until it may have been away for a run" {
  var site = Site(["./a/x"])
  site.tree.move("./a/", "./b/")
  _ = site.survey()
  for folder in ["./b/", "./"] { site.tree.chmod(folder) }
  expect traced(edit site) == [("./b/x", :folder_moved("./a/", "./b/"))]

  site.run_incremental()
  for folder in ["./b/", "./"] { site.tree.chmod(folder) }
  expect traced(edit site) == [("./b/x", :file_moved("./a/x"))]
}

test "a touched file may have moved as late as a trip between the same two surveys" {
  var site = Site(["./a/x"])
  _ = site.survey()
  site.tree.chmod("./a/x")
  stamped = site.tree.now + 1m
  for _ in 0..2 {
    for folder in ["./a/", "./"] { site.tree.chmod(folder) }
    expect traced(edit site) == [("./a/x", :touched(stamped))]
  }
}

test "a folder that came after a run explains why the run's list lacks its files" {
  var site = Site(["./a/x"])
  site.tree.write("outside/lot/y")
  _ = site.survey()
  site.tree.write("./a/never-surveyed")
  site.tree.write("./draft/z")
  site.run_listed(:incremental, ["./a/never-surveyed", "./draft/z"])
  site.tree.move("./a/", "./b/")
  site.tree.move("outside/lot/", "./lot/")
  site.tree.move("./draft/", "./final/")
  renamed = site.tree.now
  expect traced(edit site) == [
    ("./b/never-surveyed", :folder_moved("./a/", "./b/")),
    ("./b/x", :folder_moved("./a/", "./b/")),
    ("./final/z", :arrived_old(renamed)),
    ("./lot/y", :folder_brought_in("./lot/")),
  ]
}

test "a file that was left out may have a copy, if a later run took it before it was touched" {
  var site = Site([])
  site.tree.write("./x", age: -900h)
  site.run_listed(:incremental, [])
  failed = site.tree.now
  is_copied = each(false, true)
  if is_copied { site.run_incremental() }
  _ = site.survey()
  site.tree.chmod("./x")
  expect traced(edit site) == [("./x", :left_out(failed, is_copied))]
}
