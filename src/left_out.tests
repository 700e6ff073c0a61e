import ./run_log { Kind, Precision }
import ./site { Site }

// Takes a fresh survey first.
fn blamed(edit site: Site, path: Str) -> Moment? {
  _ = site.survey()
  stays = site.history.files[path]
  run_to_blame(site.backup(), site.history, path, stays[stays.size - 1].version)
}

// Returns when the run started.
fn copy_nothing(edit site: Site, kind: Kind) -> Moment {
  site.run_listed(kind, [])
  site.tree.now
}

test "only a run that should have copied the file is blamed" {
  var site = Site(["./x"])
  full = copy_nothing(edit site, :full)
  site.tree.write("./new")
  site.tree.write("./old", age: 900h)
  incremental = copy_nothing(edit site, :incremental)
  _ = copy_nothing(edit site, each(:incremental, :extra))
  expect blamed(edit site, "./x") == full and blamed(edit site, "./new") == incremental
  expect blamed(edit site, "./old") is none
}

test "of several such runs, the latest is blamed" {
  var site = Site([])
  site.tree.write("./x", age: -1h)
  _ = copy_nothing(edit site, :incremental)
  site.tree.now += 2h
  latest = copy_nothing(edit site, :incremental)
  _ = copy_nothing(edit site, :incremental)
  expect blamed(edit site, "./x") == latest
}

test "a file stays left out for as long as it has the same size and date" {
  var site = Site(["./x", "./y"])
  full = copy_nothing(edit site, :full)
  _ = site.survey()
  site.tree.chmod("./x")
  expect blamed(edit site, "./x") == full

  site.tree.write_dated("./y", site.tree.nodes["./x"].modified)
  site.tree.move("./y", "./x")
  expect blamed(edit site, "./x") == full

  stays = site.history.files["./x"]
  longer = Version { ..stays[0].version, size: 1001 }
  expect run_to_blame(site.backup(), site.history, "./x", longer) is none

  site.tree.set_date("./x", age: 900h)
  expect blamed(edit site, "./x") is none
}

test "a file that isn't known to have been there wasn't left out" {
  var site = Site(["./a/x", "./b/x"])
  _ = copy_nothing(edit site, :full)
  if each(false, true) { site.tree.now -= 1m }  // It's then stamped just as the run starts.
  if each(false, true) { site.tree.chmod("./a/x") } else { site.tree.move("./b/", "./a/") }
  expect blamed(edit site, "./a/x") is none
}

test "a later copy clears the blame, even if the file is then put in doubt" {
  var site = Site(["./a/x"])
  _ = copy_nothing(edit site, :full)
  _ = site.survey()
  if each(false, true) { site.recopy("./a/") } else { site.run_listed(:extra, ["./a/x"]) }
  if each(false, true) { _ = site.survey() }
  site.tree.chmod("./a/x")
  expect blamed(edit site, "./a/x") is none
}

test "a later copy of another file at its path doesn't" {
  var site = Site(["./x"])
  full = copy_nothing(edit site, :full)
  _ = site.survey()
  site.tree.move("./x", "./aside")
  site.tree.write("./x")
  _ = site.survey()
  site.run_listed(:extra, ["./x"])
  site.tree.move("./aside", "./x")
  expect blamed(edit site, "./x") == full
}

test "a trip clears the blame only if it spans the run, and matters to the file" {
  var site = Site(["./a/x"])
  full = copy_nothing(edit site, :full)
  (spans_the_run, matters) = (each(false, true), each(false, true))
  if not spans_the_run { _ = site.survey() }
  if matters { site.run_incremental() }
  for folder in ["./a/", "./"] { site.tree.chmod(folder) }
  expect blamed(edit site, "./a/x") == if spans_the_run and matters { none } else { some(full) }
}

test "a run spans the trip if the unit of its logged time does" {
  var site = Site(["./a/x"])
  full = copy_nothing(edit site, :full)
  precision = each(Precision.all)
  site.log[1].precision = precision
  _ = site.survey()  // That's just as the run's minute ends.
  site.run_incremental()
  for folder in ["./a/", "./"] { site.tree.chmod(folder) }
  expect blamed(edit site, "./a/x") == if precision is :hour { none } else { some(full) }
}

test "a file that's first found after a trip may have come with its folder" {
  var site = Site(["./a/x"])
  site.tree.move("./a/", "outside/a/")
  site.tree.write("outside/a/y")
  _ = copy_nothing(edit site, :full)
  site.tree.move("outside/a/", "./a/")
  expect blamed(edit site, "./a/y") is none
}
