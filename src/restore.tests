import ./absences { Absences }
import ./site { Site }

// Takes a fresh survey first.
fn held(edit site: Site, path: Str) -> Holding {
  _ = site.survey()
  holding(site.backup(), site.history, path, Absences(site.backup(), site.history).above(path))
}

test "ordinary work is safe, before tonight's run and after it" {
  var site = Site(["./a/x", "./a/y"])
  site.tree.write("./a/y")
  site.tree.write("./b/new")
  for _ in 0..3 {
    for path in ["./a/x", "./a/y", "./b/new"] { expect held(edit site, path) == :current }
    site.run_incremental()
  }
}

test "a file under a renamed folder is missing until a run would have copied it" {
  var site = Site(["./a/x"])
  site.tree.move("./a/", "./b/")
  for _ in 0..3 {
    expect held(edit site, "./b/x") == :nothing
    site.run_incremental()
    site.recopy("./a/")
  }

  match each(0..3) {
    0 => site.run_full()
    1 => site.recopy("./b/")
    else => site.tree.write("./b/x")
  }

  expect held(edit site, "./b/x") == :current
}

test "a file that's replaced by one with an old date is outdated" {
  var site = Site(["./x"])
  copied = site.tree.nodes["./x"].modified
  site.tree.write("./x", age: 48h)
  expect held(edit site, "./x") == :earlier(copied)
}

test "a rewrite that keeps the size and the date isn't passed as safe" {
  var site = Site(["./x"])
  site.tree.write_dated("./x", site.tree.nodes["./x"].modified)
  expect held(edit site, "./x") == :lookalike
}

test "after a rename is undone the old copy is in doubt, or gone if there was a full run" {
  var site = Site(["./a/x"])
  _ = site.survey()
  site.tree.move("./a/", "./b/")
  _ = site.survey()
  has_full_run = each(false, true)
  if has_full_run { site.run_full() } else { site.run_incremental() }
  site.tree.move("./b/", "./a/")
  expect held(edit site, "./a/x") == if has_full_run { :nothing } else { :lookalike }
}

test "a file that comes back isn't safe, since an unseen one may have been copied over it" {
  var site = Site(["./a/x"])
  _ = site.survey()
  site.tree.move("./a/", "./b/")
  if each(false, true) { _ = site.survey() }
  site.tree.write("./a/x")
  site.run_incremental()
  site.tree.move("./b/", "./a/")
  expect site.truly_missed() == ["./a/x"]
  expect held(edit site, "./a/x") == :lookalike
}

test "a folder that was away for a run isn't safe, even if it gained a file before it came back" {
  var site = Site(["./a/x"])
  _ = site.survey()
  site.tree.move("./a/", "outside/a/")
  site.tree.write("outside/a/y")
  site.run_full()
  site.tree.move("outside/a/", "./a/")
  expect site.truly_missed() == ["./a/x", "./a/y"]
  expect held(edit site, "./a/x") == :lookalike  // Its folder may only have had a chmod.
  expect held(edit site, "./a/y") == :nothing
}

test "a file that was touched just before a run may have been copied, despite a trip" {
  var site = Site(["./a/x"])
  _ = site.survey()
  site.tree.chmod("./a/x")
  site.run_full()
  for folder in ["./a/", "./"] { site.tree.chmod(folder) }
  expect held(edit site, "./a/x") == :lookalike
}

test "a folder that was locked for a survey is in doubt only if a run started since it was found" {
  var site = Site(["./a/x"])
  _ = site.survey()
  has_run = each(false, true)
  if has_run { site.run_incremental() }
  site.tree.write("./y")
  site.tree.chmod("./a/")
  _ = site.survey(locked: "./a/")
  site.tree.chmod("./a/")
  expect held(edit site, "./a/x") == if has_run { :lookalike } else { :current }
}

test "a folder that takes over another's path and inode number doesn't take over its runs" {
  var site = Site(["./a/x", "outside/y"])
  inode = site.tree.nodes["./a/"].inode
  site.tree.remove("./a/")
  site.tree.write("outside/a/z")
  site.run_incremental()
  site.tree.move("outside/a/", "./a/")
  expect site.tree.nodes["./a/"].inode == inode and site.truly_missed() == ["./a/z"]
  expect held(edit site, "./a/z") == :nothing
}

test "a list protects no file that arrived or was touched after its run" {
  var site = Site(["./a/x", "./b/x"])
  _ = site.survey()
  site.run_listed(each(:full, :incremental, :extra), ["./a/x"])
  expect held(edit site, "./a/x") == :current
  match each(0..3) {
    0 => site.tree.chmod("./a/x")
    1 => site.tree.move("./b/x", "./a/x")
    else => site.tree.move("./b/", "./a/")
  }

  expect held(edit site, "./a/x") != :current
}

test "a trip during a run with a list puts just the listed files in doubt" {
  var site = Site(["./a/x", "./a/y", "./b/z"])
  _ = site.survey()
  site.run_listed(each(:incremental, :extra), ["./a/", "./a/x", "./b/z"])
  for folder in ["./a/", "./"] { site.tree.chmod(folder) }
  expect held(edit site, "./a/x") == :lookalike
  expect held(edit site, "./a/y") == :current and held(edit site, "./b/z") == :current

  site.run_listed(:extra, ["./a/x"])
  expect held(edit site, "./a/x") == :current
}

test "a file that a run left out needs a logged copy, from before or since, whatever its date" {
  var site = Site([])
  site.tree.write("./x", age: each(-1h, -900h))
  (is_before, is_since) = (each(false, true), each(false, true))
  if is_before { site.recopy("./") }
  site.run_listed(:incremental, [])
  if is_since { site.run_listed(:extra, ["./x"]) }
  site.tree.now += 2h  // So the nearer date has passed.
  expect held(edit site, "./x") == if is_before or is_since { :current } else { :nothing }
}

test "tonight's run doesn't make up for a copy of it that's in doubt" {
  var site = Site([])
  site.tree.write("./a/x", age: -900h)
  site.run_listed(:full, [])
  _ = site.survey()
  site.run_incremental()
  for path in each(["./a/x", "./a/x"], ["./a/", "./"]) { site.tree.chmod(path) }
  expect held(edit site, "./a/x") == :lookalike
}
