import ./world { World }

fn History.stays(self, path: Str) -> List<Stay> { @files.get(path) else [] }

// Returns a tree with one file, ./a/b/x, that has been surveyed once.
fn surveyed_tree() -> (World, History) {
  var tree = World(), history = History { root: "/tree" }
  tree.write("./a/b/x")
  history.add(tree.survey())
  (tree, history)
}

test "an untouched file keeps its stay, however busy its folders are" {
  var (tree, history) = surveyed_tree()
  first = history.stays("./a/b/x")[0]
  expect first.origin == :unknown and first.arrived_by == first.changed

  for path in ["./y", "./a/y", "./a/b/y"] { tree.write(path) }
  history.add(tree.survey())
  expect history.stays("./a/b/x") == [Stay { ..first, last_seen: tree.now }]
  expect history.stays("./a/b/y")[0].origin == :appeared(first.last_seen)
}

test "a file under a renamed folder arrives when the folder does" {
  var (tree, history) = surveyed_tree()
  tree.move("./a/", "./c/")
  renamed = tree.now
  tree.write("./c/later")
  history.add(tree.survey())

  [stay] = history.stays("./c/b/x") else panic("expected one stay")
  expect stay.arrived_by == renamed and stay.origin == :moved("./a/b/x")
  expect history.folder_of("./c/b/x").origin == :moved("./a/b/")
  expect history.stays("./a/b/x")[0].gone_by == tree.now + 1s
}

test "a touched file begins a new stay, and keeps its origin" {
  var (tree, history) = surveyed_tree()
  written = history.stays("./a/b/x")[0].changed
  tree.move("./a/b/x", "./x")
  history.add(tree.survey())
  tree.chmod("./x")
  touched = tree.now
  history.add(tree.survey())

  [before, after] = history.stays("./x") else panic("expected two stays")
  expect before.gone_by == touched and after.arrived_by == touched
  expect after.origin == :moved("./a/b/x") and after.first_changed == written
}

test "stamps from before a survey that didn't find the file aren't believed" {
  var (tree, history) = surveyed_tree()
  tree.write("./y")
  var found = tree.survey()
  found.files[1].changed -= 24h
  history.add(found)
  expect history.stays("./y")[0].arrived_by == found.finished
}

test "what a survey can't read is neither gone nor known to be absent" {
  var (tree, history) = surveyed_tree()
  tree.write("./a/b/y")
  written = tree.now
  history.add(tree.survey(locked: "./a/"))
  history.add(tree.survey())

  expect history.stays("./a/b/x").size == 1
  [stay] = history.stays("./a/b/y") else panic("expected one stay")
  expect stay.origin == :unknown and stay.arrived_by == written
}

test "stamps that weren't believed still aren't after the folder has been locked and unlocked" {
  var (tree, history) = surveyed_tree()
  tree.now -= 24h
  tree.write("./c/x")
  tree.now += 24h
  history.add(tree.survey())
  found_by = tree.now + 1s

  tree.chmod("./c/")
  history.add(tree.survey(locked: "./c/"))
  tree.chmod("./c/")
  history.add(tree.survey())
  expect history.folders["./c/"].arrived_by == found_by
}

test "a trip spans from the last survey that found the folder to the earlier of the two stamps" {
  var (tree, history) = surveyed_tree()
  from = tree.now
  match each("next survey", "locked meanwhile", "older history") {
    "locked meanwhile" => history.add(tree.survey(locked: "./a/b/"))
    "older history" => for _, edit stay in history.folders { stay.last_seen = none }
    else => {}
  }

  (first, second) = each(("./a/", "./a/b/"), ("./a/b/", "./a/"))
  tree.chmod(first)
  back_by = tree.now
  tree.chmod(second)
  history.add(tree.survey())
  expect history.folders["./a/b/"].trips == [Trip { from, back_by }]
  expect history.folders["./a/"].trips.is_empty()
}

test "only stays that ended before the full run are forgotten" {
  var (tree, history) = surveyed_tree()
  tree.move("./a/b/x", "./x")
  history.add(tree.survey())
  history.forget_before(tree.now)
  expect history.files.keys() == ["./a/b/x", "./x"]
  history.forget_before(tree.tick())
  expect history.files.keys() == ["./x"]
}

test "a survey from before the previous one is refused" {
  var (tree, history) = surveyed_tree()
  tree.now -= 1h
  expect history.add(tree.survey()) fails ClockWentBack { .. }
}
