import system { FakeDisk }

with Fs, Disk, FileInfo, FileControl = FakeDisk.new()

fn make_site() {
  for folder in ["tree/lot", "history", "reports"] { io.make_folders(system.any_path(folder)) }
  io.save("tree/lot/x", "result")
  io.save("history/surveys", "earlier surveys")
  io.save("reports/old", "last night's longer report")
}

fn save_to(file: Path) {
  save(file, "report", "tree", survey.walk("tree"), "history", [])
}

const places: List<Text> = ["new", "reports/old", "tree.txt", "history/surveys.txt"]

test "a file is created or replaced, even right beside the tree or the history" {
  make_site()
  file = system.any_path(each(places))
  save_to(file)
  expect io.read_text(file) == "report"
}

test "a link is followed, and stays" {
  make_site()
  target = system.any_path(each(places))
  file_details.make_symlink(target, "link")
  save_to("link")
  expect io.read_text(target) == "report"
  expect file_details.metadata("link", follow: false)?.kind is some(:link)
}

test "nothing is saved in the tree, however the path gets there" {
  make_site()
  file_details.make_symlink("tree/lot", "to-folder")
  file_details.make_symlink("tree/lot/x", "to-file")
  file_details.make_symlink("tree/new", "to-missing")
  file_details.make_symlink("to-missing", "to-link")
  file_details.make_hard_link("tree/lot/x", "hard")
  before = survey.walk("tree")
  for name in [
    "tree", "tree/new", "tree/lot/x", "reports/../tree/new", "to-folder/new", "to-folder/../new",
    "to-file", "to-missing", "to-link", "hard",
  ] {
    expect save_to(system.any_path(name)) fails NotSaved.in_tree
  }

  after = survey.walk("tree")
  expect after.files == before.files and after.folders == before.folders
}

test "nothing is saved over the history" {
  make_site()
  file_details.make_symlink("history/surveys", "to-file")
  file_details.make_symlink("history", "to-folder")
  file = system.any_path(each("history/surveys", "to-file", "to-folder/surveys"))
  expect save_to(file) fails NotSaved.over_history
  expect io.read_text("history/surveys") == "earlier surveys"
}

test "a full disk leaves the old report, and no other file" {
  make_site()
  Fs.free_bytes = 3
  expect save_to("reports/old") fails NotSaved.unwritable(io.Error { reason: :full, .. })
  expect io.read_text("reports/old") == "last night's longer report"
  expect io.list_names("reports") == ["old"]
}
