import system { FakeDisk, FileTime }
import tasks
import unix { FileIdentity }

with Fs, Disk, FileInfo, FileControl = FakeDisk.new()

fn make_tree() {
  io.make_folders("tree/a/b")
  io.save("tree/a/b/result", "1.31")
  io.save("tree/notes", "")
}

test "lists files and links with their own dates, and follows no link" {
  make_tree()
  file_details.make_symlink("a", "tree/link")
  file_details.make_pipe("tree/pipe", 0o600)
  file_details.set_times("tree/a/b/result", FileTime.from_seconds(-5), FileTime.from_seconds(0))

  found = walk("tree")
  expect found.folders.map(folder => folder.path) == ["./", "./a/", "./a/b/"]
  expect found.files.map(file => file.path) == ["./a/b/result", "./link", "./notes"]
  expect found.files[0].version.size == 4
  expect found.files[0].version.modified == Moment.from_seconds(-5)
  expect (found.files[0].changed - Clock.now()).abs() < 1s
  expect found.unread.is_empty()
}

test "a rename shows in a folder's stamp, and a new file in the folder doesn't" {
  make_tree()
  _ = tasks.sleep(1h)
  io.save("tree/a/b/another", "")
  expect walk("tree").folders[2].named_by is some(at) and at < Clock.now() - 59m

  io.rename("tree/a/b", "tree/a/c")
  expect walk("tree").folders[2].named_by is some(later) and later > Clock.now() - 1s
}

test "each folder is known by its own inode number and birth time, if the disk has one" {
  make_tree()
  for born in [7, 8] {
    FileInfo.id_of.answer_next(:ok(FileIdentity { mount: 1, created: born }))
  }

  ids = walk("tree").folders.map(folder => folder.id)
  expect ids.map(id => id.born_nanos) == [7, 8, none]
  expect ids[2].inode == io.stat("tree/a/b")?.inode
}

test "a mount point has no stamp" {
  make_tree()
  Fs.mount("tree/a/b")
  expect walk("tree").folders[2].named_by is none
}

test "nor has a folder that's mounted from elsewhere on the same disk" {
  make_tree()
  own_mount = each(1, 2)
  for mount in [1, own_mount, 1] {
    FileInfo.id_of.answer_next(:ok(FileIdentity { mount, created: none }))
  }

  expect (walk("tree").folders[1].named_by is none) == (own_mount != 1)
}

test "a folder that can't be read is noted, and the walk goes on" {
  make_tree()
  file_details.chmod("tree/a", 0)
  found = walk("tree")
  expect found.unread == [Unread { path: "./a", reason: "access is denied" }]
  expect found.files.map(file => file.path) == ["./notes"]
}

test "whichever call fails, each file is found or is said to be unread, or the walk fails" {
  make_tree()
  whole = walk("tree")
  calls_before = each(0..=30)
  Fs.failing_calls = [calls_before]
  found = walk("tree") catch _ { return }

  for file in whole.files {
    expect found.files.has(file)
      != found.unread.any(unread => "{file.path}/".starts_with("{unread.path}/"))
  }

  if calls_before == 30 { expect Fs.failing_calls.size == 1 }  // So no call was left out.
}

test "a birth time that can't be read isn't taken for a disk that has none" {
  make_tree()
  FileInfo.id_of.answer_next(:unsupported)
  FileInfo.id_of.answer_next(:failed(:other))
  expect walk("tree").unread.map(unread => unread.path) == ["./a"]
}

test "a missing tree is a failure, and not an empty survey" {
  expect walk("tree") fails io.Error { reason: :missing, .. }
}

test "a name that the kernel gives twice is listed once" {
  make_tree()
  once = walk("tree")
  some(:ok(names)) = FileInfo.read_folder.calls[0].result else panic("the top was read")
  FileInfo.read_folder.answer_next(:ok(names + names))

  twice = walk("tree")
  expect (twice.folders, twice.files, twice.unread) == (once.folders, once.files, [])
}
