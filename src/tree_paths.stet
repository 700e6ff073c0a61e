// Paths inside the surveyed tree. The top is "./", a folder is "./a/b/" and a file is "./a/b/c".
// A folder's path ends in a slash, so it's a prefix of just the paths that are below it.

pub const top = "./"

pub type FilePath = Text where it.starts_with(top) and not it.ends_with("/")

pub spec fn is_folder(path: Str) -> Bool { path.starts_with("./") and path.ends_with("/") }

// Whether copying `folder` takes in `path`. So neither "" nor "./a" covers "./ab/x".
pub spec fn covers(folder: Str, path: Str) -> Bool {
  is_folder(folder) and path.starts_with(folder)
}

pub fn is_within(path: Str, folder: Str) -> Bool {
  folder.starts_with(top) and folder.ends_with("/") and path.starts_with(folder)
}

// Returns the folder that holds a file or another folder, or "" for the top.
pub fn parent(path: Str) -> Str {
  claim path.starts_with(result) and (result == "" or result.ends_with("/"))
  claim path == "" or result.size < path.size

  slash = path.trim_suffix("/").find_last('/') else return ""
  path[..slash + 1]
}

// Going up from parent to parent leaves out no folder.
pub proof fn parent_skips_no_folder(path: Str) {
  claim every folder: Text {
    if covers(folder, path) and folder != path { covers(folder, parent(path)) }
  }
}

// Returns the folders that a file is in, from the top down.
pub fn folders_above(file: Str) -> List<Str> {
  claim every folder in result { file.starts_with(folder) and folder.ends_with("/") }
  claim every folder: Text {
    if covers(folder, file) { result.has(folder) }
  }

  var folders = List<Str>()
  for index, byte in file.bytes {
    if byte == '/' { folders.push(file[..index + 1]) }
  }

  folders
}

// Reads a folder as a person would write it, such as "a/b", "./a/b/" or ".". Returns none if it's
// empty or absolute, or has a "..".
pub fn parse_folder(text: Str) -> Text? {
  // Otherwise logging a copy of ./a would pass ./ab/x as safe.
  claim if result is some(folder) { is_folder(folder) }

  if text.is_empty() or text.starts_with("/") { return none }
  var folder: Text = top
  for name in text.split('/') {
    if name == ".." { return none }
    if name != "" and name != "." { folder.add("{name}/") }
  }

  folder
}

expect parent("./a/b/c") == "./a/b/"
expect parent("./a/b/") == "./a/"
expect parent("./a") == top
expect parent(top) == ""
expect folders_above("./a/b/c") == ["./", "./a/", "./a/b/"]

test "a folder may be spelled in several ways, but can't leave the tree" {
  expect parse_folder(each("a/b c", "./a/b c/", "a//./b c")) == "./a/b c/"
  expect parse_folder(each(".", "./")) == "./"
  expect parse_folder(each("", "/srv/a", "a/../b")) is none
}
