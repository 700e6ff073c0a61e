// Reads the lists of what runs really copied.
import io
import system
import ./tree_paths { top }

// The paths on one list, spelled as a survey spells them.
pub type Listed = Frozen<Set<Text>>

pub table Problem | message: Str {
  no_folder       | "it's named in the log, so give the folder that it's in with --lists"
  slash_in_name   | "its name can't have a slash"
  cut_short       | "its last entry isn't ended, so it may have been cut short"
  absolute_path   | "it has an absolute path, and not one from the top of the tree"
  step_up         | "it has a path with a `..` step"
}

pub type Reason = refused(Problem) | unreadable(io.Error)
pub data BadList { name: Text, reason: Reason }

// Only the leading ./ is optional. Tidying anything else, such as a space or a carriage return at
// the end, could turn one file's name into another's.
fn parse(contents: [u8]) -> Set<Text> {
  ending: u8 = if contents.has(0) { 0 } else { '\n' }
  if contents.last() is some(last) and last != ending { fail Problem.cut_short }

  var paths = Set<Text>()
  for entry in contents.split(ending) {
    if entry.is_empty() { continue }
    path = system.decode_file_name(entry)
    if path.starts_with("/") { fail Problem.absolute_path }
    if path.split('/').has("..") { fail Problem.step_up }
    paths.put(if path.starts_with(top) { path } else { "{top}{path}" })
  }

  paths
}

fn path_in(folder: Path, name: Str) -> Path { "{folder}/{name}" }

// `files` are those that the lists were read from.
pub data Lists { by_name: Map<Text, Listed> = Map(), files: List<Path> = [] }

fn Lists.add(edit self, folder: Path?, name: Str) {
  given = folder else fail Problem.no_folder
  if name.has('/') { fail Problem.slash_in_name }
  file = path_in(given, name)
  @by_name[name] = Frozen.of(parse(io.read(file)))
  @files.push(file)
}

// The folder is only needed if there are any names.
pub fn load(folder: Path?, names: [Text]) -> Lists uses files.read {
  // Nothing is read but the named lists, and the result has each file that was.
  claim every io.read(path, _) returned _ {
    folder is some(given) and names.any(name => path == path_in(given, name))
  }

  claim if succeeds {
    every io.read(path, _) returned _ { result.files.any(file => file == path) }
  }

  var lists = Lists {}
  for name in names {
    if lists.by_name.has(name) { continue }
    lists.add(folder, name) catch failure {
      match failure {
        Problem(problem) => fail BadList { name, reason: :refused(problem) }
        io.Error(e) => fail BadList { name, reason: :unreadable(e) }
      }
    }
  }

  lists
}
